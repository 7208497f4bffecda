<!doctype html>
<html lang="en">
<head>
  <meta charset="utf-8">
  <meta name="viewport" content="width=device-width, initial-scale=1">
  <title>Dating an Old Letter</title>
  <meta name="description" content="Find every real date that fits the partial date on a letter, in the Julian and Gregorian calendars.">
  %SCRIPTS%
  %STYLES%
</head>
<body></body>
</html>
