# Dating an Old Letter

A letter is headed "Tuesday, February 9", and its year is smudged. This page lists every real day
on which it could have been written, in the Julian and Gregorian calendars, and shows the day
counting behind each. It runs in the browser, with no server. It's written in Stet, whose pages are
experimental.

## Dating a letter

Run `stet run --watch`, which needs Node 22.15 or later, and open the address that it prints. Say
that your letter is from London, and the last figure of its year is lost.

1. Press **New letter**.
2. Tick **Tue**, **Feb** and **England**.
3. Type `9` for **Day** and `171?` for **Year as written**. Leave the range at 1700 to 1750.

The page says "2 dates fit", and lists them.

| In our calendar | As written |
|-|-|
| Tue 20 Feb 1714 | 9 Feb 1714 or 1713 Julian |
| Tue 20 Feb 1720 | 9 Feb 1719 Julian |

Pick the second, in the list or on the timeline. Its day counting ends with a citation to copy:

> Tuesday, 9 February 1719/20 O.S. (20 February 1720 N.S.)

For a letter of your own, tick all that's possible, and leave out what you can't read. **Add a
reply** takes a second date and a delay, and the dates that it rules out become crosses on the
timeline. **Examples** has seven more letters to try.

## What always holds, and what's proved

A *heading* is the date at the top of a letter or a reply, as far as it's legible. A *reading* is a
real day's date in one calendar, with the years that the writer might have put. An *offer* is a clue
that the page proposes to relax.

The proofs cover what the page works out, from the text in the form to the dates and offers. **All
that it shows and says is only tested,** and so are its controls, its links and the Back button.

**Every date in the range that fits the clues is listed, and no others.** These parts are proved:

- The form is read as just what was typed and ticked, and is refused only for a mistake (`says`).
- Figures, endings, places and starts of the year allow just what their definitions do (`lines_up`,
  `could_end`, `was_custom` and `year_by_custom`). A written year turns only on the writer's new
  year's day. Easter follows the Church's tables, and falls from 22 March to 25 April.
- The search finds just the days that fit the letter and any reply, in order and each once (`fits`).
- Each day has just the readings, written years and replies that fit. Each reading belongs to
  exactly one of the timeline's marks.

That those definitions agree with history is only tested, against an almanac that's written out a
day at a time, a copy of the table of places, and the Easters of Python's dateutil.

**In any one place, every day has exactly one calendar and at least one written year.** This is
proved for a heading whose only clue is that place. So is that the place loses no day of a range,
and repeats no date, with years counted from 1 January. A date *as written* can still come twice, as
when the year began at Easter.

**Knowing less about a day never loses a date.** Replace any of its figures by `?` or by brackets
that include them, or leave off its ending. The form is still accepted, and every date still fits.
A day without an ending goes by its figures alone, and adding th changes nothing. All of this is
proved, for a letter and its reply.

**Converting between calendars and back gives the same day, and the weekday never changes.** This is
proved for the Gregorian years 1 to 9999. So is that days follow one another as in an almanac, that
the day counting adds up, and that the gap between the calendars is right. That each line of the
counting matches its label, and that the dates agree with history, are only tested.

**When nothing fits, the page shows which single clue could be relaxed.** These parts are proved:

- A clue is offered exactly when relaxing it would let a date fit, within the years and delays that
  the page allows.
- An offer gives up that whole clue, or moves one end of the range or the delay no further than it
  must. It leaves every other clue as it was (`relaxes`), and never loses a date.
- An offer has at least one date, and just those that would then fit. Taking it fills in the form
  with just its clues, and a reply that's set aside isn't erased.

That offers appear just when nothing fits, each once and with the right button, is only tested.

Reading the form, the search, and finding a letter's readings and the offers are proved to finish
without a panic, given enough memory and stack. The other proofs say that an answer is right if one
is given.

## The other rules

These are only tested, except where a proof above covers them or one is named.

### Days and years

- A `?` is exactly one smudged figure, and `[17]` is a 1 or a 7.
- In a day, a `?` may be a zero in front, so `?9` is 9, 19 or 29, and `???` is any day. In a year it
  never is, so `?998` isn't 998. Typed zeros in front count in both, so `009` is 9. The letter's
  picture draws them in a day, as in 09, but not in a year.
- A lone `?` in a day is 1 to 9, and no other run of `?` rules out a day. Both are proved. The page
  says what a lone one means below the count of dates, and suggests `??`, with or without an ending
  and even if nothing fits. The letter's note comes first, then that of a reply in use, and then any
  on a change of calendar.
- A day may have an ending straight after its figures, in small letters or capitals. A year may not.
  Of the days that the figures allow, st keeps 1, 21 and 31, nd keeps 2 and 22, rd keeps 3 and 23,
  and d keeps 2, 3, 22 and 23. Old writers often put "22th", so th goes with any day.
- An ending that leaves no day, as in `9st`, is told "No day has those figures and that ending." Only
  the picture shows an ending, raised and in small letters.
- A double year such as 1713/4 is refused. The advice is to give 1714, tick only 1 January, and
  untick every place, since a place's year may not yet have begun on 1 January.
- The range is in historians' years, which run from 1 January in the writer's calendar, as the form
  says just below it. The year *as written* follows the writer's own new year, so an English
  "February 1713" may be in 1714.
- A range lies within 500 to 2100, and a delay within 0 to 1,500 days. Both include their ends. A
  written year has to be able to read as one from 499 to 2101, on a reply too. The delay runs from
  the writing of the letter to that of the reply, which may be after the range.

### Calendars and citations

- A Julian date is allowed in any year, and a Gregorian one from 15 October 1582. "In our calendar"
  carries the Gregorian back for earlier days. A day that fits in both is listed once, with both
  readings.
- The gap between the calendars grows on the Gregorian 1 March, so it's 11 days from the Julian
  19 February 1700.
- A year that begins at Easter turns on the Sunday, by the writer's own calendar. Easter 1582 came
  before the reform, so a Gregorian letter of that year is told of the Julian one.
- A citation has the historians' year, doubled as in 1713/14 if the writer may have put the one
  before. If the writer can only have put the one after, it ends as in "5 June 1400 O.S., written
  1401".

### Places

| Place | Last Julian day | The year began on |
|-|-|-|
| England | 2 September 1752 | 25 March, 1300–1751; 1 January, from 1600 |
| Scotland | 2 September 1752 | 25 March, 1300–1599; 1 January, from 1600 |
| France | 9 December 1582 | Easter, 1300–1566; 1 January, from 1564 |
| Spain | 4 October 1582 | 25 December, 1400–1599; 1 January, from 1500 |
| Florence | 4 October 1582 | 25 March, 1300–1749; 1 January, from 1750 |
| Venice | 4 October 1582 | 1 March, 1300–1797; 1 January, from 1520 |
| Protestant Germany | 18 February 1700 | 25 December, 1300–1599; 1 January, from 1500 |
| Russia | 31 January 1918 | 1 January, from 1700 |

- A place is Gregorian from the day after its last Julian one. The table's years are counted as the
  range's are. Where two starts overlap, either is possible, and before a place's earliest year, any is.
- A reading needs one ticked place that used both its calendar and its start of the year on that day.
  With none ticked, no place rules anything out. Both are proved. Ticked calendars and starts narrow
  it further, and a reply goes by its own places and its own day.
- Only **Written in** applies the table. The places under the starts of the year are hints.
- The day counting names each ticked place that allows a reading. A note below the count names each
  of the letter's places that changed calendar in the range. The choice of both is proved.

### Offers and links

- Each end of the range and of the delay is one clue. So are a heading's places together, a day with
  its ending, and the reply as a whole. An offer that keeps an ending puts it back in small letters.
- An offer's dates say what the doubted part would have been. For a place, that's the calendar and
  the start of the year, or "any start of the year" if all seven would do. Each date names its
  earliest reply, and counts any others within the offer's delay, as in ", or on 20 later days".
- The clues are kept in the address, so a bookmark or a link brings them back. When an example, an
  offer or **New letter** replaces them, the browser's Back button undoes that.

## Limits

- A link doesn't keep the picked date, and opens on the first that fits.
- A French letter of Easter Eve can come out a year late, since that year is usually said to have
  turned on the Saturday. So 30 March 1499 in France is found only in 1500.
- The table simplifies local custom. A traveler might keep the calendar of home, so tick that place
  too. For a place that isn't listed, tick none. Regnal years and other eras aren't known.
- Sweden's calendar of 1700 to 1712 isn't known, so such a letter, taken as Julian, comes out a day
  late. With a weekday it may fit nothing, or only other years, and the real 30 February 1712 never
  fits. The day counting warns once, if the letter has no place ticked and the chosen day has a Julian
  reading from 1 March 1700 to 29 February 1712. A reply gets no warning. This is only tested.
- The page freezes while it finds offers. In the widest range that takes a second or two, or up to
  about ten when both headings are nearly blank. The search is proved to try no day in a wrong
  month, or more than a year from any that the figures allow, but times are only measured.

## The code

`stet prove` proves the claims, `stet test` runs the tests, some of them in Chromium, and
`stet release` writes the site to site/dist. The code is in site/src, and only the last row here has
vars or views.

| For | Files |
|-|-|
| Calendars | calendar, calendar_laws, easter, year_start, place, place_laws |
| Clues | figures, ending, day_clue, day_clue_laws, clues, entry, examples |
| Finding dates | scan, search, relax |
| Working out what to show | reading, day_count, dateline, citation, sweden, timeline_layout, wording |
| State and views | app, sharing, clue_form, findings, papers, timeline, date_list, working, offer_list |

A test file is named for the module or the subject that it covers, and helpers.tests has what they
share. The spec functions, the almanacs and gazetteer.tests look like copies of the code on purpose.
Keep them apart from what they check, so that one slip can't change both.

The page uses Stet's look, data_table, tabs, menus, toasts, tooltips and icons. It leaves out:

- combobox's MultiSelect, since a few choices are quicker to tick when all are in view;
- range_slider, since exact years are hard to hit on a scale of 1,600;
- zoomable, since it would enlarge the timeline's marks with their gaps;
- data_table for the day counting, which is a sum with a label for each line.
