# Dating an Old Letter

A letter is headed "Tuesday, February 9", and its year is smudged. This page lists every real day
on which it could have been written, in the Julian and Gregorian calendars. It runs in the browser,
with no server. It's written in Stet, whose pages are experimental.

    stet run --watch    # serves the page, and needs Node 22.15 or later
    stet prove          # proves the claims
    stet test           # runs the tests, some of them in Chromium
    stet release        # writes the site to site/dist

## Using it

1. Tick each weekday and month that the heading might say, and type its day and year. Write `?` for
   a smudged figure and `[17]` for a 1 or a 7. A day may have its ending, as in `9th` or `2?d`. Leave
   out whatever you can't read.
2. Give a range of years, and tick each place where it might have been written. If you know more,
   tick the calendars that the writer might have used, and the days on which their year might have
   begun.
3. Pick a date on the timeline or in the list, to see its day counting and copy it for a catalog.
4. Add a reply, whose date may be partial too, with its own places and a delay. The dates that it
   rules out become crosses on the timeline.
5. If nothing fits, the page lists each single clue that could give way, and what would then fit.

The clues are kept in the address, so a bookmark or a link brings them back. **Examples** has seven
letters to try. When an example, an offer or **New letter** replaces the clues, the browser's Back
button brings back the ones that were there.

## A day's ending

The day of a letter or a reply may have an ending straight after its figures, in small letters or
capitals. A year takes none.

| Ending | Its days |
|-|-|
| st | 1, 21 and 31 |
| nd | 2 and 22 |
| rd | 3 and 23 |
| d | 2, 3, 22 and 23 |
| th | any |

- An ending keeps just its own days, of those that the figures allow.
- Old writers often put "22th" or "31th", so th rules out no day, whatever the figures. `2?th` is any
  day from 20 to 29, and `[12]2th` is 12 or 22.
- An ending that goes with no day that the figures allow, as in `9st`, `1?nd` or `2[45]st`, is told "No
  day has those figures and that ending." Any other mistake gets the usual advice for a day.
- The picture shows the ending after the day, raised and in small letters. The list, the day counting
  and the citation don't show it.
- The ending is part of the day's clue. Doubting the day drops it. Links keep it, and so does every
  other offer, which puts it back in small letters.

## Where it was written

| Place | Last Julian day | The year began on |
|-|-|-|
| England | 2 September 1752 | 25 March, 1300–1751; 1 January, from 1600 |
| Scotland | 2 September 1752 | 25 March, 1300–1599; 1 January, from 1600 |
| France | 9 December 1582 | Easter, 1300–1566; 1 January, from 1564 |
| Spain | 4 October 1582 | 25 December, 1400–1599; 1 January, from 1500 |
| Florence | 4 October 1582 | 25 March, 1300–1749; 1 January, from 1750 |
| Venice | 4 October 1582 | 1 March, 1300–1797; 1 January, from 1520 |
| Protestant Germany | 18 February 1700 | 25 December, 1300–1599; 1 January, from 1500 |
| Russia | 31 January 1918 | 1 January, from 1700 |

- A place is Julian through its last Julian day, and Gregorian from the next.
- The table's years are counted as the range's are, and include both ends. Where two starts overlap,
  either is possible. Before a place's earliest year, any start is.
- A reading needs one ticked place that used both its calendar and its start of the year on that day.
  Ticked calendars and starts narrow that further. A reply goes by its own places and its own day.
  With no place ticked, as in an old link, nothing is ruled out.
- The day counting names each ticked place that allows a reading. If one of the letter's places
  changed calendar in a year of the range, the page says so below the count of dates.
- A heading's places are one clue. The offer to doubt it unticks them all, and says which calendar
  and start of the year its dates would need, or "any start of the year" if all seven would do. Every
  other offer keeps them.

The table has limits. It simplifies local custom, which could differ from town to town and from one
office to the next. A traveler might keep the calendar of home, so tick that place too. Other places,
Sweden among them, aren't known, so for those tick none.

## The rules, and how they're kept

A *heading* is the date at the top of a letter or a reply, as far as it's legible. A *reading* is one
way that a real day could have been written: its date in one calendar, with the years that the writer
might have put. An *offer* is a clue that the page proposes to relax.

The proofs cover what the page works out, from the text in the form to the dates and offers. **How the
page shows those is only tested:** the list, where the timeline puts its marks, the letter's picture,
the explanations, the advice and the citation. So are the form's controls, links and the Back button.

**Every date in the range that fits the clues is listed, and no others.**

- Proved:
  - The form is read as just what was typed and ticked, and is refused only if it has a mistake
    (`Entry.says` in entry.stet).
  - A partly legible number matches just the numbers that its figures could be (`lines_up` in
    figures.stet). A `?` can be a zero in front of a day, and never of a year.
  - An ending keeps just the days that "A day's ending" gives it, above (`could_end` in ending.stet).
  - The search finds just the days that fit the letter and any reply, earliest first and each once
    (`fits` in clues.stet).
  - Each of those days has a reading in every calendar in which the letter fits, and in no other. A
    reading has just the written years that fit, each with just the starts of the year that give it.
    A day's replies are just those that fit within the delay.
  - A place allows just the calendars and starts of the year that its table gives it (`was_custom` in
    place.stet). Several places allow just what one of them would alone. With none ticked, a heading
    fits by its other clues alone.
  - Each reading belongs to exactly one of the timeline's marks.
  - Each start of the year gives the written year that its custom does (`year_by_custom` in
    year_start.stet). That goes up by one on the writer's new year's day, and on no other.
  - Easter is the first Sunday after the spring full moon in the Church's tables for that calendar.
    It's from 22 March to 25 April.
- Only tested: that the definitions named above agree with history and with this README.
  - Every Easter up to 2105, from Julian 500 and Gregorian 1583, is compared with Python's dateutil.
  - Generated forms are compared with an almanac that's written out a day at a time, for five spans of
    two years. They have every start of the year, with and without endings, places and a reply.
  - The places are compared with a copy of their table at both ends of every year, and on every day of
    the three years around each change.
- Only tested: that the pages of the list have every date between them.

**In any one place, every day has exactly one calendar and at least one written year.**

- Proved: with one place ticked and no other clue, every day has one reading, with a written year. A
  range has every day of its years in that place's calendar, so no day is lost. With years counted from
  1 January, a place's dates only go forward, so none is doubled. A date *as written* can still come
  twice, as when the year began at Easter.
- Proved: the places picked for the day counting are just the ticked ones that allow that reading.
  Those picked for the note below the count are just the letter's that changed calendar in the range.
- Only tested: the sentences about those places, the dates in them, and that each is said once.

**A day typed without an ending goes by its figures alone, and an ending never adds a date that they
rule out.**

- Proved: a day that's only figures is accepted if they could be one from 1 to 31, and allows just the
  days that they do. Leave the ending off the day of a letter or its reply, and the form is still
  accepted, and every date that fitted still fits.

**A day that ends in th gives just the dates that its figures alone give.**

- Proved, for a letter and its reply: put th after a day's figures, and the form is accepted just if it
  was before, and has just the same dates.

**Smudging a figure of a day, or replacing it by brackets that include it, never loses a date.**

- Proved, for a letter and its reply: put `?` or such brackets for any figures of the day, or add
  readings to brackets, and the form is still accepted, and every date that fitted still fits. That
  includes a zero in front, as in `09`, and a day with an ending, as in `22th`.

**Converting between calendars and back gives the same day, and the weekday never changes.**

- Proved, for Gregorian years 1 to 9999:
  - A date converts to a date that exists, and comes back the same.
  - Both have the same weekday by Zeller's congruence, a formula that the page itself doesn't use.
  - One day follows another as in an almanac.
  - The lines of the day counting add up to the day's number.
  - The gap between the calendars is right: count that many days on from the Julian date, and you
    come to the Gregorian one.
- Only tested: that each line of the day counting has the figure that its label describes, and that
  the dates agree with history, as at the changes of 1582 and 1752.

**When nothing fits, the page shows which single clue could be relaxed.**

- Proved:
  - A clue is offered exactly when relaxing it would let a date fit, within the years and delays that
    the page allows.
  - An offer gives up that whole clue, or moves one end of the range or the delay outward, no further
    than it needs to. It leaves every other clue as it was (`relaxes` in relax.stet).
  - An offer has at least one date, and has just those that would then fit. Relaxing never loses a date.
  - Taking an offer fills in the form with just that offer's clues. A reply that's set aside isn't
    erased.
- Only tested: that offers appear just when nothing fits, each once, and that each one's words and
  button belong to its clue. All nineteen kinds are taken on the page. An offer's dates say what
  the doubted part of a heading would have been. Each names its earliest reply, and counts any others
  within that offer's delay, as in ", or on 20 later days". Those are compared with the almanac's.

**Crashes.** Reading the form, the search, and finding a letter's readings and the offers are proved
to finish without a panic, given enough memory and stack. The other proofs say that an answer is right
if one is given. Any index or sum that isn't proved safe is checked as the page runs.

**Words and layout.** The Easter that's named and the words "with a leap day" are tested for every
year from 500 to 2100. A citation's years are compared with the almanac's, for each start of the year
and each pair of them. The words on what the range counts are looked for in four sizes of window. The
form's fit is checked in five, and the phone's bar with the count of dates in three.

**Advice and warnings.**

- Only tested: the advice for a double year is followed for generated days and places, and has to lead
  to just the true date.
- Proved: a lone `?` allows just the days 1 to 9, and no other run of `?` rules out a day. That the
  page warns of it, on the right sheet, is only tested.
- Only tested: the days that get the warning about Sweden are compared with a Swedish almanac, for
  every day from 1699 to 1713. The page's words are read back for a sample of them.

**Speed.** The search is proved to try no day in a wrong month, or more than a year from any that the
figures allow. Times are only measured. The page freezes while it finds the offers. In the widest
range that took a second or two, or up to ten seconds when both headings were nearly blank.

## What the brief left open

- The range is in years as historians count them, from 1 January in the writer's calendar. The year
  *as written* follows the writer's own new year, so an English "February 1713" is in 1714. The
  form says what the range counts, just below its two fields.
- A range lies within 500 to 2100, and a delay within 0 to 1,500 days. Both include their ends. The
  delay runs from the writing of the letter to the writing of the reply, which may be after the range.
- A written year has to be able to read as one from 499 to 2101. One above that is refused, on a
  reply too.
- Nobody is taken to have written a Gregorian date before 15 October 1582. "In our calendar" carries
  the Gregorian back for earlier days. A Julian date is allowed in any year.
- A day that fits in both calendars is listed once, with both readings.
- A `?` is exactly one figure. In a day it may be a zero in front, so `?9` is 9, 19 or 29, and the
  letter's picture shows the 9th as 09. In a year it's never a zero in front, so `?998` isn't 998. A
  typed zero in front counts in both, so `09` is 9, and `[01]9` is 9 or 19. A day may have several,
  so `009` is 9, and `???` is any day. The picture draws a day with the zeros that were typed, and a
  year without them.
- A lone `?` in a day is 1 to 9. Whenever a day's figures are just that, with or without an ending,
  the page says so below the count of dates, even if nothing fits, and suggests `??`. It says so for
  the letter, and then for a reply that's in use, above any note on a change of calendar.
- The gap between the calendars grows on the Gregorian 1 March, so it's 11 days from the Julian
  19 February 1700.
- A citation has the historians' year, doubled as in 1713/14 if the writer may have put the one
  before. If the writer can only have put the one after, it ends with that, as in "Saturday, 5 June
  1400 O.S., written 1401".
- A year that begins at Easter turns on the Sunday, by the Easter of the writer's own calendar.
  Easter 1582 came before the reform, so a Gregorian letter of that year is told of the Julian one.
- Each end of the range and of the delay counts as one clue, and so does the reply as a whole.
- The places under the starts of the year are only hints, and it's "Written in" that applies the
  table. The page doesn't know regnal years or other eras.
- A double year such as 1713/4 is refused, on a letter or a reply. The advice is to give 1714, tick
  only 1 January, and untick every place, since a place's year may not yet have begun on 1 January.
- It doesn't know Sweden's calendar of 1700 to 1712. Taken as Julian, such a letter comes out a day
  late. The day counting warns of that, once, when the letter has no place ticked and the chosen day
  has a Julian reading from 1 March 1700 to 29 February 1712. A reply gets no warning. A Swedish letter
  with a weekday may fit nothing, or only other years, and the real 30 February 1712 fits nothing.
- A link keeps the clues, but not the picked date. It opens on the first date that fits.
- A French letter of Easter Eve can come out a year late, since that year is usually said to have
  turned on the Saturday. France, 30 March 1499 gives only Monday, 30 March 1500.

## The code

It's in site/src, and the rules have no vars or views.

| For | Files |
|-|-|
| Calendars | calendar, calendar_laws, easter, year_start, place, place_laws, sweden |
| Clues | figures, ending, day_clue, clues, day_clue_laws, entry, examples |
| Finding dates | scan, search, relax |
| Working out what to show | reading, day_count, dateline, citation, timeline_layout, wording |
| State and views | app, sharing, clue_form, findings, papers, timeline, date_list, working, offer_list |

The slow model is in almanac.tests and gazetteer.tests, Sweden's almanac is in sweden.tests, and
dateutil's Easters are in golden/.

The page uses Stet's look, data_table, tabs, menus, toasts, tooltips and icons. It leaves out three
parts that might have fitted:

- combobox's MultiSelect, since seven weekdays, twelve months or eight places are quicker to tick when
  all are in view;
- range_slider, since exact years are hard to hit on a scale of 1,600;
- zoomable, since it would enlarge the timeline's marks with their gaps. Narrowing the range zooms in.

The day counting is a sum with a label for each line, so it's a description list and not a data_table.
