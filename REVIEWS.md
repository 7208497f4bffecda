# Reviews

## 8 January 2027, after endings were added

**No bug was found.** All of this was tried in the built page, in Chromium:

- 450 random forms, with smudges, brackets, endings, places and replies, around the table's changes
  and the ends of the years. The count and the first page of dates agreed each time with a separate
  Python model of README.md's rules. Nothing fitted in 203 of them, and there the offers to
  give up a clue agreed too. 165 offers were taken, gave the dates that they promised, and were undone
  by Back.
- Odd days, years and links, a day of 3,000 figures, and the list's last page and page size.
- The day counting and citation for 29 February 1700, an Easter year, 1 January 500 and the end of 2100.
- New letter pressed several times, Undo, Back and Forward, and Back and Copy link after fast typing.
  No clues were lost.
- The widest range, which lists 584,766 dates in about a second.

### For the owner to decide

README.md names each of these, so none counts as a bug. Each could hurt a user, and the worst is first.

1. **The advice for a double year can lose the true date, with no warning.** Take "9 February 1713/4",
   from England or Florence. As advised, give 1714 and tick only 1 January. The page says "Only one date
   fits", the English one, and leaves out Florence's Friday, 9 February 1714 N.S. For an English
   "8 February 1586/7", in 1580 to 1590, nothing fits, and the first offer is 8 February 1588, a year
   late. The way round is only in README.md. The last ticket keeps this advice, but should it stay
   when a place is ticked?
2. **A Swedish letter of 1700 to 1712 comes out a day late, with no warning.** February, `9`, `1705`,
   Julian and 1 January give "Friday, 9 February 1705 O.S. (20 February 1705 N.S.)". In Sweden that was
   Thursday, 19 February N.S. The page itself never mentions Sweden.
3. **th beside a `?` keeps days that the ticket rules out.** Wednesday, March, `2?th`, England, 1720 to
   1720 gives "Only one date fits", drawn as "March 23th". By the ticket nothing fits, and she would be
   shown which clue to doubt. This is README.md's open question.
4. **th beside brackets loses a "22th" or a "31th".** In March 1720, England, `22th` and `?2th` find the
   22nd, but `[12]2th` finds only the 12th, and `[23]1th` is refused. That's as the ticket asks, and is
   best settled together with 3.
5. **A letter can read a year of the range and be left out.** February, `9`, `17?0`, England and
   25 March, in 1700 to 1750, omit the letter that reads 1750, since historians put it in 1751. The
   form does say what the range counts.
6. **The page freezes while it finds offers.** The worst seen took 8 seconds to load: 500 to 2100, all
   eight places and a year of `????` on both sheets, Monday to Wednesday for the letter, Friday to Sunday
   for the reply, and a delay of 7 to 7. One well-read heading in that range took under a second.

## 8 January 2027, a second review

**No bug was found.** This one looked at what the first left: the words around the dates, and a page
that has been in use for a while. All of it was tried in the built page, in Chromium:

- About 2,800 random steps with the mouse and keyboard, in three sittings, one of them at a phone's
  width. They changed earlier clues, picked dates, turned pages, took offers, opened examples, and used
  Undo, Back and Forward. After about 2,650 of them the page was compared with a separate model: the count,
  the rows, both pictures, the timeline's marks, the figures and sentences of the day counting, and the
  citation. All agreed, and nothing was left over from earlier clues.
- 271 offers to move an end of the range or the delay. Each had the right count, and went no further
  than it had to.
- Leaving the page and coming back, Back after a reload, a link with more added to its end, typing in
  the middle of a field or by an input method, double clicks, taking an offer by keyboard alone, what
  reaches the clipboard, dark mode, phones from 320 pixels wide, and printing.

### For the owner to decide

None counts as a bug, since an owner could have wanted each. The worst is first, and the six above
still stand.

1. **An offer names only the earliest reply, as if it were the only one.** Take England, March, `1`,
   `1720`, in 1720 to 1720, with a reply from England of March, `30`, and a delay of 0 to 20. "Doubt the
   reply's day of the month" says "answered on Tuesday, 1 March 1720", though any day from the 1st to the
   21st would do. She may reject it because the paper can't be a 1, when her 30 was really a 20. The
   other days are mentioned only once the offer is taken. Should it say "or later", as the list says
   "or more"?
2. **A lone `?` for a blotted day loses the 10th to the 31st, with no warning.** England, Monday, June,
   `?`, `1714` gives "Only one date fits", the 7th. With `??` there are four. An earlier ticket asked for
   this, but the page never says that it takes one `?` to mean a day of one figure.
3. **A French letter of Easter Eve can come out a year late.** README.md turns that year on the Sunday,
   but it's usually said to have turned on the Saturday, once the paschal candle was blessed. France,
   March, `30`, `1499`, in 1495 to 1505, gives "Only one date fits", Monday, 30 March 1500. Easter Eve,
   Saturday, 30 March 1499, is left out.
4. **A link doesn't keep the picked date.** In the opening example, pick 9 February 1723 and copy the
   link. It opens on 9 February 1700, with that date's picture and citation. The page promises only the
   clues, but a colleague could take the first date for her choice.

Smaller things:

- On a phone, the Delay column is cut off until the table is scrolled sideways. "20 days or more" reads
  "20 days or" at 360 pixels.
- Printed without backgrounds, as is the default, ticked choices are fainter than unticked ones, and the
  timeline's marks are only gaps in the line. The picture also covers most of an example's note.
- The address can be half a second behind the form, so a reload in that time loses the last edit.
