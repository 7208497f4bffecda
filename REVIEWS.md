# Reviews

## 8 January 2027, after endings were added

**No bug was found.** All of this was tried in the built page, in Chromium:

- 450 random forms, with smudges, brackets, endings, places and replies, around the table's changes
  and the ends of the years. The count and the first page of dates agreed each time with a separate
  Python model of README.md's rules. Nothing fitted in 203 of them, and there the offers to
  give up a clue agreed too. 165 offers were taken, gave the dates that they promised, and were undone
  by Back.
- Odd days, years and links, a day of 3,000 figures, and the list's last page and page size.
- The day counting and citation for 29 February 1700, an Easter year, 1 January 500 and the end of 2100.
- New letter pressed several times, Undo, Back and Forward, and Back and Copy link after fast typing.
  No clues were lost.
- The widest range, which lists 584,766 dates in about a second.

### For the owner to decide

README.md names each of these, so none counts as a bug. Each could hurt a user, and the worst is first.

1. **The advice for a double year can lose the true date, with no warning.** Take "9 February 1713/4",
   from England or Florence. As advised, give 1714 and tick only 1 January. The page says "Only one date
   fits", the English one, and leaves out Florence's Friday, 9 February 1714 N.S. For an English
   "8 February 1586/7", in 1580 to 1590, nothing fits, and the first offer is 8 February 1588, a year
   late. The way round is only in README.md. The last ticket keeps this advice, but should it stay
   when a place is ticked?
2. **A Swedish letter of 1700 to 1712 comes out a day late, with no warning.** February, `9`, `1705`,
   Julian and 1 January give "Friday, 9 February 1705 O.S. (20 February 1705 N.S.)". In Sweden that was
   Thursday, 19 February N.S. The page itself never mentions Sweden.
3. **th beside a `?` keeps days that the ticket rules out.** Wednesday, March, `2?th`, England, 1720 to
   1720 gives "Only one date fits", drawn as "March 23th". By the ticket nothing fits, and she would be
   shown which clue to doubt. This is README.md's open question.
4. **th beside brackets loses a "22th" or a "31th".** In March 1720, England, `22th` and `?2th` find the
   22nd, but `[12]2th` finds only the 12th, and `[23]1th` is refused. That's as the ticket asks, and is
   best settled together with 3.
5. **A letter can read a year of the range and be left out.** February, `9`, `17?0`, England and
   25 March, in 1700 to 1750, omit the letter that reads 1750, since historians put it in 1751. The
   form does say what the range counts.
6. **The page freezes while it finds offers.** The worst seen took 8 seconds to load: 500 to 2100, all
   eight places and a year of `????` on both sheets, Monday to Wednesday for the letter, Friday to Sunday
   for the reply, and a delay of 7 to 7. One well-read heading in that range took under a second.
