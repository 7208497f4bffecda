// Knowing less about a day never rules a date out. Nothing here runs in the page.
import ./calendar { Day }
import ./clues { Clues, fits }
import ./entry { Entry, HeadingEntry }
import ./figures { Figure, notated }

// Put a ? for any figures in the day of a letter or its reply, and the form is still accepted, and
// still has every date that it had.
pub proof fn smudging_loses_no_date(clear: Entry, smudged: Entry, clues: Clues, day: Day) {
  require clear.says(clues) and fits(clues, day)
  require smudges_day(clear.letter, smudged.letter) and smudges_day(clear.reply, smudged.reply)
  require smudged == Entry { ..clear, letter: smudged.letter, reply: smudged.reply }
  claim smudged.clues() returns looser and fits(looser, day)
}

spec fn smudges_day(clear: HeadingEntry, smudged: HeadingEntry) -> Bool {
  smudged == clear
    or (smudged == HeadingEntry { ..clear, day: smudged.day }
      and notated(clear.day.trim().bytes) is some(before)
      and notated(smudged.day.trim().bytes) is some(after)
      and smudges(before, after))
}

spec fn smudges(clear: [Figure], smudged: [Figure]) -> Bool {
  smudged.size == clear.size
    and every i, figure in smudged { figure == clear[i] or figure == :smudged }
}
