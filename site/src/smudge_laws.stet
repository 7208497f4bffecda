// Knowing less about a day never rules a date out. Nothing here runs in the page.
import ./calendar { Calendar, Day }
import ./clues { Clues, Heading, could_write, fits }
import ./entry { Entry, HeadingEntry }
import ./figures { Figure, Figures, notated }

// Put a ? for any figures in the day of a letter or its reply, and the form is still accepted, and
// still has every date that it had.
pub proof fn smudging_loses_no_date(clear: Entry, smudged: Entry, clues: Clues, day: Day) {
  require clear.says(clues) and fits(clues, day)
  require smudges_day(clear.letter, smudged.letter) and smudges_day(clear.reply, smudged.reply)
  require smudged == Entry { ..clear, letter: smudged.letter, reply: smudged.reply }
  claim smudged.clues() returns looser and fits(looser, day)

  heading_loses_no_day(clear.letter, smudged.letter, clues.heading)
  if clues.reply is some(reply) {
    heading_loses_no_day(clear.reply, smudged.reply, reply.heading)
  }
}

spec fn smudges_day(clear: HeadingEntry, smudged: HeadingEntry) -> Bool {
  smudged == clear
    or (smudged == HeadingEntry { ..clear, day: smudged.day }
      and notated(clear.day.trim().bytes) is some(before)
      and notated(smudged.day.trim().bytes) is some(after)
      and smudges(before, after))
}

spec fn smudges(clear: [Figure], smudged: [Figure]) -> Bool {
  smudged.size == clear.size
    and every i, figure in smudged { figure == clear[i] or figure == :smudged }
}

proof fn heading_loses_no_day(clear: HeadingEntry, smudged: HeadingEntry, heading: Heading) {
  require clear.says(heading) and smudges_day(clear, smudged)
  claim smudged.heading() returns looser and every calendar: Calendar {
    every day: Day {
      if could_write(heading, calendar, day) { could_write(looser, calendar, day) }
    }
  }

  if Figures.read(smudged.day, :day) is some(figures) {
    prove every number in 1..=31 {
      if heading.day.allow(:day, number) { figures.allow(:day, number) }
    }

    prove smudged.says(Heading { ..heading, day: figures })
  }
}
