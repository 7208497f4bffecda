// Knowing less about a day never rules a date out. Nothing here runs in the page.
import ./calendar { Calendar, Day }
import ./clues { Clues, Heading, could_write, fits }
import ./ending { Ending, cut_ending, spells_day }
import ./entry { Entry, HeadingEntry }
import ./figures { Figure, Figures, notated }

// Put a ? for any figures in the day of a letter or its reply, or leave off its ending, or both.
// The form is still accepted, and still has every date that it had. So an ending never adds a date.
pub proof fn smudging_loses_no_date(clear: Entry, smudged: Entry, clues: Clues, day: Day) {
  require clear.says(clues) and fits(clues, day)
  require smudges_day(clear.letter, smudged.letter) and smudges_day(clear.reply, smudged.reply)
  require smudged == Entry { ..clear, letter: smudged.letter, reply: smudged.reply }
  claim smudged.clues() returns looser and fits(looser, day)

  heading_loses_no_day(clear.letter, smudged.letter, clues.heading)
  if clues.reply is some(reply) {
    heading_loses_no_day(clear.reply, smudged.reply, reply.heading)
  }
}

spec fn smudges_day(clear: HeadingEntry, smudged: HeadingEntry) -> Bool {
  smudged == clear
    or (smudged == HeadingEntry { ..clear, day: smudged.day } and any before: Figures {
      any after: Figures {
        smudges(before.places, after.places) and any ending: Ending? {
          spells_day(clear.day.trim().bytes, before, ending)
            and (spells_day(smudged.day.trim().bytes, after, ending)
              or spells_day(smudged.day.trim().bytes, after, none))
        }
      }
    })
}

spec fn smudges(clear: [Figure], smudged: [Figure]) -> Bool {
  smudged.size == clear.size
    and every i, figure in smudged { figure == clear[i] or figure == :smudged }
}

proof fn heading_loses_no_day(clear: HeadingEntry, smudged: HeadingEntry, heading: Heading) {
  require clear.says(heading) and smudges_day(clear, smudged)
  claim smudged.heading() returns looser and every calendar: Calendar {
    every day: Day {
      if could_write(heading, calendar, day) { could_write(looser, calendar, day) }
    }
  }

  (typed, ending) = cut_ending(smudged.day)
  if Figures.read(typed, :day) is some(figures) {
    prove every number in 1..=31 {
      if heading.allows_day(number) {
        Heading { ..heading, day: figures, ending }.allows_day(number)
      }
    }

    prove smudged.says(Heading { ..heading, day: figures, ending })
  }
}

// A day that's only figures is accepted if they could be a day, and then goes by them alone.
pub proof fn no_ending_rules_nothing_out(entry: HeadingEntry, figures: Figures, heading: Heading) {
  require notated(entry.day.trim().bytes) == some(figures.places)
  claim if any number in 1..=31 { figures.allow(:day, number) } {
    entry.day_and_ending() returns found and found == (figures, none)
  }

  claim if entry.says(heading) {
    every number in 1..=31 { heading.allows_day(number) == figures.allow(:day, number) }
  }

  prove spells_day(entry.day.trim().bytes, figures, none)
}
