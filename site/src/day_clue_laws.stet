// What smudges, brackets and endings in a day must never do to the dates. Nothing here runs in the
// page. The laws are `pub`, and each lemma is only a step toward the law above it.
import ./calendar { Calendar, Day }
import ./clues { Clues, Heading, could_write, fits }
import ./day_clue { DayClue, spells_day }
import ./entry { Entry, HeadingEntry }
import ./figures { Figure, Figures, notated }

// In the day of a letter or its reply, replace any figures by a ? or by brackets that include them,
// or leave off its ending, or both. The form is still accepted, and still has every date that it
// had. So an ending never adds a date.
pub proof fn vaguer_day_loses_no_date(clear: Entry, vague: Entry, clues: Clues, day: Day) {
  require clear.says(clues) and fits(clues, day)
  require has_vaguer_day(clear.letter, vague.letter) and has_vaguer_day(clear.reply, vague.reply)
  require vague == Entry { ..clear, letter: vague.letter, reply: vague.reply }
  claim vague.clues() returns looser and fits(looser, day)

  vaguer_heading_lemma(clear.letter, vague.letter, clues.heading)
  if clues.reply is some(reply) {
    vaguer_heading_lemma(clear.reply, vague.reply, reply.heading)
  }
}

spec fn has_vaguer_day(clear: HeadingEntry, vague: HeadingEntry) -> Bool {
  vague == clear
    or (vague == HeadingEntry { ..clear, day: vague.day } and any before: DayClue {
      any after: DayClue {
        spells_day(clear.day.trim().bytes, before)
          and spells_day(vague.day.trim().bytes, after)
          and includes_each(after.figures.items, before.figures.items)
          and (after.ending == before.ending or after.ending is none)
      }
    })
}

spec fn includes_each(doubtful: [Figure], clear: [Figure]) -> Bool {
  doubtful.size == clear.size and every i, figure in doubtful { includes(figure, clear[i]) }
}

spec fn includes(doubtful: Figure, clear: Figure) -> Bool {
  :one_of(readings) = doubtful else return true
  clear is :one_of(digits) and every digit in digits { readings.has(digit) }
}

// The law above for one heading, which it uses on the letter and then on the reply.
proof fn vaguer_heading_lemma(clear: HeadingEntry, vague: HeadingEntry, heading: Heading) {
  require clear.says(heading) and has_vaguer_day(clear, vague)
  claim vague.heading() returns looser and every calendar: Calendar {
    every day: Day {
      if could_write(heading, calendar, day) { could_write(looser, calendar, day) }
    }
  }

  if DayClue.read(vague.day) is some(clue) {
    prove every number in 1..=31 {
      if heading.day.allows(number) { clue.allows(number) }
    }

    prove vague.says(Heading { ..heading, day: clue })
  }
}

// A day that's only figures is accepted if they could be a day, and then goes by them alone.
pub proof fn no_ending_rules_nothing_out(entry: HeadingEntry, figures: Figures, heading: Heading) {
  require notated(entry.day.trim().bytes) == some(figures.items)
  claim if any number in 1..=31 { figures.allow(:day, number) } {
    entry.day_clue() returns found and found == DayClue { figures, ending: none }
  }

  claim if entry.says(heading) {
    every number in 1..=31 { heading.day.allows(number) == figures.allow(:day, number) }
  }

  prove spells_day(entry.day.trim().bytes, DayClue { figures, ending: none })
}

// Put th after the figures of a day, on a letter or its reply. The form is accepted just if it was
// before, and has just the same dates.
pub proof fn th_changes_no_date(plain: Entry, ended: Entry, clues: Clues, day: Day) {
  require adds_th(plain.letter, ended.letter) and adds_th(plain.reply, ended.reply)
  require ended == Entry { ..plain, letter: ended.letter, reply: ended.reply }
  claim if plain.says(clues) {
    ended.clues() returns same and fits(same, day) == fits(clues, day)
  }

  claim if ended.says(clues) {
    plain.clues() returns same and fits(same, day) == fits(clues, day)
  }

  th_heading_lemma(plain.letter, ended.letter, clues.heading)
  if clues.reply is some(reply) { th_heading_lemma(plain.reply, ended.reply, reply.heading) }
}

spec fn adds_th(plain: HeadingEntry, ended: HeadingEntry) -> Bool {
  ended == plain
    or (ended == HeadingEntry { ..plain, day: ended.day } and any figures: Figures {
      spells_day(plain.day.trim().bytes, DayClue { figures, ending: none })
        and spells_day(ended.day.trim().bytes, DayClue { figures, ending: :th })
    })
}

// The law above for one heading, which it uses on the letter and then on the reply.
proof fn th_heading_lemma(plain: HeadingEntry, ended: HeadingEntry, heading: Heading) {
  require adds_th(plain, ended)
  claim if plain.says(heading) {
    ended.heading() returns same and has_same_days(same, heading)
  }

  claim if ended.says(heading) {
    plain.heading() returns same and has_same_days(same, heading)
  }
}

spec fn has_same_days(one: Heading, other: Heading) -> Bool {
  every calendar: Calendar {
    every day: Day {
      could_write(one, calendar, day) == could_write(other, calendar, day)
    }
  }
}
