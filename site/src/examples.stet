// Letters to try, each of which shows one thing about old dates.
import ./entry { Entry, HeadingEntry }

pub data Example { key title: Text, note: Text, entry: Entry }

const tuesday = HeadingEntry {
  weekdays: [:tuesday],
  months: [:february],
  day: "9",
  year: "17??",
  calendars: [:julian, :gregorian],
  year_starts: [:january, :lady_day],
}

const london = HeadingEntry { calendars: [:julian], year_starts: [:lady_day] }
const paris = HeadingEntry { calendars: [:gregorian], year_starts: [:january] }

pub const opening_entry = Entry { letter: tuesday }

pub const examples: List<Example> = [
  Example {
    title: "A smudged year",
    note: "Pick a date on the timeline to fill in the smudge, or change the clues to match a letter of your own.",
    entry: opening_entry,
  },
  Example {
    title: "A letter from London",
    note: "Fifteen dates would fit if it could be from anywhere. England changed its calendar in 1752, which leaves seven.",
    entry: Entry {
      letter: HeadingEntry {
        weekdays: [:tuesday],
        months: [:february],
        day: "9",
        places: [:england],
      },
      from: "1730",
      to: "1780",
    },
  },
  Example {
    title: "The reply settles it",
    note: "An answer from Paris, written one to three weeks later, rules out all but one of fifteen dates.",
    entry: Entry {
      letter: tuesday,
      has_reply: true,
      reply: HeadingEntry {
        ..paris,
        weekdays: [:monday],
        months: [:march],
        day: "5",
        year: "171?",
      },
      least: "7",
      most: "21",
    },
  },
  Example {
    title: "Answered before it was written",
    note: "London's calendar was eleven days behind that of Paris, and its year didn't turn until 25 March.",
    entry: Entry {
      letter: HeadingEntry { ..paris, months: [:february], day: "9", year: "171?" },
      from: "1708",
      to: "1722",
      has_reply: true,
      reply: HeadingEntry { ..london, months: [:february], day: "4", year: "1711" },
      least: "3",
      most: "14",
    },
  },
  Example {
    title: "Washington's birthday",
    note: "In Virginia, he was born on 11 February 1731. A date that's complete is simply converted.",
    entry: Entry {
      letter: HeadingEntry { ..london, months: [:february], day: "11", year: "1731" },
    },
  },
  Example {
    title: "The date that came twice",
    note: "In France the year ran from Easter to Easter, so 1499 was long enough for two 15 Aprils.",
    entry: Entry {
      letter: HeadingEntry {
        months: [:april],
        day: "15",
        year: "1499",
        calendars: [:julian],
        year_starts: [:easter],
      },
      from: "1495",
      to: "1505",
    },
  },
  Example {
    title: "A letter that can't be right",
    note: "9 February 1713 wasn't a Tuesday in either calendar, so one of the clues has to give.",
    entry: Entry { letter: HeadingEntry { ..tuesday, year: "1713", year_starts: [:january] } },
  },
]
