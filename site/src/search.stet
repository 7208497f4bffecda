// Finds the days that fit the clues.
import ./calendar { Day }
import ./clues { Clues, Delay, Reply, could_head, fits, fits_letter, is_answered }
import ./scan { ascends, merge, scan }

// `ruled_out` has the days that fit the letter, but not its reply.
pub data Found { days: List<Day> = [], ruled_out: List<Day> = [] }

pub fn search(clues: Clues) -> Found {
  // Every day that fits is listed, and no other.
  claim every day: Day { result.days.has(day) == fits(clues, day) }
  claim ascends(result.days) and ascends(result.ruled_out)
  claim every day: Day {
    result.ruled_out.has(day)
      == (fits_letter(clues.heading, clues.years, day) and not fits(clues, day))
  }

  // The claims above would say nothing of a search that gave no answer. The only recursion is over
  // the digits of a day or a year.
  claim terminates
  claim never panics except ["deep recursion"]

  days = letter_days(clues)
  reply = clues.reply else return Found { days }
  replies = reply_days(reply, clues.years.first_day(), clues.years.last_day() + reply.delay.most)

  // That stretch has every reply that a letter in the range could have had.
  prove every day in days {
    has_reply(day, replies, reply.delay) == is_answered(reply, day)
  }

  sift(days, replies, reply.delay)
}

fn letter_days(clues: Clues) -> List<Day> {
  claim every day: Day {
    result.has(day) == fits_letter(clues.heading, clues.years, day)
  }

  claim ascends(result)

  (heading, years) = (clues.heading, clues.years)
  julian = scan(heading, :julian, years.first_in(:julian), years.last_in(:julian))
  gregorian = scan(heading, :gregorian, years.first_in(:gregorian), years.last_in(:gregorian))
  merge(julian, gregorian)
}

// The days from `first` to `last` on which the reply could have been written.
pub fn reply_days(reply: Reply, first: Day, last: Day) -> List<Day> {
  claim every day: Day {
    result.has(day) == (first <= day <= last and could_head(reply.heading, day))
  }

  claim ascends(result)

  merge(scan(reply.heading, :julian, first, last), scan(reply.heading, :gregorian, first, last))
}

fn sift(days: [Day], replies: [Day], delay: Delay) -> Found {
  proved require ascends(days) and ascends(replies)
  claim every day: Day {
    result.days.has(day) == (days.has(day) and has_reply(day, replies, delay))
  }

  claim every day: Day {
    result.ruled_out.has(day) == (days.has(day) and not has_reply(day, replies, delay))
  }

  claim ascends(result.days) and ascends(result.ruled_out)

  var found = Found {}
  for day in days {
    if has_between(replies, day + delay.least, day + delay.most) {
      found.days.push(day)
    } else {
      found.ruled_out.push(day)
    }
  }

  found
}

spec fn has_reply(day: Day, replies: [Day], delay: Delay) -> Bool {
  any later in replies { delay.least <= later - day <= delay.most }
}

fn has_between(days: [Day], first: Int, last: Int) -> Bool {
  proved require ascends(days)
  claim result == any day in days { first <= day <= last }

  next = days.partition_point(day => day < first)
  next < days.size and days[next] <= last
}
