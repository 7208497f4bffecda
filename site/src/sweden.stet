// Who is warned about Sweden. It's no Place, since the page doesn't know its own calendar.
import ./calendar { Calendar, Date, Day }
import ./clues { Heading }

// Sweden left out the leap day of 1700, so it came to each Julian date a day early, until it added
// a 30 February in 1712.
const first_early_day = Calendar.julian.day_of(Date { year: 1700, month: :march, day: 1 })
const last_early_day = Calendar.julian.day_of(Date { year: 1712, month: :february, day: 29 })

// A letter could be Swedish only if none of the places that the page knows is ticked.
pub fn needs_sweden_warning(letter: Heading, calendar: Calendar, day: Day) -> Bool {
  letter.places.is_empty() and fell_earlier_in_sweden(calendar, day)
}

fn fell_earlier_in_sweden(calendar: Calendar, day: Day) -> Bool {
  calendar == :julian and first_early_day <= day <= last_early_day
}
