// The day counting behind one date, step by step.
import icons { Icon }
import ./calendar { Calendar, Date, Day, Weekday, first_gregorian_day, weekday_of }
import ./citation { citation }
import ./clues { Clues, Heading, Reply }
import ./day_count { Step, calendar_gap, day_count }
import ./easter { kept_easter }
import ./place { Place }
import ./reading { Reading, WrittenYear, answers, letter_readings, places_allowing, readings }
import ./sharing
import ./sweden { needs_sweden_warning }
import ./wording { calendar_date_text, date_text, day_text, either }
import ./year_start { YearStart }

const replies_shown = 3

pub view Working(clues: Clues, day: Day) {
  <section id="working" class="panel">
    <h2>"The day counting"</h2>
    for reading in letter_readings(clues, day) key reading.calendar {
      <div class="in-{reading.calendar.name}">
        <h3>"{date_text(reading.date)}, {reading.calendar.label}"</h3>
        if needs_sweden_warning(clues.heading, reading.calendar, day) {
          <SwedenWarning date={reading.date}/>
        }
        <ol>
          if not clues.heading.places.is_empty() {
            <li class="place-step">
              <h4>"Settle the calendar"</h4>
              <PlaceNotes heading={clues.heading} calendar={reading.calendar} day={day}/>
            </li>
          }
          <YearStep reading={reading}/>
          <CountStep reading={reading} day={day}/>
          <WeekdayStep day={day}/>
          <ConversionStep other={reading.calendar.other()} day={day}/>
          if clues.reply is some(reply) {
            <ReplyStep reply={reply} day={day} replies={answers(clues, day)}/>
          }
        </ol>
        <Citation text={citation(reading, day)}/>
      </div>
    }
  </section>
}

view SwedenWarning(date: Date) {
  <p class="sweden">
    "In Sweden, whose calendar this page doesn't know, {date_text(date)} fell a day earlier than "
    "the Julian one."
  </p>
}

view PlaceNotes(heading: Heading, calendar: Calendar, day: Day) {
  for place in places_allowing(heading, calendar, day) {
    <p class="place-note">{explain_place(place, calendar)}</p>
  }
}

fn explain_place(place: Place, calendar: Calendar) -> Text {
  match calendar {
    :julian => "{place.label} kept the Julian calendar until {date_text(place.last_julian_date())}."
    :gregorian => "{place.label} had used the Gregorian calendar since {date_text(place.first_gregorian_date())}."
  }
}

view YearStep(reading: Reading) {
  <li class="year-step">
    <h4>"Settle the year"</h4>
    for year in reading.years { <p>{explain_year(reading, year)}</p> }
  </li>
}

fn explain_year(reading: Reading, year: WrittenYear) -> Text {
  starts = either(year.starts.map(start => start_text(start, reading)))
  tense = if year.number < reading.date.year {
    "still "
  } else if year.number > reading.date.year {
    "already "
  } else {
    ""
  }

  "If the year began on {starts}, it was {tense}{year.number}."
}

fn start_text(start: YearStart, reading: Reading) -> Text {
  if start == :pisan { return "the 25 March before ours" }
  if start != :easter { return start.label }

  (kept_in, date) = kept_easter(reading.calendar, reading.date.year)
  remark = if kept_in == reading.calendar { "" } else { ", {kept_in.label}" }
  "Easter Sunday ({date_text(date)}{remark})"
}

view CountStep(reading: Reading, day: Day) {
  <li>
    <h4>"Count the days"</h4>
    <dl class="sum">
      for line in day_count(reading.calendar, day) {
        <div>
          <dt>{explain_step(line.step, reading)}</dt>
          <dd>{line.days.with_commas().replace("-", "−")}</dd>
        </div>
      }
      <div class="total"><dt>"Astronomers' day number"</dt><dd>{day.with_commas()}</dd></div>
    </dl>
  </li>
}

fn explain_step(step: Step, reading: Reading) -> Text {
  date = reading.date
  has_leap_day = reading.calendar.is_after_leap_day(date.year, date.month)
  match step {
    :before_year_one => "From day 0, in 4713 BC, to AD 1"
    :whole_years => "{(date.year - 1).with_commas()} whole years of 365 days"
    :leap_days => "A leap day in every fourth of them"
    :skipped_leap_days => "But not in three century years of four"
    :months if has_leap_day => "The months before {date.month.label}, with a leap day"
    :months => "The months before {date.month.label}"
    :days => "The days of {date.month.label}"
  }
}

view WeekdayStep(day: Day) {
  <li class="weekday-step">
    <h4>"Find the weekday"</h4>
    <p>
      "That's {(day / 7).with_commas()} weeks with {day % 7} left over, so it was a {weekday_of(day).label}."
    </p>
    <div class="week" aria-hidden="true">
      for weekday in Weekday.all {
        <span class.found={weekday == weekday_of(day)}>"{Int(weekday)} {weekday.short_label}"</span>
      }
    </div>
  </li>
}

view ConversionStep(other: Calendar, day: Day) {
  gap = calendar_gap(day).with_noun("day", "days")
  way = if other == :julian { "behind" } else { "ahead" }
  date = date_text(other.date_of(day))

  <li class="conversion-step in-{other.name}">
    <h4>"Change calendars"</h4>
    <p>
      if day < first_gregorian_day {
        "There was no Gregorian calendar yet. Carried back, it's {gap} ahead, and calls this day "
      } else {
        "The {other.label} calendar was {gap} {way}, and called the same {weekday_of(day).label} "
      }
      <strong>{date}</strong>
      "."
    </p>
  </li>
}

view ReplyStep(reply: Reply, day: Day, replies: [Day]) {
  <li class="reply-step">
    <h4>"Wait {reply.delay.least} to {reply.delay.most.with_noun("day", "days")} for the reply"</h4>
    for later in replies[..min(replies.size, replies_shown)] {
      ways = readings(reply.heading, later)
      dates = ways.map(it => calendar_date_text(it.date, it.calendar))
      <p>
        "{day_text(later, dates)} is day {later.with_commas()}, which is "
        "{(later - day).with_noun("day", "days")} later." {year_remark(ways)}
      </p>
      for way in ways key way.calendar {
        <PlaceNotes heading={reply.heading} calendar={way.calendar} day={later}/>
      }
    }
    if replies.size > replies_shown {
      <p>
        "The reply also fits {(replies.size - replies_shown).with_noun("later day", "later days")}."
      </p>
    }
  </li>
}

fn year_remark(ways: [Reading]) -> Text {
  if ways is [only] and only.years is [year] and year.number != only.date.year {
    return " Its writer called the year {year.number}."
  }

  ""
}

view Citation(text: Str) {
  <div class="citation">
    <div><h4>"For the catalog"</h4><cite>{text}</cite></div>
    <button
      class="ghost icon"
      aria-label="Copy the date"
      data-tip="Copy the date"
      on.click={sharing.copy_text(text, "The date was copied.")}
    >
      <Icon name={icons.clipboard_copy}/>
    </button>
  </div>
}
