// The dates along a line of real time, in a lane for each calendar.
import ./calendar { Calendar, Day }
import ./clues { Clues, allows }
import ./search { Found }
import ./timeline_layout { Mark, elbow_room, marks, percent_along, ticks }
import ./wording { calendar_date_text, day_and_month_text }

// These are percentages of the timeline's width.
const room_for_a_seal = 1.5
const room_for_a_label = 4.5

pub view Timeline(clues: Clues, found: Found, chosen: Day?, on.choose: Day) {
  <div class="timeline" role="group" aria-label="Timeline">
    for calendar in Calendar.all if allows(clues.heading.calendars, calendar) {
      <Lane
        clues={clues}
        calendar={calendar}
        found={found}
        chosen={chosen}
        on.choose={on.choose(value)}
      />
    }
    <div class="axis" aria-hidden="true">
      for tick in ticks(clues.years) {
        <span class="tick" style.left="{tick.at}%">{tick.label}</span>
      }
      if chosen is some(day) {
        <span class="cursor" style.left="{percent_along(clues.years, day)}%"></span>
      }
    </div>
  </div>
}

view Lane(clues: Clues, calendar: Calendar, found: Found, chosen: Day?, on.choose: Day) {
  live surviving = marks(clues, calendar, found.days)
  live ruled_out = marks(clues, calendar, found.ruled_out)
  live room = elbow_room(@surviving)

  <div class="lane in-{calendar.name}" class.crowded={@room < room_for_a_seal}>
    <span class="name">{calendar.label}</span>
    for mark in @ruled_out {
      <span
        class="ruled-out"
        style.left="{mark.at}%"
        data-tip="Ruled out by the reply: {describe(mark, calendar)}"
        aria-hidden="true"
      >
        "×"
      </span>
    }
    for mark in @surviving {
      <button
        class="plain seal"
        style.left="{mark.at}%"
        style.max-width="{@room}%"
        tabindex={if @room < room_for_a_seal { -1 } else { 0 }}
        aria-label={describe(mark, calendar)}
        aria-current={if chosen is some(day) and mark.days.has(day) { "true" }}
        data-tip={describe(mark, calendar)}
        on.click={on.choose(next_in(mark, chosen))}
      >
        if @room >= room_for_a_label {
          <span class="label">{label(mark.days[0], calendar, clues)}</span>
        }
      </button>
    }
  </div>
}

fn describe(mark: Mark, calendar: Calendar) -> Text {
  first = calendar_date_text(calendar.date_of(mark.days[0]), calendar)
  if mark.days.size == 1 { first } else { "{first} and {(mark.days.size - 1).with_commas()} more" }
}

fn label(day: Day, calendar: Calendar, clues: Clues) -> Text {
  date = calendar.date_of(day)
  if clues.years.to - clues.years.from > 2 { "{date.year}" } else { day_and_month_text(date) }
}

// Pressing a shared mark again steps through its days.
fn next_in(mark: Mark, chosen: Day?) -> Day {
  after = chosen else return mark.days[0]
  position = mark.days.find(after) else return mark.days[0]
  mark.days[(position + 1) % mark.days.size]
}
