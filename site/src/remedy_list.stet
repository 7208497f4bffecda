// What to try when nothing fits.
import ./calendar { Day, weekday_of }
import ./clues { Clues }
import ./reading { Reading, answers, letter_readings, readings }
import ./relax { Part, Remedy, remedies }
import ./wording { date_text, either }
import ./year_start { YearStart }

const dates_shown = 2

pub view RemedyList(clues: Clues, on.relax: Clues) {
  // The fewer dates a remedy lets in, the more it tells the archivist.
  live offered = remedies(clues).sorted_by(remedy => remedy.days.size)

  <section id="remedies" class="panel">
    if @offered.is_empty() {
      <hgroup>
        <h2>"No single clue is to blame"</h2>
        <p>
          "Each was relaxed in turn, and still nothing fitted. At least two will have to change."
        </p>
      </hgroup>
    } else {
      <hgroup>
        <h2>"Which clue could give way?"</h2>
        <p>"Any one of these is enough, with the other clues left as they are."</p>
      </hgroup>
      <ul>
        for i, remedy in @offered key i {
          <RemedyRow remedy={remedy} on.accept={on.relax(remedy.clues)}/>
        }
      </ul>
    }
  </section>
}

view RemedyRow(remedy: Remedy, on.accept) {
  count = remedy.days.size
  offer = "Show {count.with_noun("date", "dates")}"

  <li>
    <div>
      <h3>{proposal(remedy)}</h3>
      for day in remedy.days[..min(count, dates_shown)] { <p>{outcome(remedy, day)}</p> }
      if count > dates_shown { <p>"and {(count - dates_shown).with_commas()} more"</p> }
    </div>
    <button aria-label="{offer}: {proposal(remedy)}" on.click={on.accept()}>{offer}</button>
  </li>
}

fn proposal(remedy: Remedy) -> Text {
  match (remedy.clue, remedy.clues.reply) {
    (:letter(part), _) => doubt(part, "letter")
    (:reply(part), _) => doubt(part, "reply")
    (:first_year, _) => "Start the range in {remedy.clues.years.from}"
    (:last_year, _) => "End the range in {remedy.clues.years.to}"
    (:least_delay, some(reply)) =>
      "Allow a delay as short as {reply.delay.least.with_noun("day", "days")}"
    (:most_delay, some(reply)) =>
      "Allow a delay as long as {reply.delay.most.with_noun("day", "days")}"
    (:whole_reply, _) | (_, none) => "Set the reply aside"
  }
}

fn doubt(part: Part, sheet: Str) -> Text {
  match part {
    :weekday | :month | :place => "Doubt the {sheet}'s {part.name}"
    :day => "Doubt the {sheet}'s day of the month"
    :year => "Doubt the {sheet}'s written year"
    :calendar => "Allow the {sheet} either calendar"
    :year_start => "Allow the {sheet} any start of the year"
  }
}

// Says what the doubted clue would have to have been.
fn outcome(remedy: Remedy, day: Day) -> Text {
  in_letter = if remedy.clue is :letter(part) { some(part) } else { none }
  letter = describe(day, letter_readings(remedy.clues, day), in_letter)
  reply = remedy.clues.reply else return letter
  replies = answers(remedy.clues, day)
  earliest = replies.first() else panic("a day that fits has an answer")
  in_reply = if remedy.clue is :reply(part) { some(part) } else { none }
  answered = describe(earliest, readings(reply.heading, earliest), in_reply)
  others = if replies.size > 1 { ", or on {(replies.size - 1).with_noun("later day")}" } else { "" }
  "{letter}, answered on {answered}{others}"
}

fn describe(day: Day, ways: [Reading], doubted: Part?) -> Text {
  dates = ways.map(reading => {
    "{date_text(reading.date)} ({reading.calendar.label}{year_note(reading, doubted)})"
  })

  "{weekday_of(day).label}, {either(dates)}"
}

// A date has the historians' year, which shows neither the writer's own nor when that began.
fn year_note(reading: Reading, doubted: Part?) -> Text {
  match doubted {
    some(:year) => ", written {either(reading.years.map(year => "{year.number}"))}"
    some(:year_start | :place) => {
      starts = reading.years.flat_map(year => year.starts.map(start => "{start.label}"))
      if starts.size == YearStart.all.size { return ", any start of the year" }
      ", year from {either(starts)}"
    }
    else => ""
  }
}
