// What to try when nothing fits.
import ./calendar { Day }
import ./clues { Clues, Sheet }
import ./reading { Reading, answers, letter_readings, readings }
import ./relax { Offer, Part, offers }
import ./wording { calendar_date_text, day_text, either, written_years_text }
import ./year_start { YearStart }

const dates_shown = 2

pub view OfferList(clues: Clues, on.relax: Clues) {
  // The fewer dates an offer lets in, the more it tells the archivist.
  live offered = offers(clues).sorted_by(offer => offer.days.size)

  <section id="offers" class="panel">
    if @offered.is_empty() {
      <hgroup>
        <h2>"No single clue is to blame"</h2>
        <p>
          "Each was relaxed in turn, and still nothing fitted. At least two will have to change."
        </p>
      </hgroup>
    } else {
      <hgroup>
        <h2>"Which clue could give way?"</h2>
        <p>"Any one of these is enough, with the other clues left as they are."</p>
      </hgroup>
      <ul>
        for i, offer in @offered key i {
          <OfferRow offer={offer} on.accept={on.relax(offer.clues)}/>
        }
      </ul>
    }
  </section>
}

view OfferRow(offer: Offer, on.accept) {
  count = offer.days.size
  button_text = "Show {count.with_noun("date", "dates")}"

  <li>
    <div>
      <h3>{title_of(offer)}</h3>
      for day in offer.days[..min(count, dates_shown)] { <p>{outcome(offer, day)}</p> }
      if count > dates_shown { <p>"and {(count - dates_shown).with_commas()} more"</p> }
    </div>
    <button aria-label="{button_text}: {title_of(offer)}" on.click={on.accept()}>
      {button_text}
    </button>
  </li>
}

fn title_of(offer: Offer) -> Text {
  match (offer.clue, offer.clues.reply) {
    (:letter(part), _) => doubt(part, :letter)
    (:reply(part), _) => doubt(part, :reply)
    (:first_year, _) => "Start the range in {offer.clues.years.from}"
    (:last_year, _) => "End the range in {offer.clues.years.to}"
    (:least_delay, some(reply)) =>
      "Allow a delay as short as {reply.delay.least.with_noun("day", "days")}"
    (:most_delay, some(reply)) =>
      "Allow a delay as long as {reply.delay.most.with_noun("day", "days")}"
    (:whole_reply, _) | (_, none) => "Set the reply aside"
  }
}

fn doubt(part: Part, sheet: Sheet) -> Text {
  match part {
    :weekday | :month | :place => "Doubt the {sheet.name}'s {part.name}"
    :day => "Doubt the {sheet.name}'s day of the month"
    :year => "Doubt the {sheet.name}'s written year"
    :calendar => "Allow the {sheet.name} either calendar"
    :year_start => "Allow the {sheet.name} any start of the year"
  }
}

// Says what the doubted clue would have to have been.
fn outcome(offer: Offer, day: Day) -> Text {
  in_letter = if offer.clue is :letter(part) { some(part) } else { none }
  letter = describe(day, letter_readings(offer.clues, day), in_letter)
  reply = offer.clues.reply else return letter
  replies = answers(offer.clues, day)
  earliest = replies.first() else panic("a day that fits has an answer")
  in_reply = if offer.clue is :reply(part) { some(part) } else { none }
  answered = describe(earliest, readings(reply.heading, earliest), in_reply)
  others = if replies.size > 1 { ", or on {(replies.size - 1).with_noun("later day")}" } else { "" }
  "{letter}, answered on {answered}{others}"
}

fn describe(day: Day, ways: [Reading], doubted: Part?) -> Text {
  dates = ways.map(it => calendar_date_text(it.date, it.calendar, note: year_note(it, doubted)))
  day_text(day, dates)
}

// A date has the historians' year, which shows neither the writer's own nor when that began.
fn year_note(reading: Reading, doubted: Part?) -> Text? {
  match doubted {
    some(:year) => "written {written_years_text(reading)}"
    some(:year_start | :place) => {
      starts = reading.years.flat_map(year => year.starts.map(start => "{start.label}"))
      if starts.size == YearStart.all.size { return "any start of the year" }
      "year from {either(starts)}"
    }
    else => none
  }
}
