// What the search found.
import ./calendar { Day }
import ./clues { Clues, Heading, Sheet, Years }
import ./date_list { DateList }
import ./offer_list { OfferList }
import ./papers { Papers }
import ./place { Place }
import ./search { search }
import ./timeline { Timeline }
import ./wording { date_text }
import ./working { Working }

// This outlasts the view, which goes away whenever a clue is half typed.
var picked: Day? = none

pub view Findings(clues: Clues, on.relax: Clues) {
  live found = search(clues)

  // A picked date stays chosen for as long as it fits. Otherwise the first one is.
  live position = if @picked is some(day) { @found.days.find(day) else 0 } else { 0 }
  live chosen: Day? = @found.days.get(@position)

  <Papers clues={clues} chosen={@chosen}/>
  <div class="jump-track">
    <button class="jump" on.click={Window.focus("verdict")}>"{verdict(@found.days.size)} ↓"</button>
  </div>
  <section class="panel">
    <hgroup id="verdict" role="status" tabindex="-1">
      <h2>{verdict(@found.days.size)}</h2>
      <LoneSmudgeNote sheet={:letter} heading={clues.heading}/>
      if clues.reply is some(reply) { <LoneSmudgeNote sheet={:reply} heading={reply.heading}/> }
      for place in clues.changing_places() { <p class="change">{change_text(place)}</p> }
      <p>
        "The search covers every day {span_text(clues.years)}."
        if clues.reply is not none {
          " The reply rules out {@found.ruled_out.size.with_commas()}."
        }
      </p>
    </hgroup>
    if @found.days.size + @found.ruled_out.size > 0 {
      <Timeline clues={clues} found={@found} chosen={@chosen} on.choose={@picked = value}/>
    }
  </section>
  if @chosen is some(day) {
    <div class="details">
      <DateList clues={clues} days={@found.days} chosen={@position} on.choose={@picked = value}/>
      <Working clues={clues} day={day}/>
    </div>
  } else {
    <OfferList clues={clues} on.relax={on.relax(value)}/>
  }
}

// One ? may have been typed for a blot that hides two figures.
view LoneSmudgeNote(sheet: Sheet, heading: Heading) {
  if heading.day.figures.is_lone_smudge() {
    <p class="lone-smudge">
      "A lone ? in the {sheet.name}'s day means 1 to 9. Type ?? if it may have two figures."
    </p>
  }
}

fn verdict(count: Int) -> Text {
  match count {
    0 => "No date fits"
    1 => "Only one date fits"
    else => "{count.with_commas()} dates fit"
  }
}

fn change_text(place: Place) -> Text {
  (last, first) = (date_text(place.last_julian_date()), date_text(place.first_gregorian_date()))
  "In {place.label}, {last} was followed by {first}."
}

fn span_text(years: Years) -> Text {
  if years.from == years.to { "of {years.from}" } else { "from {years.from} to {years.to}" }
}
