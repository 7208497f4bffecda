// What the search found.
import ./clues { Clues }
import ./search { search }

pub view Findings(clues: Clues) {
  live found = search(clues)

  <section class="panel">
    <hgroup id="verdict" role="status">
      <h2>{verdict(@found.days.size)}</h2>
      <p>
        "Every day from {clues.years.from} to {clues.years.to} was tried."
        if clues.reply is not none {
          " The reply rules out {@found.ruled_out.size.with_commas()}."
        }
      </p>
    </hgroup>
  </section>
}

fn verdict(count: Int) -> Text {
  match count {
    0 => "No date fits"
    1 => "Only one date fits"
    else => "{count.with_commas()} dates fit"
  }
}
