import widgets/tooltips
import ./clue_form { ClueForm }
import ./clues { Clues }
import ./entry { Entry, HeadingEntry }
import ./findings { Findings }

var entry = Entry {
  letter: HeadingEntry {
    weekdays: [:tuesday],
    months: [:february],
    day: "9",
    year: "17??",
    calendars: [:julian, :gregorian],
    year_starts: [:january, :lady_day],
  },
}

live clues: Clues? = some(@entry.clues()) catch _ { none }

view Page() {
  <div class="page">
    <header>
      <hgroup>
        <h1>"Dating an Old Letter"</h1>
        <p>"Enter what you can read, and see every day on which it could have been written."</p>
      </hgroup>
    </header>
    <main>
      <ClueForm entry={edit @entry}/>
      <div class="findings">
        if @clues is some(clues) {
          <Findings clues={clues}/>
        } else {
          <section class="panel">
            <h2>"One of the clues is unfinished"</h2>
            <p class="muted">"The dates will be back once you've mended what's marked in red."</p>
          </section>
        }
      </div>
    </main>
    <tooltips.Tooltips/>
  </div>
}
