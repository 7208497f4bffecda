import widgets/toasts
import widgets/tooltips
import ./clue_form { ClueForm }
import ./clues { Clues }
import ./entry { Entry, HeadingEntry }
import ./findings { Findings }

var entry = Entry {
  letter: HeadingEntry {
    weekdays: [:tuesday],
    months: [:february],
    day: "9",
    year: "17??",
    calendars: [:julian, :gregorian],
    year_starts: [:january, :lady_day],
  },
}

live clues: Clues? = some(@entry.clues()) catch _ { none }

action replace_entry(next: Entry, notice: Text) {
  restart if running

  before = replace(edit @entry, next)
  if await toasts.show_with_button(notice, "Undo") { @entry = before }
}

fn relax_to(looser: Clues) {
  var next = copy @entry
  next.fill(looser)
  replace_entry(next, "One clue was relaxed.")
}

view Page() {
  <div class="page">
    <header>
      <hgroup>
        <h1>"Dating an Old Letter"</h1>
        <p>"Enter what you can read, and see every day on which it could have been written."</p>
      </hgroup>
    </header>
    <main>
      // Undo is withdrawn at the next edit, which it would erase.
      <ClueForm entry={edit @entry} on.input={replace_entry.stop()}/>
      <div class="findings" tabindex="-1">
        if @clues is some(clues) {
          <Findings clues={clues} on.relax={relax_to(value)}/>
        } else {
          <section class="panel">
            <h2>"One of the clues is unfinished"</h2>
            <p class="muted">"The dates will be back once you've mended what's marked in red."</p>
          </section>
        }
      </div>
    </main>
    <toasts.ToastList/>
    <tooltips.Tooltips/>
  </div>
}
