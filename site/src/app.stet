import icons { Icon }
import router
import widgets/menus
import widgets/toasts
import widgets/tooltips
import ./clue_form { ClueForm, Unfinished }
import ./clues { Clues, Sheet }
import ./entry { Entry }
import ./examples { examples }
import ./findings { Findings }
import ./sharing

var entry = sharing.entry_in_address()
var sheet = Sheet.letter

live clues: Clues? = some(@entry.clues()) catch _ { none }

task follow_entry {
  restart on @entry

  if sharing.is_link_damaged() {
    toasts.show(
      "That link's clues couldn't be read, so this is an example.",
      kind: :error,
      duration: 0s,
    )
  }

  sharing.keep_in_address(@entry)
}

task follow_history {
  restart on router.url

  if router.arrival == :back_forward {
    show_undo.stop()
    @entry = sharing.entry_in_address()
  }
}

// A second press changes nothing, and so leaves the first one's Undo in place.
fn replace_entry(next: Entry, notice: Str) {
  if next == @entry { return }
  show_undo(@entry, notice)
  step_to(next)
}

// Whatever replaces the whole form goes through this, so that Back can undo it.
fn step_to(next: Entry) {
  sharing.step_to(next)
  @entry = next
}

action show_undo(before: Entry, notice: Text) {
  restart if running

  if await toasts.show_with_button(notice, "Undo") { step_to(before) }
}

fn open_letter(next: Entry, notice: Str) {
  @sheet = :letter
  replace_entry(next, notice)
}

fn relax_to(looser: Clues) {
  var next = copy @entry
  next.fill(looser)
  replace_entry(next, "One clue was relaxed.")
}

view Page() {
  <div class="page">
    <header>
      <hgroup>
        <h1>"Dating an Old Letter"</h1>
        <p>"Enter what you can read, and see every day on which it could have been written."</p>
      </hgroup>
      <Toolbar/>
    </header>
    <main>
      // Undo is withdrawn at the next edit, which it would erase.
      <ClueForm entry={edit @entry} sheet={edit @sheet} on.input={show_undo.stop()}/>
      <div class="findings" tabindex="-1">
        for example in examples if example.entry == @entry {
          <p class="example"><strong>"{example.title}. "</strong> {example.note}</p>
        }
        if @clues is some(clues) {
          <Findings clues={clues} on.relax={relax_to(value)}/>
        } else {
          <Unfinished entry={@entry}/>
        }
      </div>
    </main>
    <toasts.ToastList/>
    <tooltips.Tooltips/>
  </div>
}

view Toolbar() {
  <div class="row">
    <menus.Menu>
      view label() { <Icon name={icons.scroll_text}/>"Examples" }
      for example in examples {
        <menus.MenuItem on.click={open_letter(example.entry, "The example replaced the clues.")}>
          {example.title}
        </menus.MenuItem>
      }
    </menus.Menu>
    <button on.click={open_letter(Entry {}, "The clues were cleared.")}>
      <Icon name={icons.feather}/>"New letter"
    </button>
    <button on.click={sharing.copy_link()}><Icon name={icons.link}/>"Copy link"</button>
  </div>
}
