// The clues live in the page's address, so that a reload, a bookmark or a link brings them back.
import browser
import json
import router
import widgets/toasts
import ./entry { Entry }
import ./examples { opening_entry }

pub fn entry_in_address() -> Entry { linked_entry() else opening_entry }

fn linked_entry() -> Entry? { json.try_decode<Entry>(try router.query("clues")) }

pub fn is_link_damaged() -> Bool { router.query("clues") is not none and linked_entry() is none }

pub fn keep_in_address(entry: Entry) { router.replace(address_of(entry)) }

// The clues that were there stay in the browser's history, where Back finds them.
pub fn step_to(entry: Entry) { router.step(address_of(entry)) }

fn address_of(entry: Entry) -> Href {
  if entry == opening_entry { "/" } else { "?clues={json.encode(entry)}" }
}

pub fn copy_link() {
  copy_text("{window.origin}{router.url}", "A link to these clues was copied.")
}

pub action copy_text(text: Text, notice: Text) {
  queue if running

  if await Clipboard.write(text) {
    toasts.show(notice, kind: :success)
  } else {
    toasts.show("This browser wouldn't copy it.", kind: :error)
  }
}
