// The page's shortlist, which is saved in the browser.
import storage
import widgets/toasts
import ./deal { Deal }
import ./saved_work { read_shortlist }
import ./shortlist { Entry, Shortlist }

live saved = storage.slot("shortlist", Shortlist(), from_text: read_shortlist)

task report_damage {
  left_out = @saved.value.left_out
  message = if @saved.is_unreadable {
    "The saved shortlist couldn't be read, so it has started afresh."
  } else if left_out > 0 {
    "{left_out.with_noun("option", "options")} couldn't be read from the saved shortlist."
  } else {
    return
  }

  toasts.show(message, kind: :warning, duration: 0s)
}

pub fn has(deal: Deal) -> Bool { @saved.value.has(deal) }

// As a live value, this made the page slower to open on a long list.
pub fn entries() -> List<Entry> { @saved.value.entries }

pub fn add(deal: Deal) {
  @saved.change(it => it.add(deal))
  toasts.show("Added to the shortlist", kind: :success)
}

pub action remove(entry: Entry) {
  overlap if running

  @saved.change(it => it.remove(entry.number))
  if await toasts.show_with_button("Removed option {entry.number}", "Put back") {
    @saved.change(it => it.put_back(entry))
  }
}
