// Reads a deal or a shortlist from the text that the browser saved, which may have been damaged.
import json { Json, RawJson }
import ./deal { Deal, marks_are_on_units }
import ./shortlist { Entry, Shortlist, is_well_numbered, keeps_options }

// Returns none if there's any damage. An unknown field may be a misspelled one, so it can't be
// skipped: the real one would take the default that's there for older saves.
fn read_undamaged<T: Json + Owned>(text: Str, has_stray_mark: fn(T) -> Bool) -> T? {
  found = json.decode_strict<T>(text) catch _ { return none }
  if has_stray_mark(found) { none } else { found }
}

pub fn read_deal(text: Str) -> Deal? {
  claim if result is some(deal) { marks_are_on_units(deal) }

  read_undamaged<Deal>(text, deal => deal.has_stray_mark())
}

fn read_option(text: Str) -> Entry? {
  claim if result is some(entry) { marks_are_on_units(entry.deal) }

  read_undamaged<Entry>(text, entry => entry.deal.has_stray_mark())
}

fn read_whole(text: Str) -> Shortlist? {
  read_undamaged<Shortlist>(text, list => list.entries.any(entry => entry.deal.has_stray_mark()))
}

// Leaves out the options that can't be read, and returns none if the text isn't a list at all.
pub fn read_shortlist(text: Str) -> Shortlist? {
  claim if result is some(list) { is_well_numbered(list) }
  claim if result is some(list) {
    every entry in list.entries { marks_are_on_units(entry.deal) }
  }

  claim match (json.try_decode<SavedParts>(text), read_whole(text)) {
    (none, _) => result is none
    (_, some(saved)) => result == Shortlist.restored(saved.entries, saved.last_number)
    (some(parts), none) => result is some(list) and recovers(list, parts)
  }

  // This alone decides whether it's a list. A text that has lost its `entries` would decode as an
  // empty Shortlist.
  parts = try json.try_decode<SavedParts>(text)

  // `salvage` could read a sound list too, but it decodes each option twice. And Stet checks a
  // change to Shortlist against older saves only while the program decodes one whole.
  saved = read_whole(text) else return salvage(parts)
  Shortlist.restored(saved.entries, saved.last_number)
}

// A saved Shortlist whose parts haven't been read yet, so that damage to one spoils no other. Every
// version has saved `entries`, so a text without it isn't an empty list.
data SavedParts is Json { entries: List<RawJson>, last_number: RawJson? = none }

// What may still be read of a damaged option.
data Numbered is Json { number: Int }

fn salvage(saved: SavedParts) -> Shortlist {
  claim is_well_numbered(result) and recovers(result, saved)

  entries = saved.entries.filter_map(part => read_option(part.text()))
  var last_number = 0
  if saved.last_number is some(part) and json.try_decode<Int>(part.text()) is some(number) {
    last_number = number
  }

  for at, part in saved.entries {
    invariant every done in saved.entries[..at] {
      if json.try_decode<Numbered>(done.text()) is some(option) { option.number <= last_number }
    }

    if json.try_decode<Numbered>(part.text()) is some(option) {
      last_number = max(last_number, option.number)
    }
  }

  Shortlist.restored(entries, last_number, left_out: saved.entries.size - entries.size)
}

// The list has just the options that can be read, each by itself, and counts the rest. Its next
// number is above every one that can be read, even a damaged option's.
spec fn recovers(list: Shortlist, saved: SavedParts) -> Bool {
  keeps_options(list.entries, saved.entries.filter_map(part => read_option(part.text())))
    and list.left_out == saved.entries.size - list.entries.size
    and (every part in saved.entries {
      if json.try_decode<Numbered>(part.text()) is some(option) {
        option.number <= list.last_number
      }
    })
    and (if saved.last_number is some(part) and json.try_decode<Int>(part.text()) is some(number) {
      number <= list.last_number
    })
}
