// Deals that have been put aside, to be compared.
import json { Json, RawJson }
import ./deal { Deal, marks_are_on_units }

pub data Entry { key number: Int, deal: Deal }
pub Entry is Json

// Returns none if the option is damaged, which is judged as it is for a deal.
fn Entry.from_saved(text: Str) -> Entry? {
  claim if result is some(entry) { marks_are_on_units(entry.deal) }

  entry = json.decode_strict<Entry>(text) catch _ { return none }
  if entry.deal.has_stray_mark() { none } else { entry }
}

pub type Shortlist {
  pub readonly entries: List<Entry> = [],
  last_number: Int = 0,
  // How many damaged options were left out when this list was read.
  pub readonly left_out: Int = 0,
}

pub Shortlist is Json { skip left_out }

// No two options share a number, so opening or removing one can't touch another. As a claim on the
// type, this would make a whole saved list unreadable if an earlier version had repeated a number.
spec fn is_well_numbered(list: Shortlist) -> Bool {
  every i, a in list.entries {
    a.number <= list.last_number and every j, b in list.entries { i == j or a.number != b.number }
  }
}

pub fn Shortlist.new() -> Shortlist {
  claim is_well_numbered(result)

  Shortlist {}
}

// Leaves out the options that can't be read, and returns none if the text isn't a list at all.
pub fn Shortlist.from_saved(text: Str) -> Shortlist? {
  claim if result is some(list) { is_well_numbered(list) }
  claim if result is some(list) {
    every entry in list.entries { marks_are_on_units(entry.deal) }
  }

  claim match (json.try_decode<SavedParts>(text), read_whole(text)) {
    (none, _) => result is none
    (_, some(saved)) => result == saved.renumbered()
    (some(parts), none) => result is some(list) and recovers(list, parts)
  }

  parts = try json.try_decode<SavedParts>(text)
  if read_whole(text) is some(saved) { saved.renumbered() } else { salvage(parts) }
}

// Returns none if any of the list is damaged.
fn read_whole(text: Str) -> Shortlist? {
  list = json.decode_strict<Shortlist>(text) catch _ { return none }
  if list.entries.any(entry => entry.deal.has_stray_mark()) { none } else { list }
}

// A saved Shortlist whose parts haven't been read yet, so that damage to one spoils no other. Every
// version has saved `entries`, so a text without it isn't an empty list.
data SavedParts is Json { entries: List<RawJson>, last_number: RawJson? = none }

// What may still be read of a damaged option.
data Numbered is Json { number: Int }

fn salvage(saved: SavedParts) -> Shortlist {
  claim is_well_numbered(result) and recovers(result, saved)

  entries = saved.entries.filter_map(part => Entry.from_saved(part.text()))
  var last_number = 0
  if saved.last_number is some(part) and json.try_decode<Int>(part.text()) is some(number) {
    last_number = number
  }

  for at, part in saved.entries {
    invariant every done in saved.entries[..at] {
      if json.try_decode<Numbered>(done.text()) is some(option) { option.number <= last_number }
    }

    if json.try_decode<Numbered>(part.text()) is some(option) {
      last_number = max(last_number, option.number)
    }
  }

  Shortlist { entries, last_number, left_out: saved.entries.size - entries.size }.renumbered()
}

// The list has just the options that can be read, each by itself, and counts the rest. Its next
// number is above every one that can be read, even a damaged option's.
spec fn recovers(list: Shortlist, saved: SavedParts) -> Bool {
  keeps_options(list.entries, saved.entries.filter_map(part => Entry.from_saved(part.text())))
    and list.left_out == saved.entries.size - list.entries.size
    and (every part in saved.entries {
      if json.try_decode<Numbered>(part.text()) is some(option) {
        option.number <= list.last_number
      }
    })
    and (if saved.last_number is some(part) and json.try_decode<Int>(part.text()) is some(number) {
      number <= list.last_number
    })
}

// The deals are the same, and each has its number unless an earlier option had that too.
spec fn keeps_options(after: [Entry], before: [Entry]) -> Bool {
  after.size == before.size and every i, entry in before {
    after[i].deal == entry.deal
      and (after[i].number == entry.number or any j in 0..i { before[j].number == entry.number })
  }
}

// An option whose number is already taken gets a new one.
fn Shortlist.renumbered(self) -> Shortlist {
  claim is_well_numbered(result)
  claim keeps_options(result.entries, @entries) and result.last_number >= @last_number
  claim result.left_out == @left_out
  claim if is_well_numbered(self) { result == self }

  var list = Shortlist { last_number: @last_number, left_out: @left_out }
  for entry in @entries { list.last_number = max(list.last_number, entry.number) }
  for at, entry in @entries {
    // The options so far are kept. A new number is above all the saved ones, so it's nobody's.
    invariant is_well_numbered(list) and keeps_options(list.entries, @entries[..at])
    invariant every other in @entries { other.number <= list.last_number }
    invariant every kept in list.entries {
      (any j in 0..at { @entries[j].number == kept.number })
        or every other in @entries { other.number < kept.number }
    }

    is_taken = list.entries.any(other => other.number == entry.number)
    if is_taken { list.last_number += 1 }
    list.entries.push(if is_taken { Entry { ..entry, number: list.last_number } } else { entry })
  }

  list
}

pub fn Shortlist.has(self, deal: Deal) -> Bool { @entries.any(entry => entry.deal == deal) }

// A number is never used again, so "option 2" goes on meaning the same deal.
pub fn Shortlist.add(edit self, deal: Deal) {
  claim if is_well_numbered(old self) { is_well_numbered(self) }
  claim if (old self).has(deal) {
    identical(self, old self)
  } else {
    @entries == old @entries + [Entry { number: @last_number, deal }]
      and @last_number > old @last_number
  }

  if @has(deal) { return }
  @last_number += 1
  @entries.push(Entry { number: @last_number, deal })
}

pub fn Shortlist.remove(edit self, number: Int) {
  claim if is_well_numbered(old self) { is_well_numbered(self) }
  claim @entries == (old @entries).filter(entry => entry.number != number)
  claim @last_number == old @last_number

  @entries.retain(entry => entry.number != number)
}

pub fn Shortlist.put_back(edit self, entry: Entry) {
  claim if is_well_numbered(old self) { is_well_numbered(self) }
  claim @has(entry.deal) and @last_number >= old @last_number
  claim every other in old @entries { @entries.has(other) }

  if @has(entry.deal) { return }

  // If the browser's storage was cleared meanwhile, the numbers have started over.
  if @entries.any(other => other.number == entry.number) {
    @add(entry.deal)
    return
  }

  @last_number = max(@last_number, entry.number)
  @entries.push(entry)
  @entries.sort_by(it => it.number)
}
