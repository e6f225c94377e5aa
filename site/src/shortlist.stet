// Deals that have been put aside, to be compared.
import json { Json }
import ./deal { Deal }

pub data Entry { key number: Int, deal: Deal }
pub Entry is Json

pub type Shortlist { pub readonly entries: List<Entry> = [], last_number: Int = 0 }
pub Shortlist is Json

// No two options share a number, so opening or removing one can't touch another. As a claim on the
// type, this would make a whole saved list unreadable if an earlier version had repeated a number.
spec fn is_well_numbered(list: Shortlist) -> Bool {
  every i, a in list.entries {
    a.number <= list.last_number and every j, b in list.entries { i == j or a.number != b.number }
  }
}

pub fn Shortlist.new() -> Shortlist {
  claim is_well_numbered(result)

  Shortlist {}
}

pub fn Shortlist.from_saved(text: Str) -> Shortlist? {
  claim if result is some(list) { is_well_numbered(list) }
  claim if json.try_decode<Shortlist>(text) is some(saved) { result == saved.renumbered() }

  saved = try json.try_decode<Shortlist>(text)
  saved.renumbered()
}

// An option whose number is already taken gets a new one.
fn Shortlist.renumbered(self) -> Shortlist {
  claim is_well_numbered(result)
  claim result.entries.size == @entries.size
  claim every i, entry in @entries { result.entries[i].deal == entry.deal }
  claim if is_well_numbered(self) { result == self }

  var list = Shortlist { last_number: @last_number }
  for entry in @entries { list.last_number = max(list.last_number, entry.number) }
  for entry in @entries {
    is_taken = list.entries.any(other => other.number == entry.number)
    if is_taken { list.last_number += 1 }
    list.entries.push(if is_taken { Entry { ..entry, number: list.last_number } } else { entry })
  }

  list
}

pub fn Shortlist.has(self, deal: Deal) -> Bool { @entries.any(entry => entry.deal == deal) }

// A number is never used again, so "option 2" goes on meaning the same deal.
pub fn Shortlist.add(edit self, deal: Deal) {
  claim if is_well_numbered(old self) { is_well_numbered(self) }
  claim if (old self).has(deal) {
    identical(self, old self)
  } else {
    @entries == old @entries + [Entry { number: @last_number, deal }]
      and @last_number > old @last_number
  }

  if @has(deal) { return }
  @last_number += 1
  @entries.push(Entry { number: @last_number, deal })
}

pub fn Shortlist.remove(edit self, number: Int) {
  claim if is_well_numbered(old self) { is_well_numbered(self) }
  claim @entries == (old @entries).filter(entry => entry.number != number)
  claim @last_number == old @last_number

  @entries.retain(entry => entry.number != number)
}

pub fn Shortlist.put_back(edit self, entry: Entry) {
  claim if is_well_numbered(old self) { is_well_numbered(self) }
  claim @has(entry.deal) and @last_number >= old @last_number
  claim every other in old @entries { @entries.has(other) }

  if @has(entry.deal) { return }

  // If the browser's storage was cleared meanwhile, the numbers have started over.
  if @entries.any(other => other.number == entry.number) {
    @add(entry.deal)
    return
  }

  @last_number = max(@last_number, entry.number)
  @entries.push(entry)
  @entries.sort_by(it => it.number)
}
