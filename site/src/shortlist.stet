// Deals that have been put aside, to be compared.
import json { Json }
import ./deal { Deal }

pub data Entry { key number: Int, deal: Deal }
pub Entry is Json

pub type Shortlist {
  pub readonly entries: List<Entry> = [],
  pub readonly last_number: Int = 0,
  // How many damaged options were left out when this list was read.
  pub readonly left_out: Int = 0,
}

pub Shortlist is Json { skip left_out }

// No two options share a number, so opening or removing one can't touch another. As a claim on the
// type, this would make a whole saved list unreadable if an earlier version had repeated a number.
pub spec fn is_well_numbered(list: Shortlist) -> Bool {
  are_well_numbered(list.entries, list.last_number)
}

spec fn are_well_numbered(entries: [Entry], last_number: Int) -> Bool {
  every i, a in entries {
    a.number <= last_number and every j, b in entries { i == j or a.number != b.number }
  }
}

pub fn Shortlist.new() -> Shortlist {
  claim is_well_numbered(result)

  Shortlist {}
}

pub fn Shortlist.has(self, deal: Deal) -> Bool { @entries.any(entry => entry.deal == deal) }

// A number is never used again, so "option 2" goes on meaning the same deal.
pub fn Shortlist.add(edit self, deal: Deal) {
  claim if is_well_numbered(old self) { is_well_numbered(self) }
  claim if (old self).has(deal) {
    identical(self, old self)
  } else {
    @entries == old @entries + [Entry { number: @last_number, deal }]
      and @last_number > old @last_number
  }

  if @has(deal) { return }
  @last_number += 1
  @entries.push(Entry { number: @last_number, deal })
}

pub fn Shortlist.remove(edit self, number: Int) {
  claim if is_well_numbered(old self) { is_well_numbered(self) }
  claim @entries == (old @entries).filter(entry => entry.number != number)
  claim @last_number == old @last_number

  @entries.retain(entry => entry.number != number)
}

pub fn Shortlist.put_back(edit self, entry: Entry) {
  claim if is_well_numbered(old self) { is_well_numbered(self) }
  claim @has(entry.deal) and @last_number >= old @last_number
  claim every other in old @entries { @entries.has(other) }

  if @has(entry.deal) { return }

  // If the browser's storage was cleared meanwhile, the numbers have started over.
  if @entries.any(other => other.number == entry.number) {
    @add(entry.deal)
    return
  }

  @last_number = max(@last_number, entry.number)
  @entries.push(entry)
  @entries.sort_by(it => it.number)
}

// The deals are the same, and each has its number unless an earlier option had that too.
pub spec fn keeps_options(after: [Entry], before: [Entry]) -> Bool {
  after.size == before.size and every i, entry in before {
    after[i].deal == entry.deal
      and (after[i].number == entry.number or any j in 0..i { before[j].number == entry.number })
  }
}

// The list of these options, as they were saved. One whose number is already taken gets a new one.
pub fn Shortlist.restored(entries: [Entry], last_number: Int, left_out: Int = 0) -> Shortlist {
  claim is_well_numbered(result)
  claim keeps_options(result.entries, entries) and result.last_number >= last_number
  claim result.left_out == left_out
  claim if are_well_numbered(entries, last_number) {
    result.entries == entries and result.last_number == last_number
  }

  var list = Shortlist { last_number, left_out }
  for entry in entries { list.last_number = max(list.last_number, entry.number) }
  for at, entry in entries {
    // The options so far are kept. A new number is above all the saved ones, so it's nobody's.
    invariant is_well_numbered(list) and keeps_options(list.entries, entries[..at])
    invariant every other in entries { other.number <= list.last_number }
    invariant every kept in list.entries {
      (any j in 0..at { entries[j].number == kept.number })
        or every other in entries { other.number < kept.number }
    }

    is_taken = list.entries.any(other => other.number == entry.number)
    if is_taken { list.last_number += 1 }
    list.entries.push(if is_taken { Entry { ..entry, number: list.last_number } } else { entry })
  }

  list
}
