// Deals that have been put aside, to be compared.
import json { Json }
import ./deal { Deal }

pub data Entry { key number: Int, deal: Deal }
pub Entry is Json

pub data Shortlist { entries: List<Entry> = [], last_number: Int = 0 }
pub Shortlist is Json

pub fn Shortlist.has(self, deal: Deal) -> Bool { @entries.any(entry => entry.deal == deal) }

// A number is never used again, so "option 2" goes on meaning the same deal.
pub fn Shortlist.add(edit self, deal: Deal) {
  if @has(deal) { return }
  @last_number += 1
  @entries.push(Entry { number: @last_number, deal })
}

pub fn Shortlist.remove(edit self, number: Int) { @entries.retain(entry => entry.number != number) }

pub fn Shortlist.put_back(edit self, entry: Entry) {
  if @has(entry.deal) { return }
  @entries.push(entry)
  @entries.sort_by(it => it.number)
}
