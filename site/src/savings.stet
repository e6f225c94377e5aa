// Finds small concessions that would make a refit cheaper, by quoting each one in full.
import ./advice { shortage, unserved }
import ./aircraft { Bay, Side }
import ./cabin { Cabin, Unit, fitted_count, usable_count }
import ./catalog { Class, Fixture, Inches, Purpose, SeatModel, models_for }
import ./change { Change, changed }
import ./deal { Deal }
import ./proposal { Proposal }
import ./wishes { Section }

// A change that goes further than these is a different cabin, and not a concession.
const max_pitch_change = 2
const max_usable_seats_lost = 6

// The changes that can be suggested as savings.
pub type Concession =
  | line_up
  | old_covers
  | model(Class, SeatModel)
  | pitch(Class, Inches)
  | fixture(Bay, Side, Fixture?)

pub fn Concession.change(self) -> Change {
  match self {
    :line_up => :align_rows(true)
    :old_covers => :new_covers(false)
    :model(class, model) => :model(class, model)
    :pitch(class, pitch) => :pitch(class, pitch)
    :fixture(bay, side, fixture) => :fixture(bay, side, fixture)
  }
}

pub data SeatChange { class: Class, gained: Int }

// `seats` has each class whose usable seats change, from the nose to the tail.
pub data Saving { key concession: Concession, dollars: Int, days: Int, seats: List<SeatChange> }
  where dollars > 0

// Both deals have quotes, they differ by what the saving says, and it's a small concession that
// stays within the passenger limit.
spec fn is_honest(saving: Saving, deal: Deal, current: Proposal) -> Bool {
  opaque

  taken = Proposal(changed(deal, saving.concession.change()))
  (some(before), some(after)) = (current.quote, taken.quote) else return false
  saving.dollars == before.total() - after.total()
    and saving.days == before.days() - after.days()
    and lists_changes(saving.seats, current.refit.after, taken.refit.after)
    and is_small(current.refit.after, taken.refit.after)
    and fitted_count(taken.refit.after) <= 186
}

// Just the classes whose seats change are listed, each once, in order, and with what it gains.
spec fn lists_changes(changes: [SeatChange], before: Cabin, after: Cabin) -> Bool {
  (every it in changes {
    it.gained == after.usable_seats_in(it.class) - before.usable_seats_in(it.class)
  })
    and (every class: Class {
      changes.any(it => it.class == class)
        == (after.usable_seats_in(class) != before.usable_seats_in(class))
    })
    and (every i in 1..changes.size { Int(changes[i - 1].class) < Int(changes[i].class) })
}

// At most six seats are lost, in all and from any one class. A class that had beds has only beds, a
// cabin that had an accessible lavatory still has one, and no more passengers are left without a
// galley, or without a lavatory.
spec fn is_small(before: Cabin, after: Cabin) -> Bool {
  usable_count(before) - usable_count(after) <= 6
    and (every class: Class {
      before.usable_seats_in(class) - after.usable_seats_in(class) <= 6
    })
    and (every class: Class { keeps_beds(class, before, after) })
    and keeps_access(before, after)
    and shortage(:galley, after) <= shortage(:galley, before)
    and shortage(:lavatory, after) <= shortage(:lavatory, before)
}

// The beds are named here, so that a slip in the catalog can't change both the code and the claim.
spec fn keeps_beds(class: Class, before: Cabin, after: Cabin) -> Bool {
  had_beds = any unit in before.units {
    unit.item is :seats(row) and row.class == class and row.model is :albatross | :condor
  }

  not had_beds or every unit in after.units {
    if unit.item is :seats(row) and row.class == class { row.model is :albatross | :condor }
  }
}

spec fn keeps_access(before: Cabin, after: Cabin) -> Bool {
  every was in before.units {
    if was.item is :fixture(:accessible_lavatory, _) {
      any now in after.units { now.item is :fixture(:accessible_lavatory, _) }
    }
  }
}

// The largest comes first. A deal that can't be quoted has none.
pub fn savings(deal: Deal) -> List<Saving> {
  claim every found in result { is_honest(found, deal, Proposal(deal)) }
  claim every i in 1..result.size { result[i - 1].dollars >= result[i].dollars }

  current = Proposal(deal)
  found = alternatives(deal).filter_map(rivals => {
    rivals.filter_map(concession => saving(concession, deal, current)).max_by(it => it.dollars)
  })

  found.sorted_by(it => -it.dollars)
}

fn saving(concession: Concession, deal: Deal, current: Proposal) -> Saving? {
  claim if result is some(found) {
    found.concession == concession and is_honest(found, deal, current)
  }

  before = try current.quote
  other = Proposal(changed(deal, concession.change()))
  after = try other.quote
  dollars = before.total() - after.total()
  if dollars <= 0 or gives_up_too_much(current.refit.after, other.refit.after) { return none }
  seats = seat_changes(current.refit.after, other.refit.after)
  Saving { concession, dollars, days: before.days() - after.days(), seats }
}

fn seat_changes(before: Cabin, after: Cabin) -> List<SeatChange> {
  claim lists_changes(result, before, after)

  Class.all.filter_map(class => {
    gained = after.usable_seats_in(class) - before.usable_seats_in(class)
    if gained != 0 { SeatChange { class, gained } } else { none }
  })
}

fn gives_up_too_much(before: Cabin, after: Cabin) -> Bool {
  claim result == not is_small(before, after)

  before.usable_seats() - after.usable_seats() > max_usable_seats_lost
    or Class.all.any(
      class => before.usable_seats_in(class) - after.usable_seats_in(class) > max_usable_seats_lost
    )
    or Class.all.any(class => loses_beds(class, before, after))
    or (has_accessible_lavatory(before) and not has_accessible_lavatory(after))
    or adds_to_shortage(:galley, before, after)
    or adds_to_shortage(:lavatory, before, after)
}

fn loses_beds(class: Class, before: Cabin, after: Cabin) -> Bool {
  claim result == not keeps_beds(class, before, after)

  before.units.any(it => it.row() is some(row) and row.class == class and row.model.is_bed())
    and after.units.any(
      it => it.row() is some(row) and row.class == class and not row.model.is_bed()
    )
}

fn has_accessible_lavatory(cabin: Cabin) -> Bool {
  cabin.units.any(unit => unit.item is :fixture(:accessible_lavatory, _))
}

fn adds_to_shortage(purpose: Purpose, before: Cabin, after: Cabin) -> Bool {
  unserved(purpose, after) > unserved(purpose, before)
}

// Those in one list all set the same thing, so only the best that's allowed is worth showing.
fn alternatives(deal: Deal) -> List<List<Concession>> {
  sound = deal.returned_cabin().units.filter(unit => not unit.is_worn)
  var lists: List<List<Concession>> = [[:line_up], [:old_covers]]
  for (class, section) in deal.wishes.in_order() {
    on_board = models_for(class).filter(model => sound.any(unit => unit.row()?.model == model))
    lists.push(on_board.map(model => Concession.model(class, model)))
    lists.push(nearby_pitches(class, section))
  }

  for bay in Bay.all {
    for side in Side.all {
      lists.push([:fixture(bay, side, fixture_in(bay, side, sound))])
    }
  }

  lists.map(rivals => rivals.filter(it => changed(copy deal, it.change()) != deal))
}

fn fixture_in(bay: Bay, side: Side, units: [Unit]) -> Fixture? {
  for unit in units {
    if unit.item is :fixture(fixture, at) and at == bay and unit.side == side { return fixture }
  }

  none
}

fn nearby_pitches(class: Class, section: Section) -> List<Concession> {
  var pitches = List<Concession>()
  for step in -max_pitch_change..=max_pitch_change {
    if Inches.of(section.pitch + step) is some(pitch) { pitches.push(:pitch(class, pitch)) }
  }

  pitches
}
