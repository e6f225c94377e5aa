// A cabin that's being laid out, a row at a time, from the nose to the tail.
import ./aircraft { Bay, Exit, Side, Station }
import ./cabin { Cabin, Row, Unit }
import ./catalog { Class }
import ./wishes { Section, Wishes }

// Seats only go between the two doors.
const seating_start = Exit.front_door.end
const seating_end = Exit.rear_door.start

pub type Draft {
  pub readonly cabin: Cabin,
  // The station just behind the last row.
  pub readonly back: Station,
  rows: Int,
}

// Starts with the fixtures, since their bays are fixed and the rows have to go around them.
pub fn Draft.new(wishes: Wishes) -> Draft {
  var cabin = Cabin()
  for bay in Bay.all {
    for side in Side.all {
      fixture = wishes.fixtures.get((bay, side)) else continue
      unit = Unit.at(:fixture(fixture, bay), side, bay.start) else panic("a bay blocks an exit")
      if not cabin.has_room(unit) { panic("two bays overlap") }
      cabin.install(unit)
    }
  }

  Draft { cabin, back: seating_start, rows: 0 }
}

// Puts the next row at this station, on each side that has room for it. Returns false if neither
// has. An exit passage may serve as a row's legroom, but a fixture may not.
pub fn Draft.add_row_at(edit self, class: Class, section: Section, station: Int) -> Bool {
  if station < @back + section.legroom() or station > seating_end - section.model.depth {
    return false
  }

  row = Row { number: @rows + 1, class, model: section.model }
  var is_placed = false
  for side in Side.all {
    unit = Unit.at(:seats(row), side, station) else continue
    if @cabin.has_room(unit, legroom: section.legroom()) {
      @cabin.install(unit)
      is_placed = true
    }
  }

  if is_placed { (@back, @rows) = (station + section.model.depth, row.number) }
  is_placed
}

// Puts the next row as far forward as it can go. Returns false if the cabin is full.
pub fn Draft.add_row(edit self, class: Class, section: Section) -> Bool {
  earliest = @back + section.legroom()
  for station in earliest..seating_end {
    if @add_row_at(class, section, station) { return true }
  }

  false
}
