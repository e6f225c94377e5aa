// A cabin that's being laid out, a row at a time, from the nose to the tail.
import ./aircraft { Bay, Exit, Side, Station }
import ./cabin { Cabin, Row, Unit }
import ./catalog { Class }
import ./wishes { Section, Wishes }

// Seats only go between the two doors.
const seating_start = Exit.front_door.end
const seating_end = Exit.rear_door.start

// A fixture is in the bay that it was asked for. A seat unit is of its class's model, and has its
// whole pitch between the two doors.
spec fn is_wished_for(unit: Unit, wishes: Wishes) -> Bool {
  match unit.item {
    :fixture(fixture, bay) =>
      wishes.fixtures.get((bay, unit.side)) == fixture and unit.station == bay.start
    :seats(row) => wishes.sections.get(row.class) is some(section)
      and row.model == section.model
      and Exit.front_door.end + section.pitch <= unit.end() <= Exit.rear_door.start
  }
}

// A seat unit's back is at least its pitch behind the back of whatever stands ahead of it.
spec fn keeps_pitch(unit: Unit, other: Unit, wishes: Wishes) -> Bool {
  if other.side != unit.side or other.station >= unit.station { return true }
  :seats(row) = unit.item else return true
  wishes.sections.get(row.class) is some(section) and other.end() + section.pitch <= unit.end()
}

spec fn has_fixture(cabin: Cabin, bay: Bay, side: Side) -> Bool {
  any unit in cabin.units {
    unit.item is :fixture(_, at) and at == bay and unit.side == side
  }
}

// The cabin has all the fixtures that were asked for, and whichever rows it has are as they were
// asked for.
pub spec fn grants(cabin: Cabin, wishes: Wishes) -> Bool {
  (every unit in cabin.units { is_wished_for(unit, wishes) })
    and (every unit in cabin.units {
      every other in cabin.units { keeps_pitch(unit, other, wishes) }
    })
    and (every bay: Bay {
      every side: Side {
        if wishes.fixtures.has((bay, side)) { has_fixture(cabin, bay, side) }
      }
    })
}

pub type Draft {
  pub readonly cabin: Cabin,
  // The station just behind the last row.
  pub readonly back: Station,
  rows: Int,
}
  claim @back >= seating_start
  claim every unit in @cabin.units {
    if unit.item is :seats(_) { unit.end() <= @back }
  }
  claim every unit in @cabin.units { not unit.is_blocked }

// Starts with the fixtures, since their bays are fixed and the rows have to go around them.
pub fn Draft.new(wishes: Wishes) -> Draft {
  claim grants(result.cabin, wishes)

  var cabin = Cabin()
  for bay in Bay.all {
    for side in Side.all {
      fixture = wishes.fixtures.get((bay, side)) else continue
      unit = Unit.at(:fixture(fixture, bay), side, bay.start) else panic("a bay blocks an exit")
      if not cabin.has_room(unit) { panic("two bays overlap") }
      cabin.install(unit)
    }
  }

  Draft { cabin, back: seating_start, rows: 0 }
}

// Puts the next row at this station, on each side that has room for it. Returns false if neither
// has. An exit passage may serve as a row's legroom, but a fixture may not.
pub fn Draft.add_row_at(edit self, class: Class, section: Section, station: Int) -> Bool {
  claim every wishes: Wishes {
    if grants(old @cabin, wishes) and wishes.sections.get(class) == section {
      grants(@cabin, wishes)
    }
  }

  if station < @back + section.legroom() or station > seating_end - section.model.depth {
    return false
  }

  row = Row { number: @rows + 1, class, model: section.model }
  var is_placed = false
  for side in Side.all {
    unit = Unit.at(:seats(row), side, station) else continue
    if @cabin.has_room(unit, legroom: section.legroom()) {
      @cabin.install(unit)
      is_placed = true
    }
  }

  if is_placed { (@back, @rows) = (station + section.model.depth, row.number) }
  is_placed
}

// Puts the next row as far forward as it can go. Returns false if the cabin is full.
pub fn Draft.add_row(edit self, class: Class, section: Section) -> Bool {
  claim every wishes: Wishes {
    if grants(old @cabin, wishes) and wishes.sections.get(class) == section {
      grants(@cabin, wishes)
    }
  }

  earliest = @back + section.legroom()
  for station in earliest..seating_end {
    if @add_row_at(class, section, station) { return true }
  }

  false
}
