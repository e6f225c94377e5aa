// The hardware that a unit is, wherever it stands. Two units can stand in for each other if they're
// the same part.
import ./aircraft { Side }
import ./cabin { Unit }
import ./catalog { Fixture, SeatModel }

// A seat unit is built for one side of the aisle. A fixture suits either.
pub type Part = seats(SeatModel, Side) | fixture(Fixture)

pub fn part_of(unit: Unit) -> Part {
  match unit.item {
    :seats(row) => :seats(row.model, unit.side)
    :fixture(fixture, _) => :fixture(fixture)
  }
}

pub fn is_same_place(a: Unit, b: Unit) -> Bool { a.stands_at(b.station, b.side) }

// Twins are the same part in the same place, whatever their condition.
pub inline fn are_twins(a: Unit, b: Unit) -> Bool {
  is_same_place(a, b) and part_of(a) == part_of(b)
}

// The claims about a refit rest on `part_of` and `is_same_place`, so this says what they mean.
pub proof fn same_part_and_place(a: Unit, b: Unit) {
  claim (part_of(a) == part_of(b)) == match (a.item, b.item) {
    (:seats(one), :seats(other)) => one.model == other.model and a.side == b.side
    (:fixture(one, _), :fixture(other, _)) => one == other
    else => false
  }

  claim is_same_place(a, b) == ((a.side, a.station) == (b.side, b.station))
}

pub fn Part.price(self) -> Int {
  match self {
    :seats(model, _) => model.price
    :fixture(fixture) => fixture.price
  }
}

pub fn Part.label(self) -> Text {
  match self {
    :seats(model, _) => model.label
    :fixture(fixture) => fixture.label
  }
}
