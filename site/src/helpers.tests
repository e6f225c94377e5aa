import ./aircraft { Side }
import ./cabin { Cabin }
import ./catalog { Inches, SeatModel }
import ./wishes { RowCount, Section }

pub fn section(model: SeatModel, pitch: Inches, rows: RowCount) -> Section {
  Section { model, pitch, rows }
}

// Where the seat units on one side stand, from the nose to the tail.
pub fn stations(cabin: Cabin, side: Side) -> List<Int> {
  cabin.units.filter(unit => unit.side == side and unit.seats() > 0).map(unit => Int(unit.station))
}
