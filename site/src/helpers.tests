import ./advice { remedy }
import ./aircraft { Side }
import ./cabin { Cabin }
import ./catalog { Inches, SeatModel }
import ./change { changed }
import ./deal { Deal }
import ./proposal { Proposal }
import ./wishes { RowCount, Section, Wishes }

pub fn section(model: SeatModel, pitch: Inches, rows: RowCount) -> Section {
  Section { model, pitch, rows }
}

// Where the seat units on one side stand, from the nose to the tail.
pub fn stations(cabin: Cabin, side: Side) -> List<Int> {
  cabin.units.filter(unit => unit.side == side and unit.seats() > 0).map(unit => Int(unit.station))
}

// Each row is of the model that was asked for, and has at least its pitch to itself.
pub fn expect_legroom(wishes: Wishes, cabin: Cabin) {
  for side in Side.all {
    var free_from = 76
    for unit in cabin.units.filter(unit => unit.side == side).sorted_by(unit => unit.station) {
      if unit.row() is some(row) {
        expect row.model == wishes.sections[row.class].model
        expect unit.end() - free_from >= wishes.sections[row.class].pitch
        expect unit.end() <= 1056
      }

      free_from = max(free_from, unit.end())
    }
  }
}

// Most generated deals ask for too many rows, so this takes their remedies.
pub fn quotable(take deal: Deal) -> Deal {
  for _ in 0..=8 {
    proposal = Proposal(deal)
    problem = proposal.problems.first() else return deal
    deal = changed(deal, remedy(problem, proposal.refit.after))
  }

  panic("the remedies didn't make it quotable")
}
