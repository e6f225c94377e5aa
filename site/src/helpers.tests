import ./advice { remedy }
import ./aircraft { Place, Side, Station }
import ./cabin { Cabin }
import ./catalog { Class, Inches, SeatModel }
import ./change { Change, changed }
import ./deal { Deal, opening_deal }
import ./fleet { Airframe }
import ./inspection { Inspection }
import ./proposal { Problem, Proposal }
import ./refit { Fate }
import ./survey { Finding, Survey }
import ./survey_file { read_survey, survey_file }
import ./wishes { RowCount, Section, Wishes }

pub fn section(model: SeatModel, pitch: Inches, rows: RowCount) -> Section {
  Section { model, pitch, rows }
}

pub fn deal_for(customer: Str) -> Deal { Deal { ..opening_deal, customer } }

// Where the seat units on one side stand, from the nose to the tail.
pub fn stations(cabin: Cabin, side: Side) -> List<Int> {
  cabin.units
    .filter(unit => unit.side == side and unit.is_seat_unit())
    .map(unit => Int(unit.station))
}

// Each row is of the model that was asked for, and has at least its pitch to itself.
pub fn expect_legroom(wishes: Wishes, cabin: Cabin) {
  for side in Side.all {
    var free_from = 76
    for unit in cabin.units.filter(unit => unit.side == side).sorted_by(unit => unit.station) {
      if unit.row() is some(row) {
        expect row.model == wishes.sections[row.class].model
        expect unit.end() - free_from >= wishes.sections[row.class].pitch
        expect unit.end() <= 1056
      }

      free_from = max(free_from, unit.end())
    }
  }
}

pub fn seat(
  station: Int,
  side: Side,
  model: SeatModel = :swift,
  class: Class = :economy,
) -> Finding {
  Finding { station, side, kind: :seats(model, class) }
}

pub fn wardrobe(station: Int, side: Side) -> Finding {
  Finding { station, side, kind: :fixture(:wardrobe) }
}

pub fn survey_of(findings: [Finding]) -> Survey {
  Survey.of("MSN 2044", "Kestrel Air", findings) else panic("it was refused")
}

pub fn loaded(take deal: Deal, text: Str) -> Deal {
  surveyed = read_survey(text) catch _ { panic("it was refused") }
  changed(deal, :aircraft(surveyed))
}

// The change that chooses an aircraft, with nothing marked.
pub fn choice_of(airframe: Airframe) -> Change { :aircraft(Inspection { airframe }) }

// MSN 1587's survey under other names, with its first 13 rows 5 inches further aft.
pub fn kestrel_file() -> Text {
  var text = survey_file(changed(opening_deal, choice_of(:zest)))
  for station in 83..=431 by 29 { text = text.replace("\n{station},", "\n{station + 5},") }
  text.replace("MSN 1587,Zest Air", "MSN 2044,Kestrel Air")
}

// Marks the units at these stations, on one side, as worn out.
pub fn worn_at(take deal: Deal, side: Side, worn_stations: [Station]) -> Deal {
  for station in worn_stations { deal = changed(deal, :mark(Place { station, side }, true)) }
  deal
}

// A generated place seldom has a unit, so this repeats a generated pattern along the cabin.
pub fn worn_by(pattern: [Bool], cabin: Cabin) -> Set<Place> {
  var worn = Set<Place>()
  for i, unit in cabin.units {
    if not pattern.is_empty() and pattern[i % pattern.size] { _ = worn.add(unit.place()) }
  }

  worn
}

// Blocks the middle seats of those of these classes that have triples.
pub fn blocked_in(take deal: Deal, classes: [Class]) -> Deal {
  for class in classes { deal = changed(deal, :block_middle(class, true)) }
  deal
}

// A deal that uses every field that's saved.
pub fn full_deal() -> Deal {
  survey = survey_of([Finding { station: 83, side: :left, kind: :seats(:swift, :economy) }])
  deal = worn_at(changed(opening_deal, choice_of(:surveyed(survey))), :left, [83])
  Deal { ..blocked_in(deal, [:premium]), aligns_rows: true, new_covers: true }
}

// This JSON with each of its names misspelled in turn, and with a field added to each object.
pub fn with_unknown_names(text: Str) -> List<Text> {
  var spoiled = List<Text>()
  for (good, bad) in [(`":`, `x":`), ("\{", `{"extra":0,`)] {
    parts = text.split_text(good).list()
    for at in 1..parts.size {
      spoiled.push(parts[..at].join(good) + bad + parts[at..].join(good))
    }
  }

  spoiled
}

// The seat units that are kept, moved, removed and bought, and then the cost and the days.
pub fn outcome(deal: Deal) -> (List<Int>, Int, Int) {
  proposal = Proposal(deal)
  quote = proposal.quote else panic("it wasn't quoted")
  (Fate.all.map(fate => proposal.refit.seat_units(fate)), quote.total(), quote.days())
}

// Most generated deals ask for too many rows, so this takes their remedies.
pub fn quotable(take deal: Deal) -> Deal { remedied(deal, problems => problems.first()) }

// Takes the remedy of whichever problem `pick` gives, up to eight times, until there's none left.
pub fn remedied(take deal: Deal, pick: fn([Problem]) -> Problem?) -> Deal {
  for _ in 0..=8 {
    proposal = Proposal(deal)
    problem = pick(proposal.problems) else return deal
    deal = changed(deal, remedy(problem, proposal.refit.after).change())
  }

  panic("the remedies didn't make it quotable")
}
