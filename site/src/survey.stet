// A returned cabin as it was found, which no wishes need have laid out. Whether a survey comes from
// a file or from the browser's storage, it's built here, by the same rules.
import json { Json }
import unicode
import ./aircraft { Bay, Exit, Side, nose_to_tail }
import ./cabin { Cabin, Item, Row, Unit, usable_count }
import ./catalog { Class, Fixture, SeatModel, models_for }

// A serial or an airline, which has to fit on one line of a file.
pub type Name = Text where not unicode.trim(it).is_empty() and not it.has('\n') and not it.has('\r')

pub type Kind = seats(SeatModel, Class) | fixture(Fixture)

// What a survey says of one unit, which may not be possible.
pub data Finding { station: Int, side: Side, kind: Kind }
pub Finding is Json

pub fn finding_of(unit: Unit) -> Finding {
  kind: Kind = match unit.item {
    :seats(row) => :seats(row.model, row.class)
    :fixture(fixture, _) => :fixture(fixture)
  }

  Finding { station: unit.station, side: unit.side, kind }
}

pub type Misfit =
  | in_passage(Exit)
  | outside_doors
  | not_offered(SeatModel, Class)
  | not_at_bay
  | overlap(Unit)

// A seat unit is between the doors and is offered in its class, and a fixture is at its bay.
spec fn is_allowed(unit: Unit) -> Bool {
  match unit.item {
    :seats(row) =>
      76 <= unit.station and unit.end() <= 1056 and models_for(row.class).has(row.model)
    :fixture(_, bay) => unit.station == bay.start
  }
}

// The stations of the passages and the bays are written out, so that the claim has its own copy.
spec fn can_stand(finding: Finding, cabin: Cabin) -> Bool {
  start = finding.station
  (end, is_possible) = match finding.kind {
    :seats(model, class) => (
      start + model.depth,
      models_for(class).has(model)
        and [(76, 464), (484, 510), (530, 1056)].any(
          ((front, back)) => front <= start <= back - model.depth
        ),
    )
    :fixture(_) => (start + 40, start is 0 | 76 | 424 | 1016 | 1092)
  }

  is_possible and every other in cabin.units {
    other.side != finding.side or other.end() <= start or end <= other.station
  }
}

// Stands a unit in the cabin, just where it was found.
pub fn install(edit cabin: Cabin, finding: Finding, row_number: Int = 0) {
  claim succeeds == can_stand(finding, old cabin)
  claim if fails { cabin == old cabin }
  claim if succeeds {
    cabin.units.last() is some(unit)
      and cabin.units == (old cabin).units + [unit]
      and finding_of(unit) == finding
      and is_allowed(unit)
      and not unit.is_blocked
  }

  item = item_for(finding, row_number)
  unit = Unit.at(item, finding.side, finding.station) else panic("a bay blocks an exit")
  if cabin.units.first_where(other => other.overlaps(unit)) is some(other) {
    fail Misfit.overlap(other)
  }

  cabin.install(unit)
}

fn item_for(finding: Finding, number: Int) -> Item {
  station = finding.station
  match finding.kind {
    :seats(model, class) => {
      passage = Exit.all.first_where(exit => exit.start - model.depth < station < exit.end)
      if passage is some(exit) { fail Misfit.in_passage(exit) }
      if not (Exit.front_door.end <= station <= Exit.rear_door.start - model.depth) {
        fail Misfit.outside_doors
      }

      if not models_for(class).has(model) { fail Misfit.not_offered(model, class) }
      :seats(Row { number, class, model })
    }
    :fixture(fixture) => {
      bay = Bay.all.first_where(it => it.start == station) else fail Misfit.not_at_bay
      :fixture(fixture, bay)
    }
  }
}

// Which of its units are worn out is kept in the deal, as it is for a built-in aircraft.
pub type Survey { pub readonly serial: Name, pub readonly airline: Name, pub readonly cabin: Cabin }
  claim every unit in @cabin.units { is_allowed(unit) and not unit.is_blocked }
  claim usable_count(@cabin) > 0

// Returns none if a unit can't stand where it was found, or if there are no seats.
pub fn Survey.of(serial: Name, airline: Name, findings: [Finding]) -> Survey? {
  claim if result is some(survey) {
    survey.serial == serial
      and survey.airline == airline
      and is_permutation(survey.cabin.units.map(finding_of), findings)
  }

  var cabin = Cabin(), rows = Set<Int>()
  from_nose = findings.sorted_by(it => nose_to_tail(it.station, it.side))
  for at, finding in from_nose {
    invariant cabin.units.map(finding_of) == from_nose[..at]

    if finding.kind is :seats(_, _) { _ = rows.add(finding.station) }
    install(edit cabin, finding, row_number: rows.size) catch _ { return none }
  }

  if cabin.usable_seats() == 0 { return none }
  Survey { serial, airline, cabin }
}

pub data SavedSurvey is Json { serial: Name, airline: Name, units: List<Finding> }

pub Survey is StandIn {
  fn stand_in(self) -> SavedSurvey {
    SavedSurvey { serial: @serial, airline: @airline, units: @cabin.units.map(finding_of) }
  }

  fn from_stand_in(take saved: SavedSurvey) -> Survey? {
    Survey.of(saved.serial, saved.airline, saved.units)
  }
}
