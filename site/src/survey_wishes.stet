// Guesses the wishes that a surveyed cabin was laid out from, for a deal to start from.
import ./aircraft { Bay, Side }
import ./cabin { Cabin, Unit }
import ./catalog { Class, Fixture }
import ./wishes { Section, Wishes, max_rows }

// Wishes can't describe every survey, so the cabin that they give may differ from this one.
pub fn wishes_like(cabin: Cabin) -> Wishes {
  var fixtures = List<(Bay, Side, Fixture)>()
  for unit in cabin.units {
    if unit.item is :fixture(fixture, bay) { fixtures.push((bay, unit.side, fixture)) }
  }

  Wishes(Class.all.filter_map(class => (class, try section_like(class, cabin))), fixtures)
}

fn section_like(class: Class, cabin: Cabin) -> Section? {
  units = cabin.from_nose().filter(unit => unit.row()?.class == class)
  model = (try (try units.first()).row()).model
  stations = row_stations(units)
  gaps = List.filled_by(stations.size - 1, i => stations[i + 1] - stations[i])
  commonest = gaps.min_by(gap => (-gaps.count(other => other == gap), gap))
  pitch = (commonest else model.min_pitch).clamp(model.min_pitch, model.max_pitch)
  Section { model, pitch, rows: min(stations.size, max_rows) }
}

// The units run from the nose. Two that are at least partly side by side are one row, at the front
// one's station. No unit is in two rows, even where the sides are staggered.
fn row_stations(units: [Unit]) -> List<Int> {
  var stations = List<Int>(), at = 0
  while units.get(at) is some(front) {
    stations.push(front.station)

    // Units don't overlap, so one that starts before this one ends is across the aisle.
    has_partner = units.get(at + 1) is some(next) and next.station < front.end()
    at += if has_partner { 2 } else { 1 }
  }

  stations
}
