import ./fleet { built_in }
import ./helpers { section, survey_of }

fn seat(station: Int, side: Side, model: SeatModel = :swift, class: Class = :economy) -> Finding {
  Finding { station, side, kind: :seats(model, class) }
}

fn wardrobe(station: Int, side: Side) -> Finding {
  Finding { station, side, kind: :fixture(:wardrobe) }
}

// Why the last of these can't join the others.
fn misfit(findings: [Finding]) -> Misfit? {
  var cabin = Cabin()
  for finding in findings {
    install(edit cabin, finding) catch e { return e }
  }

  none
}

test "a seat unit may touch a passage, but stays out of it and between the doors" {
  for station in [76, 442, 484, 488, 530, 1034] { expect misfit([seat(station, :left)]) is none }
  expect [75, 443, 483, 489, 529, 1035].map(it => misfit([seat(it, :left)]))
    == [Exit.front_door, :front_hatch, :front_hatch, :rear_hatch, :rear_hatch, :rear_door].map(
      it => some(Misfit.in_passage(it))
    )
  for station in [Int.min_value(), -1, 0, 18, 1092, 1133, Int.max_value()] {
    expect misfit([seat(station, :left)]) == :outside_doors
  }
}

test "a seat is offered in its class, and a fixture is at a bay" {
  expect misfit([seat(600, :left, :condor)]) == :not_offered(:condor, :economy)
  expect misfit([seat(600, :left, :condor, :first)]) is none
  for station in -1..=1133 {
    expect (misfit([wardrobe(station, :left)]) is none) == [0, 76, 424, 1016, 1092].has(station)
  }
}

test "units may touch, or stand across the aisle, but not overlap" {
  expect misfit([seat(105, :left), seat(83, :left), seat(84, :right), seat(127, :left)]) is none
  expect misfit([seat(83, :left), seat(each(83, 104), :left)]) is some(:overlap(_))
  expect misfit([seat(115, :left), wardrobe(76, :left)]) is some(:overlap(_))
}

test "seat units at one station are a row, and rows are numbered from the nose" {
  survey = survey_of([
    seat(200, :right),
    wardrobe(76, :left),
    seat(200, :left, :heron, :first),
    seat(76, :right),
    seat(201 + 30, :left),
  ])
  expect survey.cabin.units.map(it => (Int(it.station), it.row()?.number else 0))
    == [(76, 0), (76, 1), (200, 2), (200, 2), (231, 3)]
}

test "there's no survey without seats, or with a unit that can't stand" {
  expect Survey.of("MSN 1", "Kite", [wardrobe(0, :left)]) is none
  expect Survey.of("MSN 1", "Kite", [seat(83, :left), seat(443, :left)]) is none
}

test "a built-in cabin's survey has the same units, and starts from the same wishes" {
  for airframe in built_in {
    cabin = airframe.returned_cabin()
    survey = survey_of(cabin.units.map(finding_of))
    expect survey.cabin.units == cabin.from_nose() and survey.layout() == airframe.layout()
  }
}

test "a class starts from its front unit's model, left first, and on a tie its closest rows" {
  survey = survey_of([
    seat(100, :right, :swift), seat(100, :left, :linnet), seat(135, :left, :plover),
    seat(600, :right), seat(633, :right), seat(300, :left, :heron, :first), wardrobe(424, :right),
  ])
  expect survey.layout() == Wishes(
    [(:first, section(:heron, 36, 1)), (:economy, section(:linnet, 33, 4))],
    [(:middle, :right, :wardrobe)],
  )
}

// A row's distance from the one ahead, and how far one of its units lags behind the other.
type Distance = Int where 32 <= it <= 36
type Lag = Int where 0 <= it <= 10
data UnevenRow { distance: Distance, front: Side, lag: Lag? }

test "rows whose sides are uneven, or missing, are counted once, at their commonest distance" (
  first: UnevenRow,
  rest: List<UnevenRow>,
) {
  // This many fit behind the wing.
  rows = [first] + rest[..min(rest.size, 12)]
  var findings = List<Finding>(), station = 530
  for row in rows {
    station += row.distance
    for side in Side.all {
      lag = if side == row.front { 0 } else { row.lag else continue }
      findings.push(seat(station + lag, side))
    }
  }

  var pitch = 28, most = 0
  for distance in 32..=36 {
    times = rows[1..].count(it => it.distance == distance)
    if times > most { (pitch, most) = (min(distance, 34), times) }
  }

  wished = survey_of(findings).layout().sections[:economy]
  expect wished.rows == rows.size and wished.pitch == pitch
}

test "units are one row if they're of one class, and side by side for as little as an inch" {
  (station, class, rows) = each((121, Class.economy, 1), (122, :economy, 2), (121, :premium, 2))
  wishes = survey_of([seat(100, :right), seat(station, :left, class: class)]).layout()
  expect wishes.sections.values().sum(it => Int(it.rows)) == rows
}

test "a class starts within the limits on pitch and rows" {
  expect survey_of([seat(100, :left), seat(600, :left)]).layout().sections[:economy]
    == section(:swift, 34, 2)

  touching = List.filled_by(17, i => 76 + 22 * i) + [484] + List.filled_by(23, i => 530 + 22 * i)
  expect survey_of(touching.map(it => seat(it, :left))).layout().sections[:economy]
    == section(:swift, 28, 40)
}

test "staggered sides are paired off from the nose" {
  staggered = List.filled_by(44, i => seat(530 + 11 * i, Side.all[i % 2]))
  expect survey_of(staggered).layout().sections[:economy] == section(:swift, 28, 22)
}

test "a saved survey reads back, unless it would now be refused" {
  survey = survey_of([wardrobe(0, :left), seat(83, :left), seat(112, :left, :linnet)])
  text = json.encode(survey)
  expect json.try_decode<Survey>(text) == survey

  for (good, bad) in [
    ("112", "104"),
    ("112", "112.5"),
    ("112", "443"),
    ("112", "1100"),
    (`"station":0`, `"station":1`),
    ("linnet", "condor"),
    ("linnet", "dodo"),
    ("MSN 2044", " "),
    ("Kestrel Air", `Kestrel\nAir`),
  ] {
    expect json.try_decode<Survey>(text.replace(good, bad)) is none
  }

  expect json.try_decode<Survey>(`{"serial":"MSN 1","airline":"Kite","units":[]}`) is none
}
