import ./fleet { built_in }
import ./helpers { seat, survey_of, wardrobe }
import ./survey_wishes { wishes_like }

// Why the last of these can't join the others.
fn misfit(findings: [Finding]) -> Misfit? {
  var cabin = Cabin()
  for finding in findings {
    install(edit cabin, finding) catch e { return e }
  }

  none
}

test "a seat unit may touch a passage, but stays out of it and between the doors" {
  for station in [76, 442, 484, 488, 530, 1034] { expect misfit([seat(station, :left)]) is none }
  expect [75, 443, 483, 489, 529, 1035].map(it => misfit([seat(it, :left)]))
    == [Exit.front_door, :front_hatch, :front_hatch, :rear_hatch, :rear_hatch, :rear_door].map(
      it => some(Misfit.in_passage(it))
    )
  for station in [Int.min_value(), -1, 0, 18, 1092, 1133, Int.max_value()] {
    expect misfit([seat(station, :left)]) == :outside_doors
  }
}

test "a seat is offered in its class, and a fixture is at a bay" {
  expect misfit([seat(600, :left, :condor)]) == :not_offered(:condor, :economy)
  expect misfit([seat(600, :left, :condor, :first)]) is none
  for station in -1..=1133 {
    expect (misfit([wardrobe(station, :left)]) is none) == [0, 76, 424, 1016, 1092].has(station)
  }
}

test "units may touch, or stand across the aisle, but not overlap" {
  expect misfit([seat(105, :left), seat(83, :left), seat(84, :right), seat(127, :left)]) is none
  expect misfit([seat(83, :left), seat(each(83, 104), :left)]) is some(:overlap(_))
  expect misfit([seat(115, :left), wardrobe(76, :left)]) is some(:overlap(_))
}

test "seat units at one station are a row, and rows are numbered from the nose" {
  survey = survey_of([
    seat(200, :right),
    wardrobe(76, :left),
    seat(200, :left, :heron, :first),
    seat(76, :right),
    seat(201 + 30, :left),
  ])
  expect survey.cabin.units.map(it => (Int(it.station), it.row()?.number else 0))
    == [(76, 0), (76, 1), (200, 2), (200, 2), (231, 3)]
}

test "there's no survey without seats, or with a unit that can't stand" {
  expect Survey.of("MSN 1", "Kite", [wardrobe(0, :left)]) is none
  expect Survey.of("MSN 1", "Kite", [seat(83, :left), seat(443, :left)]) is none
}

test "a built-in cabin's survey has the same units, and starts from the same wishes" {
  for airframe in built_in {
    cabin = airframe.returned_cabin()
    survey = survey_of(cabin.units.map(finding_of))
    expect survey.cabin.units == cabin.from_nose()
      and wishes_like(survey.cabin) == airframe.layout()
  }
}

test "a saved survey reads back, unless it would now be refused" {
  survey = survey_of([wardrobe(0, :left), seat(83, :left), seat(112, :left, :linnet)])
  text = json.encode(survey)
  expect json.try_decode<Survey>(text) == survey

  for (good, bad) in [
    ("112", "104"),
    ("112", "112.5"),
    ("112", "443"),
    ("112", "1100"),
    (`"station":0`, `"station":1`),
    ("linnet", "condor"),
    ("linnet", "dodo"),
    ("MSN 2044", " "),
    ("Kestrel Air", `Kestrel\nAir`),
  ] {
    expect json.try_decode<Survey>(text.replace(good, bad)) is none
  }

  expect json.try_decode<Survey>(`{"serial":"MSN 1","airline":"Kite","units":[]}`) is none
}
