import ./aircraft { Side }
import ./helpers { expect_legroom, section, stations }

test "rows keep their pitch, and each class starts behind the one before" {
  // The classes are given out of order.
  cabin =
    pack(Wishes([(:economy, section(:linnet, 30, 2)), (:business, section(:heron, 40, 2))], []))
  expect stations(cabin, :left) == [86, 126, 162, 192]
  expect stations(cabin, :right) == [86, 126, 162, 192]
}

test "rows step over the overwing exits, with one between them" {
  cabin = pack(Wishes([(:economy, section(:linnet, 30, 15))], []))
  expect stations(cabin, :left)[11..] == [412, 484, 530, 560]
}

test "a seat that's too deep for the gap between the exits goes behind both" {
  cabin = pack(Wishes([(:business, section(:heron, 40, 10))], []))
  expect stations(cabin, :left)[8..] == [406, 530]
}

test "a lavatory on one side leaves half rows on the other" {
  cabin = pack(Wishes([(:economy, section(:linnet, 30, 3))], [(:forward, :left, :lavatory)]))
  expect stations(cabin, :left) == [142]
  expect stations(cabin, :right) == [82, 112, 142]
}

test "only the rearmost class fills the cabin" {
  wishes = Wishes(
    [(:business, section(:heron, 40, 2)), (:economy, section(:linnet, 30, 1))],
    [],
    fills_cabin: true,
  )
  cabin = pack(wishes)
  expect cabin.rows_in(:business) == 2
  expect cabin.rows_in(:economy) == 10 + 1 + 17
  expect shortfalls(wishes, cabin).is_empty()
}

test "rows that don't fit are reported, and so is a filling class that gets none" {
  wishes = Wishes(
    [(:first, section(:condor, 72, 12)), (:business, section(:heron, 40, 5))],
    [],
    fills_cabin: true,
  )
  expect shortfalls(wishes, pack(wishes)) == [Shortfall { class: :business, rows: 1 }]

  crowded = Wishes([(:economy, section(:linnet, 30, 33))], [])
  expect shortfalls(crowded, pack(crowded)) == [Shortfall { class: :economy, rows: 3 }]
}

test "any wishes get their fixtures, and at least the pitch that they ask for" (wishes: Wishes) {
  cabin = pack(wishes)
  expect cabin.units.count(unit => not unit.is_seat_unit()) == wishes.fixtures.size
  for (bay, side), fixture in wishes.fixtures {
    expect cabin.units.any(unit => unit.item == :fixture(fixture, bay) and unit.side == side)
  }

  expect_legroom(wishes, cabin)
}

// A plain second planner, which looks at the floor an inch at a time. It gives each seat unit's row
// number, class, side and station.
fn plain_layout(wishes: Wishes) -> List<(Int, Class, Side, Int)> {
  var layout = List<(Int, Class, Side, Int)>(), number = 0, back = 76
  offered = [Class.first, :business, :premium, :economy].filter(class => wishes.sections.has(class))
  for class in offered {
    wished = wishes.sections[class]
    var wanted: Int = if wishes.fills_cabin and offered.last() == class {
      1000
    } else {
      wished.rows
    }

    for end in 76..=1056 {
      if wanted == 0 or end - wished.pitch < back { continue }
      station = end - wished.model.depth
      if inches(station, end).any(inch => inch is 464..=483 | 510..=529) { continue }
      sides = Side.all.filter(side => is_free(inches(end - wished.pitch, end), side, wishes))
      if sides.is_empty() { continue }
      (number, back, wanted) = (number + 1, end, wanted - 1)
      for side in sides { layout.push((number, class, side, station)) }
    }
  }

  layout
}

fn inches(start: Int, end: Int) -> List<Int> { List.filled_by(end - start, i => start + i) }

fn is_free(floor: [Int], side: Side, wishes: Wishes) -> Bool {
  for (bay, bay_side), _ in wishes.fixtures {
    start = [0, 76, 424, 1016, 1092][Int(bay)]
    if bay_side == side and floor.any(inch => start <= inch < start + 40) { return false }
  }

  true
}

test "any wishes are laid out as the plain planner does it" (wishes: Wishes) {
  cabin = pack(wishes)
  layout = plain_layout(wishes)
  expect layout == cabin.units.filter_map(unit => {
    row = try unit.row()
    (row.number, row.class, unit.side, Int(unit.station))
  })

  for class in Class.all {
    expect cabin.rows_in(class) == Set.of(layout.filter(it => it.1 == class).map(it => it.0)).size
  }
}
