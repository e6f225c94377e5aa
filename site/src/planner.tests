import ./helpers { expect_legroom, section, stations }

test "rows keep their pitch, and each class starts behind the one before" {
  // The classes are given out of order.
  cabin =
    pack(Wishes([(:economy, section(:linnet, 30, 2)), (:business, section(:heron, 40, 2))], []))
  expect stations(cabin, :left) == [86, 126, 162, 192]
  expect stations(cabin, :right) == [86, 126, 162, 192]
}

test "rows step over the overwing exits, with one between them" {
  cabin = pack(Wishes([(:economy, section(:linnet, 30, 15))], []))
  expect stations(cabin, :left)[11..] == [412, 484, 530, 560]
}

test "a seat that's too deep for the gap between the exits goes behind both" {
  cabin = pack(Wishes([(:business, section(:heron, 40, 10))], []))
  expect stations(cabin, :left)[8..] == [406, 530]
}

test "a lavatory on one side leaves half rows on the other" {
  cabin = pack(Wishes([(:economy, section(:linnet, 30, 3))], [(:forward, :left, :lavatory)]))
  expect stations(cabin, :left) == [142]
  expect stations(cabin, :right) == [82, 112, 142]
}

test "only the rearmost class fills the cabin" {
  wishes = Wishes(
    [(:business, section(:heron, 40, 2)), (:economy, section(:linnet, 30, 1))],
    [],
    fills_cabin: true,
  )
  cabin = pack(wishes)
  expect cabin.rows_in(:business) == 2
  expect cabin.rows_in(:economy) == 10 + 1 + 17
  expect shortfalls(wishes, cabin).is_empty()
}

test "rows that don't fit are reported, and so is a filling class that gets none" {
  wishes = Wishes(
    [(:first, section(:condor, 72, 12)), (:business, section(:heron, 40, 5))],
    [],
    fills_cabin: true,
  )
  expect shortfalls(wishes, pack(wishes)) == [Shortfall { class: :business, rows: 1 }]

  crowded = Wishes([(:economy, section(:linnet, 30, 33))], [])
  expect shortfalls(crowded, pack(crowded)) == [Shortfall { class: :economy, rows: 3 }]
}

test "any wishes get their fixtures, and at least the pitch that they ask for" (wishes: Wishes) {
  cabin = pack(wishes)
  expect cabin.units.count(unit => unit.seats() == 0) == wishes.fixtures.size
  for (bay, side), fixture in wishes.fixtures {
    expect cabin.units.any(unit => unit.item == :fixture(fixture, bay) and unit.side == side)
  }

  expect_legroom(wishes, cabin)
}
