// This unit is 24 inches deep.
const triple = Item.seats(Row { number: 1, class: :economy, model: :linnet })

fn placed(item: Item, side: Side, station: Station) -> Unit {
  Unit.at(item, side, station) else panic("no unit can stand at {station}")
}

test "a unit may touch an exit passage, but not enter it by an inch" {
  expect Unit.at(triple, :left, 440) is not none
  expect Unit.at(triple, :left, 441) is none
  expect Unit.at(triple, :left, 483) is none
  expect Unit.at(triple, :left, 484) is not none
}

test "a long unit can't straddle a passage" {
  suite = Item.seats(Row { number: 1, class: :first, model: :condor })
  expect Unit.at(suite, :right, 463) is none
}

test "a unit can't hang off the end of the track" {
  expect Unit.at(triple, :left, 1108) is not none
  expect Unit.at(triple, :left, 1109) is none
}

test "a fixture takes the floor on its own side only, and legroom has to clear it too" {
  var cabin = Cabin()
  cabin.install(placed(:fixture(:lavatory, :forward), :left, 76))

  expect cabin.has_room(placed(triple, :right, 80))
  expect not cabin.has_room(placed(triple, :left, 115))
  expect cabin.has_room(placed(triple, :left, 116))
  expect not cabin.has_room(placed(triple, :left, 121), legroom: 6)
  expect cabin.has_room(placed(triple, :left, 122), legroom: 6)
}

test "seats and rows are counted by class" {
  double = Item.seats(Row { number: 2, class: :business, model: :heron })
  var cabin = Cabin()
  for unit in [
    placed(double, :left, 200),
    placed(double, :right, 200),
    placed(triple, :left, 300),
  ] {
    if cabin.has_room(unit) { cabin.install(unit) }
  }

  expect cabin.usable_seats() == 7
  expect Class.all.map(class => cabin.usable_seats_in(class)) == [0, 4, 0, 3]
  expect Class.all.map(class => cabin.rows_in(class)) == [0, 1, 0, 1]
}
