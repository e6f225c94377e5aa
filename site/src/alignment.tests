import ./aircraft { Bay, Side }
import ./catalog { Fixture }
import ./fleet { Airframe }
import ./helpers { expect_legroom, section, stations }
import ./refit { Refit }

fn economy(pitch: Int, rows: Int) -> Wishes {
  Wishes([(:economy, section(:linnet, pitch, rows))], [])
}

test "rows slide back onto the old ones when there's room to spare" {
  expect stations(pack(economy(30, 3)), :left) == [82, 112, 142]
  expect stations(align(economy(30, 3), pack(economy(32, 3))), :left) == [84, 116, 148]
}

test "rows stop sliding where another slide would cost a row" {
  // Thirteen rows at 29 inches leave 11 to spare ahead of the wing, and each slide spends 2.
  cabin = align(economy(29, 32), pack(economy(31, 12)))
  expect stations(cabin, :left)[..7] == [83, 114, 145, 176, 207, 236, 265]
  expect cabin.rows_in(:economy) == 32
}

test "a row slides 8 inches, but not 9, and only onto its own model" {
  wishes = Wishes([(:business, section(:heron, 36, 1))], [])
  for (old_section, station) in [
    (section(:heron, 44, 1), 90), (section(:heron, 45, 1), 82), (section(:plover, 34, 1), 82),
  ] {
    returned = pack(Wishes([(:business, old_section)], []))
    expect stations(align(wishes, returned), :left) == [station]
  }
}

test "a slide can push a later row past an exit, and leave a longer gap" {
  // Five slides of an inch leave no room for the twelfth row, which just fitted ahead of the wing.
  cabin = align(economy(32, 12), pack(Wishes([(:economy, section(:linnet, 33, 5))], [])))
  expect stations(pack(economy(32, 12)), :left)[10..] == [404, 436]
  expect stations(cabin, :left)[10..] == [404 + 5, 484]
}

fn expect_no_loss(wishes: Wishes, returned: Cabin) {
  (packed, aligned) = (pack(wishes), align(wishes, returned))
  for class in Class.all {
    expect aligned.seats_in(class) == packed.seats_in(class)
    expect aligned.rows_in(class) == packed.rows_in(class)
  }

  expect_legroom(wishes, aligned)
  expect Refit(returned, aligned).units(:kept) >= Refit(returned, packed).units(:kept)
}

test "aligning never costs a seat, legroom or a kept unit" (wishes: Wishes, airframe: Airframe) {
  expect_no_loss(wishes, airframe.returned_cabin())
}

type Slack = Int where 0 <= it <= 4

// The same cabin at a wider pitch, which gives nearly every row an old one to slide onto.
fn widened(take wishes: Wishes, slack: Slack) -> Cabin {
  for (class, wished) in wishes.in_order() {
    wishes.sections[class] = wished.with_pitch(wished.pitch + slack) else wished
  }

  pack(wishes)
}

test "aligning costs none of those when most rows could slide" (wishes: Wishes, slack: Slack) {
  expect_no_loss(wishes, widened(wishes, slack))
}

// The most units that any choice of slides keeps. It tries them all, and merges none.
fn most_kept(draft: Draft, rows: [(Class, Section)], packed: Cabin, returned: Cabin) -> Int? {
  (class, wished) = rows.first() else {
    if Class.all.any(it => draft.cabin.seats_in(it) != packed.seats_in(it)) { return none }
    return Refit(returned, draft.cabin).units(:kept)
  }

  var tight = draft
  if not tight.add_row(class, wished) { return none }
  earliest = tight.back - wished.model.depth
  var counts = List<Int>()
  for station in earliest..=earliest + 8 {
    is_old_row = returned.units.any(it => it.station == station and it.row()?.model == wished.model)
    if station != earliest and not is_old_row { continue }
    var next = draft
    if not next.add_row_at(class, wished, station) { continue }
    counts.push(most_kept(next, rows[1..], packed, returned) else continue)
  }

  counts.max()
}

type SuiteRows = Int where 1 <= it <= 11

// Trying every choice takes twice as long for each row that can slide, so only five can here. The
// suites push those five along the cabin, and the last class takes whatever room they leave.
test "no other choice of slides keeps more" (
  suites: SuiteRows,
  roominess: Slack,
  slack: Slack,
  fixtures: Map<(Bay, Side), Fixture>,
) {
  first = (Class.first, section(:condor, 72, suites))
  premium = section(:linnet, 29 + roominess, 5)
  wishes = Wishes {
    ..Wishes(
      [first, (:premium, premium), (:economy, section(:plover, 38, 1))],
      [],
      fills_cabin: true,
    ),
    fixtures,
  }

  returned = pack(Wishes([first, (:premium, section(:linnet, 32 + slack, 5))], []))

  packed = pack(wishes)
  rows = wishes.in_order().flat_map(it => List.filled(packed.rows_in(it.0), it))
  expect most_kept(Draft(wishes), rows, packed, returned)
    == Refit(returned, align(wishes, returned)).units(:kept)
}

test "a row of any model slides" {
  for model in SeatModel.all {
    returned = pack(Wishes([(:first, section(model, model.min_pitch + 2, 1))], []))
    expect align(Wishes([(:first, section(model, model.min_pitch, 1))], []), returned) == returned
  }
}
