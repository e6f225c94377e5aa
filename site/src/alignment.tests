import ./aircraft { Bay, Place, Side }
import ./catalog { Fixture }
import ./fleet { Airframe }
import ./helpers { expect_legroom, section, stations, survey_of, worn_by }
import ./part { part_of }
import ./refit { Refit }
import ./survey { Finding }

fn economy(pitch: Int, rows: Int) -> Wishes {
  Wishes([(:economy, section(:linnet, pitch, rows))], [])
}

test "rows slide back onto the old ones when there's room to spare" {
  expect stations(pack(economy(30, 3)), :left) == [82, 112, 142]
  expect stations(align(economy(30, 3), pack(economy(32, 3))), :left) == [84, 116, 148]
}

test "rows stop sliding where another slide would cost a row" {
  // Thirteen rows at 29 inches leave 11 to spare ahead of the wing, and each slide spends 2.
  cabin = align(economy(29, 32), pack(economy(31, 12)))
  expect stations(cabin, :left)[..7] == [83, 114, 145, 176, 207, 236, 265]
  expect cabin.rows_in(:economy) == 32
}

test "a row slides 8 inches, but not 9, and only onto its own model" {
  wishes = Wishes([(:business, section(:heron, 36, 1))], [])
  for (old_section, station) in [
    (section(:heron, 44, 1), 90), (section(:heron, 45, 1), 82), (section(:plover, 34, 1), 82),
  ] {
    returned = pack(Wishes([(:business, old_section)], []))
    expect stations(align(wishes, returned), :left) == [station]
  }
}

test "a slide can push a later row past an exit, and leave a longer gap" {
  // Five slides of an inch leave no room for the twelfth row, which just fitted ahead of the wing.
  cabin = align(economy(32, 12), pack(Wishes([(:economy, section(:linnet, 33, 5))], [])))
  expect stations(pack(economy(32, 12)), :left)[10..] == [404, 436]
  expect stations(cabin, :left)[10..] == [404 + 5, 484]
}

fn worn_rows(cabin: Cabin, at: [Int]) -> Cabin {
  cabin.marked(Set.of(cabin.units.filter(it => at.has(it.station)).map(it => it.place())))
}

test "a row slides onto a worn-out one if that costs no sound unit" {
  returned = worn_rows(pack(economy(32, 3)), [84, 148])
  expect stations(align(economy(30, 3), returned), :left) == [84, 116, 148]
}

test "one sound unit is kept rather than two replaced in place" {
  // The old rows are at 84 and 113. A slide to 84 would push the second row to 114.
  sections = [(Class.premium, section(:linnet, 32, 1)), (Class.economy, section(:linnet, 29, 1))]
  worn = [
    Place { station: 84, side: :left },
    Place { station: 84, side: :right },
    Place { station: 113, side: :left },
  ]
  expect stations(align(economy(30, 2), pack(Wishes(sections, [])).marked(Set.of(worn))), :left)
    == [82, 113]
}

fn linnet_at(station: Int, side: Side) -> Finding {
  Finding { station, side, kind: :seats(:linnet, :economy) }
}

test "where a survey's two sides don't line up, a row can slide onto either" {
  cabin = survey_of([linnet_at(84, :left), linnet_at(87, :right)]).cabin
  expect stations(align(economy(30, 1), cabin), :left) == [84]
  expect stations(align(economy(30, 1), worn_rows(cabin, [84])), :left) == [87]
}

fn expect_no_loss(wishes: Wishes, returned: Cabin) {
  (packed, aligned) = (pack(wishes), align(wishes, returned))
  for class in Class.all {
    expect aligned.usable_seats_in(class) == packed.usable_seats_in(class)
    expect aligned.rows_in(class) == packed.rows_in(class)
  }

  expect_legroom(wishes, aligned)
  expect Refit(returned, aligned).units(:kept) >= Refit(returned, packed).units(:kept)
}

test "aligning never costs a seat, legroom or a kept unit" (wishes: Wishes, airframe: Airframe) {
  expect_no_loss(wishes, airframe.returned_cabin())
}

type Slack = Int where 0 <= it <= 4

// The same cabin at a wider pitch, which gives nearly every row an old one to slide onto.
fn widened(take wishes: Wishes, slack: Slack) -> Cabin {
  for (class, wished) in wishes.in_order() {
    wishes.sections[class] = wished.with_pitch(wished.pitch + slack) else wished
  }

  pack(wishes)
}

test "aligning costs none of those when most rows could slide" (
  wishes: Wishes,
  slack: Slack,
  wear: List<Bool>,
) {
  returned = widened(wishes, slack)
  expect_no_loss(wishes, returned.marked(worn_by(wear, returned)))
}

// The units that are kept, and the worn-out ones that have the same part put in their places.
fn merit(returned: Cabin, proposed: Cabin) -> (Int, Int) {
  replaced = returned.units.count(
    old_unit => old_unit.is_worn
      and proposed.units.any(
        it => it.place() == old_unit.place() and part_of(it) == part_of(old_unit)
      )
  )

  (Refit(returned, proposed).units(:kept), replaced)
}

// The best that any choice of slides does. It tries them all, and merges none.
fn best_merit(
  draft: Draft,
  rows: [(Class, Section)],
  packed: Cabin,
  returned: Cabin,
) -> (Int, Int)? {
  (class, wished) = rows.first() else {
    if Class.all.any(it => draft.cabin.usable_seats_in(it) != packed.usable_seats_in(it)) {
      return none
    }

    return merit(returned, draft.cabin)
  }

  var tight = draft
  if not tight.add_row(class, wished) { return none }
  earliest = tight.back - wished.model.depth
  var merits = List<(Int, Int)>()
  for station in earliest..=earliest + 8 {
    is_old_row = returned.units.any(it => it.station == station and it.row()?.model == wished.model)
    if station != earliest and not is_old_row { continue }
    var next = draft
    if not next.add_row_at(class, wished, station) { continue }
    merits.push(best_merit(next, rows[1..], packed, returned) else continue)
  }

  merits.max()
}

type SuiteRows = Int where 1 <= it <= 11

// Trying every choice takes twice as long for each row that can slide, so only five can here. The
// suites push those five along the cabin, and the last class takes whatever room they leave.
test "no other choice of slides keeps more, or keeps as many and replaces more in place" (
  suites: SuiteRows,
  roominess: Slack,
  slack: Slack,
  fixtures: Map<(Bay, Side), Fixture>,
  wear: List<Bool>,
) {
  first = (Class.first, section(:condor, 72, suites))
  premium = section(:linnet, 29 + roominess, 5)
  wishes = Wishes {
    ..Wishes(
      [first, (:premium, premium), (:economy, section(:plover, 38, 1))],
      [],
      fills_cabin: true,
    ),
    fixtures,
  }

  sound = pack(Wishes([first, (:premium, section(:linnet, 32 + slack, 5))], []))
  returned = sound.marked(worn_by(wear, sound))

  packed = pack(wishes)
  rows = wishes.in_order().flat_map(it => List.filled(packed.rows_in(it.0), it))
  expect best_merit(Draft(wishes), rows, packed, returned)
    == merit(returned, align(wishes, returned))
}

test "nor does any other choice do better on a survey whose sides don't line up" (
  offsets: [Slack; 8],
  wear: List<Bool>,
) {
  sound = survey_of(
    List.filled_by(8, i => linnet_at(82 + 32 * (i / 2) + offsets[i], Side.all[i % 2]))
  ).cabin
  returned = sound.marked(worn_by(wear, sound))
  wishes = economy(30, 4)
  rows = List.filled(4, wishes.in_order()[0])
  expect best_merit(Draft(wishes), rows, pack(wishes), returned)
    == merit(returned, align(wishes, returned))
}

test "a row of any model slides" {
  for model in SeatModel.all {
    returned = pack(Wishes([(:first, section(model, model.min_pitch + 2, 1))], []))
    expect align(Wishes([(:first, section(model, model.min_pitch, 1))], []), returned) == returned
  }
}
