import ./helpers { section, worn_by }
import ./planner { pack }
import ./wishes { Wishes }

fn between(before: Wishes, after: Wishes) -> Refit { Refit(pack(before), pack(after)) }

// How many seat units are kept, moved, removed and bought.
fn tally(refit: Refit) -> List<Int> { Fate.all.map(fate => refit.seat_units(fate)) }

test "a row that lands on an old one stays, though an earlier row could have moved there" {
  // The old rows are at 82, 112 and so on to 262, and the new ones at 87, 122 and so on to 262.
  refit = between(
    Wishes([(:economy, section(:linnet, 30, 7))], []),
    Wishes([(:economy, section(:linnet, 35, 6))], []),
  )
  expect tally(refit) == [2, 10, 2, 0]
}

test "another model in the same place is bought" {
  refit = between(
    Wishes([(:economy, section(:linnet, 30, 1))], []),
    Wishes([(:economy, section(:swift, 28, 2))], []),
  )
  expect tally(refit) == [0, 0, 2, 4]
}

test "a seat can stay and be sold as another class" {
  refit = between(
    Wishes([(:economy, section(:linnet, 30, 2))], []),
    Wishes([(:business, section(:linnet, 30, 2))], []),
  )
  expect tally(refit) == [4, 0, 0, 0]
}

test "a lavatory can cross the aisle, but a seat unit can't" {
  refit = between(
    Wishes([(:economy, section(:linnet, 30, 3))], [(:forward, :left, :lavatory)]),
    Wishes([(:economy, section(:linnet, 30, 3))], [(:forward, :right, :lavatory)]),
  )
  expect tally(refit) == [2, 0, 2, 2]
  expect Fate.all.map(fate => refit.fixtures(fate)) == [0, 1, 0, 0]
}

test "an unchanged cabin keeps everything" (wishes: Wishes) {
  expect between(wishes, wishes).jobs.all(job => job.fate() == :kept)
}

test "a unit is kept just when it's sound, and the new cabin has its part in its place" (
  before: Wishes,
  after: Wishes,
  wear: List<Bool>,
) {
  refit = Refit(pack(before).marked(worn_by(wear, pack(before))), pack(after))
  for job in refit.jobs {
    unit = refit.old_unit(job) else continue
    can_stay = refit.after.units.any(
      other => other.station == unit.station
        and other.side == unit.side
        and part_of(other) == part_of(unit)
    )
    expect (can_stay and not unit.is_worn) == (job.fate() == :kept)
    if unit.is_worn { expect job.fate() == :removed }
  }
}

test "the share that's reused is of the old units, and is rounded down" {
  (three_rows, two_rows) = (
    Wishes([(:economy, section(:linnet, 30, 3))], []),
    Wishes([(:economy, section(:linnet, 31, 2))], []),
  )
  expect between(three_rows, two_rows).percent_reused() == 66
  expect between(two_rows, three_rows).percent_reused() == 100
  expect between(Wishes([], []), two_rows).percent_reused() == 100
}
