import ./aircraft { Bay, Side }
import ./cabin { Cabin }
import ./catalog { Fixture }
import ./helpers { section }
import ./planner { pack }
import ./wishes { RowCount, Wishes }

fn economy(rows: RowCount, fixtures: [(Bay, Side, Fixture)] = []) -> Cabin {
  pack(Wishes([(:economy, section(:linnet, 30, rows))], fixtures))
}

fn stages(before: Cabin, after: Cabin, covers: Size = 0) -> List<(Stage, Int)> {
  phases(Refit(before, after), covers).map(phase => (phase.stage, phase.days))
}

test "sign-off takes 2 days when seats change and no fixture does" {
  expect stages(economy(2), economy(3)) == [(:survey, 1), (:seats, 1), (:sign_off, 2)]
  expect stages(economy(3), economy(2)) == [(:survey, 1), (:strip_out, 1), (:sign_off, 2)]
}

test "sign-off takes 4 days when a fixture is bought, removed or moved" {
  (in_nose, in_tail) =
    (economy(2, [(:nose, :left, :wardrobe)]), economy(2, [(:tail, :left, :wardrobe)]))
  expect stages(economy(2), in_nose) == [(:survey, 1), (:fixtures, 2), (:sign_off, 4)]
  expect stages(in_nose, economy(2)) == [(:survey, 1), (:strip_out, 1), (:sign_off, 4)]
  expect stages(in_nose, in_tail) == [(:survey, 1), (:strip_out, 1), (:fixtures, 2), (:sign_off, 4)]
}

test "sign-off takes 1 day when only the covers change" {
  expect stages(economy(2), economy(2), covers: 12) == [(:survey, 1), (:covers, 1), (:sign_off, 1)]
}

test "64 hours of work fit in a day, and 65 don't" {
  expect stages(economy(11), economy(11), covers: 64)[1] == (:covers, 1)
  expect stages(economy(11), economy(11), covers: 65)[1] == (:covers, 2)
}
