import ./helpers { section }
import ./planner { pack }
import ./wishes { Wishes }

fn quoted(before: Wishes, after: Wishes, new_covers: Bool = false) -> Quote {
  quote_for(Refit(pack(before), pack(after)), new_covers) else panic("it wasn't quoted")
}

const small = Wishes(
  [(:economy, section(:linnet, 30, 7))],
  [(:nose, :left, :lavatory), (:nose, :right, :wardrobe)],
)

test "a refit with every kind of job is priced and scheduled" {
  // Of the seat units, 2 are kept, 10 moved, 2 removed and 4 bought. The lavatory moves, the
  // wardrobe is removed and the galley is bought.
  after = Wishes(
    [(:premium, section(:linnet, 35, 6)), (:economy, section(:swift, 28, 2))],
    [(:tail, :left, :lavatory), (:tail, :right, :snack_galley)],
  )
  quote = quoted(small, after, new_covers: true)

  expect quote.lines.map(line => (line.charge, line.quantity, line.amount)) == [
    (:seats, 4, 38_400),
    (:fixtures, 1, 78_000),
    (:covers, 36, 13_680),
    (:labor, 116 + 160 + 56 + 36, 40_480),
    (:layout_approval, 1, 45_000),
    (:fixture_approval, 3, 45_000),
    (:hangar, 12, 42_000),
  ]
  expect quote.phases.map(phase => (phase.start, phase.days))
    == [(0, 1), (1, 2), (3, 3), (6, 1), (7, 1), (8, 4)]
  expect (quote.total(), quote.days()) == (302_560, 12)
  expect reused_value(Refit(pack(small), pack(after))) == 12 * 12_900 + 96_000
}

test "an unchanged cabin costs nothing and takes no time" {
  quote = quoted(small, small)
  expect quote.lines.is_empty() and quote.phases.is_empty()
}

test "new covers alone need no certification" {
  quote = quoted(small, small, new_covers: true)
  expect (quote.total(), quote.days()) == (42 * 380 + 42 * 110 + 3 * 3_500, 3)
}

test "186 seats are quoted, and 187 aren't" {
  full = pack(Wishes([(:economy, section(:swift, 28, 31))], []))
  expect quote_for(Refit(full, full), false)?.fitted_seats == 186

  over = pack(
    Wishes(
      [(:business, section(:heron, 36, 1)), (:economy, section(:swift, 28, 31))],
      [(:middle, :left, :lavatory)],
    )
  )
  expect over.fitted_seats() == 187
  expect quote_for(Refit(full, over), false) is none
  expect quote_for(Refit(over, full), false) is not none
}

test "work is never free or instant" (before: Wishes, after: Wishes) {
  refit = Refit(pack(before), pack(after))
  quote = quote_for(refit, false) else return
  has_work = refit.jobs.any(job => job is not :keep(_, _))
  expect (quote.total() > 0) == has_work and (quote.days() > 0) == has_work
  expect quote.lines.all(line => line.amount > 0)
}
