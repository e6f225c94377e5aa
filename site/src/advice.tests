import ./aircraft { Bay, Side }
import ./catalog { Fixture }
import ./change { changed }
import ./deal { Deal, opening_deal }
import ./helpers { blocked_in, quotable, remedied, section }
import ./planner { pack }
import ./proposal { Proposal }
import ./wishes { Wishes }

test "following the remedies makes any deal quotable" (start: Deal) {
  expect Proposal(quotable(start)).quote is not none
}

test "a galley is strained only by more passengers than it serves" {
  rows = each(15, 16)
  cabin = pack(Wishes([(:economy, section(:linnet, 30, rows))], [(:nose, :left, :hot_galley)]))
  expect strains(cabin).has(Strain { purpose: :galley, served: 90 }) == (rows == 16)
}

test "the remedies work from the last one up, too" (start: Deal) {
  expect Proposal(remedied(start, problems => problems.last())).quote is not none
}

test "the remedy for too many seats cuts the rearmost class, by no more than it must" {
  shuttle = pack(Wishes([(:economy, section(:swift, 28, 33))], [(:nose, :left, :lavatory)]))
  expect remedy(:over_limit(12), shuttle) == :rows(:economy, 31)

  // Premium has all 186 seats by itself.
  split =
    pack(Wishes([(:premium, section(:swift, 28, 31)), (:economy, section(:swift, 28, 1))], []))
  expect remedy(:over_limit(6), split) == :withdraw(:economy)
}

test "doing without the class that fills the cabin leaves the others as they were" {
  // Behind 31 rows of Premium there's room for one of Economy, and behind 32 there's none.
  rows = each(31, 32)
  sections = [(Class.premium, section(:swift, 28, rows)), (Class.economy, section(:plover, 38, 1))]
  deal = Deal { ..opening_deal, wishes: Wishes(sections, [], fills_cabin: true) }
  proposal = Proposal(deal)
  taken = Proposal(changed(deal, remedy(proposal.problems[0], proposal.refit.after).change()))
  expect taken.refit.after.rows_in(:economy) == 0
  expect taken.refit.after.rows_in(:premium) == rows
}

test "blocking any classes of a tight cabin changes neither its reasons nor their remedies" (
  premium_rows: RowCount,
  fixtures: Map<(Bay, Side), Fixture>,
  classes: List<Class>,
) {
  sections = [
    (Class.premium, section(:swift, 28, premium_rows)),
    (Class.economy, section(:swift, 28, 1)),
  ]
  deal = Deal {
    ..opening_deal,
    wishes: Wishes { ..Wishes(sections, [], fills_cabin: true), fixtures },
  }

  (open, blocked) = (Proposal(deal), Proposal(blocked_in(copy deal, classes)))
  expect blocked.problems == open.problems
  for problem in open.problems {
    expect remedy(problem, blocked.refit.after) == remedy(problem, open.refit.after)
  }
}

test "the remedy for too many seats counts blocked ones, and leaves them blocked" {
  // Premium's two rows have 12 fitted, which leaves room for 29 of Economy's 31.
  sections = [(Class.premium, section(:swift, 28, 2)), (Class.economy, section(:swift, 28, 31))]
  deal = blocked_in(Deal { ..opening_deal, wishes: Wishes(sections, []) }, [:premium])
  proposal = Proposal(deal)
  expect proposal.problems == [:over_limit(12)]
  taken = changed(deal, remedy(proposal.problems[0], proposal.refit.after).change())
  expect Proposal(taken).refit.after.usable_seats() == 8 + 29 * 6

  // Three rows have 18, which leaves room for 28. Counting the 12 that are open would leave 29.
  more = Proposal(changed(changed(taken, :rows(:premium, 3)), :rows(:economy, 30)))
  expect remedy(more.problems[0], more.refit.after) == :rows(:economy, 28)
}
