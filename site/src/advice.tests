import ./change { changed }
import ./deal { Deal }
import ./helpers { section }
import ./planner { pack }
import ./proposal { Proposal }
import ./wishes { Wishes }

test "following the remedies makes any deal quotable" (start: Deal) {
  var deal = start
  for _ in 0..8 {
    proposal = Proposal(deal)
    problem = proposal.problems.first() else break
    deal = changed(deal, remedy(problem, proposal.refit.after))
  }

  expect Proposal(deal).quote is not none
}

test "a galley is strained only by more passengers than it serves" {
  rows = each(15, 16)
  cabin = pack(Wishes([(:economy, section(:linnet, 30, rows))], [(:nose, :left, :hot_galley)]))
  expect strains(cabin).has(Strain { purpose: :galley, served: 90 }) == (rows == 16)
}
