import ./change { changed }
import ./deal { Deal }
import ./proposal { Proposal }

test "following the remedies makes any deal quotable" (start: Deal) {
  var deal = start
  for _ in 0..8 {
    proposal = Proposal(deal)
    problem = proposal.problems.first() else break
    deal = changed(deal, remedy(problem, proposal.refit.after))
  }

  expect Proposal(deal).quote is not none
}
