import ./briefs { Brief }
import ./deal { opening_deal }
import ./fleet { Airframe }
import ./helpers { section }

fn proposal_for(wishes: Wishes) -> Proposal { Proposal(Deal { ..opening_deal, wishes }) }

test "the returned cabins have the seats that their layouts say" {
  // Meridian's last row has a lavatory on one side.
  expect Airframe.all.map(airframe => airframe.returned_cabin().passengers())
    == [16 + 135, 180, 12 + 16 + 90]
}

test "every brief can be quoted on every aircraft, and a cabin as it was returned is free" {
  for airframe in Airframe.all {
    expect Proposal(Deal { customer: "", airframe, wishes: airframe.layout() }).quote?.total() == 0
    for brief in Brief.all {
      expect Proposal(Deal { customer: "", airframe, wishes: brief.wishes() }).quote is not none
    }
  }
}

test "a cabin that's filled at the tightest pitch is over the limit" {
  proposal = proposal_for(Wishes([(:economy, section(:swift, 28, 1))], [], fills_cabin: true))
  expect proposal.problems == [:over_limit(33 * 6 - 186)]
}

test "rows that don't fit stop the quote" {
  proposal = proposal_for(Wishes([(:first, section(:condor, 72, 14))], []))
  expect proposal.problems == [:no_room(Shortfall { class: :first, rows: 2 })]
  expect proposal.quote is none
}

test "a cabin with no seats isn't quoted" {
  expect proposal_for(Wishes([], [])).problems == [:no_seats]
}
