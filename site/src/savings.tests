import ./briefs { Brief }
import ./deal { opening_deal }
import ./fleet { Airframe }

test "no saving leaves the passengers short of galleys or lavatories" {
  deal = Deal { customer: "", airframe: :zest, wishes: Brief.boutique.wishes() }

  // Without the two hot galleys, the one in the middle is the last.
  lean = changed(changed(deal, :fixture(:nose, :right, none)), :fixture(:tail, :right, none))
  empty_the_bay = Change.fixture(:middle, :right, none)
  expect savings(deal).any(it => it.change == empty_the_bay)
  expect not savings(lean).any(it => it.change == empty_the_bay)
}

test "there's nothing to save on a free refit, or on one that has no quote" {
  for airframe in Airframe.all {
    expect savings(Deal { customer: "", airframe, wishes: airframe.layout() }).is_empty()
  }

  expect savings(changed(opening_deal, :rows(:economy, 22))).is_empty()
}
