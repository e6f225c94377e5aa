import ./briefs { Brief }
import ./catalog { Class }
import ./change { changed }
import ./deal { opening_deal }
import ./fleet { Airframe, built_in }
import ./helpers { blocked_in, outcome, quotable, section, worn_at, worn_by }
import ./refit { Fate }
import ./work_order { work_orders }

fn proposal_for(wishes: Wishes) -> Proposal { Proposal(Deal { ..opening_deal, wishes }) }

test "the returned cabins have the seats that their layouts say" {
  // Meridian's last row has a lavatory on one side.
  expect built_in.map(airframe => airframe.returned_cabin().usable_seats())
    == [16 + 135, 180, 12 + 16 + 90]
}

test "every brief can be quoted on every aircraft, and a cabin as it was returned is free" {
  for airframe in built_in {
    expect Proposal(Deal { customer: "", airframe, wishes: airframe.layout() }).quote?.total() == 0
    for brief in Brief.all {
      expect Proposal(Deal { customer: "", airframe, wishes: brief.wishes() }).quote is not none
    }
  }
}

test "a cabin that's filled at the tightest pitch is over the limit" {
  proposal = proposal_for(Wishes([(:economy, section(:swift, 28, 1))], [], fills_cabin: true))
  expect proposal.problems == [:over_limit(33 * 6 - 186)]
}

test "rows that don't fit stop the quote" {
  proposal = proposal_for(Wishes([(:first, section(:condor, 72, 14))], []))
  expect proposal.problems == [:no_room(Shortfall { class: :first, rows: 2 })]
  expect proposal.quote is none
}

test "a cabin with no seats isn't quoted" {
  expect proposal_for(Wishes([], [])).problems == [:no_seats]
}

test "a sound spare takes a worn-out unit's place, and one is bought when its side has no more" {
  one = worn_at(opening_deal, :left, [124])
  expect outcome(one) == ([9, 37, 7, 8], 432_720, 16)

  three = worn_at(one, :left, [162, 200])
  expect outcome(three) == ([8, 37, 8, 9], 464_490, 16)
  expect Proposal(three).refit.percent_reused() == 86
}

test "a worn-out wardrobe isn't moved to the tail, so one is bought" {
  refit = Proposal(worn_at(opening_deal, :right, [76])).refit
  expect Fate.all.map(fate => refit.fixtures(fate)) == [5, 1, 1, 2]
  expect outcome(worn_at(opening_deal, :right, [76])).1 == 468_950
}

test "like is replaced with like without certification or engineering, but takes its days" {
  as_returned = Deal { customer: "", airframe: :zest, wishes: Airframe.zest.layout() }
  deal = worn_at(as_returned, :left, [0, 83])
  expect outcome(deal) == ([59, 0, 1, 1], 151_070, 9)
  expect Proposal(deal).quote?.lines.map(it => (it.charge, it.quantity, it.amount))
    == [(:seats, 1, 9_600), (:fixtures, 1, 96_000), (:labor, 127, 13_970), (:hangar, 9, 31_500)]

  covered = changed(deal, :new_covers(true))
  expect outcome(covered) == ([59, 0, 1, 1], 248_300, 12)
  expect Proposal(covered).quote?.lines[2].quantity == 177
}

test "once anything else changes, the layout is certified and a replaced fixture is engineered" {
  as_returned = Deal { customer: "", airframe: :zest, wishes: Airframe.zest.layout() }
  deal = changed(worn_at(as_returned, :left, [0]), :rows(:economy, 29))
  quote = Proposal(deal).quote else panic("it wasn't quoted")
  expect quote.lines[2..4].map(it => (it.charge, it.amount))
    == [(:layout_approval, 45_000), (:fixture_approval, 30_000)]
}

test "the passenger limit counts the blocked seats too" {
  // Of 198 seats, each row of Premium has two blocked, which leaves 188 or 186.
  rows = each(5, 6)
  sections = [(Class.premium, section(:swift, 28, rows)), (Class.economy, section(:swift, 28, 1))]
  deal = Deal { ..opening_deal, wishes: Wishes(sections, [], fills_cabin: true) }
  expect Proposal(deal).problems == [:over_limit(12)]
  blocked = Proposal(blocked_in(deal, [:premium]))
  expect blocked.problems == [:over_limit(12)] and blocked.quote is none
}

test "new covers go on the blocked seats too" {
  as_returned = blocked_in(changed(opening_deal, :start_as_returned), [:economy])
  expect outcome(as_returned) == ([53, 0, 0, 0], 0, 0)

  covered = changed(as_returned, :new_covers(true))
  expect outcome(covered) == ([53, 0, 0, 0], 91_490, 5)
  expect Proposal(covered).quote?.lines[0].quantity == 151
}

test "blocking takes one seat from each of a class's triples, and changes no job, cost or day" (
  start: Deal,
  classes: List<Class>,
  wear: List<Bool>,
) {
  deal = quotable(Deal { ..start, blocked: Set(), worn: worn_by(wear, start.returned_cabin()) })
  (open, blocked) = (Proposal(deal), Proposal(blocked_in(copy deal, classes)))
  expect blocked.refit.before == open.refit.before
  expect work_orders(blocked.refit) == work_orders(open.refit)
  expect blocked.quote?.lines == open.quote?.lines and blocked.quote?.phases == open.quote?.phases

  (was, now) = (open.refit.after, blocked.refit.after)
  for class, wished in deal.wishes.sections {
    is_blocked = classes.has(class) and wished.model is :swift | :linnet | :plover
    expect now.usable_seats_in(class) * 3
      == was.usable_seats_in(class) * if is_blocked { 2 } else { 3 }
  }

  expect Class.all.sum(class => now.usable_seats_in(class)) == now.usable_seats()
}
