// A plain second way to price a refit. It pairs no units and makes no jobs: it counts each part in
// the two cabins, and has its own copy of every rate. It shares only the catalog with the real
// code.
import ./aircraft { Side }
import ./cabin { Cabin, Unit }
import ./catalog { Class, Fixture, SeatModel }
import ./change { Change, changed }
import ./deal { Deal }
import ./helpers { blocked_in, quotable, worn_by }
import ./planner { pack }
import ./proposal { Proposal }
import ./quote { Charge, Quote, itemize, quote_for }
import ./refit { Refit }
import ./schedule { Stage }

data Work {
  lifted: Int = 0,
  fitted: Int = 0,
  bought: Int = 0,
  spent: Int = 0,
  reused_seats: Int = 0,
  // The places that have this part in just one of the cabins.
  rearranged: Int = 0,
}

// Adds the work on one part, given its units in each cabin.
fn Work.add(edit self, before: [Unit], after: [Unit], price: Int, seats: Int) {
  in_place = before.filter(a => after.any(b => (a.side, a.station) == (b.side, b.station)))
  staying = in_place.count(it => not it.is_worn)
  reused = min(before.count(it => not it.is_worn), after.size)
  @rearranged += before.size + after.size - 2 * in_place.size
  @lifted += before.size - staying
  @fitted += after.size - staying
  @bought += after.size - reused
  @spent += (after.size - reused) * price
  @reused_seats += reused * seats
}

fn seat_work(before: Cabin, after: Cabin) -> Work {
  var work = Work {}
  for model in SeatModel.all {
    for side in Side.all {
      units = [before, after].map(cabin => {
        cabin.units.filter(it => it.side == side and it.item is :seats(row) and row.model == model)
      })

      // A blocked seat is covered like any other.
      work.add(units[0], units[1], model.price, model.fitted_seats)
    }
  }

  work
}

fn fixture_work(before: Cabin, after: Cabin) -> Work {
  var work = Work {}
  for fixture in Fixture.all {
    units = [before, after].map(cabin => {
      cabin.units.filter(it => it.item is :fixture(found, _) and found == fixture)
    })

    work.add(units[0], units[1], fixture.price, 0)
  }

  work
}

fn expect_quote(quote: Quote, before: Cabin, after: Cabin, new_covers: Bool) {
  (seats, fixtures) = (seat_work(before, after), fixture_work(before, after))
  covers = if new_covers { seats.reused_seats } else { 0 }
  fixture_jobs = fixtures.lifted + fixtures.bought
  refits = min(seats.lifted + seats.fitted + fixture_jobs, 1)
  layouts = min(seats.rearranged + fixtures.rearranged, 1)
  engineered = layouts * fixture_jobs
  survey = min(refits + covers, 1)
  hours = [3 * seats.lifted + 40 * fixtures.lifted, 80 * fixtures.fitted, 4 * seats.fitted, covers]

  stages: List<(Stage, Int)> = [
    (:survey, survey),
    (:strip_out, (hours[0] + 63) / 64),
    (:fixtures, (hours[1] + 63) / 64),
    (:seats, (hours[2] + 63) / 64),
    (:covers, (hours[3] + 63) / 64),
    (:sign_off, if fixture_jobs > 0 { 4 } else { survey + refits }),
  ]
  days = stages.sum(stage => stage.1)
  expect quote.phases.map(it => (it.stage, it.days)) == stages.filter(stage => stage.1 > 0)
  expect quote.days() == days

  lines: List<(Charge, Int, Int)> = [
    (:seats, seats.bought, seats.spent),
    (:fixtures, fixtures.bought, fixtures.spent),
    (:covers, covers, covers * 380),
    (:labor, hours.sum(), hours.sum() * 110),
    (:layout_approval, layouts, layouts * 45_000),
    (:fixture_approval, engineered, engineered * 15_000),
    (:hangar, days, days * 3_500),
  ]
  expect quote.lines.map(it => (it.charge, it.quantity, it.amount)) == lines.filter(it => it.1 > 0)
  expect quote.total() == lines.sum(line => line.2)
}

test "any deal is quoted as the plain model says" (
  start: Deal,
  wear: List<Bool>,
  blocked: List<Class>,
) {
  returned = start.airframe.returned_cabin()
  deal = quotable(blocked_in(Deal { ..start, worn: worn_by(wear, returned) }, blocked))
  proposal = Proposal(deal)
  quote = proposal.quote else panic("it wasn't quoted")
  expect_quote(quote, returned.marked(deal.worn), proposal.refit.after, deal.new_covers)

  for line in quote.lines.filter(it => it.charge is :seats | :fixtures) {
    bought = itemize(line.charge, proposal.refit)
    expect (bought.sum(it => it.quantity), bought.sum(it => it.amount))
      == (line.quantity, line.amount)
  }
}

// Two cabins that are drawn at random have little in common, so this one makes small refits.
test "one change to a cabin is quoted as the plain model says" (
  start: Deal,
  change: Change,
  wear: List<Bool>,
) {
  deal = quotable(start)
  sound = pack(changed(copy deal, change).wishes)
  after = pack(deal.wishes).blocking(deal.blocked)
  before = sound.marked(worn_by(wear, sound))
  quote = quote_for(Refit(before, after), deal.new_covers) else panic("it wasn't quoted")
  expect_quote(quote, before, after, deal.new_covers)
}
