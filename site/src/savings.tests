import ./briefs { Brief }
import ./deal { opening_deal }
import ./fleet { built_in }
import ./helpers { blocked_in, choice_of, quotable, section, worn_at, worn_by }
import ./wishes { Wishes }

test "no saving leaves the passengers short of galleys or lavatories" {
  deal = Deal { customer: "", airframe: :zest, wishes: Brief.boutique.wishes() }

  // Without the two hot galleys, the one in the middle is the last.
  lean = changed(changed(deal, :fixture(:nose, :right, none)), :fixture(:tail, :right, none))
  empty_the_bay = Concession.fixture(:middle, :right, none)
  expect savings(deal).any(it => it.concession == empty_the_bay)
  expect not savings(lean).any(it => it.concession == empty_the_bay)
}

test "no saving trades the only lavatory for a galley" {
  // Meridian left a hot galley in this bay, so keeping it would be cheaper.
  wishes = Wishes([(:economy, section(:linnet, 31, 10))], [(:nose, :right, :lavatory)])
  deal = Deal { ..opening_deal, wishes }
  keep_the_galley = Concession.fixture(:nose, :right, :hot_galley)
  expect cost(changed(copy deal, keep_the_galley.change())) < cost(deal)
  expect not savings(deal).any(it => it.concession == keep_the_galley)
}

test "there's nothing to save on a free refit, or on one that has no quote" {
  for airframe in built_in {
    expect savings(Deal { customer: "", airframe, wishes: airframe.layout() }).is_empty()
  }

  expect savings(changed(opening_deal, :rows(:economy, 22))).is_empty()
}

fn cost(deal: Deal) -> Int { Proposal(deal).quote?.total() else panic("it wasn't quoted") }

test "a saving may lose six seats, but not seven" {
  // Each of Premium's triples would give way to one of the doubles that are on board. Three rows
  // have six triples, and a fourth, which is beside the lavatory, has one more.
  (rows, lost) = each((3, 6), (4, 7))
  wishes = Wishes(
    [(:business, section(:linnet, 36, 6)), (:premium, section(:plover, 36, rows))],
    [(:middle, :left, :lavatory)],
  )
  deal = Deal { ..opening_deal, wishes }
  use_doubles = Concession.model(:premium, :heron)
  other = changed(copy deal, use_doubles.change())
  expect cost(other) < cost(deal)
  expect Proposal(deal).refit.after.usable_seats() - Proposal(other).refit.after.usable_seats()
    == lost
  expect (saving(use_doubles, deal, Proposal(deal)) is not none) == (lost == 6)
}

test "the opening deal has four savings" {
  // Recliners in Premium would be cheaper too, but lose eight seats. So would doing without the
  // right aft lavatory, but the other two serve only 130.
  expect savings(opening_deal).map(it => it.concession) == [
    :fixture(:forward, :right, :wardrobe),
    :model(:premium, :linnet),
    :line_up,
    :pitch(:economy, 31),
  ]
}

test "a saving changes a pitch by two inches, but not by three" {
  // At 29 inches, these rows would all stay where Zest had them.
  pitch = each(28, 31, 32)
  wishes = Wishes([(:economy, section(:swift, pitch, 10))], [])
  found = savings(Deal { customer: "", airframe: :zest, wishes })
  expect found.any(it => it.concession == :pitch(:economy, 29)) == (pitch != 32)
}

test "of two seat models that would each save money, only the better is suggested" {
  deal = changed(opening_deal, :rows(:premium, 3))
  (linnets, herons) = (Concession.model(:premium, :linnet), Concession.model(:premium, :heron))
  expect cost(changed(copy deal, herons.change()))
    < cost(changed(copy deal, linnets.change()))
    < cost(deal)
  expect saving(linnets, deal, Proposal(deal)) is not none
  expect savings(deal).map(it => it.concession).filter(it => it is :model(:premium, _)) == [herons]
}

test "a class keeps its beds, and is offered a cheaper bed when a recliner would save more" {
  deal = Deal { customer: "", airframe: :aurelia, wishes: Brief.boutique.wishes() }
  (flat_beds, recliners) = (Concession.model(:first, :albatross), Concession.model(:first, :heron))
  expect cost(changed(copy deal, recliners.change())) < cost(changed(copy deal, flat_beds.change()))
  expect cost(changed(copy deal, :model(:business, :plover))) < cost(deal)
  expect savings(deal).map(it => it.concession).filter(it => it is :model(_, _)) == [flat_beds]
}

test "a saving may give up one of two accessible lavatories, but not the last" {
  // Meridian left a plain lavatory in each of these bays.
  one = changed(opening_deal, :fixture(:aft, :left, :accessible_lavatory))
  two = changed(copy one, :fixture(:nose, :left, :accessible_lavatory))
  keep_the_plain_one = Concession.fixture(:aft, :left, :lavatory)
  expect cost(changed(copy one, keep_the_plain_one.change())) < cost(one)
  expect not savings(one).any(it => it.concession == keep_the_plain_one)
  expect savings(two).any(it => it.concession == keep_the_plain_one)
}

test "a class may lose six seats, but no more, even if another gains some" {
  holiday = changed(opening_deal, :start_from(:holiday))
  deal = changed(changed(holiday, :fixture(:forward, :right, :wardrobe)), :rows(:premium, 6))
  second_wardrobe = Concession.fixture(:forward, :left, :wardrobe)
  other = changed(copy deal, second_wardrobe.change())
  expect cost(deal) == 467_510 and cost(other) == 467_510 - 48_040
  (before, after) = (Proposal(deal).refit.after, Proposal(other).refit.after)
  expect Class.all.map(it => after.usable_seats_in(it) - before.usable_seats_in(it))
    == [0, 0, 6, -12]
  expect not savings(deal).any(it => it.concession == second_wardrobe)
  expect savings(deal).any(it => it.concession == :pitch(:premium, 36) and it.dollars == 25_140)
}

test "a seat model is suggested only if it's on board" {
  // Zest's cabin is all slimlines. Standard seats in Premium would be cheaper too.
  found = savings(changed(opening_deal, choice_of(:zest))).map(it => it.concession)
  expect found.filter(it => it is :model(_, _))
    == [:model(:economy, :swift), :model(:premium, :swift)]
}

fn offered_models(deal: Deal) -> List<(Concession, Int)> {
  savings(deal).filter(it => it.concession is :model(_, _)).map(it => (it.concession, it.dollars))
}

test "a seat model is on board only while a unit of it is sound" {
  deal = Deal { customer: "", airframe: :zest, wishes: Brief.holiday.wishes() }
  expect cost(deal) == 1_489_120
  expect offered_models(deal)
    == [(:model(:economy, :swift), 655_000), (:model(:premium, :swift), 129_000)]

  seats = deal.returned_cabin().units.filter(it => it.is_seat_unit()).map(it => it.place())
  all_worn = Deal { ..deal, worn: Set.of(seats) }
  expect seats.size == 60 and cost(all_worn) == 1_489_120
  expect offered_models(all_worn).is_empty()
  expect offered_models(changed(all_worn, :mark(seats[59], false))).size == 2
}

test "a worn-out fixture's bay counts as returned empty" {
  found = savings(worn_at(opening_deal, :right, [76]))
  in_bay = found.filter(it => it.concession is :fixture(:forward, :right, _))
  expect in_bay.map(it => (it.concession, it.dollars))
    == [(:fixture(:forward, :right, none), 97_180)]
  expect in_bay[0].seats.map(it => (it.class, it.gained)) == [(:business, -4), (:economy, 6)]
}

test "keeping the old covers saves their price, their labor and their days" {
  found = savings(changed(opening_deal, :new_covers(true)))
  dollars = 134 * 380 + 134 * 110 + 3 * 3_500
  expect found.has(Saving { concession: :old_covers, dollars, days: 3, seats: [] })
}

test "a double may be offered to a blocked class, since it seats as many" {
  (deal, use_doubles) = (blocked_in(opening_deal, [:premium]), Concession.model(:premium, :heron))
  expect saving(use_doubles, opening_deal, Proposal(opening_deal)) is none
  expect saving(use_doubles, deal, Proposal(deal))?.seats == []
}

// The passengers who have no galley, and those who have no lavatory.
fn plain_shortages(cabin: Cabin) -> (Int, Int) {
  var hungry = cabin.usable_seats(), waiting = cabin.usable_seats()
  for unit in cabin.units {
    match unit.item {
      :fixture(:hot_galley, _) => hungry -= 90
      :fixture(:snack_galley, _) => hungry -= 100
      :fixture(:lavatory | :accessible_lavatory, _) => waiting -= 65
      :fixture(:wardrobe, _) | :seats(_) => {}
    }
  }

  (max(hungry, 0), max(waiting, 0))
}

test "any deal's savings do what they say, and stay within their limits" (
  start: Deal,
  wear: List<Bool>,
  blocked: List<Class>,
) {
  worn = worn_by(wear, start.returned_cabin())
  deal = quotable(blocked_in(Deal { ..start, worn }, blocked))
  current = Proposal(deal)
  for found in savings(deal) {
    taken = Proposal(changed(copy deal, found.concession.change()))
    (some(before), some(after)) = (current.quote, taken.quote) else panic("it wasn't quoted")
    expect found.concession.change() is not :block_middle(_, _)
    expect found.dollars == before.total() - after.total()
    expect found.days == before.days() - after.days()
    gained = found.seats.sum(it => it.gained)
    expect gained == taken.refit.after.usable_seats() - current.refit.after.usable_seats()
    expect gained >= -6
    (now, then) = (plain_shortages(current.refit.after), plain_shortages(taken.refit.after))
    expect then.0 <= now.0 and then.1 <= now.1

    wishes = changed(copy deal, found.concession.change()).wishes
    for class, wished in deal.wishes.sections {
      expect current.refit.after.usable_seats_in(class) - taken.refit.after.usable_seats_in(class)
        <= 6
      if wished.model is :albatross | :condor {
        expect wishes.sections[class].model is :albatross | :condor
      }
    }

    if deal.wishes.fixtures.values().has(:accessible_lavatory) {
      expect wishes.fixtures.values().has(:accessible_lavatory)
    }
  }
}
