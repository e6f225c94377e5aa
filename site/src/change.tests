import json
import ./catalog { models_for }
import ./deal { opening_deal }
import ./fleet { Airframe, built_in }
import ./helpers { blocked_in, choice_of, loaded, worn_by }
import ./inspection { inspection_of }
import ./saved_work { read_deal }
import ./survey_file { survey_file }

fn after(changes: [Change]) -> Wishes {
  var deal = opening_deal
  for change in changes { deal = changed(deal, change) }
  deal.wishes
}

test "a new seat model keeps the pitch if it can, and otherwise takes the nearest" {
  expect after([:model(:economy, :swift)]).sections[:economy].pitch == 30
  expect after([:model(:economy, :plover)]).sections[:economy].pitch == 32
  expect after([:model(:premium, :swift)]).sections[:premium].pitch == 34
}

test "a change that doesn't apply does nothing" {
  expect after([:pitch(:economy, 28), :rows(:first, 3), :offer(:business)]) == opening_deal.wishes
}

test "only the rearmost class stops the filling by having its rows set" {
  expect after([:rows(:business, 3)]).fills_cabin
  expect not after([:rows(:economy, 3)]).fills_cabin
}

test "a class that stops filling keeps the rows that it had" {
  wishes = after([:withdraw(:premium), :fill_cabin(false)])
  expect not wishes.fills_cabin and wishes.sections[:economy].rows == 9 + 1 + 16
}

test "a fixture can be added, replaced and taken out" {
  wishes = after([
    :fixture(:middle, :left, :wardrobe), :fixture(:nose, :right, :snack_galley),
    :fixture(:nose, :left, none),
  ])
  expect wishes.fixtures.get((:middle, :left)) == :wardrobe
  expect wishes.fixtures.get((:nose, :right)) == :snack_galley
  expect wishes.fixtures.get((:nose, :left)) is none
}

test "starting as returned copies the aircraft that's chosen" {
  expect after([choice_of(:zest), :start_as_returned]) == Airframe.zest.layout()
}

test "filling can be turned off even if it finds no room, and turned on again" {
  crowded = [Change.rows(:business, 40), :fill_cabin(false)]
  expect not after(crowded).fills_cabin
  expect after(crowded + [Change.fill_cabin(true)]).fills_cabin
}

test "an added class starts at a pitch and a number of rows that suit it" {
  added = after(Class.all.map(it => Change.withdraw(it)) + Class.all.map(it => Change.offer(it)))
  expect added.in_order().map(((_, it)) => "{it.rows} {it.model.name} {it.pitch}")
    == ["1 condor 76", "3 heron 38", "4 plover 35", "10 linnet 30"]
}

test "a class starts with a seat that its menu offers" {
  added = after(Class.all.map(it => Change.withdraw(it)) + Class.all.map(it => Change.offer(it)))
  expect added.sections.size == 4
  for wishes in Brief.all.map(it => it.wishes()) + built_in.map(it => it.layout()) + [added] {
    expect wishes.sections.all((class, section) => models_for(class).has(section.model))
  }
}

test "a mark can be taken back, needs a unit, and ends when an aircraft is chosen" {
  (row_one, gap) = (Place { station: 124, side: :left }, Place { station: 125, side: :left })
  marked = changed(opening_deal, :mark(row_one, true))
  expect marked.returned_cabin().units.filter(it => it.is_worn).map(it => it.place()) == [row_one]
  expect changed(copy marked, :mark(row_one, false)) == opening_deal
  expect changed(copy marked, :mark(gap, true)) == marked
  expect changed(marked, choice_of(:meridian)) == opening_deal
}

fn blocked_after(changes: [Change]) -> List<Class> {
  var deal = blocked_in(opening_deal, [:premium, :economy])
  for change in changes { deal = changed(deal, change) }
  Class.all.filter(class => deal.blocked.has(class))
}

test "only a class of triples can be blocked, and unblocking it gives the same deal again" {
  expect blocked_in(opening_deal, [:first, :business]) == opening_deal
  expect changed(blocked_in(opening_deal, [:premium]), :block_middle(:premium, false))
    == opening_deal
}

test "a class stays blocked with another triple, pitch, number of rows or aircraft" {
  change = each(
    Change.model(:premium, :swift),
    :pitch(:premium, 36),
    :rows(:premium, 2),
    :fill_cabin(false),
    choice_of(:zest),
  )
  expect blocked_after([change]) == [:premium, :economy]
}

test "a double, a suite or removing the class unblocks just that class, for good" {
  change = each(Change.model(:premium, :heron), :model(:premium, :condor), :withdraw(:premium))
  expect blocked_after([change, :offer(:premium), :model(:premium, :plover)]) == [:economy]
}

test "starting from a brief or from the returned cabin unblocks every class" {
  expect blocked_after([each(Change.start_from(:three_class), :start_as_returned)]).is_empty()
}

test "no change makes a deal that would be read back as damaged" (
  start: Deal,
  wear: List<Bool>,
  change: Change,
) {
  marked = Deal { ..start, worn: worn_by(wear, start.airframe.returned_cabin()) }
  deals: List<Deal> = match change {
    // The page takes an aircraft's marks from a file or an earlier deal, and never makes them up.
    :aircraft(found) => [
      changed(copy marked, choice_of(found.airframe)),
      loaded(opening_deal, survey_file(marked)),
      changed(opening_deal, :aircraft(inspection_of(marked))),
    ]
    else => [changed(marked, change)]
  }

  for deal in deals { expect read_deal(json.encode(deal))?.worn == deal.worn }
}
