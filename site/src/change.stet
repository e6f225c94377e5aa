// Each way in which the deal team can change a deal.
import ./aircraft { Bay, Place, Side }
import ./briefs { Brief }
import ./catalog { Class, Fixture, Inches, SeatModel }
import ./deal { Deal }
import ./inspection { Inspection }
import ./planner { pack }
import ./wishes { RowCount, Section, Wishes }

pub type Change =
  | customer(Text)
  | aircraft(Inspection)
  | mark(Place, is_worn: Bool)
  | start_from(Brief)
  | start_as_returned
  | offer(Class)
  | withdraw(Class)
  | model(Class, SeatModel)
  | pitch(Class, Inches)
  | rows(Class, RowCount)
  | block_middle(Class, Bool)
  | fill_cabin(Bool)
  | fixture(Bay, Side, Fixture?)
  | align_rows(Bool)
  | new_covers(Bool)

table usual_section(class: Class) -> Section {
  :first    => Section { model: :condor, pitch: 76, rows: 1 }
  :business => Section { model: :heron, pitch: 38, rows: 3 }
  :premium  => Section { model: :plover, pitch: 35, rows: 4 }
  :economy  => Section { model: :linnet, pitch: 30, rows: 10 }
}

// A change to a class that isn't offered does nothing, and nor does a pitch that its seat can't
// have, or a mark where no unit stands.
pub fn changed(take deal: Deal, change: Change) -> Deal {
  // A class stays blocked for as long as it has triples, unless it's unticked or all starts over.
  claim every class: Class {
    result.blocked.has(class)
      == (result.wishes.sections.get(class) is some(section)
        and section.model is :swift | :linnet | :plover
        and match change {
          :block_middle(ticked, is_wanted) if ticked == class => is_wanted
          :start_from(_) | :start_as_returned => false
          else => (old deal).blocked.has(class)
        })
  }

  // Ticking or unticking changes nothing else.
  claim if change is :block_middle(_, _) {
    identical(Deal { ..result, blocked: Set() }, Deal { ..old deal, blocked: Set() })
  }

  // Choosing an aircraft, loading a survey or putting one back leaves the rest of the deal alone.
  claim if change is :aircraft(found) {
    result == Deal { ..old deal, airframe: found.airframe, worn: found.worn }
  }

  // These are set aside while the wishes change, and only a class that has triples stays blocked.
  var blocked = replace(edit deal.blocked, Set())
  match change {
    :customer(name) => deal.customer = name
    :aircraft(found) => (deal.airframe, deal.worn) = (found.airframe, found.worn)
    :mark(place, true) => if deal.airframe.returned_cabin().has_unit_at(place) {
      _ = deal.worn.add(place)
    }
    :mark(place, false) => _ = deal.worn.swap_remove(place)
    :start_from(brief) => (deal.wishes, blocked) = (brief.wishes(), Set())
    :start_as_returned => (deal.wishes, blocked) = (deal.airframe.layout(), Set())
    :offer(class) => _ = deal.wishes.sections.get_or_insert(class, usual_section(class))
    :withdraw(class) => withdraw(edit deal.wishes, class)
    :model(class, model) => revise(edit deal.wishes, class, section => section.with_model(model))
    :pitch(class, pitch) => revise(edit deal.wishes, class, section => section.with_pitch(pitch))
    :rows(class, rows) => set_rows(edit deal.wishes, class, rows)
    :block_middle(class, true) => _ = blocked.add(class)
    :block_middle(class, false) => _ = blocked.swap_remove(class)
    :fill_cabin(true) => deal.wishes.fills_cabin = true
    :fill_cabin(false) => stop_filling(edit deal.wishes)
    :fixture(bay, side, some(fixture)) => deal.wishes.fixtures[(bay, side)] = fixture
    :fixture(bay, side, none) => _ = deal.wishes.fixtures.swap_remove((bay, side))
    :align_rows(is_wanted) => deal.aligns_rows = is_wanted
    :new_covers(is_wanted) => deal.new_covers = is_wanted
  }

  blocked.retain(class => deal.wishes.has_triples(class))
  deal.blocked = blocked
  deal
}

fn revise(edit wishes: Wishes, class: Class, revision: fn(Section) -> Section?) {
  section = wishes.sections.get(class) else return
  wishes.sections[class] = revision(section) else return
}

fn withdraw(edit wishes: Wishes, class: Class) {
  // Every other class asks for the rows that it did, and fills the cabin just if it did.
  claim not wishes.sections.has(class)
  claim every other: Class {
    if other != class {
      wishes.sections.get(other) == (old wishes).sections.get(other)
        and wishes.fills(other) == (old wishes).fills(other)
    }
  }

  if wishes.is_rearmost(class) { wishes.fills_cabin = false }
  _ = wishes.sections.swap_remove(class)
}

// A class that's given a number of rows no longer fills the cabin.
fn set_rows(edit wishes: Wishes, class: Class, rows: RowCount) {
  if wishes.is_rearmost(class) { wishes.fills_cabin = false }
  revise(edit wishes, class, section => Section { ..section, rows })
}

// The class that was filling the cabin keeps the rows that it had, so the map doesn't jump.
fn stop_filling(edit wishes: Wishes) {
  if Class.all.first_where(class => wishes.fills(class)) is some(class)
      and RowCount.of(pack(wishes).rows_in(class)) is some(rows) {
    set_rows(edit wishes, class, rows)
  }

  wishes.fills_cabin = false
}
