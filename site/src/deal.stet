// Everything that the deal team chooses. The rest of the page is worked out from this.
import json { Json }
import ./aircraft { Place }
import ./briefs { Brief }
import ./cabin { Cabin }
import ./catalog { Class }
import ./fleet { Airframe }
import ./wishes { Wishes }

pub data Deal {
  customer: Text,
  // The aircraft, and where its worn-out units stand. They're two fields because that's how they're
  // saved, and are passed around as an Inspection.
  airframe: Airframe,
  worn: Set<Place> = Set(),
  wishes: Wishes,
  // The classes whose middle seats are blocked. This isn't among the wishes, so that the planner
  // can't move a unit because of it.
  blocked: Set<Class> = Set(),
  aligns_rows: Bool = false,
  new_covers: Bool = false,
} where Class.all.all(class => not blocked.has(class) or wishes.has_triples(class))

pub Deal is Json

pub const opening_deal = Deal {
  customer: "Northlight Air",
  airframe: :meridian,
  wishes: Brief.three_class.wishes(),
}

pub spec fn marks_are_on_units(deal: Deal) -> Bool {
  every place in deal.worn {
    any unit in deal.airframe.returned_cabin().units {
      unit.station == place.station and unit.side == place.side
    }
  }
}

pub fn Deal.has_stray_mark(self) -> Bool {
  claim result == not marks_are_on_units(self)

  if @worn.is_empty() { return false }
  cabin = @airframe.returned_cabin()
  @worn.any(place => not cabin.has_unit_at(place))
}

pub fn Deal.returned_cabin(self) -> Cabin { @airframe.returned_cabin().marked(@worn) }

pub fn Deal.customer_name(self) -> Text {
  if @customer.is_blank() { "the next airline" } else { @customer.trim() }
}
