// Everything that the deal team chooses. The rest of the page is worked out from this.
import json { Json }
import ./aircraft { Place }
import ./briefs { Brief }
import ./cabin { Cabin }
import ./catalog { Class }
import ./fleet { Airframe }
import ./wishes { Wishes }

pub data Deal {
  customer: Text,
  airframe: Airframe,
  // Where the aircraft's worn-out units stand.
  worn: Set<Place> = Set(),
  wishes: Wishes,
  // The classes whose middle seats are blocked. This isn't among the wishes, so that the planner
  // can't move a unit because of it.
  blocked: Set<Class> = Set(),
  aligns_rows: Bool = false,
  new_covers: Bool = false,
} where Class.all.all(class => not blocked.has(class) or wishes.has_triples(class))

pub Deal is Json

pub const opening_deal = Deal {
  customer: "Northlight Air",
  airframe: :meridian,
  wishes: Brief.three_class.wishes(),
}

pub fn Deal.returned_cabin(self) -> Cabin { @airframe.returned_cabin().marked(@worn) }

pub fn Deal.customer_name(self) -> Text {
  if @customer.is_blank() { "the next airline" } else { @customer.trim() }
}
