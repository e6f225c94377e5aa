// An aircraft and its marks, as the deal team found them. A mark is a place in one aircraft's
// cabin, so the two are always set together.
import ./aircraft { Place }
import ./deal { Deal }
import ./fleet { Airframe }

pub data Inspection { airframe: Airframe, worn: Set<Place> = Set() }

pub fn inspection_of(deal: Deal) -> Inspection {
  Inspection { airframe: deal.airframe, worn: deal.worn }
}

// What a deal lacks of an inspection.
pub data Loss { is_survey: Bool, marks: Int }

// A built-in aircraft can always be chosen again, so only its marks can be lost.
pub fn Inspection.loss_in(self, deal: Deal) -> Loss? {
  // Nothing is lost just when the deal has the survey, if there was one, and every mark.
  claim (result is none)
    == ((@airframe is not :surveyed(_) or deal.airframe == @airframe)
      and every place in @worn { deal.airframe == @airframe and deal.worn.has(place) })

  is_same = deal.airframe == @airframe
  is_survey = @airframe is :surveyed(_) and not is_same
  marks = @worn.count(place => not (is_same and deal.worn.has(place)))
  if is_survey or marks > 0 { Loss { is_survey, marks } } else { none }
}
