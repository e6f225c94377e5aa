// Spends a cabin's spare inches on leaving old seats where they are.
//
// A row that would land just ahead of an old row of the same model can slide back onto it. That
// pushes back the rows behind, so one slide may rule out a better one, or lose a row. The search
// therefore follows every choice, and merges those that have the same future.
import ./cabin { Cabin }
import ./catalog { Class, SeatModel }
import ./draft { Draft, grants }
import ./part { are_twins }
import ./planner { pack }
import ./wishes { Section, Wishes }

// A longer slide would leave a gap that looks like a missing row.
pub const max_slide = 8

// `replaced` counts the units that stand where the same worn-out parts stood.
data Candidate { draft: Draft, kept: Int = 0, replaced: Int = 0 }

// Keeping one more sound unit is better than any number of replacements in place.
fn Candidate.score(self) -> (Int, Int) { (@kept, @replaced) }

// Like `pack`, with the same rows and seats in each class, but keeps as many of the returned
// cabin's sound seat units in place as sliding can.
pub fn align(wishes: Wishes, returned: Cabin) -> Cabin {
  claim grants(result, wishes)

  packed = pack(wishes)
  var candidates: List<Candidate> = [Candidate { draft: Draft(wishes) }]
  for (class, section) in wishes.in_order() {
    invariant every candidate in candidates { grants(candidate.draft.cabin, wishes) }

    for _ in 0..packed.rows_in(class) {
      invariant every candidate in candidates { grants(candidate.draft.cabin, wishes) }

      candidates = merged(candidates.flat_map(it => with_next_row(it, class, section, returned)))
    }

    candidates.retain(it => it.draft.cabin.usable_seats_in(class) == packed.usable_seats_in(class))
  }

  best = candidates.min_by(it => (-it.kept, -it.replaced, it.draft.back))
    else panic("the packed cabin was lost")
  best.draft.cabin
}

// The next row goes as far forward as it can, or on an old row that's a short slide from there.
fn with_next_row(
  from: Candidate,
  class: Class,
  section: Section,
  returned: Cabin,
) -> List<Candidate> {
  claim every wishes: Wishes {
    if grants(from.draft.cabin, wishes) and wishes.sections.get(class) == section {
      every next in result { grants(next.draft.cabin, wishes) }
    }
  }

  var tight = from.draft
  if not tight.add_row(class, section) { return [] }

  earliest = tight.back - section.model.depth
  var drafts: List<Draft> = [tight]
  for station in old_rows_behind(earliest, section.model, returned) {
    var slid = from.draft
    if slid.add_row_at(class, section, station) { drafts.push(slid) }
  }

  drafts.map(draft => Candidate {
    draft,
    kept: from.kept + twins_of_last_row(draft, returned, is_worn: false),
    replaced: from.replaced + twins_of_last_row(draft, returned, is_worn: true),
  })
}

// There can be two, where a surveyed cabin's sides don't line up.
fn old_rows_behind(station: Int, model: SeatModel, returned: Cabin) -> Set<Int> {
  units = returned.units.filter(
    it => station < it.station <= station + max_slide and it.row()?.model == model
  )
  Set.of(units.map(unit => Int(unit.station)))
}

// The last row's units that stand where the same part stood, in this condition.
fn twins_of_last_row(draft: Draft, returned: Cabin, is_worn: Bool = false) -> Int {
  draft.cabin.units.count(
    unit => unit.end() == draft.back
      and unit.is_seat_unit()
      and returned.units.any(it => are_twins(it, unit) and it.is_worn == is_worn)
  )
}

// Drafts that end at the same station with the same number of seats can go on in the same ways, so
// only the one with the best score is needed.
fn merged(take candidates: List<Candidate>) -> List<Candidate> {
  claim every candidate in result { (old candidates).has(candidate) }

  var best = Map<(Int, Int), Candidate>()
  for candidate in take candidates {
    future = (Int(candidate.draft.back), candidate.draft.cabin.usable_seats())
    if best.get(future) is some(rival) and rival.score() >= candidate.score() { continue }
    best[future] = candidate
  }

  best.values()
}
