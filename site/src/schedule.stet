// How long a refit keeps the aircraft in the hangar.
import ./refit { Fate, Refit, has_same_work, is_unchanged, item_of }

// Eight mechanics work one shift a day.
const crew_hours_a_day = 64

const hours_to_lift_seats = 3
const hours_to_fit_seats = 4
const hours_to_lift_fixture = 40
const hours_to_fit_fixture = 80
const hours_to_change_cover = 1

pub table Stage | label: Str {
  survey        | "Arrival and survey"
  strip_out     | "Strip-out"
  fixtures      | "Fitting fixtures"
  seats         | "Fitting seats"
  covers        | "Changing covers"
  sign_off      | "Checks and sign-off"
}

// `start` is how many days have passed when the phase begins.
pub data Phase { key stage: Stage, start: Int, days: Int }

// These are the seats that new covers go on.
pub fn reused_fitted_seats(refit: Refit) -> Int {
  claim result == refit.jobs.sum(job => match (job, item_of(job, refit)) {
    (:keep(_, _) | :move(_, _), some(:seats(row))) => row.model.fitted_seats
    else => 0
  })

  refit.jobs.sum(job => if job.fate() is :kept | :moved {
    refit.unit(job).fitted_seats()
  } else {
    0
  })
}

pub fn changed_fixtures(refit: Refit) -> Int {
  refit.fixtures(:moved) + refit.fixtures(:removed) + refit.fixtures(:bought)
}

fn changes_units(refit: Refit) -> Bool { refit.jobs.any(job => job.fate() != :kept) }

// A unit that moves is both lifted and fitted. Inspectors do the first and last stages.
fn crew_hours(stage: Stage, refit: Refit, covers: Size) -> Int {
  claim if is_unchanged(refit) and covers == 0 { result == 0 }

  match stage {
    :survey | :sign_off => 0
    :strip_out => (refit.seat_units(:moved) + refit.seat_units(:removed)) * hours_to_lift_seats
      + (refit.fixtures(:moved) + refit.fixtures(:removed)) * hours_to_lift_fixture
    :fixtures => (refit.fixtures(:moved) + refit.fixtures(:bought)) * hours_to_fit_fixture
    :seats => (refit.seat_units(:moved) + refit.seat_units(:bought)) * hours_to_fit_seats
    :covers => covers * hours_to_change_cover
  }
}

pub fn labor_hours(refit: Refit, covers: Size) -> Int {
  claim if is_unchanged(refit) and covers == 0 { result == 0 }

  Stage.all.sum(stage => crew_hours(stage, refit, covers))
}

fn days_for(stage: Stage, refit: Refit, covers: Size) -> Int {
  if not changes_units(refit) and covers == 0 { return 0 }
  match stage {
    :survey => 1
    :sign_off => if changed_fixtures(refit) > 0 { 4 } else if changes_units(refit) { 2 } else { 1 }
    :strip_out | :fixtures | :seats | :covers =>
      crew_hours(stage, refit, covers).ceil_div(crew_hours_a_day)
  }
}

// Each phase takes at least a day, and starts on the day after the one before it ends.
pub spec fn follow_one_another(planned: [Phase]) -> Bool {
  every i, phase in planned {
    phase.days >= 1 and phase.start == planned[..i].sum(it => it.days)
  }
}

// The stages that have work to do.
pub fn phases(refit: Refit, covers: Size) -> List<Phase> {
  claim follow_one_another(result)
  claim result.is_empty() == (covers == 0 and is_unchanged(refit))
  claim result.map(phase => (phase.stage, phase.days))
    == Stage.all.map(stage => (stage, days_for(stage, refit, covers))).filter(it => it.1 > 0)

  var planned = List<Phase>(), start = 0
  for stage in Stage.all {
    days = days_for(stage, refit, covers)
    if days > 0 { planned.push(Phase { stage, start, days }) }
    start += days
  }

  planned
}

pub proof fn same_work_same_schedule(a: Refit, b: Refit, covers: Size) {
  require has_same_work(a, b)
  claim reused_fitted_seats(a) == reused_fitted_seats(b)
    and changed_fixtures(a) == changed_fixtures(b)
  claim labor_hours(a, covers) == labor_hours(b, covers)
  claim phases(a, covers) == phases(b, covers)

  prove every job in a.jobs { item_of(job, a) == item_of(job, b) }
  prove every fate: Fate {
    a.seat_units(fate) == b.seat_units(fate) and a.fixtures(fate) == b.fixtures(fate)
  }

  prove every stage: Stage { days_for(stage, a, covers) == days_for(stage, b, covers) }
}
