// The jobs that turn the returned cabin into the proposed one.
import ./cabin { Cabin, Item, Unit, has_same_units }
import ./catalog { Class }
import ./pairing { Pairing, pair_up }
import ./part { are_twins, is_same_place, part_of }

pub table Fate | label: Str {
  kept         | "Kept"
  moved        | "Moved"
  removed      | "Removed"
  bought       | "Bought"
}

// `from` is a position in the returned cabin's units, and `to` is one in the proposed cabin's.
pub type Job =
  | keep(from: Size, to: Size)
  | move(from: Size, to: Size)
  | remove(from: Size)
  | buy(to: Size)

pub fn Job.fate(self) -> Fate {
  claim (result == :kept) == (self is :keep(_, _))
  claim (result == :removed) == (@destination() is none)
  claim (result == :bought) == (@origin() is none)

  match self {
    :keep(_, _) => :kept
    :move(_, _) => :moved
    :remove(_) => :removed
    :buy(_) => :bought
  }
}

pub fn Job.origin(self) -> Size? {
  match self {
    :keep(from, _) | :move(from, _) | :remove(from) => from
    :buy(_) => none
  }
}

pub fn Job.destination(self) -> Size? {
  match self {
    :keep(_, to) | :move(_, to) | :buy(to) => to
    :remove(_) => none
  }
}

// A kept unit is the same part in the same place, and a moved one is the same part somewhere else.
spec fn is_valid(job: Job, before: [Unit], after: [Unit]) -> Bool {
  match job {
    :keep(from, to) | :move(from, to) => from < before.size
      and to < after.size
      and part_of(before[from]) == part_of(after[to])
      and is_same_place(before[from], after[to]) == (job is :keep(_, _))
    :remove(from) => from < before.size
    :buy(to) => to < after.size
  }
}

spec fn could_stay(unit: Unit, after: [Unit]) -> Bool {
  not unit.is_worn and any other in after {
    is_same_place(unit, other) and part_of(unit) == part_of(other)
  }
}

pub type Refit {
  pub readonly before: Cabin,
  pub readonly after: Cabin,
  pub readonly jobs: List<Job>,
}
  // Every old unit is kept, moved or removed exactly once.
  claim every from in 0..@before.units.size { @jobs.count(job => job.origin() == from) == 1 }
  // Every new unit is kept, moved or bought exactly once.
  claim every to in 0..@after.units.size { @jobs.count(job => job.destination() == to) == 1 }
  claim every job in @jobs { is_valid(job, @before.units, @after.units) }
  // A worn-out unit is never kept or moved.
  claim every job in @jobs {
    if job.origin() is some(from) and @before.units[from].is_worn { job is :remove(_) }
  }
  // A sound unit that could stay does stay.
  claim every job in @jobs {
    if job.origin() is some(from) and could_stay(@before.units[from], @after.units) {
      job is :keep(_, _)
    }
  }
  // Nobody pays for a part while a sound one just like it is taken away.
  claim every a in @jobs {
    every b in @jobs {
      if a is :remove(from) and not @before.units[from].is_worn and b is :buy(to) {
        part_of(@before.units[from]) != part_of(@after.units[to])
      }
    }
  }

// A unit is kept or moved as its partner, and only one that has none is removed or bought.
spec fn follows(job: Job, pairing: Pairing) -> Bool {
  match job {
    :keep(from, to) | :move(from, to) =>
      from < pairing.destinations.size and pairing.destinations[from] == to
    :remove(from) => from < pairing.destinations.size and pairing.destinations[from] is none
    :buy(to) => to < pairing.origins.size and pairing.origins[to] is none
  }
}

pub fn Refit.new(before: Cabin, after: Cabin) -> Refit {
  claim result.before == before and result.after == after

  pairing = pair_up(before.units, after.units)
  var jobs = List<Job>()
  for from, destination in pairing.destinations {
    // An old unit has its job once the loop has passed it.
    invariant every at in 0..before.units.size {
      jobs.count(job => job.origin() == at) == (if at < from { 1 } else { 0 })
    }

    // A new unit has its job once the loop has passed its partner.
    invariant every to, origin in pairing.origins {
      jobs.count(job => job.destination() == to)
        == (if origin is some(at) and at < from { 1 } else { 0 })
    }

    jobs.push(match destination {
      some(to) if is_same_place(before.units[from], after.units[to]) => :keep(from, to)
      some(to) => :move(from, to)
      none => :remove(from)
    })
  }

  for to, origin in pairing.origins {
    invariant every job in jobs { follows(job, pairing) }

    // Buying gives no old unit a second job.
    invariant every at in 0..before.units.size { jobs.count(job => job.origin() == at) == 1 }

    // The new units that have no partner get their jobs here.
    invariant every at, source in pairing.origins {
      jobs.count(job => job.destination() == at)
        == (if source is not none or at < to { 1 } else { 0 })
    }

    if origin is none { jobs.push(:buy(to)) }
  }

  Refit { before, after, jobs }
}

// The crew clips the tables on, so blocking comes after the jobs are settled, and changes none.
pub fn Refit.blocking(take self, classes: Set<Class>) -> Refit {
  Refit { ..self, after: @after.blocking(classes) }
}

// The same units stand in the same places and have the same jobs, whichever seats are blocked.
pub spec fn has_same_work(a: Refit, b: Refit) -> Bool {
  a.before == b.before and a.jobs == b.jobs and has_same_units(a.after, b.after)
}

pub spec fn is_unchanged(refit: Refit) -> Bool {
  every job in refit.jobs { job is :keep(_, _) }
}

// Whether both cabins have the same parts in the same places, worn out or not.
pub fn Refit.has_same_layout(self) -> Bool {
  spec layouts = [@before, @after].map(cabin => cabin.units.map(it => (part_of(it), it.place())))
  claim result
    == (layouts[0].all(it => layouts[1].has(it)) and layouts[1].all(it => layouts[0].has(it)))
  claim if is_unchanged(self) { result }

  @before.units.all(unit => has_twin(unit, @after))
    and @after.units.all(unit => has_twin(unit, @before))
}

fn has_twin(unit: Unit, cabin: Cabin) -> Bool { cabin.units.any(other => are_twins(unit, other)) }

pub fn Refit.old_unit(self, job: Job) -> Unit? { @before.units[try job.origin()] }

pub fn Refit.new_unit(self, job: Job) -> Unit? { @after.units[try job.destination()] }

// The unit that a job is about, where it ends up, or where it was if it's removed.
pub fn Refit.unit(self, job: Job) -> Unit {
  match job {
    :keep(_, to) | :move(_, to) | :buy(to) => @after.units[to]
    :remove(from) => @before.units[from]
  }
}

// That unit's item. Unlike `unit`, this can't panic, so a claim can add it up over the jobs.
pub spec fn item_of(job: Job, refit: Refit) -> Item? {
  match job {
    :keep(_, to) | :move(_, to) | :buy(to) => refit.after.units.get(to)?.item
    :remove(from) => refit.before.units.get(from)?.item
  }
}

pub fn Refit.seat_units(self, fate: Fate) -> Int {
  claim result == @jobs.count(job => job.fate() == fate and item_of(job, self) is some(:seats(_)))
  claim if is_unchanged(self) and fate != :kept { result == 0 }

  @jobs.count(job => job.fate() == fate and @unit(job).is_seat_unit())
}

pub fn Refit.fixtures(self, fate: Fate) -> Int {
  claim result
    == @jobs.count(job => job.fate() == fate and item_of(job, self) is some(:fixture(_, _)))
  claim if is_unchanged(self) and fate != :kept { result == 0 }

  @jobs.count(job => job.fate() == fate and @unit(job).item is :fixture(_, _))
}

pub fn Refit.units(self, fate: Fate) -> Int { @jobs.count(job => job.fate() == fate) }

// The tallies that the page shows add up to each cabin's units.
pub proof fn tallies_add_up(refit: Refit) {
  spec reused = refit.units(:kept) + refit.units(:moved)
  claim reused + refit.units(:removed) == refit.before.units.size
  claim reused + refit.units(:bought) == refit.after.units.size

  one_job_each(refit.jobs, job => job.origin(), refit.before.units.size)
  one_job_each(refit.jobs, job => job.destination(), refit.after.units.size)
}

proof fn one_job_each(jobs: [Job], position: fn(Job) -> Size?, units: Size) {
  require every at in 0..units { jobs.count(job => position(job) == at) == 1 }
  claim jobs.count(job => position(job) is some(at) and at < units) == units

  if units > 0 { one_job_each(jobs, position, units - 1) }
}

pub fn Refit.percent_reused(self) -> Int {
  claim 0 <= result <= 100

  // This rounds down, so it's 100 only if nothing is removed.
  claim (result == 100) == (@units(:removed) == 0)

  proof tallies_add_up(self)
  if @before.units.is_empty() { return 100 }
  (@units(:kept) + @units(:moved)) * 100 / @before.units.size
}
