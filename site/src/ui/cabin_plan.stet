// One aircraft, with the cabin that it has before or after the refit.
import ../aircraft { Bay, Side }
import ../cabin { Cabin, Unit }
import ../catalog { Class }
import ../refit { Job, Refit }
import ../wording
import ./fuselage { Fuselage }
import ./tracing
import ./unit_shape { UnitShape }

pub table Coloring | label: Str {
  by_fate          | "What happens"
  by_class         | "Classes"
}

// `outward` is the direction in which the other aircraft isn't in the way of labels.
pub table Plan | label: Str | y: Int | outward: Int {
  returned     | "Returned" | 150    | -1
  proposed     | "Proposed" | 400    | 1
}

pub view CabinPlan(plan: Plan, refit: Refit, airline: Str, coloring: Coloring) {
  cabin = if plan == :returned { refit.before } else { refit.after }
  shown = refit.jobs
    .filter_map(job => (job, try unit_in(plan, refit, job)))
    .sorted_by(((_, unit)) => unit.order())

  <g class="plan-{plan.name}" transform="translate(0 {plan.y})">
    <Fuselage/>
    for (job, unit) in shown key key_of(unit) {
      <UnitShape
        unit={unit}
        data-tone={tone(unit, job, coloring)}
        class.traced={tracing.job == job}
        on.pointerenter={tracing.start(job)}
        on.pointerleave={if not event.touch { tracing.stop() }}
      />
    }
    <RowNumbers cabin={cabin}/>
    <ClassBands cabin={cabin} outward={plan.outward}/>
    <text class="caption" x="-108" y={plan.outward * 138}>
      <tspan class="name">{plan.label}</tspan>
      " {airline} · {wording.seats(cabin.usable_seats())}"
    </text>
  </g>
}

fn unit_in(plan: Plan, refit: Refit, job: Job) -> Unit? {
  if plan == :returned { refit.old_unit(job) } else { refit.new_unit(job) }
}

// A unit keeps its key when its row slides along the track, so that the slide can be animated.
fn key_of(unit: Unit) -> (Side, Int?, Bay?) {
  match unit.item {
    :seats(row) => (unit.side, row.number, none)
    :fixture(_, bay) => (unit.side, none, bay)
  }
}

fn tone(unit: Unit, job: Job, coloring: Coloring) -> Literal {
  match coloring {
    :by_fate => job.fate().name
    :by_class => if unit.item is :seats(row) { row.class.name } else { "fixture" }
  }
}

// Where a surveyed cabin's sides don't line up, two numbers can be too close to share a line. Each
// then moves toward its own side.
view RowNumbers(cabin: Cabin) {
  rows = Map.of(cabin.units.filter_map(unit => ((try unit.row()).number, unit)), row => row)

  for number, unit in rows {
    is_crowded = rows.any((_, it) => it != unit and (middle(it) - middle(unit)).abs() < 16)
    y = if not is_crowded { 0 } else if unit.side == :left { 5 } else { -5 }
    <text class="row-number" x={middle(unit)} y={y}>"{number}"</text>
  }
}

fn middle(unit: Unit) -> Int { (unit.station + unit.end()) / 2 }

view ClassBands(cabin: Cabin, outward: Int) {
  for band in bands(cabin) {
    <g class="band" data-tone={band.class.name}>
      <line x1={band.start} x2={band.end} y1={outward * 98} y2={outward * 98}/>
      <text x={band.label_start} y={outward * 112}>{band.label}</text>
    </g>
  }
}

data Band { key class: Class, start: Int, end: Int, label: Text, label_start: Int }

const letter_width = 8

// A surveyed cabin's classes can be mixed. One that starts within another is drawn over it, and its
// label goes after the other's.
fn bands(cabin: Cabin) -> List<Band> {
  extents = Class.all.filter_map(class => (class, try cabin.extent_of(class)))
  var drawn = List<Band>()
  for (class, (start, end)) in extents.sorted_by(((_, it)) => (Int(it.0), -Int(it.1))) {
    label =
      "{class.label.first_bytes(letters_that_fit(end - start))} {cabin.usable_seats_in(class)}"
    var label_start = Int(start)
    for other in drawn.filter(it => start < it.end) {
      label_start = max(label_start, other.label_start + other.label.size * letter_width)
    }

    drawn.push(Band { class, start, end, label, label_start })
  }

  drawn
}

// A short class has room only for the start of its name.
fn letters_that_fit(inches: Int) -> Size {
  if inches < 48 { 1 } else if inches < 68 { 3 } else { 8 }
}
