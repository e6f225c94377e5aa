// One aircraft, with the cabin that it has before or after the refit.
import ../aircraft { Bay, Side }
import ../cabin { Cabin, Unit }
import ../catalog { Class }
import ../refit { Job, Refit }
import ../wording
import ./fuselage { Fuselage }
import ./tracing
import ./unit_shape { UnitShape }

pub table Coloring | label: Str {
  by_fate          | "What happens"
  by_class         | "Classes"
}

// `outward` is the direction in which the other aircraft isn't in the way of labels.
pub table Plan | label: Str | y: Int | outward: Int {
  returned     | "Returned" | 150    | -1
  proposed     | "Proposed" | 400    | 1
}

pub view CabinPlan(plan: Plan, refit: Refit, airline: Str, coloring: Coloring) {
  cabin = if plan == :returned { refit.before } else { refit.after }
  shown = refit.jobs
    .filter_map(job => (job, try unit_in(plan, refit, job)))
    .sorted_by(((_, unit)) => (unit.station, Int(unit.side)))

  <g class="plan-{plan.name}" transform="translate(0 {plan.y})">
    <Fuselage/>
    for (job, unit) in shown key key_of(unit) {
      <UnitShape
        unit={unit}
        data-tone={tone(unit, job, coloring)}
        class.traced={tracing.job == job}
        on.pointerenter={tracing.start(job)}
        on.pointerleave={if not event.touch { tracing.stop() }}
      />
    }
    <RowNumbers cabin={cabin}/>
    <ClassBands cabin={cabin} outward={plan.outward}/>
    <text class="caption" x="-108" y={plan.outward * 138}>
      <tspan class="name">{plan.label}</tspan>
      " {airline} · {wording.seats(cabin.passengers())}"
    </text>
  </g>
}

fn unit_in(plan: Plan, refit: Refit, job: Job) -> Unit? {
  if plan == :returned { refit.old_unit(job) } else { refit.new_unit(job) }
}

// A unit keeps its key when its row slides along the track, so that the slide can be animated.
fn key_of(unit: Unit) -> (Side, Int?, Bay?) {
  match unit.item {
    :seats(row) => (unit.side, row.number, none)
    :fixture(_, bay) => (unit.side, none, bay)
  }
}

fn tone(unit: Unit, job: Job, coloring: Coloring) -> Literal {
  match coloring {
    :by_fate => job.fate().name
    :by_class => if unit.item is :seats(row) { row.class.name } else { "fixture" }
  }
}

view RowNumbers(cabin: Cabin) {
  rows = cabin.units.filter_map(unit => ((try unit.row()).number, (unit.station + unit.end()) / 2))

  for number, x in Map.of(rows, row => row) {
    <text class="row-number" x={x}>"{number}"</text>
  }
}

view ClassBands(cabin: Cabin, outward: Int) {
  for class in Class.all {
    (start, end) = cabin.extent_of(class) else continue
    name = class.label.first_bytes(letters_that_fit(end - start))
    <g class="band" data-tone={class.name}>
      <line x1={start} x2={end} y1={outward * 98} y2={outward * 98}/>
      <text x={start} y={outward * 112}>"{name} {cabin.seats_in(class)}"</text>
    </g>
  }
}

// A short class has room only for the start of its name.
fn letters_that_fit(inches: Int) -> Size {
  if inches < 48 { 1 } else if inches < 68 { 3 } else { 8 }
}
