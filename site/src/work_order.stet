// A refit's jobs, as the hangar reads them.
import csv
import fields
import ./cabin { Unit, condition_name, fitted_count }
import ./part { part_of }
import ./proposal { Proposal }
import ./refit { Job, Refit }
import ./wording { describe_place }

pub data WorkOrder {
  number: Int,
  outcome: Text,
  part: Text,
  from: Text,
  to: Text,
  travel: Text,
  condition: Text,
}

pub WorkOrder is fields.Fields

// The jobs are numbered from the nose to the tail.
pub fn work_orders(refit: Refit) -> List<WorkOrder> {
  jobs = refit.jobs.sorted_by(job => refit.unit(job).order())
  List.filled_by(jobs.size, i => order_for(jobs[i], i + 1, refit))
}

fn order_for(job: Job, number: Int, refit: Refit) -> WorkOrder {
  (before, after) = (refit.old_unit(job), refit.new_unit(job))
  WorkOrder {
    number,
    outcome: job.fate().label,
    part: part_of(refit.unit(job)).label(),
    from: before.map(describe_place) else "",
    to: after.map(describe_place) else "",
    travel: if before is some(from) and after is some(to) { travel(from, to) } else { "" },
    condition: before.map(unit => condition_name(unit.is_worn)) else "",
  }
}

pub fn describe_job(job: Job, refit: Refit) -> Text {
  unit = refit.unit(job)
  outcome = match job {
    :keep(_, _) => "stays, as {describe_place(unit)}"
    :move(from, _) => "moves {travel(refit.before.units[from], unit)}, to {describe_place(unit)}"
    :remove(_) if unit.is_worn => "is worn out, and is removed from {describe_place(unit)}"
    :remove(_) => "is removed from {describe_place(unit)}"
    :buy(_) => "is bought for {describe_place(unit)}"
  }

  "{part_of(unit).label()} {outcome}."
}

// This is empty for a unit that stays where it is.
fn travel(from: Unit, to: Unit) -> Text {
  var steps = List<Text>()
  if to.station > from.station { steps.push("{to.station - from.station} in aft") }
  if to.station < from.station { steps.push("{from.station - to.station} in forward") }
  if to.side != from.side { steps.push("across the aisle") }
  steps.join(" and ")
}

// The work list as a file. There's none without a quote, since the hangar couldn't tell from it.
pub fn work_list_file(proposal: Proposal) -> Text? {
  claim (result is none) == (proposal.quote is none)
  claim if fitted_count(proposal.refit.after) > 186 { result is none }

  if proposal.quote is none { return none }
  to_csv(work_orders(proposal.refit))
}

fn to_csv(orders: [WorkOrder]) -> Text {
  var writer = csv.Writer.for_people(',')
  writer.write_row(["No.", "Outcome", "Part", "From", "To", "Travel", "Condition"])
  for order in orders {
    writer.write_row([
      "{order.number}",
      order.outcome,
      order.part,
      order.from,
      order.to,
      order.travel,
      order.condition,
    ])
  }

  writer.take_text()
}
