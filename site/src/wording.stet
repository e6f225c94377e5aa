// How the page puts things into words.
import ./advice { Strain }
import ./aircraft { Bay, Exit, model_name, passenger_limit }
import ./cabin { Unit }
import ./catalog { Class }
import ./change { Change }
import ./deal { Deal }
import ./inspection { Loss }
import ./part { part_of }
import ./proposal { Problem }
import ./survey { Misfit }
import ./survey_file { Fault }
import ./wishes { Wishes }

pub fn dollars(amount: Int) -> Text { "${amount.with_commas()}" }

pub fn signed(number: Int) -> Text {
  if number > 0 { "+{number}" } else if number < 0 { "−{-number}" } else { "0" }
}

pub fn seats(count: Int) -> Text { count.with_noun("seat", "seats") }

pub fn rows(count: Int) -> Text { count.with_noun("row", "rows") }

pub fn days(count: Int) -> Text { count.with_noun("day", "days") }

pub fn describe_place(unit: Unit) -> Text {
  name = match unit.item {
    :seats(row) => "Row {row.number}"
    :fixture(_, bay) => "{bay.label} bay"
  }

  "{name} {unit.side.name}, station {unit.station}"
}

pub fn describe_wear(worn_units: Int) -> Text {
  if worn_units == 0 { return "No units are worn out." }
  "{worn_units.with_noun("unit is", "units are")} worn out."
}

pub fn describe_loss(loss: Loss, serial: Str) -> Text {
  marks = if loss.marks == 1 { "one mark" } else { "{loss.marks} marks" }
  if not loss.is_survey {
    return "{serial}'s {marks} {if loss.marks == 1 { "was" } else { "were" }} dropped."
  }

  "{serial}'s survey was dropped{if loss.marks > 0 { ", with its {marks}" } else { "" }}."
}

// This follows the words for a class's layout, and is empty unless the class is blocked.
pub fn describe_blocking(deal: Deal, class: Class) -> Text {
  if deal.blocked.has(class) { " (middle seats blocked)" } else { "" }
}

pub fn describe_passage(exit: Exit) -> Text {
  "{exit.label}: stations {exit.start} to {exit.end} stay clear"
}

pub fn describe_problem(problem: Problem) -> Text {
  match problem {
    :over_limit(excess) => {
      fitted = passenger_limit + excess
      "{fitted} seats are fitted, {excess} over the {model_name}'s limit of {passenger_limit}."
    }
    :no_room(shortfall) => "There's no room for {rows(shortfall.rows)} of {shortfall.class.label}."
    :no_seats => "This cabin has no seats."
  }
}

pub fn describe_strain(strain: Strain, passengers: Int) -> Text {
  if strain.served == 0 { return "There's no {strain.purpose.name} on board." }
  "There's {strain.purpose.name} capacity for only {strain.served} of the {passengers} passengers."
}

pub fn describe_fault(fault: Fault) -> Text {
  match fault {
    :bad_quotes => "Its quotation marks don't pair up."
    :not_aircraft => "A survey starts with “Aircraft”, the serial and the last airline."
    :not_headings => "The headings should be Station, Side, Part, Class and Condition."
    :missing(field) => "The {field.name} is missing."
    :unknown(field, cell) => "{quoted(cell)} isn't a known {field.name}."
    :extra(cell) => "{quoted(cell)} is an extra value."
    :not_whole(cell) => "The station {quoted(cell)} isn't a whole number."
    :fixture_with_class => "A fixture can't have a class."
    :misfit(misfit) => describe_misfit(misfit)
  }
}

fn describe_misfit(misfit: Misfit) -> Text {
  match misfit {
    :in_passage(exit) =>
      "It intrudes on the exit passage of {exit.label}, at stations {exit.start} to {exit.end}."
    :outside_doors => "It isn't between the two doors."
    :not_offered(model, class) => "The {model.label} isn't offered in {class.label}."
    :not_at_bay => "It isn't at a bay's station: {Bay.all.map(bay => "{bay.start}").join(", ")}."
    :overlap(other) => "It overlaps the {part_of(other).label()} at station {other.station}."
  }
}

// A cell can be of any length, and its start is enough to find it by.
fn quoted(cell: Str) -> Text {
  "“{cell.first_bytes(40)}{if cell.size > 40 { "…" } else { "" }}”"
}

pub fn describe_change(change: Change) -> Text {
  match change {
    :customer(_) => "Rename the airline"
    :airframe(airframe) => "Use {airframe.serial()}"
    :load(survey, _) => "Load the survey of {survey.serial}"
    :put_back(inspection) => "Put back {inspection.airframe.serial()}"
    :mark(_, true) => "Mark a unit worn out"
    :mark(_, false) => "Mark a unit sound"
    :start_from(brief) => "Start from {brief.label}"
    :start_as_returned => "Start from the cabin as returned"
    :offer(class) => "Offer {class.label}"
    :withdraw(class) => "Do without {class.label}"
    :model(class, model) => "Use the {model.label} in {class.label}"
    :pitch(class, pitch) => "Set {class.label}'s pitch to {pitch} in"
    :rows(class, count) => "Give {class.label} {rows(count)}"
    :block_middle(class, true) => "Block {class.label}'s middle seats"
    :block_middle(class, false) => "Unblock {class.label}'s middle seats"
    :fill_cabin(true) => "Fill the cabin"
    :fill_cabin(false) => "Stop filling the cabin"
    :fixture(bay, side, some(fixture)) => "{fixture.label} in the {side.name} {bay.name} bay"
    :fixture(bay, side, none) => "Leave the {side.name} {bay.name} bay empty"
    :align_rows(true) => "Line rows up with the old ones"
    :align_rows(false) => "Pack the rows forward"
    :new_covers(true) => "Put new covers on reused seats"
    :new_covers(false) => "Keep the old seat covers"
  }
}

// Like `describe_change`, but also says what else the airline would be giving up.
pub fn describe_concession(change: Change, wishes: Wishes) -> Text {
  if change is :model(class, model) and wishes.sections.get(class) is some(section) {
    return "{describe_change(change)}, at {section.with_model(model).pitch} in"
  }

  if change is :fixture(bay, side, fixture) and wishes.fixtures.get((bay, side)) is some(wanted) {
    current = "the {side.name} {bay.name} {wanted.label.lower_ascii()}"
    other = fixture else return "Do without {current}"
    article = if other == :accessible_lavatory { "an" } else { "a" }
    return "Make {current} {article} {other.label.lower_ascii()}"
  }

  describe_change(change)
}
