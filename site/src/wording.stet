// How the page puts things into words.
import ./advice { Remedy, Strain }
import ./aircraft { Bay, Exit, model_name, fitted_seat_limit }
import ./cabin { Unit }
import ./catalog { Class, Fixture }
import ./deal { Deal }
import ./inspection { Loss }
import ./part { part_of }
import ./proposal { Problem }
import ./savings { Concession }
import ./survey { Misfit }
import ./survey_file { Fault, Refusal }
import ./wishes { Wishes }

pub fn dollars(amount: Int) -> Text { "${amount.with_commas()}" }

pub fn signed(number: Int) -> Text {
  if number > 0 { "+{number}" } else if number < 0 { "−{-number}" } else { "0" }
}

pub fn seats(count: Int) -> Text { count.with_noun("seat", "seats") }

pub fn rows(count: Int) -> Text { count.with_noun("row", "rows") }

pub fn days(count: Int) -> Text { count.with_noun("day", "days") }

pub fn describe_place(unit: Unit) -> Text {
  name = match unit.item {
    :seats(row) => "Row {row.number}"
    :fixture(_, bay) => "{bay.label} bay"
  }

  "{name} {unit.side.name}, station {unit.station}"
}

pub fn describe_wear(worn_units: Int) -> Text {
  if worn_units == 0 { return "No units are worn out." }
  "{worn_units.with_noun("unit is", "units are")} worn out."
}

pub fn describe_loss(loss: Loss, serial: Str) -> Text {
  marks = if loss.marks == 1 { "one mark" } else { "{loss.marks} marks" }
  if not loss.is_survey {
    return "{serial}'s {marks} {if loss.marks == 1 { "was" } else { "were" }} dropped."
  }

  "{serial}'s survey was dropped{if loss.marks > 0 { ", with its {marks}" } else { "" }}."
}

// This follows the words for a class's layout, and is empty unless the class is blocked.
pub fn describe_blocking(deal: Deal, class: Class) -> Text {
  if deal.blocked.has(class) { " (middle seats blocked)" } else { "" }
}

pub fn describe_passage(exit: Exit) -> Text {
  "{exit.label}: stations {exit.start} to {exit.end} stay clear"
}

pub fn describe_problem(problem: Problem) -> Text {
  match problem {
    :over_limit(excess) => {
      fitted = fitted_seat_limit + excess
      "{fitted} seats are fitted, {excess} over the {model_name}'s limit of {fitted_seat_limit}."
    }
    :no_room(shortfall) => "There's no room for {rows(shortfall.rows)} of {shortfall.class.label}."
    :no_seats => "This cabin has no seats."
  }
}

pub fn describe_strain(strain: Strain, usable: Int) -> Text {
  if strain.served == 0 { return "There's no {strain.purpose.name} on board." }
  "There's {strain.purpose.name} capacity for only {strain.served} of the {usable} passengers."
}

pub fn describe_refusal(refusal: Refusal) -> List<Text> {
  match refusal {
    :no_seats => ["It has no seats."]
    :bad_lines(listed, unlisted) => {
      var lines = listed.map(bad => "Line {bad.number}: {describe_fault(bad.fault)}")
      if unlisted > 0 {
        lines.push("{unlisted.with_noun("more line is", "more lines are")} bad.")
      }

      lines
    }
  }
}

fn describe_fault(fault: Fault) -> Text {
  match fault {
    :bad_quotes => "Its quotation marks don't pair up."
    :not_aircraft => "A survey starts with “Aircraft”, the serial and the last airline."
    :not_headings => "The headings should be Station, Side, Part, Class and Condition."
    :missing(field) => "The {field.name} is missing."
    :unknown(field, cell) => "{quoted(cell)} isn't a known {field.name}."
    :extra(cell) => "{quoted(cell)} is an extra value."
    :not_whole(cell) => "The station {quoted(cell)} isn't a whole number."
    :fixture_with_class => "A fixture can't have a class."
    :misfit(misfit) => describe_misfit(misfit)
  }
}

fn describe_misfit(misfit: Misfit) -> Text {
  match misfit {
    :in_passage(exit) =>
      "It intrudes on the exit passage of {exit.label}, at stations {exit.start} to {exit.end}."
    :outside_doors => "It isn't between the two doors."
    :not_offered(model, class) => "The {model.label} isn't offered in {class.label}."
    :not_at_bay => "It isn't at a bay's station: {Bay.all.map(bay => "{bay.start}").join(", ")}."
    :overlap(other) => "It overlaps the {part_of(other).label()} at station {other.station}."
  }
}

// A cell can be of any length, and its start is enough to find it by.
fn quoted(cell: Str) -> Text {
  "“{cell.first_bytes(40)}{if cell.size > 40 { "…" } else { "" }}”"
}

pub fn describe_remedy(remedy: Remedy) -> Text {
  match remedy {
    :offer(class) => "Offer {class.label}"
    :withdraw(class) => "Do without {class.label}"
    :rows(class, count) => "Give {class.label} {rows(count)}"
  }
}

// The wishes are needed to say what else the airline would be giving up.
pub fn describe_concession(concession: Concession, wishes: Wishes) -> Text {
  match concession {
    :line_up => "Line rows up with the old ones"
    :old_covers => "Keep the old seat covers"
    :model(class, model) => {
      pitch = wishes.sections.get(class).map(it => ", at {it.with_model(model).pitch} in") else ""
      "Use the {model.label} in {class.label}{pitch}"
    }
    :pitch(class, pitch) => "Set {class.label}'s pitch to {pitch} in"
    :fixture(bay, side, fixture) =>
      describe_swap("{side.name} {bay.name}", wishes.fixtures.get((bay, side)), fixture)
  }
}

// `place` is a side and a bay, such as "left aft".
fn describe_swap(place: Str, wanted: Fixture?, offered: Fixture?) -> Text {
  match (wanted, offered) {
    (none, none) => "Leave the {place} bay empty"
    (none, some(other)) => "{other.label} in the {place} bay"
    (some(current), none) => "Do without the {place} {current.label.lower_ascii()}"
    (some(current), some(other)) => {
      article = if other == :accessible_lavatory { "an" } else { "a" }
      "Make the {place} {current.label.lower_ascii()} {article} {other.label.lower_ascii()}"
    }
  }
}
