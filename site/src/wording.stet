// How the page puts things into words.
import ./advice { Strain }
import ./aircraft { Exit, model_name, passenger_limit }
import ./cabin { Unit }
import ./change { Change }
import ./proposal { Problem }
import ./wishes { Wishes }

pub fn dollars(amount: Int) -> Text { "${amount.with_commas()}" }

pub fn signed(number: Int) -> Text {
  if number > 0 { "+{number}" } else if number < 0 { "−{-number}" } else { "0" }
}

pub fn seats(count: Int) -> Text { count.with_noun("seat", "seats") }

pub fn rows(count: Int) -> Text { count.with_noun("row", "rows") }

pub fn days(count: Int) -> Text { count.with_noun("day", "days") }

pub fn describe_place(unit: Unit) -> Text {
  name = match unit.item {
    :seats(row) => "Row {row.number}"
    :fixture(_, bay) => "{bay.label} bay"
  }

  "{name} {unit.side.name}, station {unit.station}"
}

pub fn describe_wear(worn_units: Int) -> Text {
  if worn_units == 0 { return "No units are worn out." }
  "{worn_units.with_noun("unit is", "units are")} worn out."
}

pub fn describe_passage(exit: Exit) -> Text {
  "{exit.label}: stations {exit.start} to {exit.end} stay clear"
}

pub fn describe_problem(problem: Problem) -> Text {
  match problem {
    :over_limit(excess) =>
      "This layout is {seats(excess)} over the {model_name}'s limit of {passenger_limit}."
    :no_room(shortfall) => "There's no room for {rows(shortfall.rows)} of {shortfall.class.label}."
    :no_seats => "This cabin has no seats."
  }
}

pub fn describe_strain(strain: Strain, passengers: Int) -> Text {
  if strain.served == 0 { return "There's no {strain.purpose.name} on board." }
  "There's {strain.purpose.name} capacity for only {strain.served} of the {passengers} passengers."
}

pub fn describe_change(change: Change) -> Text {
  match change {
    :customer(_) => "Rename the airline"
    :airframe(airframe) => "Use {airframe.serial()}"
    :load(survey, _) => "Load the survey of {survey.serial}"
    :mark(_, true) => "Mark a unit worn out"
    :mark(_, false) => "Mark a unit sound"
    :start_from(brief) => "Start from {brief.label}"
    :start_as_returned => "Start from the cabin as returned"
    :offer(class) => "Offer {class.label}"
    :withdraw(class) => "Do without {class.label}"
    :model(class, model) => "Use the {model.label} in {class.label}"
    :pitch(class, pitch) => "Set {class.label}'s pitch to {pitch} in"
    :rows(class, count) => "Give {class.label} {rows(count)}"
    :fill_cabin(true) => "Fill the cabin"
    :fill_cabin(false) => "Stop filling the cabin"
    :fixture(bay, side, some(fixture)) => "{fixture.label} in the {side.name} {bay.name} bay"
    :fixture(bay, side, none) => "Leave the {side.name} {bay.name} bay empty"
    :align_rows(true) => "Line rows up with the old ones"
    :align_rows(false) => "Pack the rows forward"
    :new_covers(true) => "Put new covers on reused seats"
    :new_covers(false) => "Keep the old seat covers"
  }
}

// Like `describe_change`, but also says what else the airline would be giving up.
pub fn describe_concession(change: Change, wishes: Wishes) -> Text {
  if change is :model(class, model) and wishes.sections.get(class) is some(section) {
    return "{describe_change(change)}, at {section.with_model(model).pitch} in"
  }

  if change is :fixture(bay, side, fixture) and wishes.fixtures.get((bay, side)) is some(wanted) {
    current = "the {side.name} {bay.name} {wanted.label.lower_ascii()}"
    other = fixture else return "Do without {current}"
    article = if other == :accessible_lavatory { "an" } else { "a" }
    return "Make {current} {article} {other.label.lower_ascii()}"
  }

  describe_change(change)
}
