// What a refit costs, in whole dollars. Only this file can make a Quote.
import ./aircraft { fitted_seat_limit }
import ./cabin { fitted_count }
import ./part { Part, part_of }
import ./refit { Refit, has_same_work, is_unchanged }
import ./schedule { Phase, follow_one_another }

pub const cover_price = 380
pub const hourly_rate = 110
pub const layout_fee = 45_000
pub const fixture_fee = 15_000
pub const hangar_rate = 3_500

pub table Charge   | label: Str {
  seats            | "New seat units"
  fixtures         | "New fixtures"
  covers           | "New seat covers"
  labor            | "Labor"
  layout_approval  | "Layout certification"
  fixture_approval | "Fixture engineering"
  hangar           | "Hangar"
}

pub data Line { charge: Charge, quantity: Int, amount: Int }

pub type Quote {
  pub readonly fitted_seats: Int,
  pub readonly lines: List<Line>,
  pub readonly phases: List<Phase>,
}
  claim @fitted_seats <= fitted_seat_limit
  // Nothing earns a credit.
  claim every line in @lines { line.amount > 0 }
  claim follow_one_another(@phases)

// With `new_covers`, every seat that's reused is covered in the new airline's cloth.
pub fn quote_for(refit: Refit, new_covers: Bool) -> Quote? {
  claim (result is none) == (fitted_count(refit.after) > fitted_seat_limit)
  claim if result is some(quote) { quote.fitted_seats == fitted_count(refit.after) }

  // An unchanged cabin is free and takes no time, and any other costs both money and days.
  claim if result is some(quote) and is_unchanged(refit) and not new_covers {
    quote.total() == 0 and quote.days() == 0
  }

  claim if result is some(quote) and not is_unchanged(refit) {
    quote.total() > 0 and quote.days() > 0
  }

  // A layout is certified just if it's new, and replacing like with like needs no engineering.
  claim if result is some(quote) {
    quote.lines.any(line => line.charge == :layout_approval) == not refit.has_same_layout()
  }

  claim if result is some(quote) and refit.has_same_layout() {
    every line in quote.lines { line.charge != :fixture_approval }
  }

  fitted_seats = refit.after.fitted_seats()
  if fitted_seats > fitted_seat_limit { return none }

  covers = if new_covers { schedule.reused_fitted_seats(refit) } else { 0 }
  phases = schedule.phases(refit, covers)
  is_new_layout = not refit.has_same_layout()
  engineered = if is_new_layout { schedule.changed_fixtures(refit) } else { 0 }
  lines = [
    purchase(:seats, refit),
    purchase(:fixtures, refit),
    at_rate(:covers, covers, cover_price),
    at_rate(:labor, schedule.labor_hours(refit, covers), hourly_rate),
    at_rate(:layout_approval, if is_new_layout { 1 } else { 0 }, layout_fee),
    at_rate(:fixture_approval, engineered, fixture_fee),
    at_rate(:hangar, phases.sum(phase => phase.days), hangar_rate),
  ]
  Quote { fitted_seats, lines: lines.filter(line => line.quantity > 0), phases }
}

pub proof fn same_work_same_quote(a: Refit, b: Refit, new_covers: Bool) {
  require has_same_work(a, b)
  claim if quote_for(a, new_covers) returns some(one) {
    if quote_for(b, new_covers) returns some(other) {
      one.lines == other.lines and one.phases == other.phases
    }
  }

  prove a.has_same_layout() == b.has_same_layout()
  prove every charge: Charge { bought_parts(charge, a) == bought_parts(charge, b) }
  prove every covers: Size {
    schedule.labor_hours(a, covers) == schedule.labor_hours(b, covers)
      and schedule.phases(a, covers) == schedule.phases(b, covers)
  } by {
    schedule.same_work_same_schedule(a, b, covers)
  }

  schedule.same_work_same_schedule(a, b, 0)
}

fn at_rate(charge: Charge, quantity: Int, rate: Int) -> Line {
  Line { charge, quantity, amount: quantity * rate }
}

fn purchase(charge: Charge, refit: Refit) -> Line {
  claim if result.quantity > 0 { result.amount > 0 and not is_unchanged(refit) }

  parts = bought_parts(charge, refit)
  Line { charge, quantity: parts.size, amount: parts.sum(part => part.price()) }
}

fn bought_parts(charge: Charge, refit: Refit) -> List<Part> {
  bought = refit.jobs.filter(job => job.fate() == :bought).map(job => part_of(refit.unit(job)))
  bought.filter(part => charge_for(part) == charge)
}

pub data Bought { name: Text, quantity: Int, amount: Int }

// What a line of the quote buys, by seat model or fixture. A model's two sides are counted
// together.
pub fn itemize(charge: Charge, refit: Refit) -> List<Bought> {
  var by_name = Map<Text, Bought>()
  for part in bought_parts(charge, refit) {
    name = part.label()
    edit item = by_name.get_or_insert(name, Bought { name, quantity: 0, amount: 0 })
    item.quantity += 1
    item.amount += part.price()
  }

  by_name.values()
}

table charge_for(part: Part) -> Charge {
  :seats(_, _) => :seats
  :fixture(_)  => :fixtures
}

pub fn Quote.total(self) -> Int {
  claim if @lines.is_empty() { result == 0 } else { result > 0 }

  @lines.sum(line => line.amount)
}

pub fn Quote.days(self) -> Int {
  // The aircraft is back in service when the last phase ends.
  claim result == if @phases.last() is some(last) { last.start + last.days } else { 0 }
  claim result >= @phases.size

  @phases.sum(phase => phase.days)
}

// What the parts that are kept or moved would cost to buy new.
pub fn reused_value(refit: Refit) -> Int {
  reused = refit.jobs.filter(job => job.fate() is :kept | :moved)
  reused.sum(job => part_of(refit.unit(job)).price())
}
