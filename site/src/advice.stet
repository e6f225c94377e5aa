// What to say about a layout that can't be quoted, that passengers wouldn't like, or that doesn't
// match the cabin that it started from.
import ./aircraft { fitted_seat_limit }
import ./cabin { Cabin, usable_count }
import ./catalog { Class, Purpose }
import ./change { Change, changed }
import ./deal { Deal }
import ./proposal { Problem }
import ./refit { Refit }
import ./wishes { RowCount, Wishes }

pub type Remedy = offer(Class) | withdraw(Class) | rows(Class, RowCount)

pub fn Remedy.change(self) -> Change {
  match self {
    :offer(class) => :offer(class)
    :withdraw(class) => :withdraw(class)
    :rows(class, count) => :rows(class, count)
  }
}

// A change that ends the problem, or is a step toward that. The room that it frees may go to a
// class that had none, which then needs a remedy of its own.
pub fn remedy(problem: Problem, cabin: Cabin) -> Remedy {
  match problem {
    :no_seats => :offer(:economy)
    :no_room(shortfall) => cut_to(shortfall.class, cabin.rows_in(shortfall.class))
    :over_limit(_) => {
      class =
        Class.all.last_where(it => cabin.usable_seats_in(it) > 0) else panic("it has no seats")
      cut_to(class, rows_within_limit(class, cabin))
    }
  }
}

// No class is added or set to fill the cabin, and no seat model, pitch or fixture is changed.
spec fn adds_nothing(before: Wishes, after: Wishes) -> Bool {
  after.fixtures == before.fixtures
    and (every class: Class {
      if after.fills(class) { before.fills(class) }
    })
    and (every class: Class {
      if after.sections.get(class) is some(section) {
        before.sections.get(class) is some(wished)
          and section.model == wished.model
          and section.pitch == wished.pitch
      }
    })
}

// A remedy for a crowded cabin doesn't crowd it with anything else.
pub proof fn remedy_adds_nothing(deal: Deal, problem: Problem, cabin: Cabin) {
  require problem != :no_seats
  claim if remedy(problem, cabin) returns offered {
    if changed(deal, offered.change()) returns taken { adds_nothing(deal.wishes, taken.wishes) }
  }
}

fn cut_to(class: Class, rows: Int) -> Remedy {
  if RowCount.of(rows) is some(count) { :rows(class, count) } else { :withdraw(class) }
}

fn rows_within_limit(class: Class, cabin: Cabin) -> Int {
  cabin.rows()
    .count(row => row.class == class and fitted_up_to(row.number, cabin) <= fitted_seat_limit)
}

fn fitted_up_to(number: Int, cabin: Cabin) -> Int {
  cabin.units.sum(unit => if unit.row() is some(row) and row.number <= number {
    unit.fitted_seats()
  } else {
    0
  })
}

// The galleys or the lavatories serve fewer people than there are seats. This doesn't stop a quote.
pub data Strain { key purpose: Purpose, served: Int }

// How many more passengers there are than the fixtures with this purpose serve.
pub spec fn shortage(purpose: Purpose, cabin: Cabin) -> Int {
  capacity = cabin.units.sum(unit => match unit.item {
    :fixture(fixture, _) if fixture.purpose == purpose => fixture.serves
    else => 0
  })

  max(usable_count(cabin) - capacity, 0)
}

pub fn unserved(purpose: Purpose, cabin: Cabin) -> Int {
  claim result == shortage(purpose, cabin)

  max(cabin.usable_seats() - served(purpose, cabin), 0)
}

pub fn strains(cabin: Cabin) -> List<Strain> {
  claim every purpose: Purpose {
    result.any(strain => strain.purpose == purpose)
      == (purpose != :stowage and shortage(purpose, cabin) > 0)
  }

  claim every strain in result {
    strain.served + shortage(strain.purpose, cabin) == usable_count(cabin)
  }

  all = [Purpose.galley, Purpose.lavatory].map(purpose => Strain {
    purpose,
    served: served(purpose, cabin),
  })

  all.filter(strain => strain.served < cabin.usable_seats())
}

fn served(purpose: Purpose, cabin: Cabin) -> Int {
  cabin.units.sum(unit => if unit.item is :fixture(fixture, _) and fixture.purpose == purpose {
    fixture.serves
  } else {
    0
  })
}

// The wishes are those of the cabin as returned, and yet the refit changes some part or place.
pub fn is_unmatched(deal: Deal, refit: Refit) -> Bool {
  deal.wishes == deal.airframe.layout() and not refit.has_same_layout()
}
