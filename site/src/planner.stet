// Turns an airline's wishes into a cabin.
import ./cabin { Cabin }
import ./catalog { Class }
import ./draft { Draft, grants }
import ./wishes { Wishes, max_rows }

// Rows that were asked for, and that there's no room for.
pub data Shortfall { class: Class, rows: Int }

// Puts every row as far forward as it can go, and leaves out those that don't fit.
pub fn pack(wishes: Wishes) -> Cabin {
  claim grants(result, wishes)
  claim every unit in result.units { not unit.is_blocked }

  var draft = Draft(wishes)
  for (class, section) in wishes.in_order() {
    rows = if wishes.fills(class) { max_rows } else { section.rows }
    for _ in 0..rows {
      if not draft.add_row(class, section) { break }
    }
  }

  draft.cabin
}

// Each class has the rows that it asked for. One that fills the cabin needs only one.
pub spec fn has_rows(cabin: Cabin, wishes: Wishes) -> Bool {
  every class: Class {
    if wishes.sections.get(class) is some(section) {
      cabin.rows_in(class) >= if wishes.fills(class) { 1 } else { section.rows }
    }
  }
}

pub fn shortfalls(wishes: Wishes, cabin: Cabin) -> List<Shortfall> {
  claim result.is_empty() == has_rows(cabin, wishes)

  wishes.in_order().filter_map(((class, section)) => {
    wanted = if wishes.fills(class) { 1 } else { section.rows }
    rows = wanted - cabin.rows_in(class)
    if rows > 0 { Shortfall { class, rows } } else { none }
  })
}
