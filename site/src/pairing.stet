// Decides which old unit serves as which new one. Units are known by their positions in two lists.
import ./cabin { Unit }
import ./part { are_twins, is_same_place, part_of }

pub type Pairing {
  // For each old unit, the new one that it becomes.
  pub readonly destinations: List<Size?>,
  // For each new unit, the old one that it was.
  pub readonly origins: List<Size?>,
}
  // Each list is the other's inverse, so no unit is in two pairs.
  claim every from, destination in @destinations {
    if destination is some(to) { to < @origins.size and @origins[to] == from }
  }
  claim every to, origin in @origins {
    if origin is some(from) { from < @destinations.size and @destinations[from] == to }
  }

spec fn are_apart(units: [Unit]) -> Bool {
  every i, a in units {
    every j, b in units { i == j or not is_same_place(a, b) }
  }
}

pub fn pair_up(before: [Unit], after: [Unit]) -> Pairing {
  proved require are_apart(before) and are_apart(after)
  claim result.destinations.size == before.size and result.origins.size == after.size
  claim every from, destination in result.destinations {
    if destination is some(to) {
      not before[from].is_worn and part_of(before[from]) == part_of(after[to])
    }
  }

  claim every from, destination in result.destinations {
    every to, origin in result.origins {
      if destination is none and origin is none {
        before[from].is_worn or part_of(before[from]) != part_of(after[to])
      }
    }
  }

  // A unit that could stay is paired with the one in its place.
  claim every from, a in before {
    every to, b in after {
      if not a.is_worn and is_same_place(a, b) and part_of(a) == part_of(b) {
        result.destinations[from] == to
      }
    }
  }

  var pairing = Pairing {
    destinations: List.filled(before.size, none),
    origins: List.filled(after.size, none),
  }

  // The units that can stay go first, so that one that moves doesn't take their places.
  pairing.pair_spare_units(before, after, may_move: false)
  pairing.pair_spare_units(before, after, may_move: true)
  pairing
}

fn can_become(old_unit: Unit, new_unit: Unit, may_move: Bool) -> Bool {
  if old_unit.is_worn { return false }
  if may_move { part_of(old_unit) == part_of(new_unit) } else { are_twins(old_unit, new_unit) }
}

fn Pairing.pair_spare_units(edit self, before: [Unit], after: [Unit], may_move: Bool) {
  proved require @destinations.size == before.size and @origins.size == after.size
  claim @destinations.size == before.size and @origins.size == after.size
  claim every from, destination in @destinations {
    destination == (old @destinations)[from]
      or ((old @destinations)[from] is none
        and destination is some(to)
        and can_become(before[from], after[to], may_move))
  }

  claim every from, destination in @destinations {
    every to, origin in @origins {
      if destination is none and origin is none {
        not can_become(before[from], after[to], may_move)
      }
    }
  }

  for from, unit in before {
    if @destinations[from] is not none { continue }
    to = first_vacancy(unit, after, @origins, may_move) else continue
    @destinations[from] = to
    @origins[to] = from
  }
}

fn first_vacancy(unit: Unit, after: [Unit], origins: [Size?], may_move: Bool) -> Size? {
  for to, wanted in after {
    if origins[to] is none and can_become(unit, wanted, may_move) { return to }
  }

  none
}
