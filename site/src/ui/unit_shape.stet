// One seat unit or fixture, seen from above.
import icons { Icon }
import ../cabin { Unit }
import ../catalog { Fixture, SeatModel }

const half_aisle = 11
const unit_width = 60

pub view UnitShape(unit: Unit, ...g) {
  y = if unit.side == :left { half_aisle } else { -half_aisle - unit_width }
  <g class="unit" transform="translate({unit.station} {y})" ...>
    match unit.item {
      :seats(row) => <Seats model={row.model} is_blocked={unit.is_blocked}/>
      :fixture(fixture, _) => {
        <rect
          class="body"
          x="1"
          y="1"
          width={unit.item.depth() - 2}
          height={unit_width - 2}
          rx="4"
        />
        <g class="symbol" transform="translate(8 18)"><FixtureIcon fixture={fixture}/></g>
      }
    }
    if unit.is_worn { <Cross width={unit.item.depth()}/> }
    <rect class="outline" width={unit.item.depth()} height={unit_width} rx="5"/>
  </g>
}

// The wider stroke behind keeps it clear on any color, and on paper.
view Cross(width: Int) {
  for is_halo in [true, false] {
    <path
      class="cross"
      class.halo={is_halo}
      d="M2 3 L{width - 2} {unit_width - 3} M{width - 2} 3 L2 {unit_width - 3}"
    />
  }
}

view Seats(model: SeatModel, is_blocked: Bool) {
  width = unit_width / model.fitted_seats

  for seat in 0..model.fitted_seats {
    y = seat * width
    if is_blocked and seat == 1 {
      <g class="blocked" transform="translate(0 {y})"><BlockedSeat depth={model.depth}/></g>
      continue
    }

    <rect class="body seat" y={y + 1} width={model.depth} height={width - 2} rx="4"/>
    <rect class="detail" x={model.depth - 7} y={y + 4} width="4" height={width - 8} rx="2"/>
    if model is :albatross | :condor {
      <rect class="detail" x="4" y={y + width / 4} width="10" height={width / 2} rx="2"/>
    }
  }
}

// An empty frame with a table on it, which needs no color to be told from a seat.
view BlockedSeat(depth: Int) {
  <rect class="frame" x="0.75" y="1.75" width={F64(depth) - 1.5} height="16.5" rx="3"/>
  <rect class="table" x="5" y="7" width={depth - 10} height="6" rx="1"/>
}

pub view BlockedSeatIcon() {
  <svg class="blocked-icon" viewBox="0 0 24 20" aria-hidden="true"><BlockedSeat depth={24}/></svg>
}

pub view FixtureIcon(fixture: Fixture) {
  match fixture {
    :hot_galley => <Icon name={icons.utensils}/>
    :snack_galley => <Icon name={icons.coffee}/>
    :lavatory => <Icon name={icons.toilet}/>
    :accessible_lavatory => <Icon name={icons.accessibility}/>
    :wardrobe => <Icon name={icons.shirt}/>
  }
}
