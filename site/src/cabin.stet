// A cabin is the units that are bolted to the floor. The rules about where a unit may stand are
// claims on these types, so they hold for any cabin, however it was made.
//
// Seats are counted in two ways. The fitted seats are all those that are bolted in, and the usable
// ones are those of them that aren't blocked.
import ./aircraft {
  Bay, Exit, Place, Side, Station, bay_length, is_clear_of_exits, nose_to_tail, track_length,
}
import ./catalog { Class, Fixture, Inches, SeatModel }

pub data Row { number: Int, class: Class, model: SeatModel }

pub type Item = seats(Row) | fixture(Fixture, Bay)

pub fn Item.depth(self) -> Inches {
  // The claims about exits and overlaps measure with this, so the depths are written out again.
  claim result == match self {
    :fixture(_, _) => 40
    :seats(row) => match row.model {
      :swift => 22
      :linnet => 24
      :plover => 26
      :heron => 30
      :albatross => 54
      :condor => 68
    }
  }

  match self {
    :seats(row) => row.model.depth
    :fixture(_, _) => bay_length
  }
}

pub type Unit {
  pub readonly item: Item,
  pub readonly side: Side,
  pub readonly station: Station,
  // A worn-out unit can't fly again. Only a returned cabin has any.
  pub readonly is_worn: Bool = false,
  // A table is clipped over the middle seat. Only a proposed cabin has any.
  pub readonly is_blocked: Bool = false,
}
  claim if @is_blocked {
    @item is :seats(row) and row.model is :swift | :linnet | :plover
  }
  claim @station + @item.depth() <= track_length
  // No inch of an exit passage is under a unit.
  claim every exit: Exit {
    every inch in exit.start..exit.end { not (@station <= inch < @station + @item.depth()) }
  }

// Returns none if the unit would run off the track, or into an exit passage.
pub fn Unit.at(item: Item, side: Side, station: Station) -> Unit? {
  spec end = station + item.depth()
  claim (result is none)
    == (end > track_length or any exit: Exit { station < exit.end and exit.start < end })
  claim if result is some(unit) {
    unit.item == item and unit.side == side and unit.station == station and not unit.is_worn
  }

  claim if result is some(unit) { not unit.is_blocked }

  back = station + item.depth()
  if back > track_length or not is_clear_of_exits(station, back) { return none }
  Unit { item, side, station }
}

pub fn Unit.end(self) -> Station {
  claim result - @station == @item.depth()

  @station + @item.depth()
}

pub fn condition_name(is_worn: Bool) -> Text {
  if is_worn { "worn out" } else { "sound" }
}

pub fn Unit.place(self) -> Place { Place { station: @station, side: @side } }

// Places are compared by this, and not by `place`, since pairing and lining up would then build two
// Places for each pair of units.
pub inline fn Unit.stands_at(self, station: Station, side: Side) -> Bool {
  @side == side and @station == station
}

pub fn Unit.order(self) -> (Int, Int) { nose_to_tail(@station, @side) }

pub fn Unit.overlaps(self, other: Unit) -> Bool {
  @side == other.side and @station < other.end() and other.station < @end()
}

pub fn Unit.is_seat_unit(self) -> Bool { @item is :seats(_) }

pub fn Unit.row(self) -> Row? {
  if @item is :seats(row) { row } else { none }
}

// How many people can sit on a unit. The claims count with this, and not with the catalog or with
// `usable_seats`, so that a slip in either can't change both the code and the claim.
pub spec fn usable_seats_on(unit: Unit) -> Int {
  :seats(row) = unit.item else return 0
  match row.model {
    :swift | :linnet | :plover => if unit.is_blocked { 2 } else { 3 }
    :heron | :albatross => 2
    :condor => 1
  }
}

pub fn Unit.usable_seats(self) -> Int {
  claim result == usable_seats_on(self)

  @fitted_seats() - if @is_blocked { 1 } else { 0 }
}

pub fn Unit.fitted_seats(self) -> Int {
  if @item is :seats(row) { row.model.fitted_seats } else { 0 }
}

pub type Cabin { pub readonly units: List<Unit> }
  // No two units stand on the same piece of floor.
  claim every i, a in @units {
    every j, b in @units {
      i == j or a.side != b.side or a.end() <= b.station or b.end() <= a.station
    }
  }

pub fn Cabin.new() -> Cabin { Cabin { units: [] } }

// Whether the floor is free under this unit, and for `legroom` inches ahead of it.
pub fn Cabin.has_room(self, unit: Unit, legroom: Size = 0) -> Bool {
  @units.all(
    other => other.side != unit.side
      or other.end() <= unit.station - legroom
      or unit.end() <= other.station
  )
}

pub fn Cabin.has_unit_at(self, place: Place) -> Bool {
  @units.any(unit => unit.stands_at(place.station, place.side))
}

pub fn Cabin.install(edit self, unit: Unit) {
  proved require @has_room(unit)
  claim @units == old @units + [unit]

  @units.push(unit)
}

// The same cabin, in which just the units at these places are worn out.
pub fn Cabin.marked(self, worn: Set<Place>) -> Cabin {
  claim result.units.size == @units.size
  claim every i, unit in result.units {
    (unit.item, unit.side, unit.station) == (@units[i].item, @units[i].side, @units[i].station)
      and unit.is_worn == worn.has(Place { station: unit.station, side: unit.side })
  }

  Cabin { units: @units.map(unit => Unit { ..unit, is_worn: worn.has(unit.place()) }) }
}

// The same cabin, in which just the triples of these classes have their middle seats blocked.
pub fn Cabin.blocking(self, classes: Set<Class>) -> Cabin {
  claim result.units.size == @units.size
  claim every i, unit in result.units {
    (unit.item, unit.side, unit.station) == (@units[i].item, @units[i].side, @units[i].station)
      and unit.is_blocked
        == (unit.item is :seats(row)
          and row.model is :swift | :linnet | :plover
          and classes.has(row.class))
  }

  Cabin {
    units: @units.map(unit => Unit {
      ..unit,
      is_blocked: unit.row() is some(row) and row.model.is_triple() and classes.has(row.class),
    }),
  }
}

pub spec fn has_same_units(a: Cabin, b: Cabin) -> Bool {
  a.units.size == b.units.size and every i, unit in a.units {
    (unit.item, unit.side, unit.station) == (b.units[i].item, b.units[i].side, b.units[i].station)
  }
}

// Blocking adds no seat, never takes the last one, and leaves every fitted seat and every row.
pub proof fn blocking_keeps_rows(open: Cabin, blocked: Cabin) {
  require has_same_units(open, blocked) and every unit in open.units { not unit.is_blocked }
  claim usable_count(blocked) <= usable_count(open) <= 2 * usable_count(blocked)
  claim fitted_count(blocked) == fitted_count(open) == usable_count(open)
  claim every class: Class { blocked.rows_in(class) == open.rows_in(class) }
}

// The units from the nose to the tail, left first.
pub fn Cabin.from_nose(self) -> List<Unit> { @units.sorted_by(unit => unit.order()) }

pub fn Cabin.worn_units(self) -> Int { @units.count(unit => unit.is_worn) }

pub spec fn usable_count(cabin: Cabin) -> Int { cabin.units.sum(usable_seats_on) }

pub spec fn fitted_count(cabin: Cabin) -> Int {
  cabin.units.sum(unit => usable_seats_on(unit) + if unit.is_blocked { 1 } else { 0 })
}

pub fn Cabin.fitted_seats(self) -> Int {
  claim result == fitted_count(self)
  claim usable_count(self) <= result <= 2 * usable_count(self)

  @units.sum(unit => unit.fitted_seats())
}

pub fn Cabin.usable_seats(self) -> Int {
  claim result == usable_count(self)

  @units.sum(unit => unit.usable_seats())
}

pub fn Cabin.usable_seats_in(self, class: Class) -> Int {
  claim result == @units.sum(unit => if unit.item is :seats(row) and row.class == class {
    usable_seats_on(unit)
  } else {
    0
  })

  @units.sum(unit => if unit.row()?.class == class { unit.usable_seats() } else { 0 })
}

// The seats of the classes add up to the cabin's, as the proposal's table shows them.
pub proof fn classes_add_up(cabin: Cabin) {
  claim cabin.usable_seats_in(:first)
      + cabin.usable_seats_in(:business)
      + cabin.usable_seats_in(:premium)
      + cabin.usable_seats_in(:economy)
    == usable_count(cabin)
}

// A row that has seats on only one side still counts.
pub fn Cabin.rows(self) -> Set<Row> { Set.of(@units.filter_map(unit => unit.row())) }

pub fn Cabin.rows_in(self, class: Class) -> Int { @rows().count(row => row.class == class) }

// The stations from the front of a class's first row to the back of its last.
pub fn Cabin.extent_of(self, class: Class) -> (Station, Station)? {
  units = @units.filter(unit => unit.row()?.class == class)
  (try units.map(unit => unit.station).min(), try units.map(unit => unit.end()).max())
}
