// The Halcyon 200, an invented single-aisle airliner. Nothing in this file changes in a refit.
//
// A station is a position on the floor track, in whole inches from the front of the cabin. A
// stretch of floor includes its start and leaves out its end.
import json { Json }

pub const model_name = "Halcyon 200"
pub const track_length = 1132
pub const bay_length = 40

// The model's passenger limit. A blocked seat counts, since its table comes off in minutes.
pub const fitted_seat_limit = 186

pub type Station = Int where 0 <= it <= track_length

pub type Side = left | right
pub Side is Json

// Where a unit's front stands. No two units of a cabin have the same place.
pub data Place { station: Station, side: Side }
pub Place is Json

// The key that sorts from the nose to the tail, left first. A survey's station may be off the
// track, so this doesn't take a Place.
pub fn nose_to_tail(station: Int, side: Side) -> (Int, Int) { (station, Int(side)) }

// Each exit has a passage, which crosses the whole cabin.
pub table Exit | label: Str        | start: Station | end: Station {
  front_door   | "Door 1"          | 40             | 76
  front_hatch  | "Overwing exit 1" | 464            | 484
  rear_hatch   | "Overwing exit 2" | 510            | 530
  rear_door    | "Door 2"          | 1056           | 1092
}

// A bay has the water, power and floor fittings for a galley or a lavatory on each side.
pub table Bay | label: Str | start: Station {
  nose        | "Nose"     | 0
  forward     | "Forward"  | 76
  middle      | "Middle"   | 424
  aft         | "Aft"      | 1016
  tail        | "Tail"     | 1092
}

pub Bay is Json

pub fn is_clear_of_exits(start: Int, end: Int) -> Bool {
  Exit.all.all(exit => end <= exit.start or exit.end <= start)
}
