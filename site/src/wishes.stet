// What an airline asks of a cabin. The planner turns this into units on the floor.
import json { Json }
import ./aircraft { Bay, Side }
import ./catalog { Class, Fixture, Inches, SeatModel }

// This is more rows than the track holds at the tightest pitch.
pub const max_rows = 40

pub type RowCount = Int where 1 <= it <= max_rows, "Ask for 1 to 40 rows."

// The pitch is the distance from one row to the same point on the next.
pub data Section { model: SeatModel, pitch: Inches, rows: RowCount }
  where model.min_pitch <= pitch <= model.max_pitch

pub Section is Json

// The clear floor that each row needs ahead of it.
pub fn Section.legroom(self) -> Size { @pitch - @model.depth }

// Keeps the pitch if the new model allows it, and otherwise takes the nearest that it does.
pub fn Section.with_model(self, model: SeatModel) -> Section {
  Section { model, pitch: @pitch.clamp(model.min_pitch, model.max_pitch), rows: @rows }
}

pub fn Section.with_pitch(self, pitch: Int) -> Section? {
  if not (@model.min_pitch <= pitch <= @model.max_pitch) { return none }
  Section { ..self, pitch }
}

pub data Wishes {
  sections: Map<Class, Section>,
  fixtures: Map<(Bay, Side), Fixture>,
  // The rearmost class ignores its own count of rows, and takes as many as fit.
  fills_cabin: Bool = false,
}

pub Wishes is Json

pub fn Wishes.new(
  sections: [(Class, Section)],
  fixtures: [(Bay, Side, Fixture)],
  fills_cabin: Bool = false,
) -> Wishes {
  Wishes {
    sections: Map.of(sections, entry => entry),
    fixtures: Map.of(fixtures, ((bay, side, fixture)) => ((bay, side), fixture)),
    fills_cabin,
  }
}

// The classes that are offered, from the nose to the tail.
pub fn Wishes.in_order(self) -> List<(Class, Section)> {
  claim every (class, section) in result { @sections.get(class) == section }
  claim every class: Class {
    if @sections.get(class) is some(section) { result.has((class, section)) }
  }

  Class.all.filter_map(class => @sections.get(class).map(section => (class, section)))
}

pub fn Wishes.is_rearmost(self, class: Class) -> Bool {
  Class.all.last_where(other => @sections.has(other)) == class
}

pub fn Wishes.fills(self, class: Class) -> Bool { @fills_cabin and @is_rearmost(class) }

pub fn Wishes.has_triples(self, class: Class) -> Bool {
  @sections.get(class) is some(section) and section.model.is_triple()
}
