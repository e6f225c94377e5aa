// What can go in a cabin. Lengths are in inches, and prices are in whole dollars.
import json { Json }

pub table Class | label: Str {
  first         | "First"
  business      | "Business"
  premium       | "Premium"
  economy       | "Economy"
}

pub Class is Json

pub type Inches = Int where 1 <= it <= 100
pub type Abreast = Int where 1 <= it <= 3

// A seat unit is one frame, which carries all of a row's seats on one side of the aisle.
pub table SeatModel | label: Str | fitted_seats: Abreast | depth: Inches | min_pitch: Inches
    | max_pitch: Inches | price: Int {
  swift     | "Swift slimline"     | 3 | 22 | 28 | 34 | 9_600
  linnet    | "Linnet standard"    | 3 | 24 | 29 | 36 | 12_900
  plover    | "Plover comfort"     | 3 | 26 | 32 | 38 | 17_400
  heron     | "Heron recliner"     | 2 | 30 | 36 | 46 | 31_000
  albatross | "Albatross flat bed" | 2 | 54 | 58 | 66 | 118_000
  condor    | "Condor suite"       | 1 | 68 | 72 | 82 | 145_000
}

pub SeatModel is Json

pub fn SeatModel.is_bed(self) -> Bool { self is :albatross | :condor }

pub fn SeatModel.is_triple(self) -> Bool { @fitted_seats == 3 }

pub type Purpose = galley | lavatory | stowage

// A fixture fills one side of a bay. It `serves` that many passengers in comfort.
pub table Fixture     | label: Str       | purpose: Purpose | serves: Int | price: Int {
  hot_galley          | "Hot galley"     | :galley          | 90          | 165_000
  snack_galley        | "Snack galley"   | :galley          | 100         | 78_000
  lavatory            | "Lavatory"       | :lavatory        | 65          | 96_000
  accessible_lavatory | "Accessible lav" | :lavatory        | 65          | 128_000
  wardrobe            | "Wardrobe"       | :stowage         | 0           | 22_000
}

pub Fixture is Json

pub table models_for(class: Class) -> List<SeatModel> {
  :first    => [:heron, :albatross, :condor]
  :business => [:linnet, :plover, :heron, :albatross]
  :premium  => [:swift, :linnet, :plover, :heron]
  :economy  => [:swift, :linnet, :plover]
}

// Even the tightest pitch leaves some room for legs.
claim every model: SeatModel { model.depth < model.min_pitch <= model.max_pitch }
