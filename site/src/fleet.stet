// The aircraft that are coming off lease, and the cabins that their airlines left in them.
import json { Json }
import ./cabin { Cabin }
import ./planner { pack }
import ./survey { Survey }
import ./survey_wishes { wishes_like }
import ./wishes { Section, Wishes }

pub type Airframe = meridian | zest | aurelia | surveyed(Survey)
pub Airframe is Json

pub const built_in: List<Airframe> = [:meridian, :zest, :aurelia]

pub fn Airframe.serial(self) -> Text {
  match self {
    :meridian => "MSN 1412"
    :zest => "MSN 1587"
    :aurelia => "MSN 1730"
    :surveyed(survey) => survey.serial
  }
}

pub fn Airframe.airline(self) -> Text {
  match self {
    :meridian => "Meridian Airways"
    :zest => "Zest Air"
    :aurelia => "Aurelia Atlantic"
    :surveyed(survey) => survey.airline
  }
}

const meridian_layout = Wishes(
  [
    (:business, Section { model: :heron, pitch: 38, rows: 4 }),
    (:economy, Section { model: :linnet, pitch: 31, rows: 23 }),
  ],
  [
    (:nose, :left, :lavatory),
    (:nose, :right, :hot_galley),
    (:forward, :left, :wardrobe),
    (:forward, :right, :wardrobe),
    (:aft, :left, :lavatory),
    (:tail, :left, :lavatory),
    (:tail, :right, :hot_galley),
  ],
)

const zest_layout = Wishes(
  [(:economy, Section { model: :swift, pitch: 29, rows: 30 })],
  [
    (:nose, :left, :lavatory),
    (:nose, :right, :snack_galley),
    (:aft, :left, :lavatory),
    (:aft, :right, :lavatory),
    (:tail, :right, :snack_galley),
  ],
)

const aurelia_layout = Wishes(
  [
    (:business, Section { model: :albatross, pitch: 60, rows: 3 }),
    (:premium, Section { model: :heron, pitch: 40, rows: 4 }),
    (:economy, Section { model: :plover, pitch: 32, rows: 15 }),
  ],
  [
    (:nose, :left, :lavatory),
    (:nose, :right, :hot_galley),
    (:middle, :left, :accessible_lavatory),
    (:middle, :right, :wardrobe),
    (:aft, :left, :lavatory),
    (:aft, :right, :lavatory),
    (:tail, :left, :hot_galley),
    (:tail, :right, :hot_galley),
  ],
)

pub fn Airframe.layout(self) -> Wishes {
  match self {
    :meridian => meridian_layout
    :zest => zest_layout
    :aurelia => aurelia_layout
    :surveyed(survey) => wishes_like(survey.cabin)
  }
}

pub fn Airframe.returned_cabin(self) -> Cabin {
  if self is :surveyed(survey) { survey.cabin } else { pack(@layout()) }
}
