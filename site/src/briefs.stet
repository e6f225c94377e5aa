// Typical wishes, for a deal to start from.
import ./wishes { Section, Wishes }

pub table Brief | label: Str {
  three_class   | "Three-class network"
  low_cost      | "Low-cost shuttle"
  holiday       | "Holiday charter"
  boutique      | "Boutique, all beds"
}

const three_class = Wishes(
  [
    (:business, Section { model: :heron, pitch: 38, rows: 2 }),
    (:premium, Section { model: :plover, pitch: 35, rows: 4 }),
    (:economy, Section { model: :linnet, pitch: 30, rows: 21 }),
  ],
  [
    (:nose, :left, :lavatory),
    (:nose, :right, :hot_galley),
    (:forward, :left, :wardrobe),
    (:forward, :right, :snack_galley),
    (:aft, :left, :lavatory),
    (:aft, :right, :lavatory),
    (:tail, :left, :wardrobe),
    (:tail, :right, :hot_galley),
  ],
  fills_cabin: true,
)

const low_cost = Wishes(
  [(:economy, Section { model: :swift, pitch: 28, rows: 31 })],
  [
    (:nose, :left, :lavatory),
    (:nose, :right, :snack_galley),
    (:aft, :left, :lavatory),
    (:aft, :right, :lavatory),
    (:tail, :right, :snack_galley),
  ],
  fills_cabin: true,
)

const holiday = Wishes(
  [
    (:premium, Section { model: :linnet, pitch: 34, rows: 5 }),
    (:economy, Section { model: :linnet, pitch: 29, rows: 24 }),
  ],
  [
    (:nose, :left, :lavatory),
    (:nose, :right, :hot_galley),
    (:aft, :left, :lavatory),
    (:aft, :right, :accessible_lavatory),
    (:tail, :right, :hot_galley),
  ],
  fills_cabin: true,
)

const boutique = Wishes(
  [
    (:first, Section { model: :condor, pitch: 76, rows: 4 }),
    (:business, Section { model: :albatross, pitch: 60, rows: 8 }),
  ],
  [
    (:nose, :left, :lavatory),
    (:nose, :right, :hot_galley),
    (:forward, :left, :wardrobe),
    (:forward, :right, :wardrobe),
    (:middle, :left, :accessible_lavatory),
    (:middle, :right, :snack_galley),
    (:aft, :left, :lavatory),
    (:tail, :right, :hot_galley),
  ],
  fills_cabin: true,
)

pub fn Brief.wishes(self) -> Wishes {
  match self {
    :three_class => three_class
    :low_cost => low_cost
    :holiday => holiday
    :boutique => boutique
  }
}
