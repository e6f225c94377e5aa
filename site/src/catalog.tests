// Each figure of the catalog is written out again here, and read back from a cabin or a quote. The
// tables have to cover every case, so a new part can't be added without its figures.
import ./advice { strains }
import ./cabin { Cabin }
import ./helpers { section }
import ./planner { pack }
import ./quote { Charge, quote_for, reused_value }
import ./refit { Refit }
import ./wishes { Wishes }

// The seats on one unit, its depth, and its tightest and widest pitch.
table sizes_of(model: SeatModel) -> (Int, Int, Inches, Inches) {
  :swift     => (3, 22, 28, 34)
  :linnet    => (3, 24, 29, 36)
  :plover    => (3, 26, 32, 38)
  :heron     => (2, 30, 36, 46)
  :albatross => (2, 54, 58, 66)
  :condor    => (1, 68, 72, 82)
}

table seat_price(model: SeatModel) -> Int {
  :swift     => 9_600
  :linnet    => 12_900
  :plover    => 17_400
  :heron     => 31_000
  :albatross => 118_000
  :condor    => 145_000
}

table fixture_price(fixture: Fixture) -> Int {
  :hot_galley          => 165_000
  :snack_galley        => 78_000
  :lavatory            => 96_000
  :accessible_lavatory => 128_000
  :wardrobe            => 22_000
}

// How many passengers it serves as a galley, and how many as a lavatory.
table capacity_of(fixture: Fixture) -> (Int, Int) {
  :hot_galley          => (90, 0)
  :snack_galley        => (100, 0)
  :lavatory            => (0, 65)
  :accessible_lavatory => (0, 65)
  :wardrobe            => (0, 0)
}

// What's quoted under one charge for fitting this cabin into a bare hull.
fn charged(charge: Charge, cabin: Cabin) -> Int? {
  quote = try quote_for(Refit(Cabin(), cabin), false)
  quote.lines.first_where(line => line.charge == charge)?.amount
}

test "each seat model has its seats, its depth and its range of pitches" {
  for model in SeatModel.all {
    (seats, depth, tightest, widest) = sizes_of(model)
    one_row = section(model, tightest, 1)
    cabin = pack(Wishes([(:business, one_row)], []))
    expect cabin.usable_seats() == 2 * seats
    expect cabin.units.map(unit => unit.end() - unit.station) == [depth, depth]
    for pitch in 1..=100 {
      expect (one_row.with_pitch(pitch) is not none) == (tightest <= pitch <= widest)
    }
  }
}

test "each seat model is bought, and valued when it's reused, at its list price" {
  for model in SeatModel.all {
    cabin = pack(Wishes([(:business, section(model, model.min_pitch, 1))], []))
    expect charged(:seats, cabin) == 2 * seat_price(model)
    expect reused_value(Refit(cabin, cabin)) == 2 * seat_price(model)
  }
}

test "each fixture is bought, and valued when it's reused, at its list price" {
  for fixture in Fixture.all {
    cabin = pack(Wishes([], [(:nose, :left, fixture)]))
    expect charged(:fixtures, cabin) == fixture_price(fixture)
    expect reused_value(Refit(cabin, cabin)) == fixture_price(fixture)
  }
}

test "each fixture serves its number of passengers, for its own purpose alone" {
  for fixture in Fixture.all {
    crowded = pack(Wishes([(:economy, section(:linnet, 30, 20))], [(:nose, :left, fixture)]))
    (as_galley, as_lavatory) = capacity_of(fixture)
    expect strains(crowded).map(strain => (strain.purpose, strain.served))
      == [(:galley, as_galley), (:lavatory, as_lavatory)]
  }
}

test models_for {
  :first    => [:heron, :albatross, :condor]
  :business => [:linnet, :plover, :heron, :albatross]
  :premium  => [:swift, :linnet, :plover, :heron]
  :economy  => [:swift, :linnet, :plover]
}
