import ./fleet { Airframe }
import ./helpers { expect_legroom, section, stations }
import ./refit { Refit }

fn economy(pitch: Int, rows: Int) -> Wishes {
  Wishes([(:economy, section(:linnet, pitch, rows))], [])
}

test "rows slide back onto the old ones when there's room to spare" {
  expect stations(pack(economy(30, 3)), :left) == [82, 112, 142]
  expect stations(align(economy(30, 3), pack(economy(32, 3))), :left) == [84, 116, 148]
}

test "rows stop sliding where another slide would cost a row" {
  // Thirteen rows at 29 inches leave 11 to spare ahead of the wing, and each slide spends 2.
  cabin = align(economy(29, 32), pack(economy(31, 12)))
  expect stations(cabin, :left)[..7] == [83, 114, 145, 176, 207, 236, 265]
  expect cabin.rows_in(:economy) == 32
}

test "a row slides 8 inches, but not 9, and only onto its own model" {
  wishes = Wishes([(:business, section(:heron, 36, 1))], [])
  for (old_section, station) in [
    (section(:heron, 44, 1), 90), (section(:heron, 45, 1), 82), (section(:plover, 34, 1), 82),
  ] {
    returned = pack(Wishes([(:business, old_section)], []))
    expect stations(align(wishes, returned), :left) == [station]
  }
}

test "aligning never costs a seat, legroom or a kept unit" (wishes: Wishes, airframe: Airframe) {
  returned = airframe.returned_cabin()
  (packed, aligned) = (pack(wishes), align(wishes, returned))
  for class in Class.all {
    expect aligned.seats_in(class) == packed.seats_in(class)
    expect aligned.rows_in(class) == packed.rows_in(class)
  }

  expect_legroom(wishes, aligned)
  expect Refit(returned, aligned).units(:kept) >= Refit(returned, packed).units(:kept)
}
