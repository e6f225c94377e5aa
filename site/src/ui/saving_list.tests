import test_tabs { css, open_tab, role }

with test_tabs

test "a saving that's taken saves what it said" {
  tab = open_tab("/")
  tab.click(role(:tab, "Ways to save"))

  // With 28 fewer units to move, there are 196 fewer hours of labor and 4 fewer days.
  at = tab.texts(css(".saving b")).find("Line rows up with the old ones") else panic("not offered")
  expect tab.texts(css(".saving .amount"))[at] == "Saves $35,560"
  expect tab.texts(css(".saving small"))[at] == "4 days sooner · same seats"

  tab.click("Take: Line rows up with the old ones")
  expect tab.texts(css(".figure")) == ["158", "88%", "$396,390", "12 days"]
  expect not tab.is_visible("Take: Line rows up with the old ones")
}

test "the largest saving comes first, and one that loses seats says so" {
  tab = open_tab("/")
  tab.click(role(:tab, "Ways to save"))
  amounts = tab.texts(css(".saving .amount"))
    .filter_map(text => text.replace("Saves $", "").replace(",", "").to_int())
  expect amounts.size > 2 and amounts == amounts.sorted().reversed()
  expect tab.texts(css(".saving b"))[..2] == [
    "Make the right forward snack galley a wardrobe",
    "Use the Linnet standard in Premium, at 35 in",
  ]

  at = tab.texts(css(".saving b")).find("Set Economy's pitch to 31 in") else panic("not offered")
  expect tab.texts(css(".saving small"))[at].ends_with("loses 6 seats")
}

test effect_on_days {
  1  => "1 day sooner"
  0  => "Same days"
  -1 => "1 day later"
}

test effect_on_seats {
  1  => "gains 1 seat"
  0  => "same seats"
  -1 => "loses 1 seat"
}
