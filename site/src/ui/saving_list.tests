import test_tabs { BrowserTab, css, open_tab, role }
import ./page_helpers { aurelia, block, choose, cost, figures, is_blocked, seats, start_from, zest }

with test_tabs

test "a saving that's taken saves what it said" {
  tab = open_tab("/")
  tab.click(role(:tab, "Ways to save"))

  // With 28 fewer units to move, there are 196 fewer hours of labor and 4 fewer days.
  at = tab.texts(css(".saving b")).find("Line rows up with the old ones") else panic("not offered")
  expect tab.texts(css(".saving .amount"))[at] == "Saves $35,560"
  expect tab.texts(css(".saving small"))[at] == "4 days sooner · same seats"

  tab.click("Take: Line rows up with the old ones")
  expect figures(tab) == ["158", "88%", "$396,390", "12 days"]
  expect not tab.is_visible("Take: Line rows up with the old ones")
}

test "the largest saving comes first, and one that loses seats says so" {
  tab = open_tab("/")
  tab.click(role(:tab, "Ways to save"))
  amounts = tab.texts(css(".saving .amount"))
    .filter_map(text => text.replace("Saves $", "").replace(",", "").to_int())
  expect amounts.size > 2 and amounts == amounts.sorted().reversed()
  expect tab.texts(css(".saving b"))[..2] == [
    "Make the right forward snack galley a wardrobe",
    "Use the Linnet standard in Premium, at 35 in",
  ]

  at = tab.texts(css(".saving b")).find("Set Economy's pitch to 31 in") else panic("not offered")
  expect tab.texts(css(".saving small"))[at].ends_with(" · Economy −6")
}

// Each card's title, amount and seats.
fn cards(tab: BrowserTab) -> List<Text> {
  tab.click(role(:tab, "Ways to save"))
  (titles, amounts) = (tab.texts(css(".saving b")), tab.texts(css(".saving .amount")))
  effects = tab.texts(css(".saving small")).map(it => Text(it.cut_text(" · ").1 else ""))
  List.filled_by(titles.size, i => "{titles[i]} | {amounts[i]} | {effects[i]}")
}

test "a cabin of beds is offered only small concessions" {
  tab = open_tab("/")
  start_from(tab, "Boutique, all beds")
  expect cards(tab) == [
    "Set First's pitch to 78 in | Saves $355,320 | Business −6",
    "Set Business's pitch to 62 in | Saves $118,440 | Business −2",
    "Do without the right middle snack galley | Saves $105,300 | same seats",
    "Lavatory in the left tail bay | Saves $22,900 | same seats",
  ]

  choose(tab, aurelia)
  expect cards(tab).filter(it => it.starts_with("Use the"))
    == ["Use the Albatross flat bed in First, at 66 in | Saves $216,000 | First +8"]
}

test "a card gives the change in each class, from the nose to the tail" {
  tab = open_tab("/")
  choose(tab, aurelia)
  expect cards(tab)
    .has("Do without the right forward snack galley | Saves $79,500 | Business −4, Economy +6")
}

test "a saving that would take twelve seats from one class isn't offered, but can be made by hand" {
  tab = open_tab("/")
  start_from(tab, "Holiday charter")
  tab.type("Forward bay, right", "Wardrobe")
  tab.click("More Premium rows")
  expect cost(tab) == "$467,510"
  expect cards(tab).has("Set Premium's pitch to 36 in | Saves $25,140 | Economy −6")
  expect not cards(tab).any(it => it.starts_with("Wardrobe in the left forward bay"))

  tab.type("Forward bay, left", "Wardrobe")
  expect cost(tab) == "$419,470"
}

test "savings go by the seats that aren't blocked" {
  tab = open_tab("/")
  block(tab, "Economy")
  expect seats(tab) == "116"
  expect cards(tab) == [
    "Make the right forward snack galley a wardrobe | Saves $91,200 | same seats",
    "Use the Linnet standard in Premium, at 35 in | Saves $74,700 | same seats",
    "Line rows up with the old ones | Saves $35,560 | same seats",
    "Set Economy's pitch to 31 in | Saves $31,400 | Economy −4",
    "Do without the right aft lavatory | Saves $11,860 | Economy +2",
  ]
}

test "a saving may give a blocked class a double, which unblocks it until that's undone" {
  tab = open_tab("/")
  tab.type("Business seat", "Plover comfort, 3+3")
  block(tab, "Business")
  expect seats(tab) == "158" and cost(tab) == "$504,630"

  title = "Use the Heron recliner in Business, at 38 in"
  at = cards(tab).find("{title} | Saves $72,680 | same seats") else panic("not offered")
  expect tab.texts(css(".saving small"))[at] == "Same days · same seats"
  tab.click("Take: {title}")
  expect cost(tab) == "$431,950"
  expect tab.texts(css(".class-card:has(.blocking) h3")) == ["Premium", "Economy"]
  tab.click("Undo")
  expect cost(tab) == "$504,630" and is_blocked(tab, "Business")
}

test "no saving fits more than 186 seats, though they'd be blocked" {
  tab = open_tab("/")
  choose(tab, zest)
  start_from(tab, "Low-cost shuttle")
  tab.type("Economy pitch", "30")
  for side in ["left", "right"] { tab.type("Aft bay, {side}", "Empty") }
  tab.type("Tail bay, left", "Lavatory")
  block(tab, "Economy")
  expect seats(tab) == "120" and cost(tab) == "$188,220"
  expect cards(tab).filter(it => it.contains("pitch"))
    == ["Set Economy's pitch to 32 in | Saves $880 | Economy −4"]
  expect cards(tab)
      .filter(it => it.contains(" aft "))
      .map(it => it.split_text(" | ").list()[..2].join(" | "))
    == [
      "Lavatory in the left aft bay | Saves $19,840",
      "Lavatory in the right aft bay | Saves $19,840",
    ]
}

test effect_on_days {
  1  => "1 day sooner"
  0  => "Same days"
  -1 => "1 day later"
}

test "seats that move from one class to another aren't called the same" {
  swap = [SeatChange { class: :premium, gained: 6 }, SeatChange { class: :economy, gained: -6 }]
  expect effect_on_seats(swap) == "Premium +6, Economy −6"
  expect effect_on_seats([]) == "same seats"
}
