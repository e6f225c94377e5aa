import test_tabs { BrowserTab, css, open_tab }
import ./page_helpers { block, load_survey, mark }

with test_tabs

// The tones of the units that are drawn at a station, on the left and then on the right.
fn tones_at(tab: BrowserTab, plan: Str, station: Int) -> List<Text> {
  [11, -71].filter_map(y => {
    unit = css(".plan-{plan} .unit[transform='translate({station} {y})']")
    if tab.count(unit) == 0 { none } else { tab.attribute(unit, "data-tone") }
  })
}

test "each cabin is drawn with its own seats" {
  tab = open_tab("/")
  expect tab.count(css(".plan-returned .seat")) == 151
  expect tab.count(css(".plan-proposed .seat")) == 158
  expect tab.texts(css(".plan-returned .band")) == ["Business 16", "Economy 135"]
  expect tab.texts(css(".plan-proposed .band")) == ["Business 8", "Premium 24", "Economy 126"]
  expect tab.texts(css(".caption"))
    == ["Returned Meridian Airways · 151 seats", "Proposed Northlight Air · 158 seats"]
  expect tab.texts(css(".plan-proposed .row-number")) == List.filled_by(27, i => "{i + 1}")
}

test "units are drawn at their stations, in the color of their fate" {
  tab = open_tab("/")
  expect tones_at(tab, "returned", 124) == ["kept", "kept"]
  expect tones_at(tab, "returned", 200) == ["removed", "removed"]
  expect tones_at(tab, "returned", 275) == ["moved", "moved"]
  expect tones_at(tab, "proposed", 76) == ["kept", "bought"]
  expect tones_at(tab, "proposed", 201) == ["bought", "bought"]
  expect tab.texts(css(".legend li"))
    == ["Seat units", "Kept 10", "Moved 36", "Removed 7", "Bought 8"]
}

test "a ribbon joins each reused unit to its new place" {
  tab = open_tab("/")
  expect tab.count(css(".ribbon")) == 10 + 36 + 7

  // The first row of economy goes from station 275 to 338, and its middle is 12 inches further on.
  expect tab.count(css(".ribbon[d^='M287 '][d$=' 350 319']")) == 2
}

test "the map can be colored by class" {
  tab = open_tab("/")
  tab.click("Classes")
  expect tones_at(tab, "returned", 200) == ["business", "business"]
  expect tones_at(tab, "proposed", 201) == ["premium", "premium"]
  expect tab.texts(css(".legend li"))[1..] == ["First 0", "Business 8", "Premium 24", "Economy 126"]
}

test "pointing at a unit marks it in both cabins, and tells its story" {
  tab = open_tab("/")
  tab.hover(css(".plan-returned .unit[transform='translate(275 11)']"))
  expect tab.texts(css(".story"))
    == ["Linnet standard moves 63 in aft, to Row 7 left, station 338."]
  expect tab.attribute(css(".plan-proposed .traced"), "transform") == "translate(338 11)"
  expect tab.count(css(".ribbon.traced")) == 1

  tab.hover(css(".plan-proposed .unit[transform='translate(76 -71)']"))
  expect tab.texts(css(".story")) == ["Snack galley is bought for Forward bay right, station 76."]
}

test "a change of layout ends the story, since its unit may be gone" {
  tab = open_tab("/")
  tab.hover(css(".plan-proposed .unit[transform='translate(980 11)']"))
  expect tab.count(css(".story.muted")) == 0
  tab.press_in("Remove Economy", "enter")
  expect tab.count(css(".story.muted")) == 1
}

test "a removed unit's story says where it was" {
  tab = open_tab("/")
  tab.hover(css(".plan-returned .unit[transform='translate(200 -71)']"))
  expect tab.texts(css(".story")) == ["Heron recliner is removed from Row 3 right, station 200."]
}

test "a worn-out unit is crossed out in either coloring, and its story says so" {
  tab = open_tab("/")
  mark(tab, "Row 1 left, station 124")
  tab.click(each("What happens", "Classes"))
  expect tab.count(css(".unit:has(.cross)")) == 1
  expect tab.texts(css(".legend li")).last() == "Worn out"
  tab.hover(css(".plan-returned .unit[transform='translate(124 11)']:has(.cross)"))
  expect tab.texts(css(".story"))
    == ["Heron recliner is worn out, and is removed from Row 1 left, station 124."]
}

test "a blocked seat is drawn as a table in the middle of its unit, in either coloring" {
  tab = open_tab("/")
  tab.click(each("What happens", "Classes"))
  expect tab.count(css(".blocked")) == 0 and not tab.is_visible("Blocked seat")

  // Most of Economy's units come from the returned cabin, where they aren't blocked.
  block(tab, "Economy")
  expect tab.count(css(".plan-proposed .blocked[transform='translate(0 20)']")) == 42
  expect tab.count(css(".plan-proposed .seat")) == 116 and tab.is_visible("Blocked seat")
  expect tab.count(css(".plan-returned .blocked")) == 0
  expect tab.count(css(".plan-returned .seat")) == 151
}

test "a row's number is level with its middle" {
  tab = open_tab("/")
  expect tab.texts(css(".plan-proposed .row-number[x='{338 + 12}']")) == ["7"]
}

test "a survey's staggered rows and mixed classes get labels that don't cover one another" {
  tab = open_tab("/")
  load_survey(tab, """
    Aircraft,MSN 2044,Kestrel Air
    Station,Side,Part,Class,Condition
    100,left,Swift slimline,Economy
    103,right,Swift slimline,Premium
    200,left,Heron recliner,First
    300,left,Swift slimline,Economy
    """)
  expect tab.texts(css(".plan-returned .row-number[y='5']")) == ["1"]
  expect tab.texts(css(".plan-returned .row-number[y='-5']")) == ["2"]
  expect tab.texts(css(".plan-returned .band")) == ["Economy 6", "P 3", "F 2"]
  expect tab.texts(css(".plan-returned .band text[x='172']")) == ["P 3"]
  expect tab.texts(css(".plan-returned .band text[x='200']")) == ["F 2"]
}

test "passages, seats and class bands are drawn to scale" {
  tab = open_tab("/")
  for (start, width) in [(40, 36), (464, 20), (510, 20), (1056, 36)] {
    expect tab.count(css(".exit rect[x='{start}'][width='{width}']")) == 2
  }

  expect tab.count(css(".plan-proposed [transform='translate(484 11)'] .seat[width='24']")) == 3
  band = css(".band[data-tone=premium] line")
  expect tab.attribute(band, "x1") == "201" and tab.attribute(band, "x2") == "332"
}
