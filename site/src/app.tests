import test_tabs { css, open_tab, role }
import ./ui/page_helpers { figures, mark, nose_galley, open_on_phone, seats, shortlisted }

with test_tabs

test "the page names the aircraft and its limit" {
  tab = open_tab("/")
  expect tab.texts(css(".top p")) == ["Halcyon 200 · up to 186 passengers"]
}

test "the example in README.md goes as it says" {
  tab = open_tab("/")
  expect seats(tab) == "158" and figures(tab)[2..] == ["$431,950", "16 days"]
  tab.click("Add to shortlist")
  mark(tab, nose_galley)
  expect figures(tab)[2..] == ["$643,650", "17 days"]

  tab.click(role(:tab, "Ways to save"))
  expect tab.texts(css(".saving:has([aria-label*='Line rows up']) .amount")) == ["Saves $32,060"]
  tab.click("Take: Line rows up with the old ones")
  expect seats(tab) == "158" and figures(tab)[2..] == ["$611,590", "14 days"]
  tab.click("Add to shortlist")
  expect shortlisted(tab, "Cost") == ["$431,950", "$611,590"]

  tab.click(role(:tab, "Work list"))
  tab.click("Download all")
  expect tab.downloads().size == 1 and tab.is_enabled("Print proposal")
}

test "a phone shows the map before the wishes, and a tap traces a unit" {
  tab = open_on_phone()
  expect tab.bounding_box(css(".map")).y < tab.bounding_box(css(".wishes")).y
  expect not tab.overflows_horizontally(css("html"))
  tab.tap(css(".plan-proposed .unit[transform='translate(0 11)']"))
  expect tab.texts(css(".story")) == ["Lavatory stays, as Nose bay left, station 0."]
}

test "the keyboard can find out what pitch is, and where an exit passage ends" {
  tab = open_tab("/")
  expect tab.is_visible("Pitch is the distance from one row to the next.")
  tab.press_in(role(:tab, "Work list"), "enter")
  expect tab.is_visible("Overwing exit 1: stations 464 to 484 stay clear")
}

test "every tip is on a control that takes the focus, or is written out in the work list" {
  tab = open_tab("/")
  tab.click(role(:tab, "Work list"))
  expect tab.count(css("[data-tip]:not(button, input, select)")) == 0

  // Each passage is drawn in both cabins.
  expect tab.count(css(".map title, .map [title]")) == 2 * tab.count(css(".passages li"))
}

test "random use never panics" {
  set_time_limit(120s)
  open_tab("/").run_random_steps(60)
}
