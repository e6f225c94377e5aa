// One deal that's open in two of the browser's tabs.
import test_tabs { BrowserTab, open_tab, role, wait }
import ./ui/page_helpers { saved_text, seats }

with test_tabs

test "undo can't erase another tab's work" {
  (first, second) = (open_tab("/"), open_tab("/"))
  first.click("Fewer Economy rows")
  wait(1s)
  second.click("Fewer Economy rows")
  wait(1s)
  expect seats(first) == "146" and first.is_disabled("Undo")
}

test "undo can't erase work that another tab does in the middle of some typing" {
  (first, second) = (open_tab("/"), open_tab("/"))
  first.type("Next airline", "Fjord Air")
  wait(1s)
  second.click("Fewer Economy rows")
  wait(1s)
  expect seats(first) == "152" and first.is_disabled("Undo")
}

// A tab that's frozen, or that Back returns to, isn't told what another saved meanwhile.
fn miss_a_renaming(tab: BrowserTab) {
  text = saved_text(tab, "deal")
  tab.hide()
  tab.store(:local, "deal", text.replace("Northlight Air", "Fjord Air"), is_heard: false)
  tab.show()
}

test "a change doesn't erase work that this tab didn't hear of" {
  tab = open_tab("/")
  tab.click("Fewer Economy rows")
  miss_a_renaming(tab)
  tab.click("Remove Premium")
  tab.reload()
  expect tab.value("Next airline") == "Fjord Air" and tab.is_visible("Add Premium")
}

test "whatever a tab does after missing some work, undoing it all leaves that work" {
  tab = open_tab("/")
  tab.click("Add to shortlist")
  for step in ["Fewer Economy rows", "Fewer Economy rows", "Undo"] { tab.click(step) }
  tab.click(role(:tab, "Shortlist"))
  miss_a_renaming(tab)
  match each("Remove Premium", "Economy pitch", "Open option 1", "Undo", "Redo") {
    "Economy pitch" => tab.type("Economy pitch", "33")
    button => tab.click(button)
  }

  while tab.is_enabled("Undo") { tab.click("Undo") }
  tab.reload()
  expect tab.value("Next airline") == "Fjord Air" and seats(tab) == "152"
}
