import test_tabs { css, open_tab }

test "the page names the aircraft and its limit" with test_tabs {
  tab = open_tab("/")
  expect tab.texts(css(".top p")) == ["Halcyon 200 · up to 186 passengers"]
}
