import test_tabs { css, open_tab }

with test_tabs

test "the plan shows where the sample's flooring spreads, and what comes out" {
  tab = open_tab("/")
  expect tab.count(css("#plan .floor")) == 8
  expect tab.count(css("#plan .arrow")) == 2
  expect tab.count(css("#plan .arrow[data-heading=south]")) == 1
  expect tab.count(css("#plan .arrow[data-heading=east]")) == 1
  expect tab.count(css("#plan .cabinet.pulled")) == 5
  expect tab.attribute(css("#plan .cut-wall"), "d") == "M156 -2H228V2H156Z"
}
