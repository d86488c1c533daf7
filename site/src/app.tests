import test_tabs { css, open_blank_tab, open_tab }
import ./steps { open_touch_screen, phone, quantity, sample_total, swipe, total }

with test_tabs

test "the plan shows where the sample's flooring spreads, and what comes out" {
  tab = open_tab("/")
  expect tab.count(css("#plan .floor")) == 8
  expect tab.count(css("#plan .new-floor")) == 3
  expect tab.count(css("#plan .threshold")) == 4
  expect tab.attribute(css("#plan .threshold[x='294']"), "width") == "60"
  expect tab.count(css("#plan .arrow")) == 2
  expect tab.count(css("#plan .arrow[data-heading=south]")) == 1
  expect tab.count(css("#plan .arrow[data-heading=east]")) == 1
  expect tab.count(css("#plan .cabinet.pulled")) == 7 and tab.count(css("#plan .replaced")) == 4
  expect tab.attribute(css("#plan .cut-wall"), "d") == "M156 -2H228V2H156Z"
}

test "the page fits a phone, where a finger draws a patch" {
  tab = open_touch_screen(phone)
  expect not tab.overflows_horizontally(css("html"))
    and not tab.overflows_horizontally(css(".top-bar"))
  tab.tap(css(".toolbox button", text: "Wet floor"))
  swipe(tab, (300, 220), (340, 260))
  expect quantity(tab, "flooring") == "508 SF"
  tab.tap("Report")
  expect not tab.overflows_horizontally(css(".report-desk"))
}

test "the help opens and closes" {
  tab = open_tab("/")
  tab.click("Help")
  expect tab.is_visible("Show the whole plan")
  tab.click("Close")
  expect not tab.is_visible("Show the whole plan")
}

test "a saved claim that can't be read gives way to the sample, and the page says so" {
  tab = open_blank_tab()
  tab.store(:local, "repair-scope", `{"title":3}`)
  tab.visit("/")
  expect total(tab) == sample_total and tab.has_text(css(".toast"), "couldn't be read")
}

test "nothing that's clicked or typed at random panics" {
  set_time_limit(120s)
  open_tab("/").run_random_steps(60)
}
