import test_tabs { BrowserTab, css, open_blank_tab, open_tab }
import ../state/store
import ../steps { click_at, saved_job }

with test_tabs

test "a measurement that's typed is kept when a finger taps the next room" {
  tab = open_blank_tab()
  tab.add_touch_screen()
  tab.visit("/")
  tab.tap(css(".contents button", showing: "Dining room"))
  tab.type("East–west", "15")
  tab.finger_down(css("#plan"), 320.0, 260.0)
  tab.finger_up()
  expect tab.texts(css(".inspector h2")) == ["Living room"]
  expect tab.texts(css(".rooms button"))[1] == "Dining room 15' × 12'"
}

// All that can take a field away, or change what it's about, while it still has the focus.
type Interruption = tap_plan | drag_on_plan | tap_wall | drag_on_wall | tap_report | turn | print

fn swipe(tab: BrowserTab, drawing: Str, from: (F64, F64), to: (F64, F64)) {
  tab.finger_down(css(drawing), from.0, from.1)
  if to != from { tab.finger_move(css(drawing), to.0, to.1) }
  tab.finger_up()
}

fn interrupt(tab: BrowserTab, interruption: Interruption) {
  match interruption {
    :tap_plan => swipe(tab, "#plan", (320.0, 260.0), (320.0, 260.0))
    :drag_on_plan => swipe(tab, "#plan", (192.0, 2.0), (162.0, 2.0))
    :tap_wall => swipe(tab, "#wall", (20.0, 20.0), (20.0, 20.0))
    :drag_on_wall => swipe(tab, "#wall", (108.0, 91.0), (78.0, 91.0))
    :tap_report => tab.tap("Report")
    :turn => tab.resize(800, 1280)
    :print => tab.set_printing(true)
  }
}

test "what's been typed is never lost, whatever comes before Enter" {
  set_time_limit(240s)
  (field, text) = each(("Claim", "Okafor"), ("Length", "3"), ("Cabinet, each", "200"))
  interruption = each(Interruption.all)
  tab = open_tab("/")

  // The drags move this patch.
  tab.click(css(".contents button", showing: "Behind the dishwasher"))
  tab.click("Company rules")
  tab.type(field, text)
  interrupt(tab, interruption)
  tab.press("tab")

  job = saved_job(tab) else store.sample_job()
  :wall(wet) = job.plan.patches[1].wet else panic("patch B is on a wall")
  expect job.title == if field == "Claim" { "Okafor" } else { "14 Alder Lane (sample)" }
  expect wet.span.length() == if field == "Length" { 36 } else { 48 }
  expect job.policy.cabinet_price == if field == "Cabinet, each" { 200.00 } else { 160.00 }
  expect (wet.span.from < 168) == (interruption is :drag_on_plan | :drag_on_wall)
}

test "leaving a field for the wall doesn't scroll a phone's page from under the finger" {
  tab = open_blank_tab()
  tab.add_touch_screen()
  tab.resize(390, 800)
  tab.visit("/")
  tab.tap(css(".contents button", showing: "Dining room"))
  tab.type("Ceiling", "9")
  tab.point_at(css("#wall"), 20.0, 50.0)
  before = tab.bounding_box(css("#wall"))
  expect tab.is_focused("Ceiling") and tab.bounding_box(css(".top-bar")).y < 0.0
  tab.finger_down(css("#wall"), 20.0, 50.0)
  expect tab.bounding_box(css("#wall")) == before and not tab.is_focused("Ceiling")
}

test "a click on the plan still gives it the arrow keys, when a field had the focus" {
  tab = open_tab("/")
  tab.focus("Claim")
  click_at(tab, 240, 63)
  tab.press("down")
  expect tab.attribute(css("#plan .outline"), "y") == "43"
}
