import test_tabs { BrowserTab, css, open_tab }
import ../state/store
import ../steps { choose_listed, click_at, open_touch_screen, phone, saved_job, swipe, tablet }

with test_tabs

test "a measurement that's typed is kept when a finger taps the next room" {
  tab = open_touch_screen(tablet)
  tab.tap(css(".contents button", showing: "Dining room"))
  tab.type("East–west", "15")
  swipe(tab, (320, 260), (320, 260))
  expect tab.texts(css(".inspector h2")) == ["Living room"]
  expect tab.texts(css(".rooms button"))[1] == "Dining room 15' × 12'"
}

// All that can take a field away, or change what it's about, while it still has the focus.
type Interruption = tap_plan | drag_on_plan | tap_wall | drag_on_wall | tap_report | turn | print

fn interrupt(tab: BrowserTab, interruption: Interruption) {
  match interruption {
    :tap_plan => swipe(tab, (320, 260), (320, 260))
    :drag_on_plan => swipe(tab, (192, 2), (162, 2))
    :tap_wall => swipe(tab, (20, 20), (20, 20), on: "#wall")
    :drag_on_wall => swipe(tab, (108, 91), (78, 91), on: "#wall")
    :tap_report => tab.tap("Report")
    :turn => tab.resize(800, 1280)
    :print => tab.set_printing(true)
  }
}

test "what's been typed is never lost, whatever comes before Enter" {
  set_time_limit(240s)
  (field, text) = each(("Claim", "Okafor"), ("Length", "3"), ("Cabinet, each", "200"))
  interruption = each(Interruption.all)
  tab = open_tab("/")

  // The drags move this patch.
  choose_listed(tab, "Behind the dishwasher")
  tab.click("Company rules")
  tab.type(field, text)
  interrupt(tab, interruption)
  tab.press("tab")

  job = saved_job(tab) else store.sample_job()
  :wall(wet) = job.plan.patches[1].wet else panic("patch B is on a wall")
  expect job.title == if field == "Claim" { "Okafor" } else { "14 Alder Lane (sample)" }
  expect wet.span.length() == if field == "Length" { 36 } else { 48 }
  expect job.policy.cabinet_price == if field == "Cabinet, each" { 200.00 } else { 160.00 }
  expect (wet.span.from < 168) == (interruption is :drag_on_plan | :drag_on_wall)
}

test "leaving a field for the wall doesn't scroll a phone's page from under the finger" {
  tab = open_touch_screen(phone)
  tab.tap(css(".contents button", showing: "Dining room"))
  tab.type("Ceiling", "9")
  tab.point_at(css("#wall"), 20.0, 50.0)
  before = tab.bounding_box(css("#wall"))
  expect tab.is_focused("Ceiling") and tab.bounding_box(css(".top-bar")).y < 0.0
  tab.finger_down(css("#wall"), 20.0, 50.0)
  expect tab.bounding_box(css("#wall")) == before and not tab.is_focused("Ceiling")
}

test "a click on the plan still gives it the arrow keys, when a field had the focus" {
  tab = open_tab("/")
  tab.focus("Claim")
  click_at(tab, 240, 63)
  tab.press("down")
  expect tab.attribute(css("#plan .outline"), "y") == "43"
}
