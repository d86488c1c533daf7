// What the page tests share. Positions are the drawings' own inches.
import json
import test_tabs { BrowserTab, css, open_blank_tab, open_tab }
import ./model/job { Job }
import ./model/plan { Plan }
import ./model/policy { Policy }

pub fn open_job(job: Job) -> BrowserTab {
  tab = open_tab("/")
  tab.store(:unsent, "repair-scope", json.encode(job))
  tab.reload()
  tab
}

pub fn open_plan(house: Plan, rules: Policy) -> BrowserTab {
  open_job(Job { title: "", plan: house, policy: rules })
}

pub const phone = (390, 800)
pub const tablet = (1280, 800)

// Opens the sample on a touch screen of this many pixels.
pub fn open_touch_screen(size: (Int, Int)) -> BrowserTab {
  tab = open_blank_tab()
  tab.add_touch_screen()
  tab.resize(size.0, size.1)
  tab.visit("/")
  tab
}

pub fn saved_job(tab: BrowserTab) -> Job? {
  json.try_decode<Job>(try tab.stored(:unsent, "repair-scope"))
}

pub fn hold(tab: BrowserTab, from: (Int, Int), to: (Int, Int), on: Str = "#plan") {
  tab.point_at(css(on), F64(from.0), F64(from.1))
  tab.pointer_down()
  tab.point_at(css(on), F64(to.0), F64(to.1))
}

pub fn drag(tab: BrowserTab, from: (Int, Int), to: (Int, Int), on: Str = "#plan") {
  hold(tab, from, to, on: on)
  tab.pointer_up()
}

pub fn click_at(tab: BrowserTab, x: Int, y: Int) {
  tab.point_at(css("#plan"), F64(x), F64(y))
  tab.pointer_down()
  tab.pointer_up()
}

// Drags a finger, or taps if it ends where it began. Returns how many pixels the page scrolled.
pub fn swipe(
  tab: BrowserTab,
  from: (Int, Int),
  to: (Int, Int),
  on: Str = "#plan",
) -> ignorable F64 {
  tab.finger_down(css(on), F64(from.0), F64(from.1))
  top = tab.bounding_box(css(on)).y
  if to != from { tab.finger_move(css(on), F64(to.0), F64(to.1)) }
  scrolled = top - tab.bounding_box(css(on)).y
  tab.finger_up()
  scrolled
}

pub fn use_tool(tab: BrowserTab, label: Str) { tab.click(css(".toolbox button", text: label)) }

// Selects a room or a patch from the lists beside the plan.
pub fn choose_listed(tab: BrowserTab, name: Str) {
  tab.click(css(".contents button", showing: name))
}

pub fn choose_in_file_menu(tab: BrowserTab, item: Str) {
  tab.click("File")
  tab.click(item)
}

pub fn enter(tab: BrowserTab, field: Str, text: Str) {
  tab.type(field, text)
  tab.press("enter")
}

pub fn quantity(tab: BrowserTab, trade: Str) -> Text {
  tab.texts(css(".totals [data-trade={trade}] dd")).join("")
}

pub fn total(tab: BrowserTab) -> Text { tab.texts(css(".grand-total dd")).join("") }

// What the selected thing's panel says that the rules make of it.
pub fn verdict(tab: BrowserTab) -> Text { tab.texts(css(".verdict")).join("") }

// Each notice's words, without its button.
pub fn notices(tab: BrowserTab) -> List<Text> {
  tab.texts(css(".toast")).map(it => it.replace(" ×", ""))
}

pub fn lines_in(tab: BrowserTab, room: Int) -> List<Text> {
  tab.texts(css("[data-room='{room}'] tbody tr"))
}

pub const sample_total = "$8,172.50"
