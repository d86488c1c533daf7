// What the page tests share. Positions are the drawings' own inches.
import json
import test_tabs { BrowserTab, css, open_tab }
import ./model/job { Job }
import ./model/plan { Plan }
import ./model/policy { Policy }

pub fn open_job(job: Job) -> BrowserTab {
  tab = open_tab("/")
  tab.store(:unsent, "repair-scope", json.encode(job))
  tab.reload()
  tab
}

pub fn open_plan(house: Plan, rules: Policy) -> BrowserTab {
  open_job(Job { title: "", plan: house, policy: rules })
}

pub fn saved_job(tab: BrowserTab) -> Job? {
  json.try_decode<Job>(try tab.stored(:unsent, "repair-scope"))
}

pub fn hold(tab: BrowserTab, from: (Int, Int), to: (Int, Int), on: Str = "#plan") {
  tab.point_at(css(on), F64(from.0), F64(from.1))
  tab.pointer_down()
  tab.point_at(css(on), F64(to.0), F64(to.1))
}

pub fn drag(tab: BrowserTab, from: (Int, Int), to: (Int, Int), on: Str = "#plan") {
  hold(tab, from, to, on: on)
  tab.pointer_up()
}

pub fn click_at(tab: BrowserTab, x: Int, y: Int) {
  tab.point_at(css("#plan"), F64(x), F64(y))
  tab.pointer_down()
  tab.pointer_up()
}

pub fn use_tool(tab: BrowserTab, label: Str) { tab.click(css(".toolbox button", text: label)) }

pub fn choose(tab: BrowserTab, name: Str) { tab.click(css(".contents button", showing: name)) }

pub fn enter(tab: BrowserTab, field: Str, text: Str) {
  tab.type(field, text)
  tab.press("enter")
}

pub fn quantity(tab: BrowserTab, trade: Str) -> Text {
  tab.texts(css(".totals [data-trade={trade}] dd")).join("")
}

pub fn total(tab: BrowserTab) -> Text { tab.texts(css(".grand-total dd")).join("") }

// Each notice's words, without its button.
pub fn notices(tab: BrowserTab) -> List<Text> {
  tab.texts(css(".toast")).map(it => it.replace(" ×", ""))
}

pub fn lines_in(tab: BrowserTab, room: Int) -> List<Text> {
  tab.texts(css("[data-room='{room}'] tbody tr"))
}

pub const sample_total = "$8,172.50"
