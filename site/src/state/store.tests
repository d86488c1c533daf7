import json
import test_tabs { TabStorageArea, css, open_blank_tab, open_tab, wait }
import ../model/fixtures { bare_den, puddle }
import ../model/geometry { rect }
import ../model/policy { example_rules, old_claim_rules }
import ../steps { choose_listed, open_plan, sample_total, saved_job, total }

with test_tabs

// slow/kill-browser shows that this area outlasts a crash.
test "all that the page saves is in the one area that outlasts a crash" {
  tab = open_tab("/")
  tab.type("Claim", "Okafor")
  choose_listed(tab, "Run-off")
  tab.click("Delete")
  tab.click("Company rules")
  tab.click("Open both sides")
  expect tab.stored_keys(:local) == [] and tab.stored_keys(:session) == []

  var expected = Job { ..sample_job(), title: "Okafor" }
  expected.policy.opens_far_side = true
  expected.plan.patches.truncate(2)
  expect tab.stored(:unsent, "repair-scope") == json.encode(expected)
}

test "a claim and rules that an earlier version saved carry on" {
  rules = Policy { ..old_claim_rules, wallboard_price: 5.00 }
  job = Job { ..sample_job(), title: "Okafor", policy: rules }
  tab = open_blank_tab()
  tab.store(:local, "repair-scope", json.encode(job))
  tab.visit("/")
  expect tab.value("Claim") == "Okafor" and total(tab) == "$5,720.00"
  tab.type("Claim", "Okafor, second visit")
  tab.press("enter")
  tab.reload()
  expect tab.value("Claim") == "Okafor, second visit" and total(tab) == "$5,720.00"
}

test "the page opens on just what was saved, or else warns until that's dismissed" {
  good = json.encode(Job { ..sample_job(), title: "Okafor" })
  text = each(
    good,
    good[..200].utf8_lossy(),
    good.replace(`"to":252`, `"to":300`),
    good.replace(`"finish":"tile"`, `"finish":"cork"`),
    good.replace(`"floor_margin":12`, `"floor_margin":-1`),
  )
  tab = open_tab("/")
  tab.store(each(TabStorageArea.unsent, :local), "repair-scope", text)
  tab.reload()
  wait(1m)
  expect (tab.value("Claim") == "Okafor") == (text == good)
  expect tab.count(css(".toast")) == if text == good { 0 } else { 1 }
}

test "there's no warning on a first visit, or about a claim that has since been replaced" {
  tab = open_tab("/")
  expect total(tab) == sample_total and tab.count(css(".toast")) == 0
  tab.type("Claim", "Okafor")
  tab.press("enter")
  tab.store(:local, "repair-scope", "cut short")
  tab.reload()
  expect tab.value("Claim") == "Okafor" and tab.count(css(".toast")) == 0
}

test "Undo keeps 200 steps, and each press of an arrow is one" {
  set_time_limit(120s)
  var house = bare_den()
  house.rooms[0].box = rect(0, 0, 360, 120)
  house.patches = [puddle(1, rect(24, 48, 24, 24))]
  tab = open_plan(house, example_rules)
  choose_listed(tab, "Puddle")
  for _ in 0..201 { tab.press("right") }
  for _ in 0..200 { tab.click("Undo") }
  expect saved_job(tab)?.plan.patches == [puddle(1, rect(25, 48, 24, 24))]
  expect tab.is_disabled("Undo")
}
