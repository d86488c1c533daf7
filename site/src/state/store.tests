import json
import test_tabs { css, open_blank_tab, open_tab }
import ../steps { sample_total, total }

with test_tabs

// slow/kill-browser shows that this area outlasts a crash.
test "all that the page saves is in the one area that outlasts a crash" {
  tab = open_tab("/")
  tab.type("Claim", "Okafor")
  tab.click(css(".contents button", showing: "Run-off"))
  tab.click("Delete")
  tab.click("Company rules")
  tab.click("Open both sides")
  expect tab.stored_keys(:local) == [] and tab.stored_keys(:session) == []

  var expected = Job { ..sample_job(), title: "Okafor", policy: Policy { opens_far_side: true } }
  expected.plan.patches.truncate(2)
  expect tab.stored(:unsent, "repair-scope") == json.encode(expected)
}

test "a claim and rules that an earlier version saved carry on" {
  job = Job { ..sample_job(), title: "Okafor", policy: Policy { wallboard_price: 5.00 } }
  tab = open_blank_tab()
  tab.store(:local, "repair-scope", json.encode(job))
  tab.visit("/")
  expect tab.value("Claim") == "Okafor" and total(tab) == "$5,720.00"
  tab.type("Claim", "Okafor, second visit")
  tab.press("enter")
  tab.reload()
  expect tab.value("Claim") == "Okafor, second visit" and total(tab) == "$5,720.00"
}
