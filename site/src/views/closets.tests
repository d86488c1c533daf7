// What marking a closet does on the page.
import test_tabs { BrowserTab, css }
import ../model/fixtures { carpeted, puddle, wet_bedroom }
import ../model/geometry { Run, Span, rect }
import ../model/plan { Opening, Plan, Room }
import ../model/policy { example_rules }
import ../steps {
  choose_in_file_menu, choose_listed, click_at, lines_in, open_plan, saved_job, total, verdict,
}

with test_tabs

// The Walk-in is selected, and isn't marked yet.
fn open_bedroom() -> BrowserTab {
  var house = wet_bedroom()
  house.rooms[1].is_closet = false
  tab = open_plan(house, example_rules)
  choose_listed(tab, "Walk-in")
  tab
}

test "a closet that's marked gets its line and its arrow, is saved, and is one step for Undo" {
  tab = open_bedroom()
  expect total(tab) == "$540.00" and not tab.is_checked("Closet")
  expect tab.count(css("#plan .arrow")) == 0
  tab.click("Closet")
  expect lines_in(tab, 2) == ["Replace carpet A Puddle F4 Closets 30 SF × $4.50 $135.00"]
  expect total(tab) == "$675.00" and tab.attribute(css("#plan .arrow"), "data-heading") == "east"
  tab.click("Undo")
  expect total(tab) == "$540.00" and not tab.is_checked("Closet")
  tab.click("Redo")
  tab.reload()
  expect total(tab) == "$675.00" and saved_job(tab)?.plan == wet_bedroom()
  choose_listed(tab, "Walk-in")
  tab.click("Closet")
  expect total(tab) == "$540.00"
}

test "a closet's line lights up its floor, leads to F4, and is in the CSV and the report" {
  tab = open_bedroom()
  tab.click("Closet")
  tab.hover(css("tbody tr", showing: "F4"))
  expect tab.attribute(css("#plan .traced"), "d") == "M144 0H204V72H144Z"
  tab.click(css(".cause button", showing: "F4"))
  expect tab.texts(css("#rule-continuous + #rule-closets h3")) == ["F4 Closets $135.00"]
  choose_in_file_menu(tab, "Export estimate as CSV")
  expect tab.downloads()[0].text().replace("\"", "").lines().last()
    == "Walk-in,Replace carpet,A Puddle,F4 Closets,30.00,SF,4.50,135.00"
  tab.click("Report")
  expect lines_in(tab, 2) == ["Replace carpet A Puddle F4 Closets 30 SF × $4.50 $135.00"]
  expect tab.texts(css(".rules-applied b")).last() == "F4 Closets."
}

test "a closet's panel follows the reach of its floor" {
  tab = open_bedroom()
  expect tab.count(css(".verdict")) == 0
  tab.click("Closet")
  expect verdict(tab) == "Its floor is replaced for patch A, under F4: closets."
  tab.click("Company rules")
  tab.type("Reach of Carpet", "Wet area only")
  expect verdict(tab) == "Its floor stays. Carpet is set to Wet area only."
  expect total(tab) == "$72.00" and tab.count(css("#plan .arrow")) == 0
  tab.type("Reach of Carpet", "To next threshold")
  expect verdict(tab) == "Its floor is replaced for patch A, under F3: continuous floor."
  expect total(tab) == "$675.00"
}

test "a closet stays until a foot of its doorway is in one part of the bedroom" {
  house = Plan {
    rooms: [
      Room { ..carpeted(1, rect(0, 0, 144, 60)), name: "Bedroom" },
      Room { ..carpeted(2, rect(0, 60, 144, 60)), name: "Alcove" },
      Room { ..carpeted(3, rect(144, 24, 60, 72)), name: "Walk-in", is_closet: true },
    ],
    openings: [
      Opening { id: 11, run: Run { axis: :x, at: 60, span: Span(0, 144) }, kind: :open },
      Opening { id: 12, run: Run { axis: :y, at: 144, span: Span(50, 70) } },
    ],
    patches: [puddle(1, rect(48, 12, 24, 24))],
  }

  tab = open_plan(house, example_rules)
  choose_listed(tab, "Walk-in")
  expect total(tab) == "$540.00"
  expect verdict(tab)
    == "Its floor stays. Less than a foot of the doorway is between Bedroom and Walk-in."
  click_at(tab, 144, 54)
  tab.press("up")
  expect total(tab) == "$540.00"
  tab.press("up")
  expect total(tab) == "$675.00"
}
