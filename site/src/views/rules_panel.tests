import test_tabs { BrowserTab, css, open_tab, role }
import ../model/fixtures { bare_den, puddle, stain }
import ../model/geometry { Span, rect }
import ../model/plan { Finish, Plan }
import ../model/policy { Usd, example_rules }
import ../steps { drag, enter, open_plan, quantity, sample_total, saved_job, total, use_tool }

with test_tabs

fn open_rules() -> BrowserTab {
  tab = open_tab("/")
  tab.click(role(:tab, "Company rules"))
  tab
}

fn card(tab: BrowserTab, rule: Str) -> Text {
  tab.texts(css("#rule-{rule} > :is(h3, p)")).join(" / ")
}

test "a line leads to its rule, which says what it adds" {
  tab = open_tab("/")
  tab.click(css(".cause button", text: "F3 Continuous floor"))
  expect tab.is_focused(css("#rule-continuous")) and tab.count(css(".veil")) == 0
  expect card(tab, "continuous")
    == "F3 Continuous floor $700.00 / With hardwood or laminate, follow the same floor through openings, up to the next threshold."
}

test "F2 says what counts as one room" {
  expect card(open_rules(), "rest_of_room").ends_with(
    "With hardwood, laminate, vinyl plank or carpet, replace the rest of a wet room's floor. Rooms count as one where a No wall opening joins them, with no threshold and the same finish on both sides."
  )
}

test "the flooring rules change the flooring" {
  tab = open_rules()
  tab.click("Lay flooring under built-ins")
  expect quantity(tab, "flooring") == "368 SF" and quantity(tab, "cabinets") == "9 EA"
  tab.type("Reach of Hardwood", "Whole room")
  expect quantity(tab, "flooring") == "312 SF"
  tab.type("Reach of Hardwood", "Wet area only")
  enter(tab, "Margin on the floor", "0")

  // The patches are 25 and 21 square feet, and share 2.25.
  expect quantity(tab, "flooring") == "43.75 SF"
}

test "the wall rules change the wallboard" {
  tab = open_rules()
  enter(tab, "Standard heights", "4', 16, 16")
  expect tab.value("Standard heights") == `1' 4", 4'` and quantity(tab, "wallboard") == "24 SF"
  enter(tab, "Above the water", "6")
  expect quantity(tab, "wallboard") == "8 SF"
  enter(tab, "Past each end", "3")
  expect card(tab, "flood_cut")
    == `W1 Flood cut $24.00 / Cut wallboard at least 6" above the water and 3" past each end, up to 1' 4", 4' or the ceiling.`

  // The leak is a foot longer than the wet wall. The run-off touches 6 inches on each side of
  // another, which come to 9 with a margin.
  enter(tab, "Water climbs", "2")
  expect quantity(tab, "wallboard") == "9.33 SF"
}

test "standard heights with no comma between aren't read as one" {
  tab = open_rules()
  enter(tab, "Standard heights", "24 48")
  expect tab.value("Standard heights") == "2', 4'" and total(tab) == sample_total
  expect tab.has_text(css(".toast"), "commas between")
}

test "bare standard heights are inches, so 2 and 4 send a low cut to the ceiling" {
  house = Plan { ..bare_den(), patches: [stain(1, :north, Span(24, 60), 6)] }
  tab = open_plan(house, example_rules)
  expect total(tab) == "$178.10"
  tab.click(role(:tab, "Company rules"))
  enter(tab, "Standard heights", "2, 4")
  expect tab.value("Standard heights") == `2", 4"`
  expect quantity(tab, "wallboard") == "40 SF" and total(tab) == "$298.10"
}

test "the baseboard and cabinet rules change those" {
  tab = open_rules()
  tab.click("Baseboard with Hardwood")
  expect quantity(tab, "baseboard") == "3 LF"

  // That wall has 7 feet of baseboard in the dining room, and 3 between the kitchen's cabinets.
  tab.click("Corner to corner")
  expect quantity(tab, "baseboard") == "10 LF"
  tab.click("Countertops are in one piece")
  expect quantity(tab, "countertops") == "7 LF"
}

test "R1, R2 and paint change the sample's total as they're set" {
  tab = open_rules()
  tab.type("Cabinets to match", "Whole room")
  expect total(tab) == "$10,472.50"
  expect quantity(tab, "new_cabinets") == "19 LF" and quantity(tab, "countertops") == "13 LF"
  tab.type("Cabinets to match", "Off")
  expect total(tab) == "$6,812.50"
  tab.click("Replace cabinets that stand in water")
  tab.type("What to paint", "Off")
  expect total(tab) == "$5,708.00"
}

test "each price is for its own item, and they're kept" {
  tab = open_rules()
  for (field, price) in [
    ("Hardwood, per SF", "10"),
    ("Wallboard, per SF", "1.25"),
    ("Baseboard, per LF", "2"),
    ("Cabinet, each", "100"),
    ("Appliance, each", "7"),
    ("Countertop, per LF", "3"),
    ("New base, sink base or vanity, per LF", "200"),
    ("New pantry, per LF", "300"),
    ("Baseboard paint, per LF", "1"),
  ] {
    enter(tab, field, price)
  }

  tab.reload()

  // 3,520 + 15 + 166 + 1,400 + 600 + 21 + 27 + 83, and then 200 in place of the 1,400 and the 600.
  expect total(tab) == "$5,832.00"
  tab.click(role(:tab, "Company rules"))
  tab.click("Replace cabinets that stand in water")
  expect total(tab) == "$4,032.00"
  tab.click("Restore the example rules and prices")
  expect total(tab) == sample_total
}

test "restoring the example rules asks nothing, and can be undone until a reload" {
  var rules = example_rules
  rules.tile.price = 20.00
  house = Plan { ..bare_den(), patches: [puddle(1, rect(48, 48, 24, 24))] }
  tab = open_plan(house, rules)
  expect total(tab) == "$320.00"
  tab.click(role(:tab, "Company rules"))
  tab.click("Restore the example rules and prices")
  expect tab.count(css("dialog")) == 0 and total(tab) == "$224.00"
  tab.click("Undo")
  expect total(tab) == "$320.00"
  tab.click("Redo")
  tab.reload()
  expect total(tab) == "$224.00" and tab.is_disabled("Undo")
}

test "a setting that makes no sense changes nothing" {
  tab = open_rules()
  for (field, typed) in [
    ("Past each end", "-3"), ("Past each end", ""), ("Wallboard, per SF", "free"),
    ("Standard heights", "2', tall"),
  ] {
    enter(tab, field, typed)
    expect total(tab) == sample_total and tab.is_disabled("Undo")
  }

  expect tab.value("Standard heights") == "2', 4'"
}

test "opening both sides cuts a shared wall from the next room too" {
  tab = open_rules()
  tab.click(role(:tab, "East"))
  drag(tab, (108, 96), (120, 90), on: "#wall")

  // It starts at the opening, so it only has a margin at its other end.
  expect quantity(tab, "wallboard") == "16 SF"
  tab.click("Open both sides")
  expect quantity(tab, "wallboard") == "20 SF"
}

test "a washer six inches from a wet wall moves, unless less room will do" {
  tab = open_rules()
  use_tool(tab, "Wet wall")
  drag(tab, (2, 3), (2, 24))
  expect quantity(tab, "cabinets") == "8 EA"
  enter(tab, "Room to work", "5")
  expect quantity(tab, "cabinets") == "7 EA"
}

test "the plan draws the baseboard and countertop that the rules leave" {
  tab = open_rules()
  tab.click("Baseboard with Hardwood")
  tab.click("Countertops are in one piece")
  expect tab.attribute(css("#plan .new-baseboard"), "d") == "M248 30H250V48H248ZM254 30H256V48H254Z"
  expect tab.attribute(css("#plan .lifted-top"), "d")
    == "M144 23H180V25H144ZM204 23H228V25H204ZM120 23H144V25H120Z"
}

// No two fields are given the same number, so one that's tied to another's setting shows.
test "each number is saved as its own setting, and shown again in its own field" {
  typed = [
    ("Margin on the floor", "1"),
    ("Above the water", "2"),
    ("Past each end", "3"),
    ("Water climbs", "4"),
    ("Room to work", "5"),
    ("Hardwood, per SF", "1.01"),
    ("Laminate, per SF", "1.02"),
    ("Vinyl plank, per SF", "1.03"),
    ("Carpet, per SF", "1.04"),
    ("Tile, per SF", "1.05"),
    ("Wallboard, per SF", "1.06"),
    ("Baseboard, per LF", "1.07"),
    ("Cabinet, each", "1.08"),
    ("Appliance, each", "1.09"),
    ("Countertop, per LF", "1.11"),
    ("New base, sink base or vanity, per LF", "1.12"),
    ("New pantry, per LF", "1.13"),
    ("New wall cabinet, per LF", "1.14"),
    ("Wall paint, per SF", "1.15"),
    ("Baseboard paint, per LF", "1.16"),
  ]
  tab = open_rules()
  for (field, number) in typed { enter(tab, field, number) }

  var expected = Policy {
    ..example_rules,
    floor_margin: 1,
    cut_clearance: 2,
    wall_margin: 3,
    wick_height: 4,
    working_room: 5,
    wallboard_price: 1.06,
    baseboard_price: 1.07,
    cabinet_price: 1.08,
    appliance_price: 1.09,
    countertop_price: 1.11,
    new_base_price: 1.12,
    new_pantry_price: 1.13,
    new_upper_price: 1.14,
    wall_paint_price: 1.15,
    baseboard_paint_price: 1.16,
  }

  for i, finish in Finish.all { expected.terms(finish).price = Usd.units(101 + i) }
  expect saved_job(tab)?.policy == expected
  tab.reload()
  tab.click(role(:tab, "Company rules"))
  for (field, number) in typed { expect tab.value(field) == number }
}

test "each switch changes its own setting, and shows it" {
  (label, expected) = each(
    ("Open both sides", Policy { ..example_rules, opens_far_side: true }),
    ("Corner to corner", Policy { ..example_rules, replaces_whole_baseboard: true }),
    (
      "Replace cabinets that stand in water",
      Policy { ..example_rules, replaces_wet_cabinets: false },
    ),
    ("Lay flooring under built-ins", Policy { ..example_rules, floors_under_built_ins: true }),
    ("Countertops are in one piece", Policy { ..example_rules, lifts_whole_countertop: false }),
  )
  tab = open_rules()
  was_on = tab.is_checked(label)
  tab.click(label)
  expect saved_job(tab)?.policy == expected
  tab.reload()
  tab.click(role(:tab, "Company rules"))
  expect tab.is_checked(label) != was_on
}

test "each finish has its own reach, and its own choice of baseboard" {
  finish = Finish.all[each(0..5)]
  var expected = example_rules
  edit terms = expected.terms(finish)
  terms.reach = if terms.reach == :wet_area { :whole_room } else { :wet_area }
  terms.takes_baseboard = not terms.takes_baseboard
  tab = open_rules()
  tab.type("Reach of {finish.label}", "{terms.reach.label}")
  tab.click("Baseboard with {finish.label}")
  expect saved_job(tab)?.policy == expected
}
