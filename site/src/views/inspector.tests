import test_tabs { css, open_tab }
import ../model/fixtures { corner_kitchen }
import ../model/policy { old_claim_rules }
import ../model/sample
import ../steps {
  choose_listed, click_at, drag, enter, lines_in, open_plan, quantity, sample_total, saved_job,
  total, use_tool, verdict,
}

with test_tabs

test "each patch's share is listed, and the shares make the total" {
  tab = open_tab("/")

  // The run-off has 15.25 and 16.5 square feet of hardwood, and 3 feet of baseboard.
  expect tab.texts(css(".patches button"))
    == ["A Dishwasher leak $7,712.62", "B Behind the dishwasher $48.00", "C Run-off $411.88"]
}

test "taking a threshold out lets the floor run on" {
  tab = open_tab("/")
  choose_listed(tab, "Hall")
  tab.click("Opening to Living room")
  expect verdict(tab) == "The threshold breaks the floor here."
  tab.click("Has a threshold")
  expect verdict(tab) == "The same floor runs unbroken between Hall and Living room."
  expect quantity(tab, "flooring") == "508 SF"
}

test "a different floor in the hall stops the spread" {
  tab = open_tab("/")
  choose_listed(tab, "Hall")
  tab.type("Floor", "Tile")
  expect lines_in(tab, 3) == []
  tab.click("Opening to Kitchen")
  expect verdict(tab) == "The floor breaks here, between hardwood and tile."
}

test "a room is measured to the inch, and a size that can't be is put back" {
  tab = open_tab("/")
  choose_listed(tab, "Dining room")
  enter(tab, "East–west", "12 7")
  expect tab.value("East–west") == `12' 7"` and quantity(tab, "flooring") == "359 SF"
  for (typed, reason) in [
    ("13", "Rooms can't overlap."),
    ("long", "Write a length"),
    ("1", "at least 2 feet"),
  ] {
    enter(tab, "North–south", typed)
    expect tab.has_text(css(".toast"), reason) and tab.value("North–south") == "12'"
  }
}

test "a higher water line takes the wall to the ceiling, and the wall cabinet with it" {
  tab = open_tab("/")
  choose_listed(tab, "Behind the dishwasher")
  enter(tab, "Water line", "37")
  expect quantity(tab, "wallboard") == "48 SF"
  expect lines_in(tab, 1).has(
    "Pull and reset wall cabinet B Behind the dishwasher C3 Blocks the wall 1 EA × $160.00 $160.00"
  )
}

test "a cabinet says why it comes out" {
  tab = open_tab("/")
  choose_listed(tab, "Kitchen")
  tab.click("Range")
  expect verdict(tab) == "It comes out for patch A, under C2: on new flooring."
  choose_listed(tab, "Bath")
  tab.click("Vanity")
  expect verdict(tab) == "It stays in place."
  tab.type("Back is to the", "West")
  enter(tab, "Width", "48")
  expect ["x", "y", "width", "height"].map(it => tab.attribute(css("#plan .outline"), it) else "")
    == ["0", "96", "21", "48"]
}

test "a cabinet that blocks another says so, as do its line, its rule and the report" {
  tab = open_plan(corner_kitchen(0), old_claim_rules)
  click_at(tab, 12, 36)
  expect verdict(tab) == "It comes out for patch A, under C5: blocks a cabinet."
  expect tab.count(css("#plan .cabinet.pulled")) == 2 and total(tab) == "$516.00"
  expect lines_in(tab, 1)[3]
    == "Pull and reset base cabinet A Stain C5 Blocks a cabinet 1 EA × $160.00 $160.00"
  tab.click(css(".cause button", showing: "C5"))
  expect tab.texts(css("#rule-blocks_cabinet h3")) == ["C5 Blocks a cabinet $160.00"]
  tab.click("Report")
  expect tab.texts(css(".rules-applied b")).last() == "C5 Blocks a cabinet."
}

test "a line leads to its patch, and a name that's half typed stays with its own" {
  tab = open_tab("/")
  tab.click(css("[data-room='3'] tr:first-child .cause button", showing: "Dishwasher leak"))
  expect tab.texts(css(".inspector h2")) == ["Patch A"] and tab.count(css(".work.marked")) == 18
  tab.type("Name", "Supply line")
  choose_listed(tab, "Run-off")
  expect tab.texts(css(".patches .name")) == ["Supply line", "Behind the dishwasher", "Run-off"]
  enter(tab, "Name", " ")
  expect tab.value("Name") == "Run-off"
}

test "deleting a patch passes its shared material on, and the others keep their letters" {
  tab = open_tab("/")
  choose_listed(tab, "Dishwasher leak")
  tab.click("Delete")
  expect tab.texts(css(".patches .letter")) == ["B", "C"]
  expect lines_in(tab, 3)[0]
    == "Replace hardwood C Run-off F3 Continuous floor 56 SF × $12.50 $700.00"
  tab.click("Undo")
  expect total(tab) == sample_total
}

test "a full cut goes as high as the room's own ceiling" {
  tab = open_tab("/")
  choose_listed(tab, "Kitchen")
  enter(tab, "Ceiling", "10")
  choose_listed(tab, "Behind the dishwasher")
  enter(tab, "Water line", "4'")
  expect quantity(tab, "wallboard") == "60 SF"
}

test "a patch with no lines says why" {
  tab = open_tab("/")
  use_tool(tab, "Wet floor")
  drag(tab, (180, 36), (210, 57))
  expect verdict(tab) == "All that it needs is already counted under another patch."
  use_tool(tab, "Wet floor")
  drag(tab, (399, 100), (408, 130))
  expect verdict(tab) == "It isn't on any floor or wall."
}

test "each measurement that's typed changes that one alone" {
  tab = open_tab("/")
  var expected = sample.house()
  choose_listed(tab, "Study")
  enter(tab, "North–south", "8 5")
  expected.rooms[7].box = rect(144, 192, 108, 101)

  choose_listed(tab, "Hall")
  tab.click("Opening to Kitchen")
  enter(tab, "Width", "31")
  expected.openings[1].run.span = Span(108, 139)

  choose_listed(tab, "Bath")
  tab.click("Vanity")
  enter(tab, "Depth", "19")
  tab.type("Kind", "Pantry")
  expected.cabinets[12].box = rect(0, 96, 36, 19)
  expected.cabinets[12].kind = :pantry

  choose_listed(tab, "Behind the dishwasher")
  enter(tab, "Length", "2 1")
  expected.patches[1].wet =
    :wall(WetWall { room: 1, side: :north, span: Span(168, 193), height: 10 })

  choose_listed(tab, "Run-off")
  enter(tab, "East–west", "5 1")
  enter(tab, "North–south", "2 3")
  expected.patches[2].wet = :floor(rect(204, 42, 61, 27))
  expect saved_job(tab)?.plan == expected
}
