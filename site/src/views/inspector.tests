import test_tabs { BrowserTab, css, open_tab }
import ../model/fixtures {
  bare_den, cabinet, carpeted, corner_kitchen, hall_past_den, puddle, stain, wet_bedroom,
}
import ../model/policy { Policy, example_rules, old_claim_rules }
import ../model/sample
import ../steps {
  choose_in_file_menu, choose_listed, click_at, drag, enter, hold, lines_in, notices, open_plan,
  quantity, sample_total, saved_job, total, use_tool,
}

with test_tabs

fn verdict(tab: BrowserTab) -> Text { tab.texts(css(".verdict")).join("") }

test "each patch's share is listed, and the shares make the total" {
  tab = open_tab("/")

  // The run-off has 15.25 and 16.5 square feet of hardwood, and 3 feet of baseboard.
  expect tab.texts(css(".patches button"))
    == ["A Dishwasher leak $7,712.62", "B Behind the dishwasher $48.00", "C Run-off $411.88"]
}

test "taking a threshold out lets the floor run on" {
  tab = open_tab("/")
  choose_listed(tab, "Hall")
  tab.click("Opening to Living room")
  expect verdict(tab) == "The threshold breaks the floor here."
  tab.click("Has a threshold")
  expect verdict(tab) == "The same floor runs unbroken between Hall and Living room."
  expect quantity(tab, "flooring") == "508 SF"
}

test "a different floor in the hall stops the spread" {
  tab = open_tab("/")
  choose_listed(tab, "Hall")
  tab.type("Floor", "Tile")
  expect lines_in(tab, 3) == []
  tab.click("Opening to Kitchen")
  expect verdict(tab) == "The floor breaks here, between hardwood and tile."
}

test "a room is measured to the inch, and a size that can't be is put back" {
  tab = open_tab("/")
  choose_listed(tab, "Dining room")
  enter(tab, "East–west", "12 7")
  expect tab.value("East–west") == `12' 7"` and quantity(tab, "flooring") == "359 SF"
  for (typed, reason) in [
    ("13", "Rooms can't overlap."),
    ("long", "Write a length"),
    ("1", "at least 2 feet"),
  ] {
    enter(tab, "North–south", typed)
    expect tab.has_text(css(".toast"), reason) and tab.value("North–south") == "12'"
  }
}

test "a higher water line takes the wall to the ceiling, and the wall cabinet with it" {
  tab = open_tab("/")
  choose_listed(tab, "Behind the dishwasher")
  enter(tab, "Water line", "37")
  expect quantity(tab, "wallboard") == "48 SF"
  expect lines_in(tab, 1).has(
    "Pull and reset wall cabinet B Behind the dishwasher C3 Blocks the wall 1 EA × $160.00 $160.00"
  )
}

test "a cabinet says why it comes out" {
  tab = open_tab("/")
  choose_listed(tab, "Kitchen")
  tab.click("Range")
  expect verdict(tab) == "It comes out for patch A, under C2: on new flooring."
  choose_listed(tab, "Bath")
  tab.click("Vanity")
  expect verdict(tab) == "It stays in place."
  tab.type("Back is to the", "West")
  enter(tab, "Width", "48")
  expect ["x", "y", "width", "height"].map(it => tab.attribute(css("#plan .outline"), it) else "")
    == ["0", "96", "21", "48"]
}

test "a cabinet that blocks another says so, as do its line, its rule and the report" {
  tab = open_plan(corner_kitchen(0), old_claim_rules)
  click_at(tab, 12, 36)
  expect verdict(tab) == "It comes out for patch A, under C5: blocks a cabinet."
  expect tab.count(css("#plan .cabinet.pulled")) == 2 and total(tab) == "$516.00"
  expect lines_in(tab, 1)[3]
    == "Pull and reset base cabinet A Stain C5 Blocks a cabinet 1 EA × $160.00 $160.00"
  tab.click(css(".cause button", showing: "C5"))
  expect tab.texts(css("#rule-blocks_cabinet h3")) == ["C5 Blocks a cabinet $160.00"]
  tab.click("Report")
  expect tab.texts(css(".rules-applied b")).last() == "C5 Blocks a cabinet."
}

test "a line leads to its patch, and a name that's half typed stays with its own" {
  tab = open_tab("/")
  tab.click(css("[data-room='3'] tr:first-child .cause button", showing: "Dishwasher leak"))
  expect tab.texts(css(".inspector h2")) == ["Patch A"] and tab.count(css(".work.marked")) == 18
  tab.type("Name", "Supply line")
  choose_listed(tab, "Run-off")
  expect tab.texts(css(".patches .name")) == ["Supply line", "Behind the dishwasher", "Run-off"]
  enter(tab, "Name", " ")
  expect tab.value("Name") == "Run-off"
}

test "deleting a patch passes its shared material on, and the others keep their letters" {
  tab = open_tab("/")
  choose_listed(tab, "Dishwasher leak")
  tab.click("Delete")
  expect tab.texts(css(".patches .letter")) == ["B", "C"]
  expect lines_in(tab, 3)[0]
    == "Replace hardwood C Run-off F3 Continuous floor 56 SF × $12.50 $700.00"
  tab.click("Undo")
  expect total(tab) == sample_total
}

test "a full cut goes as high as the room's own ceiling" {
  tab = open_tab("/")
  choose_listed(tab, "Kitchen")
  enter(tab, "Ceiling", "10")
  choose_listed(tab, "Behind the dishwasher")
  enter(tab, "Water line", "4'")
  expect quantity(tab, "wallboard") == "60 SF"
}

test "a patch with no lines says why" {
  tab = open_tab("/")
  use_tool(tab, "Wet floor")
  drag(tab, (180, 36), (210, 57))
  expect verdict(tab) == "All that it needs is already counted under another patch."
  use_tool(tab, "Wet floor")
  drag(tab, (399, 100), (408, 130))
  expect verdict(tab) == "It isn't on any floor or wall."
}

test "each measurement that's typed changes that one alone" {
  tab = open_tab("/")
  var expected = sample.house()
  choose_listed(tab, "Study")
  enter(tab, "North–south", "8 5")
  expected.rooms[7].box = rect(144, 192, 108, 101)

  choose_listed(tab, "Hall")
  tab.click("Opening to Kitchen")
  enter(tab, "Width", "31")
  expected.openings[1].run.span = Span(108, 139)

  choose_listed(tab, "Bath")
  tab.click("Vanity")
  enter(tab, "Depth", "19")
  tab.type("Kind", "Pantry")
  expected.cabinets[12].box = rect(0, 96, 36, 19)
  expected.cabinets[12].kind = :pantry

  choose_listed(tab, "Behind the dishwasher")
  enter(tab, "Length", "2 1")
  expected.patches[1].wet =
    :wall(WetWall { room: 1, side: :north, span: Span(168, 193), height: 10 })

  choose_listed(tab, "Run-off")
  enter(tab, "East–west", "5 1")
  enter(tab, "North–south", "2 3")
  expected.patches[2].wet = :floor(rect(204, 42, 61, 27))
  expect saved_job(tab)?.plan == expected
}

// Draws a room of 12 by 10 feet in a blank claim, wets all of its north wall, and selects it.
fn open_wet_room() -> BrowserTab {
  tab = open_plan(plan.Plan {}, old_claim_rules)
  use_tool(tab, "Room")
  drag(tab, (0, 0), (144, 120))
  use_tool(tab, "Wet wall")
  drag(tab, (0, 2), (144, 2))
  choose_listed(tab, "Room 1")
  tab
}

test "a room that's typed or dragged smaller says what it trimmed, and one Undo brings both back" {
  set_time_limit(120s)
  is_typed = each(true, false)
  tab = open_wet_room()
  drawn = saved_job(tab)
  if is_typed { enter(tab, "East–west", "2") } else { drag(tab, (144, 60), (24, 60)) }
  expect tab.count(css(".toast")) == 1
  expect tab.has_text(
    css(".toast"),
    "To fit Room 1, patch A went from 12' to 2'. Undo brings it back.",
  )
  tab.click("Undo")
  expect saved_job(tab) == drawn and tab.value("East–west") == "12'"
}

test "a room that grows gives no notice, and nor does a patch that's shortened by hand" {
  tab = open_wet_room()
  enter(tab, "East–west", "14")
  expect tab.value("East–west") == "14'"
  choose_listed(tab, "Wet wall")
  enter(tab, "Length", "2")
  expect tab.value("Length") == "2'" and tab.count(css(".toast")) == 0
}

test "a hall that's typed or dragged shorter trims its doorway, and doesn't move it into the den" {
  set_time_limit(120s)
  (typed, end, left, sum) = each(
    ("17", 204, `1' 6"`, "$1,113.25"),
    ("", 204, `1' 6"`, "$1,113.25"),
    ("16", 192, `6"`, "$1,056.75"),
  )
  tab = open_plan(hall_past_den(), example_rules)
  expect total(tab) == "$1,292.50"
  choose_listed(tab, "Hall")
  if typed == "" { drag(tab, (240, 24), (end, 24)) } else { enter(tab, "East–west", typed) }
  expect lines_in(tab, 2) == [] and total(tab) == sum
  expect saved_job(tab)?.plan.openings.first()?.run.span == Span(186, end)
  expect notices(tab)
    == ["To fit Hall, the opening in the south wall went from 3' to {left}. Undo brings it back."]
}

test "a size that would leave under 6 inches of a doorway is refused, typed or dragged" {
  set_time_limit(120s)
  reason = `That size would leave less than 6" of the opening in the south wall.`
  typed = each(`15' 11"`, "15", "")
  tab = open_plan(hall_past_den(), example_rules)
  choose_listed(tab, "Hall")
  if typed == "" {
    hold(tab, (240, 24), (180, 24))
    expect tab.texts(css(".hint")) == [reason] and notices(tab) == []
    tab.pointer_up()
  } else {
    enter(tab, "East–west", typed)
  }

  expect notices(tab) == [reason] and tab.value("East–west") == "20'"
  expect total(tab) == "$1,292.50" and tab.is_disabled("Undo")
}

test "a shorter wall trims its water, and doesn't move it behind a cabinet" {
  house = plan.Plan {
    ..bare_den(),
    cabinets: [cabinet(21, :base, 60)],
    patches: [stain(1, :north, Span(108, 144), 6)],
  }

  tab = open_plan(house, example_rules)
  expect total(tab) == "$157.00"
  choose_listed(tab, "Den")
  enter(tab, "East–west", "10")
  expect total(tab) == "$110.40" and quantity(tab, "cabinets") == "0 EA"
  expect saved_job(tab)?.plan.patches == [stain(1, :north, Span(108, 120), 6)]
  expect notices(tab) == ["To fit Den, patch A went from 3' to 1'. Undo brings it back."]
  tab.click("Undo")
  expect total(tab) == "$157.00"
}

// Two hardwood rooms of 12 by 10 feet, with a doorway between them. West is wet, and is selected.
fn open_west_and_east() -> BrowserTab {
  house = plan.Plan {
    rooms: [
      Room { id: 1, name: "West", box: rect(0, 0, 144, 120) },
      Room { id: 2, name: "East", box: rect(144, 0, 144, 120) },
    ],
    openings: [Opening { id: 11, run: Run { axis: :y, at: 144, span: Span(42, 78) } }],
    patches: [puddle(1, rect(24, 48, 24, 24))],
  }

  tab = open_plan(house, example_rules)
  choose_listed(tab, "West")
  tab
}

test "a room that's typed an inch short of the next says so, and closing the gap says nothing more" {
  tab = open_west_and_east()
  expect total(tab) == "$3,533.00"
  enter(tab, "East–west", `11' 11"`)
  expect total(tab) == "$1,774.53" and notices(tab) == ["West no longer opens into East."]
  choose_listed(tab, "East")
  tab.press("left")
  expect total(tab) == "$3,521.53" and notices(tab).size == 1
}

test "a room that's nudged or dragged from the next says so once, when it's let go" {
  set_time_limit(120s)
  grip = each(none, some(100), some(144))
  tab = open_west_and_east()
  if grip is some(x) {
    hold(tab, (x, 60), (x - 12, 60))
    tab.point_at(css("#plan"), F64(x - 24), 60.0)
    expect notices(tab) == []
    tab.pointer_up()
  } else {
    tab.press("left")
  }

  expect notices(tab) == ["West no longer opens into East."] and lines_in(tab, 2) == []
  tab.click("Undo")
  expect total(tab) == "$3,533.00" and tab.is_disabled("Undo")
}

test "a new size that takes a sink base out of its puddle says so" {
  box = rect(48, 96, 36, 24)
  house = plan.Plan {
    ..bare_den(),
    cabinets: [Cabinet { id: 21, room: 1, kind: :sink, box, back: :south }],
    patches: [puddle(1, box)],
  }

  tab = open_plan(house, example_rules)
  expect total(tab) == "$1,080.00"
  choose_listed(tab, "Den")
  enter(tab, "North–south", "12")
  expect total(tab) == "$238.00" and notices(tab) == ["Patch A no longer wets the sink base."]
  tab.click("Undo")
  expect total(tab) == "$1,080.00" and tab.is_disabled("Undo")
}

test "a new size that takes two vanities into a puddle says so" {
  vanity = Cabinet { id: 21, room: 1, kind: :vanity, box: rect(24, 99, 36, 21), back: :south }
  house = plan.Plan {
    ..bare_den(),
    cabinets: [vanity, Cabinet { ..vanity, id: 22, box: rect(60, 99, 36, 21) }],
    patches: [puddle(1, rect(48, 72, 24, 24))],
  }

  tab = open_plan(house, example_rules)
  expect total(tab) == "$182.00"
  choose_listed(tab, "Den")
  enter(tab, "North–south", "9")
  expect total(tab) == "$1,964.00" and notices(tab) == ["Patch A now wets 2 vanities."]
}

test "a room that's dragged off its water says so, but not if the water goes along" {
  (left, sum, said) = each((-3, "$0.00", "Patch A no longer wets Den."), (0, "$1,786.00", ""))
  house = plan.Plan {
    rooms: [Room { id: 1, name: "Den", box: rect(0, 0, 144, 120) }],
    patches: [puddle(1, Rect(Span(left, 36), Span(48, 72)))],
  }

  tab = open_plan(house, example_rules)
  expect total(tab) == "$1,786.00"
  choose_listed(tab, "Den")
  drag(tab, (90, 30), (138, 30))
  expect saved_job(tab)?.plan.rooms.first()?.box == rect(48, 0, 144, 120)
  expect total(tab) == sum and notices(tab).join("|") == said
}

fn open_kitchen(house: plan.Plan) -> BrowserTab {
  settings = Policy { ..old_claim_rules, replaces_wet_cabinets: true, matching: :same_run }
  open_plan(house, settings)
}

// How many cabinets a drawing shows as replaced, and how many as reset.
fn marked(tab: BrowserTab, drawing: Str) -> (Int, Int) {
  expect tab.count(css("{drawing} .new-sign")) == tab.count(css("{drawing} .replaced"))
  (tab.count(css("{drawing} .replaced")), tab.count(css("{drawing} .pulled:not(.replaced)")))
}

test "a Ruined corner base takes its run with it, and what boxes it in once that touches" {
  tab = open_kitchen(corner_kitchen(6))
  expect total(tab) == "$516.00" and marked(tab, "#plan") == (0, 2)
  click_at(tab, 18, 18)
  tab.type("Condition", "Ruined")
  expect verdict(tab) == "It's replaced for patch A, under R1: ruined cabinet."
  expect lines_in(tab, 1) == [
    "Replace wallboard A Stain W1 Flood cut 4 SF × $4.00 $16.00",
    "Replace base cabinet A Stain R1 Ruined cabinet 2 LF × $260.00 $520.00",
    "Replace base cabinet A Stain R2 Match the cabinets 2 LF × $260.00 $520.00",
    "Lift and reset countertop A Stain C4 One-piece top 6 LF × $30.00 $180.00",
    "Pull and reset base cabinet A Stain C5 Blocks a cabinet 1 EA × $160.00 $160.00",
  ]
  expect total(tab) == "$1,396.00" and quantity(tab, "cabinets") == "3 EA"
  expect marked(tab, "#plan") == (2, 1) and marked(tab, "#wall") == (2, 0)

  click_at(tab, 12, 42)
  for _ in 0..6 { tab.press("up") }
  expect verdict(tab) == "It's replaced for patch A, under R2: match the cabinets."
  expect total(tab) == "$1,756.00" and not lines_in(tab, 1).any(it => it.contains("C5"))
  expect tab.texts(css(".room-sums"))
    == ["Wallboard 4 SF Cabinets out 3 EA New cabinets 6 LF Countertop 6 LF"]
}

test "a Ruined cabinet that only blocks another says why it's reset, and an appliance has no Condition" {
  tab = open_kitchen(corner_kitchen(6))
  click_at(tab, 12, 42)
  tab.type("Condition", "Ruined")
  expect verdict(tab)
    == "It comes out for patch A, under C5: blocks a cabinet. It's marked Ruined, but R1 leaves it, since it isn't in water, on new flooring or in the way of work on a wall."
  tab.type("Kind", "Dishwasher")
  expect not tab.is_visible("Condition")
  expect verdict(tab) == "It comes out for patch A, under C5: blocks a cabinet."
}

test "a Condition is saved, stays with a cabinet that's dragged, and is one step for Undo" {
  tab = open_kitchen(corner_kitchen(6))
  click_at(tab, 18, 18)
  tab.type("Condition", "Ruined")
  tab.click("Undo")
  expect tab.value("Condition") == "by_the_rules" and total(tab) == "$516.00"
  tab.click("Redo")
  drag(tab, (18, 18), (102, 18))
  tab.reload()
  moved = saved_job(tab)?.plan.cabinets.first() else panic("the claim is saved")
  expect moved.box.x.from > 48 and moved.condition == :ruined
}

test "a cabinet that dries out is still matched, until nothing in its run is ruined" {
  tab = open_tab("/")
  click_at(tab, 225, 18)
  tab.type("Condition", "Dries out")
  expect verdict(tab)
    == "It's replaced for patch A, under R2: match the cabinets. It dries out, but has to match one that's ruined."
  expect total(tab) == sample_total
  click_at(tab, 150, 18)
  tab.type("Condition", "Dries out")
  expect verdict(tab) == "It comes out for patch A, under C1: wet underneath."
  expect total(tab) == "$5,832.50" and marked(tab, "#plan") == (0, 5)
}

test "a Ruined cabinet that nothing would pull stays, and says why" {
  tab = open_tab("/")
  click_at(tab, 240, 130)
  tab.type("Condition", "Ruined")
  expect verdict(tab)
    == "It stays in place. It's marked Ruined, but R1 leaves it, since it isn't in water, on new flooring or in the way of work on a wall."
  expect total(tab) == sample_total
}

// The Walk-in is selected, and isn't marked yet.
fn open_bedroom() -> BrowserTab {
  var house = wet_bedroom()
  house.rooms[1].is_closet = false
  tab = open_plan(house, example_rules)
  choose_listed(tab, "Walk-in")
  tab
}

test "a closet that's marked gets its line and its arrow, is saved, and is one step for Undo" {
  tab = open_bedroom()
  expect total(tab) == "$540.00" and not tab.is_checked("Closet")
  expect tab.count(css("#plan .arrow")) == 0
  tab.click("Closet")
  expect lines_in(tab, 2) == ["Replace carpet A Puddle F4 Closets 30 SF × $4.50 $135.00"]
  expect total(tab) == "$675.00" and tab.attribute(css("#plan .arrow"), "data-heading") == "east"
  tab.click("Undo")
  expect total(tab) == "$540.00" and not tab.is_checked("Closet")
  tab.click("Redo")
  tab.reload()
  expect total(tab) == "$675.00" and saved_job(tab)?.plan == wet_bedroom()
  choose_listed(tab, "Walk-in")
  tab.click("Closet")
  expect total(tab) == "$540.00"
}

test "a closet's line lights up its floor, leads to F4, and is in the CSV and the report" {
  tab = open_bedroom()
  tab.click("Closet")
  tab.hover(css("tbody tr", showing: "F4"))
  expect tab.attribute(css("#plan .traced"), "d") == "M144 0H204V72H144Z"
  tab.click(css(".cause button", showing: "F4"))
  expect tab.texts(css("#rule-continuous + #rule-closets h3")) == ["F4 Closets $135.00"]
  choose_in_file_menu(tab, "Export estimate as CSV")
  expect tab.downloads()[0].text().replace("\"", "").lines().last()
    == "Walk-in,Replace carpet,A Puddle,F4 Closets,30.00,SF,4.50,135.00"
  tab.click("Report")
  expect lines_in(tab, 2) == ["Replace carpet A Puddle F4 Closets 30 SF × $4.50 $135.00"]
  expect tab.texts(css(".rules-applied b")).last() == "F4 Closets."
}

test "a closet's panel follows the reach of its floor" {
  tab = open_bedroom()
  expect tab.count(css(".verdict")) == 0
  tab.click("Closet")
  expect verdict(tab) == "Its floor is replaced for patch A, under F4: closets."
  tab.click("Company rules")
  tab.type("Reach of Carpet", "Wet area only")
  expect verdict(tab) == "Its floor stays. Carpet is set to Wet area only."
  expect total(tab) == "$72.00" and tab.count(css("#plan .arrow")) == 0
  tab.type("Reach of Carpet", "To next threshold")
  expect verdict(tab) == "Its floor is replaced for patch A, under F3: continuous floor."
  expect total(tab) == "$675.00"
}

test "a closet stays until a foot of its doorway is in one part of the bedroom" {
  house = plan.Plan {
    rooms: [
      Room { ..carpeted(1, rect(0, 0, 144, 60)), name: "Bedroom" },
      Room { ..carpeted(2, rect(0, 60, 144, 60)), name: "Alcove" },
      Room { ..carpeted(3, rect(144, 24, 60, 72)), name: "Walk-in", is_closet: true },
    ],
    openings: [
      Opening { id: 11, run: Run { axis: :x, at: 60, span: Span(0, 144) }, kind: :open },
      Opening { id: 12, run: Run { axis: :y, at: 144, span: Span(50, 70) } },
    ],
    patches: [puddle(1, rect(48, 12, 24, 24))],
  }

  tab = open_plan(house, example_rules)
  choose_listed(tab, "Walk-in")
  expect total(tab) == "$540.00"
  expect verdict(tab)
    == "Its floor stays. Less than a foot of the doorway is between Bedroom and Walk-in."
  click_at(tab, 144, 54)
  tab.press("up")
  expect total(tab) == "$540.00"
  tab.press("up")
  expect total(tab) == "$675.00"
}
