import test_tabs { BrowserTab, css, open_tab, role }
import ../model/fixtures { wet_den }
import ../model/geometry { Span }
import ../model/policy { Policy, old_claim_rules }
import ../steps {
  click_at, drag, hold, lines_in, open_plan, open_touch_screen, phone, quantity, sample_total,
  saved_job, swipe, total, use_tool,
}

with test_tabs

test "the kitchen's north wall shows the cut, 6 feet from the left and 2 feet high" {
  tab = open_tab("/")
  expect tab.attribute(css("#wall .cut-board"), "d") == "M72 72H144V96H72Z"
  expect tab.texts(css("#wall .height")) == ["2'", "4'", "8'"]
  expect tab.count(css("#wall .cabinet")) == 8 and tab.count(css("#wall .cabinet.pulled")) == 6
}

test "dragging a patch up the wall raises the cut to the next standard height" {
  tab = open_tab("/")
  hold(tab, (108, 91), (108, 81), on: "#wall")
  expect tab.texts(css("#wall .measure")) == [`Wet to 1' 8"`]
  tab.pointer_up()
  expect quantity(tab, "wallboard") == "24 SF"

  // The handle on top takes it past the ceiling, where it stops.
  drag(tab, (108, 76), (108, -6), on: "#wall")
  expect tab.value("Water line") == `96"` and quantity(tab, "wallboard") == "48 SF"
}

test "the left of a south wall is its east end" {
  tab = open_tab("/")
  tab.type("Walls of", "Bedroom")
  tab.click(role(:tab, "South"))
  drag(tab, (0, 96), (24, 88), on: "#wall")
  expect lines_in(tab, 7) == [
    "Replace wallboard D Wet wall W1 Flood cut 6 SF × $4.00 $24.00",
    "Replace baseboard D Wet wall B1 Wet baseboard 3 LF × $5.00 $15.00",
    "Paint wall D Wet wall P1 Paint new work 6 SF × $1.10 $6.60",
    "Paint baseboard D Wet wall P1 Paint new work 3 LF × $1.50 $4.50",
    "Paint wall D Wet wall P2 Blend the paint 90 SF × $1.10 $99.00",
  ]
  expect tab.has_text(css(".inspector"), "Patch D")
  expect tab.attribute(css("#plan .cut-wall"), "d") == "M156 -2H228V2H156ZM108 298H144V302H108Z"
  expect tab.attribute(css("#wall .cut-board"), "d") == "M0 72H36V96H0Z"
}

test "a wall that's wetted on the plan comes into view" {
  tab = open_tab("/")
  use_tool(tab, "Wet wall")
  click_at(tab, 392, 240)
  expect tab.name_of(css("#wall")) == "Living room, east wall"
  expect quantity(tab, "wallboard") == "22 SF"
}

test "a stray click on a wall adds nothing, and nor does a canceled drag" {
  tab = open_tab("/")
  tab.click(css("#wall"))
  hold(tab, (10, 90), (40, 20), on: "#wall")
  tab.press("escape")
  tab.pointer_up()
  expect total(tab) == sample_total and tab.is_disabled("Undo")
}

test "a wall shows the cabinets that are near it, and only its own countertops" {
  tab = open_tab("/")

  // The two bases, the sink and the dishwasher run from 3 to 12 feet along the north wall.
  expect tab.attribute(css("#wall .lifted-top"), "d")
    == "M60 60H96V62H60ZM120 60H144V62H120ZM36 60H60V62H36ZM96 60H120V62H96Z"
  tab.click(role(:tab, "South"))
  expect tab.attribute(css("#wall .lifted-top"), "d") == ""

  // The washer is 6 inches from this wall, which is just within the room to work.
  tab.type("Walls of", "Laundry")
  tab.click(role(:tab, "West"))
  expect tab.texts(css("#wall .cabinet-name")) == ["Washer"]
}

test "a drag on the wall that a focused line has brought into view wets just what was dragged" {
  tab = open_tab("/")
  tab.type("Walls of", "Bedroom")
  tab.click(role(:tab, "East"))
  tab.focus(css(".cause button", showing: "Behind the dishwasher"))
  expect tab.name_of(css("#wall")) == "Kitchen, north wall"
  drag(tab, (48, 96), (66, 88), on: "#wall")
  expect tab.value("Length") == `1' 6"`
}

test "the wall that's shown stays under a drag, and is wetted there, whichever was chosen before" {
  set_time_limit(120s)
  (room, side) = each(("Kitchen", "South"), ("Hall", "North"), ("Bedroom", "West"))

  // One drag draws a patch, and the other moves patch B.
  (from, to, wetted) =
    each(((48, 96), (66, 88), Span(132, 150)), ((108, 91), (78, 91), Span(138, 186)))
  tab = open_tab("/")
  tab.type("Walls of", room)
  tab.click(role(:tab, side))
  tab.focus(css(".cause button", showing: "Behind the dishwasher"))
  hold(tab, from, to, on: "#wall")
  expect tab.name_of(css("#wall")) == "Kitchen, north wall"
  tab.pointer_up()
  patches = saved_job(tab)?.plan.patches else []
  expect patches.any(
    it => it.wet is :wall(wet) and (wet.room, wet.side, wet.span) == (1, :north, wetted)
  )
}

test "a painted wall shows on the plan and in the wall view, clear of its cut or under it" {
  tab = open_plan(wet_den(), Policy { ..old_claim_rules, painting: :new_work })
  expect tab.attribute(css("#plan .cut-wall"), "d") == "M12 -2H72V2H12Z"
  expect tab.attribute(css("#plan .painted-wall"), "d") == "M12 5H72V7H12Z"
  expect tab.attribute(css("#wall .painted-board"), "d") == "M12 72H72V96H12Z"
  expect tab.attribute(css("#wall .painted-board ~ .cut-board"), "d") == "M12 72H72V96H12Z"
  tab.click(role(:tab, "South"))
  expect tab.attribute(css("#wall .painted-board"), "d") == ""
  tab.click(role(:tab, "Company rules"))
  tab.type("What to paint", "Whole room")
  expect tab.attribute(css("#wall .painted-board"), "d") == "M0 0H144V96H0Z"
}

test "a line of paint brings its wall into view, lights up there and on the plan, and leads to its rule" {
  tab = open_plan(wet_den(), Policy { ..old_claim_rules, painting: :same_wall })
  tab.click(role(:tab, "South"))
  tab.hover(css("tbody tr", showing: "Paint baseboard"))
  expect tab.attribute(css("#wall .traced"), "d") == "M12 92H72V96H12Z"
  expect tab.attribute(css("#plan .traced"), "d") == "M12 2H72V4H12Z"

  // West of the cut, east of it, above it, east of the doorway, and from there up to the ceiling.
  tab.hover(css("tbody tr", showing: "P2"))
  expect tab.attribute(css("#wall .traced"), "d")
    == "M0 72H12V96H0ZM72 72H96V96H72ZM0 16H96V72H0ZM132 16H144V96H132ZM0 0H144V16H0Z"
  tab.click(css(".cause button", showing: "P2"))
  expect tab.texts(css("#rule-blending h3")) == ["P2 Blend the paint $72.60"]
}

fn patch_count(tab: BrowserTab) -> Int { tab.count(css(".patches button")) }

test "on a phone, a swipe up from the wall scrolls the page, and only wets it with Wet wall in hand" {
  tab = open_touch_screen(phone)
  scrolled = swipe(tab, (84, 5), (84, -60), on: "#wall")
  expect patch_count(tab) == 3 and total(tab) == sample_total and scrolled > 50.0
  tab.tap(css(".toolbox button", text: "Wet wall"))
  expect swipe(tab, (84, 5), (84, -60), on: "#wall") == 0.0 and patch_count(tab) == 4
}

test "a mouse drag wets the wall, but not if it stays in the blank space beside it" {
  tab = open_tab("/")
  tab.resize(1440, 900)
  drag(tab, (-40, 80), (-30, 20), on: "#wall")
  expect patch_count(tab) == 3 and tab.is_disabled("Undo")
  drag(tab, (12, 90), (30, 70), on: "#wall")
  expect patch_count(tab) == 4
}

test "with any tool but Wet wall, a swipe from clear of the water scrolls or does nothing" {
  set_time_limit(120s)
  tab = open_touch_screen(phone)
  tab.tap(css(".toolbox button", text: each("Select", "Wet floor", "Room", "Opening", "Cabinet")))

  // These begin on a cabinet, beside the wall and on bare wall, and go up, up and sideways.
  expect swipe(tab, (48, 80), (48, 40), on: "#wall") > 0.0
    and swipe(tab, (-12, 50), (0, 10), on: "#wall") > 0.0
  swipe(tab, (20, 5), (120, 5), on: "#wall")
  expect patch_count(tab) == 3 and tab.is_disabled("Undo")
}

test "a finger still raises a patch that it begins on, with no scrolling, and the hint says how to add one" {
  tab = open_touch_screen(phone)
  expect tab.has_text(css(".wall-chooser"), "With a finger, choose Wet wall first.")
  expect swipe(tab, (108, 91), (108, 61), on: "#wall") == 0.0
  expect tab.value("Water line") == `40"` and patch_count(tab) == 3
}
