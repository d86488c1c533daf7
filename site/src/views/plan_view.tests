import test_tabs { BrowserTab, css, open_tab }
import ../model/fixtures { bare_den, cabinet, kitchen_far_from_bath, l_shape, puddle }
import ../model/geometry { Run, Span, rect }
import ../model/plan { Plan }
import ../model/policy { example_rules, old_claim_rules }
import ../steps {
  choose_listed, click_at, drag, enter, hold, lines_in, notices, open_plan, quantity, sample_total,
  saved_job, total, use_tool,
}

with test_tabs

test "a patch in the bedroom takes its carpet, and is still there after a reload" {
  tab = open_tab("/")
  use_tool(tab, "Wet floor")
  drag(tab, (54, 234), (90, 258))
  expect total(tab) == "$8,658.50"
  tab.reload()
  expect lines_in(tab, 7) == [
    "Replace carpet D Wet floor F1 Wet flooring 20 SF × $4.50 $90.00",
    "Replace carpet D Wet floor F2 Finish the room 88 SF × $4.50 $396.00",
  ]
}

test "a patch over another adds nothing, and Undo takes it away" {
  tab = open_tab("/")
  use_tool(tab, "Wet floor")
  drag(tab, (180, 36), (210, 57))
  expect tab.count(css("#plan .water")) == 3 and total(tab) == sample_total
  tab.click("Undo")
  expect tab.count(css("#plan .water")) == 2 and tab.is_disabled("Undo")
  tab.press("ctrl+shift+z")
  expect tab.count(css("#plan .water")) == 3
}

test "the estimate follows a drag, and Escape leaves things as they were" {
  tab = open_tab("/")
  tab.press("f")
  hold(tab, (300, 220), (340, 260))
  expect quantity(tab, "flooring") == "508 SF"
  view = tab.attribute(css("#plan"), "viewBox")
  tab.press("escape")
  tab.point_at(css("#plan"), 360.0, 280.0)
  tab.pointer_up()
  expect total(tab) == sample_total and tab.is_disabled("Undo")
  expect tab.attribute(css("#plan"), "viewBox") == view
}

test "a doorway lets the floor through to the living room" {
  tab = open_tab("/")
  use_tool(tab, "Opening")
  drag(tab, (264, 142), (288, 142))
  expect quantity(tab, "flooring") == "508 SF"
  expect lines_in(tab, 4)[0]
    == "Replace hardwood A Dishwasher leak F3 Continuous floor 156 SF × $12.50 $1,950.00"
}

test "a drag north from a corner wets the west wall, as its preview shows" {
  // The vanity hides 21 by 34 inches of the bath's wall.
  (corner, room, name, other, blended, sum) = each(
    (300, 7, "Bedroom", 6, "60 SF × $1.10 $66.00", "$8,338.70"),
    (192, 6, "Bath", 7, "47.04 SF × $1.10 $51.74", "$8,324.44"),
  )
  tab = open_tab("/")
  use_tool(tab, "Wet wall")
  hold(tab, (0, corner), (0, corner - 60))
  expect ["x", "y", "width", "height"].map(it => tab.attribute(css("#plan .outline"), it) else "")
    == ["0", "{corner - 60}", "5", "60"]
  tab.pointer_up()
  expect tab.name_of(css("#wall")) == "{name}, west wall"
  expect lines_in(tab, room) == [
    "Replace wallboard D Wet wall W1 Flood cut 12 SF × $4.00 $48.00",
    "Replace baseboard D Wet wall B1 Wet baseboard 6 LF × $5.00 $30.00",
    "Paint wall D Wet wall P1 Paint new work 12 SF × $1.10 $13.20",
    "Paint baseboard D Wet wall P1 Paint new work 6 LF × $1.50 $9.00",
    "Paint wall D Wet wall P2 Blend the paint {blended}",
  ]
  expect lines_in(tab, other) == [] and total(tab) == sum
}

test "a room over another is refused, with the reason" {
  tab = open_tab("/")
  use_tool(tab, "Room")
  hold(tab, (30, 230), (100, 280))
  expect tab.texts(css(".hint")) == ["Rooms can't overlap."]
  tab.pointer_up()
  expect tab.has_text(css(".toast"), "Rooms can't overlap.")
  expect tab.count(css("#plan .floor")) == 8 and tab.is_disabled("Undo")
}

test "cabinets are placed one after another, and dry ones keep their flooring" {
  tab = open_tab("/")
  use_tool(tab, "Cabinet")
  tab.click("Pantry")
  click_at(tab, 384, 12)
  click_at(tab, 358, 10)
  click_at(tab, 358, 10)
  expect tab.has_text(css(".toast"), "Cabinets can't overlap.")
  expect quantity(tab, "flooring") == "344 SF" and quantity(tab, "baseboard") == "77 LF"
}

test "a wall cabinet can't hang over a refrigerator" {
  tab = open_plan(Plan { ..bare_den(), cabinets: [cabinet(21, :fridge, 48)] }, example_rules)
  use_tool(tab, "Cabinet")
  tab.click("Wall cabinet")
  click_at(tab, 66, 6)
  expect notices(tab) == ["Cabinets can't overlap."] and tab.is_disabled("Undo")
}

test "a second finger, or an interrupted touch, draws nothing" {
  tab = open_tab("/")
  use_tool(tab, "Wet floor")
  tab.finger_down(css("#plan"), 300.0, 220.0)
  tab.finger_move(css("#plan"), 340.0, 260.0)
  expect quantity(tab, "flooring") == "508 SF"
  tab.cancel_touch()
  expect total(tab) == sample_total

  view = tab.attribute(css("#plan"), "viewBox")
  tab.finger_down(css("#plan"), 300.0, 220.0)
  tab.finger_down(css("#plan"), 200.0, 220.0, finger: 2)
  tab.finger_move(css("#plan"), 150.0, 220.0, finger: 2)
  tab.finger_up(finger: 2)
  tab.finger_up()
  expect total(tab) == sample_total and tab.attribute(css("#plan"), "viewBox") != view
}

test "another tab's change shows here, and can't be undone from here" {
  (tab, other) = (open_tab("/"), open_tab("/"))
  use_tool(tab, "Wet floor")
  click_at(tab, 60, 250)
  use_tool(other, "Wet floor")
  click_at(other, 320, 250)
  expect quantity(tab, "flooring") == "616 SF" and tab.is_disabled("Undo")
}

test "a patch that's dragged into another room takes its damage with it" {
  tab = open_tab("/")
  drag(tab, (240, 63), (72, 243))
  expect lines_in(tab, 7)[0] == "Replace carpet C Run-off F1 Wet flooring 44 SF × $4.50 $198.00"
  expect lines_in(tab, 2)[0]
    == "Replace hardwood A Dishwasher leak F2 Finish the room 144 SF × $12.50 $1,800.00"
}

test "a handle resizes a patch, which then reaches the pantry" {
  tab = open_tab("/")
  click_at(tab, 175, 45)
  drag(tab, (222, 30), (240, 30))
  expect tab.texts(css("#plan .measure")) == [`6' 6" × 5'`]
  expect quantity(tab, "cabinets") == "7 EA" and quantity(tab, "flooring") == "356 SF"
  expect lines_in(tab, 1)
    .has("Replace pantry A Dishwasher leak R1 Ruined cabinet 2 LF × $420.00 $840.00")
}

test "a drag on a room pans, until the room is selected" {
  tab = open_tab("/")
  drag(tab, (350, 100), (374, 100))
  expect tab.is_disabled("Undo")
  tab.press("0")
  click_at(tab, 350, 100)
  drag(tab, (350, 100), (374, 100))

  // The dining room has come away from the kitchen, and the run-off no longer reaches it.
  expect lines_in(tab, 2) == [] and quantity(tab, "flooring") == "208 SF"
}

test "the arrows nudge, and Delete removes, but not in the middle of a drag" {
  tab = open_tab("/")
  click_at(tab, 126, 145)
  tab.press("shift+right")
  tab.press("left")
  expect tab.attribute(css("#plan .outline"), "x") == "119"
  hold(tab, (137, 144), (150, 144))
  tab.press("delete")
  tab.pointer_up()
  expect lines_in(tab, 3) != []
  tab.press("delete")
  expect lines_in(tab, 3) == []
}

test "a patch can be drawn with the keyboard alone" {
  tab = open_tab("/")
  tab.press("f")
  tab.press_in(css("#plan"), "enter")
  expect tab.count(css("#plan .water")) == 3 and tab.texts(css("#plan .measure")) == ["3' × 3'"]
}

test "the keyboard alone can wet a wall that's far from the middle of the plan" {
  tab = open_tab("/")
  tab.press("w")
  tab.focus(css("#plan"))
  for _ in 0..16 { tab.press("shift+left") }
  for _ in 0..8 { tab.press("shift+down") }
  expect tab.attribute(css("#plan .sight"), "transform")?.starts_with("translate(6 246)") == true
  tab.press("enter")
  expect tab.name_of(css("#wall")) == "Bedroom, west wall"
}

fn press_arrows(tab: BrowserTab, inches: Int, back: Str, on: Str) {
  key = if inches < 0 { back } else { on }
  for _ in 0..inches.abs() / 12 { tab.press("shift+{key}") }
  for _ in 0..inches.abs() % 12 { tab.press(key) }
}

test "whatever a click draws, the keyboard can draw too" {
  set_time_limit(120s)
  (key, x, y) = each(("r", 228, 12), ("o", 262, 99), ("w", 2, 33), ("c", 45, 135), ("f", 204, 108))
  tab = open_plan(l_shape(), old_claim_rules)
  tab.press(key)
  click_at(tab, x, y)
  clicked = saved_job(tab)?.plan
  expect clicked != l_shape()
  tab.press("ctrl+z")

  // The middle of the view is at (132, 72).
  tab.press(key)
  tab.focus(css("#plan"))
  press_arrows(tab, x - 132, "left", "right")
  press_arrows(tab, y - 72, "up", "down")
  tab.press("enter")
  expect saved_job(tab)?.plan == clicked
}

test "the arrows also move what's chosen from the list" {
  tab = open_tab("/")
  choose_listed(tab, "Run-off")
  tab.press("down")
  expect tab.attribute(css("#plan .outline"), "y") == "43"
}

test "a finger on each drawing, or turning the tablet round, ends a drag with nothing changed" {
  tab = open_tab("/")
  use_tool(tab, "Wet floor")
  tab.finger_down(css("#plan"), 300.0, 220.0)
  tab.finger_down(css("#wall"), 20.0, 50.0, finger: 2)
  tab.finger_move(css("#plan"), 340.0, 260.0)
  tab.finger_up()
  tab.finger_up(finger: 2)
  expect total(tab) == sample_total and tab.is_disabled("Undo")

  hold(tab, (300, 220), (340, 260))
  expect quantity(tab, "flooring") == "508 SF"
  tab.resize(800, 1280)
  expect total(tab) == sample_total
  tab.pointer_up()
  expect tab.is_disabled("Undo")
}

test "a click or a thin drag beside the study's wall doesn't wet the living room behind it" {
  (from, to) = each(((248, 220), (250, 280)), ((244, 250), (244, 250)))
  tab = open_tab("/")
  use_tool(tab, "Wet floor")
  drag(tab, from, to)
  expect lines_in(tab, 4) == [] and total(tab) == "$8,876.25"
}

test "a doorway that's slid to the end of its wall stays in it, and one that's pulled away leaves" {
  (id, from, to, run, sum) = each(
    (18, (219, 192), (144, 194), Run { axis: :x, at: 192, span: Span(144, 174) }, "$8,172.50"),
    (12, (126, 144), (250, 147), Run { axis: :x, at: 144, span: Span(216, 252) }, "$8,185.50"),
    (18, (219, 192), (146, 240), Run { axis: :y, at: 144, span: Span(225, 255) }, "$8,188.75"),
  )
  tab = open_tab("/")
  drag(tab, from, to)
  expect (saved_job(tab)?.plan.openings else []).first_where(it => it.id == id)?.run == run
  expect total(tab) == sum
}

test "a wet floor stops short of the bases or goes under them as it was dragged, whatever a far bath's size" {
  set_time_limit(120s)
  (window, bath_end, to, sum) = each(
    ((1280, 720), 102, 94, "$420.00"),
    ((390, 800), 102, 90, "$420.00"),
    ((1280, 720), 96, 102, "$2,824.00"),
  )
  tab = open_plan(kitchen_far_from_bath(bath_end), example_rules)
  tab.resize(window.0, window.1)
  use_tool(tab, "Wet floor")
  drag(tab, (24, 48), (72, to))
  expect total(tab) == sum
}

test "a wet floor that's dragged along the bases' fronts stays out from under them" {
  house = Plan { ..kitchen_far_from_bath(102), patches: [puddle(1, rect(24, 48, 48, 48))] }
  tab = open_plan(house, example_rules)
  tab.resize(1440, 900)
  drag(tab, (48, 72), (60, 72))
  expect saved_job(tab)?.plan.patches == [puddle(1, rect(36, 48, 48, 48))]
  expect total(tab) == "$420.00"
}

test "a wet floor that's drawn up to the bases' fronts isn't rounded under them" {
  var house = kitchen_far_from_bath(102)
  house.rooms.truncate(1)
  tab = open_plan(house, example_rules)
  tab.resize(1440, 900)
  choose_listed(tab, "Kitchen")
  enter(tab, "North–south", `10' 2"`)
  use_tool(tab, "Wet floor")
  drag(tab, (24, 60), (48, 98))
  expect total(tab) == "$233.38"
}
