// The notices that a room's move or new size gives on the page, and the sizes that are refused.
import test_tabs { BrowserTab, css }
import ../model/fixtures { bare_den, cabinet, hall_past_den, puddle, stain }
import ../model/geometry { Rect, Run, Span, rect }
import ../model/plan { Cabinet, Opening, Plan, Room }
import ../model/policy { example_rules, old_claim_rules }
import ../steps {
  choose_listed, drag, enter, hold, lines_in, notices, open_plan, quantity, saved_job, total,
  use_tool,
}

with test_tabs

// Draws a room of 12 by 10 feet in a blank claim, wets all of its north wall, and selects it.
fn open_wet_room() -> BrowserTab {
  tab = open_plan(Plan {}, old_claim_rules)
  use_tool(tab, "Room")
  drag(tab, (0, 0), (144, 120))
  use_tool(tab, "Wet wall")
  drag(tab, (0, 2), (144, 2))
  choose_listed(tab, "Room 1")
  tab
}

test "a room that's typed or dragged smaller says what it trimmed, and one Undo brings both back" {
  set_time_limit(120s)
  is_typed = each(true, false)
  tab = open_wet_room()
  drawn = saved_job(tab)
  if is_typed { enter(tab, "East–west", "2") } else { drag(tab, (144, 60), (24, 60)) }
  expect tab.count(css(".toast")) == 1
  expect tab.has_text(
    css(".toast"),
    "To fit Room 1, patch A went from 12' to 2'. Undo brings it back.",
  )
  tab.click("Undo")
  expect saved_job(tab) == drawn and tab.value("East–west") == "12'"
}

test "a room that grows gives no notice, and nor does a patch that's shortened by hand" {
  tab = open_wet_room()
  enter(tab, "East–west", "14")
  expect tab.value("East–west") == "14'"
  choose_listed(tab, "Wet wall")
  enter(tab, "Length", "2")
  expect tab.value("Length") == "2'" and tab.count(css(".toast")) == 0
}

test "a hall that's typed or dragged shorter trims its doorway, and doesn't move it into the den" {
  set_time_limit(120s)
  (typed, end, left, sum) = each(
    ("17", 204, `1' 6"`, "$1,113.25"),
    ("", 204, `1' 6"`, "$1,113.25"),
    ("16", 192, `6"`, "$1,056.75"),
  )
  tab = open_plan(hall_past_den(), example_rules)
  expect total(tab) == "$1,292.50"
  choose_listed(tab, "Hall")
  if typed == "" { drag(tab, (240, 24), (end, 24)) } else { enter(tab, "East–west", typed) }
  expect lines_in(tab, 2) == [] and total(tab) == sum
  expect saved_job(tab)?.plan.openings.first()?.run.span == Span(186, end)
  expect notices(tab)
    == ["To fit Hall, the opening in the south wall went from 3' to {left}. Undo brings it back."]
}

test "a size that would leave under 6 inches of a doorway is refused, typed or dragged" {
  set_time_limit(120s)
  reason = `That size would leave less than 6" of the opening in the south wall.`
  typed = each(`15' 11"`, "15", "")
  tab = open_plan(hall_past_den(), example_rules)
  choose_listed(tab, "Hall")
  if typed == "" {
    hold(tab, (240, 24), (180, 24))
    expect tab.texts(css(".hint")) == [reason] and notices(tab) == []
    tab.pointer_up()
  } else {
    enter(tab, "East–west", typed)
  }

  expect notices(tab) == [reason] and tab.value("East–west") == "20'"
  expect total(tab) == "$1,292.50" and tab.is_disabled("Undo")
}

test "a shorter wall trims its water, and doesn't move it behind a cabinet" {
  house = Plan {
    ..bare_den(),
    cabinets: [cabinet(21, :base, 60)],
    patches: [stain(1, :north, Span(108, 144), 6)],
  }

  tab = open_plan(house, example_rules)
  expect total(tab) == "$157.00"
  choose_listed(tab, "Den")
  enter(tab, "East–west", "10")
  expect total(tab) == "$110.40" and quantity(tab, "cabinets") == "0 EA"
  expect saved_job(tab)?.plan.patches == [stain(1, :north, Span(108, 120), 6)]
  expect notices(tab) == ["To fit Den, patch A went from 3' to 1'. Undo brings it back."]
  tab.click("Undo")
  expect total(tab) == "$157.00"
}

// Two hardwood rooms of 12 by 10 feet, with a doorway between them. West is wet, and is selected.
fn open_west_and_east() -> BrowserTab {
  house = Plan {
    rooms: [
      Room { id: 1, name: "West", box: rect(0, 0, 144, 120) },
      Room { id: 2, name: "East", box: rect(144, 0, 144, 120) },
    ],
    openings: [Opening { id: 11, run: Run { axis: :y, at: 144, span: Span(42, 78) } }],
    patches: [puddle(1, rect(24, 48, 24, 24))],
  }

  tab = open_plan(house, example_rules)
  choose_listed(tab, "West")
  tab
}

test "a room that's typed an inch short of the next says so, and closing the gap says nothing more" {
  tab = open_west_and_east()
  expect total(tab) == "$3,533.00"
  enter(tab, "East–west", `11' 11"`)
  expect total(tab) == "$1,774.53" and notices(tab) == ["West no longer opens into East."]
  choose_listed(tab, "East")
  tab.press("left")
  expect total(tab) == "$3,521.53" and notices(tab).size == 1
}

test "a room that's nudged or dragged from the next says so once, when it's let go" {
  set_time_limit(120s)
  grip = each(none, some(100), some(144))
  tab = open_west_and_east()
  if grip is some(x) {
    hold(tab, (x, 60), (x - 12, 60))
    tab.point_at(css("#plan"), F64(x - 24), 60.0)
    expect notices(tab) == []
    tab.pointer_up()
  } else {
    tab.press("left")
  }

  expect notices(tab) == ["West no longer opens into East."] and lines_in(tab, 2) == []
  tab.click("Undo")
  expect total(tab) == "$3,533.00" and tab.is_disabled("Undo")
}

test "a new size that takes a sink base out of its puddle says so" {
  box = rect(48, 96, 36, 24)
  house = Plan {
    ..bare_den(),
    cabinets: [Cabinet { id: 21, room: 1, kind: :sink, box, back: :south }],
    patches: [puddle(1, box)],
  }

  tab = open_plan(house, example_rules)
  expect total(tab) == "$1,080.00"
  choose_listed(tab, "Den")
  enter(tab, "North–south", "12")
  expect total(tab) == "$238.00" and notices(tab) == ["Patch A no longer wets the sink base."]
  tab.click("Undo")
  expect total(tab) == "$1,080.00" and tab.is_disabled("Undo")
}

test "a new size that takes two vanities into a puddle says so" {
  vanity = Cabinet { id: 21, room: 1, kind: :vanity, box: rect(24, 99, 36, 21), back: :south }
  house = Plan {
    ..bare_den(),
    cabinets: [vanity, Cabinet { ..vanity, id: 22, box: rect(60, 99, 36, 21) }],
    patches: [puddle(1, rect(48, 72, 24, 24))],
  }

  tab = open_plan(house, example_rules)
  expect total(tab) == "$182.00"
  choose_listed(tab, "Den")
  enter(tab, "North–south", "9")
  expect total(tab) == "$1,964.00" and notices(tab) == ["Patch A now wets 2 vanities."]
}

test "a room that's dragged off its water says so, but not if the water goes along" {
  (left, sum, said) = each((-3, "$0.00", "Patch A no longer wets Den."), (0, "$1,786.00", ""))
  house = Plan {
    rooms: [Room { id: 1, name: "Den", box: rect(0, 0, 144, 120) }],
    patches: [puddle(1, Rect(Span(left, 36), Span(48, 72)))],
  }

  tab = open_plan(house, example_rules)
  expect total(tab) == "$1,786.00"
  choose_listed(tab, "Den")
  drag(tab, (90, 30), (138, 30))
  expect saved_job(tab)?.plan.rooms.first()?.box == rect(48, 0, 144, 120)
  expect total(tab) == sum and notices(tab).join("|") == said
}
