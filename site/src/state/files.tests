import test_tabs { BrowserTab, css, open_tab }
import ../model/faults
import ../model/fixtures
import ../model/plan { Room }
import ../model/policy { Policy, example_rules, old_claim_rules }
import ../steps {
  choose_in_file_menu, choose_listed, click_at, drag, lines_in, open_job, open_plan, quantity,
  sample_total, saved_job, total, use_tool,
}
import ../model/geometry

with test_tabs

fn open_text(tab: BrowserTab, text: Str) {
  tab.add_file("claim.json", "application/json", text.bytes)
  tab.type(css("input[type=file]"), "claim.json")
}

test "a claim is drawn from nothing" {
  tab = open_tab("/")
  choose_in_file_menu(tab, "New blank claim")
  expect total(tab) == "$0.00" and tab.is_visible("A room's walls show here once you've drawn it.")
  drag(tab, (60, 60), (180, 156))
  use_tool(tab, "Room")
  drag(tab, (182, 62), (240, 154))
  use_tool(tab, "Wet floor")
  click_at(tab, 120, 108)
  expect quantity(tab, "flooring") == "80 SF"
  use_tool(tab, "Opening")
  drag(tab, (178, 90), (178, 126))
  expect lines_in(tab, 2) == [
    "Replace hardwood A Wet floor F3 Continuous floor 40 SF × $12.50 $500.00",
    "Replace baseboard A Wet floor B3 Along new flooring 23 LF × $5.00 $115.00",
    "Paint baseboard A Wet floor P1 Paint new work 23 LF × $1.50 $34.50",
  ]
}

test "an L-shaped room that's drawn as Help says gets all of its carpet" {
  tab = open_tab("/")
  choose_in_file_menu(tab, "New blank claim")
  for (from, to) in [((60, 60), (228, 204)), ((228, 132), (324, 204))] {
    use_tool(tab, "Room")
    drag(tab, from, to)
    tab.type("Floor", "Carpet")
  }

  use_tool(tab, "Opening")
  drag(tab, (228, 132), (228, 204))
  expect tab.texts(css("#plan .measure")) == ["6'"]
  tab.type("Kind", "No wall")
  use_tool(tab, "Wet floor")
  drag(tab, (84, 84), (120, 120))
  expect tab.texts(css(".room-lines h3")) == ["Room 1 $756.00", "Room 2 $216.00"]
  expect lines_in(tab, 2) == ["Replace carpet A Wet floor F2 Finish the room 48 SF × $4.50 $216.00"]
  expect total(tab) == "$972.00"
  expect tab.count(css("#plan .arrow")) == 1
    and tab.attribute(css("#plan .arrow"), "data-heading") == "east"
}

test "work isn't replaced without asking, and the rules outlast it" {
  var job = store.sample_job()
  job.plan.rooms[2].finish = :tile
  job.policy.hardwood.price = 10.00
  tab = open_job(job)
  choose_in_file_menu(tab, "Load the sample house")
  tab.click("Cancel")
  expect quantity(tab, "flooring") == "296 SF"
  choose_in_file_menu(tab, "Load the sample house")
  tab.click("Replace")
  expect total(tab) == "$7,292.50"
}

test "a saved claim opens in another browser" {
  tab = open_tab("/")
  tab.type("Claim", "Okafor")
  choose_listed(tab, "Run-off")
  tab.click("Delete")
  choose_in_file_menu(tab, "Save claim to a file")
  file = tab.downloads()[0]
  expect file.name == "Okafor.json"

  other = open_tab("/", browser: "office")
  open_text(other, file.text())
  expect other.value("Claim") == "Okafor" and other.texts(css(".patches .letter")) == ["A", "B"]
}

test "a file's rules are taken only if they're wanted" {
  tab = open_tab("/")
  theirs = Policy { ..old_claim_rules, wallboard_price: 5.00 }
  text = json.encode(Job { ..store.sample_job(), policy: theirs })
  open_text(tab, text)
  tab.click("Keep mine")
  expect total(tab) == sample_total
  open_text(tab, text)
  tab.click("Use the file's")
  expect total(tab) == "$5,720.00"
}

// The page wrote this before it had R1, R2, paint or a cabinet's Condition.
const earlier_sample: [u8] = embed "earlier-sample.json"

test "a sample that was saved before R1, R2 and paint keeps its total, from the browser or a file" {
  tab = open_tab("/")
  text = earlier_sample.utf8_lossy()
  if each(true, false) {
    tab.store(:unsent, "repair-scope", text)
    tab.reload()
  } else {
    open_text(tab, text)
    tab.click("Use the file's")
  }

  expect total(tab) == "$5,708.00" and saved_job(tab)?.policy == old_claim_rules
  tab.click("Company rules")
  expect not tab.is_checked("Replace cabinets that stand in water")
  expect tab.value("Cabinets to match") == "off" and tab.value("What to paint") == "off"

  // It has the example prices, for when they're turned on.
  tab.click("Replace cabinets that stand in water")
  tab.type("Cabinets to match", "Same run")
  tab.type("What to paint", "Same wall")
  expect total(tab) == sample_total and saved_job(tab) == store.sample_job()
}

const sample_before_closets: [u8] = embed "sample-before-closets.json"

test "a claim that was saved before F4 keeps its total and has no closets, and nor has the sample" {
  tab = open_tab("/")
  text = sample_before_closets.utf8_lossy().replace("14 Alder Lane (sample)", "Okafor")
  if each(true, false) {
    tab.store(:unsent, "repair-scope", text)
    tab.reload()
  } else {
    open_text(tab, text)
  }

  expect tab.value("Claim") == "Okafor" and total(tab) == "$8,172.50"
  expect saved_job(tab)?.plan == sample.house() and not sample.house().rooms.any(it => it.is_closet)
}

test "taking a file's rules warns that the company's own are replaced" {
  mine = Policy { ..old_claim_rules, cabinet_price: 200.00 }
  tab = open_job(Job { ..store.sample_job(), policy: mine })
  open_text(tab, json.encode(store.sample_job()))
  expect tab.has_text(css("dialog"), "replace yours, for later claims too")
}

test "however a claim is replaced, the next has the company's rules, unless it was told otherwise" {
  mine = Policy { ..old_claim_rules, cabinet_price: 200.00 }
  tab = open_job(Job { ..store.sample_job(), policy: mine })
  way = each("New blank claim", "Load the sample house", "Keep mine", "escape", "Use the file's")
  var is_warned = false
  if way is "New blank claim" | "Load the sample house" {
    choose_in_file_menu(tab, way)
  } else {
    open_text(tab, json.encode(store.sample_job()))
    is_warned = way == "Use the file's" and tab.has_text(css("dialog"), "later claims")
    if way == "escape" { tab.press(way) } else { tab.click(way) }
  }

  tab.reload()
  choose_in_file_menu(tab, "New blank claim")
  expect saved_job(tab)?.policy == if is_warned { example_rules } else { mine }
}

test "a damaged file, or one with an impossible plan, changes nothing" {
  good = json.encode(store.sample_job())
  tab = open_tab("/")
  open_text(tab, each("", "\{}", good[..200].utf8_lossy(), good.replace(`"to":252`, `"to":300`)))
  expect tab.has_text(css(".toast"), "nothing was changed")
  expect total(tab) == sample_total and tab.is_disabled("Undo")
}

test "a file whose room has no width and no end is refused like any other" {
  kitchen = `"x":{"from":84,"to":252},"y":{"from":0,"to":144}`
  endless = `"x":{"from":0,"to":1},"y":{"from":-9000000000000000000,"to":9000000000000000000}`
  tab = open_tab("/")
  open_text(tab, json.encode(store.sample_job()).replace(kitchen, endless))
  expect tab.has_text(css(".toast"), "nothing was changed")
}

test "a room that fills the plan is priced and exported at the highest prices" {
  var job = Job { title: "", plan: Plan {}, policy: Policy { ..old_claim_rules, wick_height: 360 } }
  job.plan.rooms.push(Room { id: 1, name: "Hangar", box: faults.site, ceiling: 360 })
  job.plan.patches.push(fixtures.puddle(1, faults.site))
  job.policy.hardwood.price = 100_000
  job.policy.wallboard_price = 100_000
  job.policy.baseboard_price = 100_000
  tab = open_job(job)

  // It's 2,000 feet square and 30 high: 4,000,000 SF of floor, 240,000 of wall and 8,000 LF of
  // base.
  expect total(tab) == "$424,800,000,000.00"
  choose_in_file_menu(tab, "Export estimate as CSV")
  expect tab.downloads()[0].text().replace("\"", "").lines()[1..] == [
    "Hangar,Replace hardwood,A Puddle,F1 Wet flooring,4000000.00,SF,100000.00,400000000000.00",
    "Hangar,Replace wallboard,A Puddle,W2 Wicking,240000.00,SF,100000.00,24000000000.00",
    "Hangar,Replace baseboard,A Puddle,B1 Wet baseboard,8000.00,LF,100000.00,800000000.00",
  ]
}

test "a cabinet and paint as large as the plan are priced at the highest prices" {
  wall = plan.WetWall { room: 1, side: :south, span: geometry.Span(0, 6), height: 1 }
  counter = geometry.rect(-12_000, -12_000, 24_000, 24)
  house = Plan {
    rooms: [Room { id: 1, name: "Hangar", box: faults.site, ceiling: 360, finish: :tile }],
    cabinets: [plan.Cabinet { id: 2, room: 1, kind: :base, box: counter, back: :north }],
    patches: [
      fixtures.puddle(1, counter),
      plan.Patch { id: 3, number: 2, name: "Stain", wet: :wall(wall) },
    ],
  }

  settings = Policy {
    ..example_rules,
    painting: :whole_room,
    new_base_price: 100_000,
    wall_paint_price: 100_000,
  }

  tab = open_plan(house, settings)

  // The cabinet hides 3 feet by 2,000 of one wall, and 3 by 2 of two more.
  expect quantity(tab, "wall_paint") == "233,988 SF" and quantity(tab, "new_cabinets") == "2,000 LF"
  expect lines_in(tab, 1)
    .has("Replace base cabinet A Puddle R1 Ruined cabinet 2,000 LF × $100,000.00 $200,000,000.00")
  expect lines_in(tab, 1)
    .has("Paint wall B Stain P2 Blend the paint 233,983 SF × $100,000.00 $23,398,300,000.00")
}

test "the spreadsheet has each line of the estimate" {
  tab = open_tab("/")
  choose_in_file_menu(tab, "Export estimate as CSV")
  rows = tab.downloads()[0].text().lines()
  expect rows.size == 1 + tab.count(css(".room-lines tbody tr"))
  plain = rows.map(it => it.replace("\"", ""))
  expect plain.has(
    "Kitchen,Replace pantry,A Dishwasher leak,R2 Match the cabinets,2.00,LF,420.00,840.00"
  )
  expect plain[plain.size - 2..] == [
    "Hall,Replace baseboard,A Dishwasher leak,B3 Along new flooring,22.50,LF,5.00,112.50",
    "Hall,Paint baseboard,A Dishwasher leak,P1 Paint new work,22.50,LF,1.50,33.75",
  ]
}
