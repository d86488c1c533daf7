import test_tabs { css, open_tab }
import ../model/fixtures { puddle, three_rooms }
import ../model/geometry { rect }
import ../model/houses { drawn_job }
import ../model/job { Job }
import ../model/policy { old_claim_rules }
import ../model/repair { Repair }
import ../model/spreadsheet
import ../steps { drag, lines_in, open_job, total, use_tool }

with test_tabs

test "the sample's totals are those worked out by hand" {
  tab = open_tab("/")
  expect tab.texts(css(".totals > div")) == [
    "Flooring 352 SF",
    "Wallboard 12 SF",
    "Baseboard 83 LF",
    "Cabinets out 7 EA",
    "New cabinets 9 LF",
    "Countertop 9 LF",
    "Wall paint 0 SF",
    "Baseboard paint 83 LF",
    "Total $8,172.50",
  ]
  expect tab.texts(css(".room-lines h3"))
    == ["Kitchen $5,279.25", "Dining room $2,047.00", "Hall $846.25"]
}

test "each line gives its work, its patch, its rule and its arithmetic" {
  tab = open_tab("/")

  // The run-off reaches 2 feet into the dining room, for 3.5 feet, and has a foot of margin. It
  // wets half a foot of baseboard beside the opening. The dining room is one room with the kitchen,
  // so the rest of its floor is the earlier leak's.
  expect tab.texts(css("[data-room='2'] tbody tr")) == [
    "Replace hardwood C Run-off F1 Wet flooring 16.5 SF × $12.50 $206.25",
    "Replace hardwood A Dishwasher leak F2 Finish the room 127.5 SF × $12.50 $1,593.75",
    "Replace baseboard C Run-off B1 Wet baseboard 1.5 LF × $5.00 $7.50",
    "Replace baseboard A Dishwasher leak B3 Along new flooring 36.5 LF × $5.00 $182.50",
    "Paint baseboard A Dishwasher leak P1 Paint new work 38 LF × $1.50 $57.00",
  ]
}

test "the sample's wet cabinets and their run are replaced, and its appliances are reset" {
  tab = open_tab("/")
  expect lines_in(tab, 1)[6..] == [
    "Replace sink base A Dishwasher leak R1 Ruined cabinet 3 LF × $260.00 $780.00",
    "Replace base cabinet A Dishwasher leak R1 Ruined cabinet 2 LF × $260.00 $520.00",
    "Replace base cabinet A Dishwasher leak R2 Match the cabinets 2 LF × $260.00 $520.00",
    "Replace pantry A Dishwasher leak R2 Match the cabinets 2 LF × $420.00 $840.00",
    "Pull and reset dishwasher A Dishwasher leak C1 Wet underneath 1 EA × $85.00 $85.00",
    "Pull and reset refrigerator A Dishwasher leak C2 On new flooring 1 EA × $85.00 $85.00",
    "Pull and reset range A Dishwasher leak C2 On new flooring 1 EA × $85.00 $85.00",
    "Lift and reset countertop A Dishwasher leak C4 One-piece top 9 LF × $30.00 $270.00",
    "Paint baseboard A Dishwasher leak P1 Paint new work 22.5 LF × $1.50 $33.75",
  ]
  tab.hover(css("tbody tr", showing: "Replace pantry"))
  expect tab.attribute(css("#plan .traced"), "d") == "M228 0H252V24H228Z"
  expect tab.attribute(css("#wall .traced"), "d") == "M144 12H168V96H144Z"
}

test "pointing at a line lights up its material on the plan" {
  tab = open_tab("/")
  tab.hover(css("[data-room='3'] tbody tr", showing: "F3"))
  expect tab.attribute(css("#plan .traced"), "d") == "M84 144H252V192H84Z"
  tab.hover(css(".grand-total"))
  expect tab.count(css("#plan .traced")) == 0
}

test "each room has its own quantities" {
  tab = open_tab("/")
  expect tab.texts(css(".room-sums")) == [
    "Flooring 152 SF Wallboard 12 SF Baseboard 22.5 LF Cabinets out 7 EA New cabinets 9 LF Countertop 9 LF Baseboard paint 22.5 LF",
    "Flooring 144 SF Baseboard 38 LF Baseboard paint 38 LF",
    "Flooring 56 SF Baseboard 22.5 LF Baseboard paint 22.5 LF",
  ]
}

test "pointing at a line on a wall shows that wall, until the pointer leaves" {
  tab = open_tab("/")
  tab.hover(css("[data-room='2'] tbody tr", showing: "B1"))
  expect tab.name_of(css("#wall")) == "Dining room, west wall"
  expect tab.attribute(css("#wall .traced"), "d") == "M96 92H114V96H96Z"
  tab.hover(css(".grand-total"))
  expect tab.name_of(css("#wall")) == "Kitchen, north wall"
}

// The page groups thousands with commas, and leaves trailing zeros off a quantity.
fn plain(quantity: Quantity) -> Text {
  digits = "{quantity}"
  "{digits.strip_suffix(".00") else digits.strip_suffix("0") else digits}"
}

test "a drawn house's lines are each shown once, under their own room" {
  job = drawn_job(each(0..8))
  lines = Repair.of(job).lines
  tab = open_job(job)
  for room in job.plan.rooms {
    expected = lines.all.filter(it => it.heading.room == room.id).map(line => {
      (item, rule, number) =
        (line.heading.item, line.heading.cause.rule, line.heading.cause.patch - 100)
      cause = "{Char(u8(64 + number))} Patch {number} {rule.code} {rule.title}"
      sum = "{plain(line.quantity())} {line.trade().unit.label} × ${item.price(job.policy)} ${line.amount(job.policy)}"
      "{item.label()} {cause} {sum}"
    })

    expect lines_in(tab, room.id).map(it => it.replace(",", "")) == expected
  }

  expect total(tab).replace(",", "") == "${lines.total(job.policy)}"
}

test "water just under a wall still counts, with a warning in the estimate and the patch's panel" {
  set_time_limit(120s)
  tab = open_tab("/")
  expect tab.count(css(".sliver")) == 0
  use_tool(tab, "Wet floor")
  drag(tab, (228, 240), (252, 264))
  expect total(tab) == "$8,876.25" and tab.count(css(".sliver")) == 0
  for inches in 1..=5 {
    tab.press("right")
    warning = "Patch D reaches only {inches}\" into Living room."
    expect tab.texts(css("[data-room='4'] h3 + .sliver")) == [warning]
    expect tab.texts(css(".inspector .sliver")) == [warning]
    expect total(tab) == "$11,079.75" and tab.count(css(".sliver")) == 2
  }

  tab.press("right")
  expect total(tab) == "$11,079.75" and tab.count(css(".sliver")) == 0
}

test "a warning selects its patch, even one with no lines, and isn't in the report or the CSV" {
  patches = [puddle(1, rect(96, 24, 48, 48)), puddle(2, rect(110, 36, 12, 12))]
  house = plan.Plan { ..three_rooms(), patches: patches }
  job = Job { title: "", plan: house, policy: old_claim_rules }
  tab = open_job(job)
  tab.click(`Patch B reaches only 2" into Room 2.`)
  expect tab.texts(css(".inspector h2")) == ["Patch B"]
  tab.click("Report")
  expect tab.has_text(css(".report"), "Room 2") and not tab.has_text(css(".report"), "reaches only")
  expect not spreadsheet.text(Repair.of(job)).contains("reaches only")
}
