import ./fixtures { puddle, three_rooms }
import ./geometry { rect }
import ./houses { drawn_job }
import ./job { Job }
import ./plan { Patch }
import ./policy { Usd, example_rules }

fn rows_of(repair: Repair) -> List<List<Text>> {
  csv.rows(text(repair), ',') catch _ { panic("the file is CSV") }
}

test "each line is one row, under its own room, and the rows add up to the total" (seed: u32) {
  repair = Repair.of(drawn_job(seed))
  rows = rows_of(repair)[1..]
  expect rows.size == repair.lines.all.size
  for line in repair.lines.all {
    (room, item, cause) = (line.heading.room, line.heading.item, line.heading.cause)
    number = cause.patch - 100
    expect rows.has([
      "Room {room}",
      item.label(),
      "{Char(u8(64 + number))} Patch {number}",
      "{cause.rule.code} {cause.rule.title}",
      "{line.quantity()}",
      "{line.trade().unit.label}",
      "{item.price(repair.policy)}",
      "{line.amount(repair.policy)}",
    ])
  }

  expect rows.sum(it => Usd.read(it[7]) else panic("an amount"))
    == repair.lines.total(repair.policy)
}

test "a name can't break a row, or run as a formula" {
  var job = Job { title: "", plan: three_rooms(), policy: example_rules }
  job.plan.rooms[0].name = "=1+1"
  job.plan.patches.push(Patch { ..puddle(1, rect(24, 24, 12, 12)), name: "Sink, \"left\"\nside" })
  rows = rows_of(Repair.of(job))
  expect rows[0][1..] == ["Work", "Patch", "Rule", "Quantity", "Unit", "Unit price", "Amount"]
  expect rows[1] == [
    "'=1+1",
    "Replace hardwood",
    "A Sink, \"left\"\nside",
    "F1 Wet flooring",
    "9.00",
    "SF",
    "12.50",
    "112.50",
  ]
}
