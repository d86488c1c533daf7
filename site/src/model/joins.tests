// How far new flooring goes through No wall openings and doorways. The figures were worked out by
// hand.
import ./fixtures { carpeted, l_shape, no_wall, puddle, wet_hall }
import ./geometry { Span, rect }
import ./plan { Cabinet }
import ./policy { Usd, old_claim_rules }
import ./readings { arrows_on, repair_of, summary }

fn wet_l() -> Plan {
  Plan { ..l_shape(), patches: [puddle(1, rect(24, 24, 36, 36))] }
}

test "an L-shaped room gets all of its carpet, with each part under its own heading" {
  expect summary(wet_l(), old_claim_rules) == [
    "1 A F1 Replace carpet 25.00 112.50",
    "1 A F2 Replace carpet 143.00 643.50",
    "2 A F2 Replace carpet 48.00 216.00",
    "972.00",
  ]
  expect arrows_on(wet_l(), old_claim_rules) == ["11 east"]
}

test "a doorway, a threshold or another finish ends the room" {
  var house = wet_l()
  match each(0..3) {
    0 => house.openings[0].kind = :doorway
    1 => house.openings[0].has_threshold = true
    else => house.rooms[1].finish = :vinyl
  }

  expect summary(house, old_claim_rules)
    == ["1 A F1 Replace carpet 25.00 112.50", "1 A F2 Replace carpet 143.00 643.50", "756.00"]
  expect arrows_on(house, old_claim_rules) == []
}

test "a room can have a third part, beyond the second" {
  var house = wet_l()
  house.rooms.push(carpeted(3, rect(264, 0, 72, 144)))
  house.openings.push(no_wall(12, 264, Span(72, 144)))
  expect summary(house, old_claim_rules)[2..]
    == ["2 A F2 Replace carpet 48.00 216.00", "3 A F2 Replace carpet 72.00 324.00", "1296.00"]
  expect arrows_on(house, old_claim_rules) == ["11 east", "12 east"]
}

test "a later patch in the other part is charged only with what it wets" {
  var house = wet_l()
  house.patches.push(puddle(2, rect(204, 96, 24, 24)))
  expect summary(house, old_claim_rules) == [
    "1 A F1 Replace carpet 25.00 112.50",
    "2 B F1 Replace carpet 16.00 72.00",
    "1 A F2 Replace carpet 143.00 643.50",
    "2 A F2 Replace carpet 32.00 144.00",
    "972.00",
  ]
}

test "baseboard and appliances follow the carpet into the other part" {
  washer = Cabinet { id: 21, room: 2, kind: :washer, box: rect(204, 72, 27, 30), back: :north }
  var settings = old_claim_rules
  settings.carpet.takes_baseboard = true
  expect summary(Plan { ..wet_l(), cabinets: [washer] }, settings)[3..] == [
    "1 A B3 Replace baseboard 46.00 230.00",
    "2 A B3 Replace baseboard 22.00 110.00",
    "2 A C2 Pull and reset washer 1.00 85.00",
    "1397.00",
  ]
}

test "a doorway that's an inch past a corner doesn't carry the floor into the third room" {
  house = wet_hall(Span(91, 121))
  found = repair_of(house, old_claim_rules).lines
  expect found.total(old_claim_rules) == 2665.40
  expect found.filter(it => it.heading.room == 1).quantity_of(:flooring) == 80.00
  expect found.filter(it => it.heading.room == 2).quantity_of(:flooring) == 100.00
  expect found.filter(it => it.heading.room == 3).all == []
  expect arrows_on(house, old_claim_rules) == ["11 south"]
}

fn rooms_and_total(from: Int, to: Int) -> (List<Int>, Usd) {
  found = repair_of(wet_hall(Span(from, to)), old_claim_rules).lines
  ([1, 2, 3].filter(id => found.all.any(it => it.heading.room == id)), found.total(old_claim_rules))
}

test rooms_and_total {
  101, 131 => ([1, 2], 2669.60)
  102, 132 => ([1, 2, 3], 4115.00)
  109, 139 => ([1, 3], 2669.60)
  60, 66   => ([1, 2], 2685.00)
}
