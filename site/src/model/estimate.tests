import ./faults
import ./fixtures { carpeted, corner_kitchen, l_shape, no_wall, puddle, three_rooms, wet_hall }
import ./geometry { Span, rect }
import ./plan { Cabinet }
import ./policy { example_rules, old_claim_rules }
import ./readings { arrows_on, summary }
import ./sample
import ./scope

fn lines_for(house: Plan) -> Lines { lines(house, scope.of(house, old_claim_rules)) }

test "the sample is a plan that could be drawn" {
  expect faults.first_fault(sample.house()) is none
}

test "under an old claim's rules, the sample's quantities are those worked out by hand" {
  found = lines_for(sample.house())

  // The kitchen less its four dry built-ins, the dining room and the hall.
  expect found.quantity_of(:flooring) == Quantity.units((168 - 4 * 4 + 144 + 56) * 100)

  // Four wet feet and a foot each side, cut two feet high.
  expect found.quantity_of(:wallboard) == 12.00

  // The kitchen has 52 feet of wall, less 10.5 of openings and 19 behind cabinets. The dining room
  // has 48 less 10, and the hall has 36 less 13.5.
  expect found.quantity_of(:baseboard) == 83.00

  // The sink, the dishwasher and the base beside it are wet, and two more appliances have to move.
  expect found.quantity_of(:cabinets) == 5.00
  expect found.quantity_of(:countertops) == 9.00

  // 4,400 + 48 + 415 + 2 × 160 + 3 × 85 + 270.
  expect found.total(old_claim_rules) == 5708.00
}

test "under a new page's rules, the sample also has new cabinets and paint" {
  found = lines(sample.house(), scope.of(sample.house(), example_rules))

  // The sink and the wet base are replaced, and so are the other base and the pantry in their run.
  expect found.quantity_of(:new_cabinets) == 9.00 and found.quantity_of(:cabinets) == 3.00

  // Cabinets hide all of the new wallboard.
  expect found.quantity_of(:wall_paint) == 0.00 and found.quantity_of(:baseboard_paint) == 83.00

  // 5,708 - 2 × 160 + 7 × 260 + 2 × 420 + 83 × 1.50.
  expect found.total(example_rules) == 8172.50
}

test "a line is rounded to hundredths and then priced" {
  var house = Plan { ..three_rooms(), patches: [puddle(1, rect(24, 24, 7, 7))] }
  house.rooms[0].finish = :tile
  found = lines_for(house)

  // With its margin, the patch is 31 inches square, which is 6.6736 square feet.
  expect found.all.map(it => (it.size, "{it.quantity()}", "{it.amount(old_claim_rules)}"))
    == [(961, "6.67", "93.38")]
}

test "half a hundredth of a foot is rounded up, and so is half a cent" {
  var house = Plan { ..three_rooms(), patches: [puddle(1, rect(24, 24, 9, 10))] }
  house.rooms[0].finish = :tile
  var settings = Policy { ..old_claim_rules, floor_margin: 0 }
  settings.tile.price = 1.50

  // 90 square inches are 0.625 square feet, and 0.63 of them cost 94.5 cents.
  expect summary(house, settings) == ["1 A F1 Replace tile 0.63 0.95", "0.95"]
}

test "each item is named for its own work" {
  items = [Item.flooring(:vinyl), :wallboard, :baseboard, :cabinet(:sink), :countertop]
  expect items.map(it => "{it.label()}, {trade_of(it).label}, {trade_of(it).unit.label}") == [
    "Replace vinyl plank, Flooring, SF",
    "Replace wallboard, Wallboard, SF",
    "Replace baseboard, Baseboard, LF",
    "Pull and reset sink base, Cabinets out, EA",
    "Lift and reset countertop, Countertop, LF",
  ]
}

test "a dry house has no lines" { expect lines_for(three_rooms()).all == [] }

type Inch = Int where 0 <= it <= 100

test "a patch on flooring that's already being replaced changes no total, by a cent" (
  x: Inch,
  y: Inch,
) {
  var house = Plan { ..three_rooms(), patches: [puddle(1, rect(24, 24, 7, 7))] }
  house.patches.push(puddle(2, rect(x, y, 11, 13)))
  found = lines_for(house)
  expect found.quantity_of(:flooring) == 300.00
  expect found.filter(it => it.trade() == :flooring).total(old_claim_rules) == 3750.00
}

fn wet_l() -> Plan {
  Plan { ..l_shape(), patches: [puddle(1, rect(24, 24, 36, 36))] }
}

test "an L-shaped room gets all of its carpet, with each part under its own heading" {
  expect summary(wet_l(), old_claim_rules) == [
    "1 A F1 Replace carpet 25.00 112.50",
    "1 A F2 Replace carpet 143.00 643.50",
    "2 A F2 Replace carpet 48.00 216.00",
    "972.00",
  ]
  expect arrows_on(wet_l(), old_claim_rules) == ["11 east"]
}

test "a doorway, a threshold or another finish ends the room" {
  var house = wet_l()
  match each(0..3) {
    0 => house.openings[0].kind = :doorway
    1 => house.openings[0].has_threshold = true
    else => house.rooms[1].finish = :vinyl
  }

  expect summary(house, old_claim_rules)
    == ["1 A F1 Replace carpet 25.00 112.50", "1 A F2 Replace carpet 143.00 643.50", "756.00"]
  expect arrows_on(house, old_claim_rules) == []
}

test "a room can have a third part, beyond the second" {
  var house = wet_l()
  house.rooms.push(carpeted(3, rect(264, 0, 72, 144)))
  house.openings.push(no_wall(12, 264, Span(72, 144)))
  expect summary(house, old_claim_rules)[2..]
    == ["2 A F2 Replace carpet 48.00 216.00", "3 A F2 Replace carpet 72.00 324.00", "1296.00"]
  expect arrows_on(house, old_claim_rules) == ["11 east", "12 east"]
}

test "a later patch in the other part is charged only with what it wets" {
  var house = wet_l()
  house.patches.push(puddle(2, rect(204, 96, 24, 24)))
  expect summary(house, old_claim_rules) == [
    "1 A F1 Replace carpet 25.00 112.50",
    "2 B F1 Replace carpet 16.00 72.00",
    "1 A F2 Replace carpet 143.00 643.50",
    "2 A F2 Replace carpet 32.00 144.00",
    "972.00",
  ]
}

test "baseboard and appliances follow the carpet into the other part" {
  washer = Cabinet { id: 21, room: 2, kind: :washer, box: rect(204, 72, 27, 30), back: :north }
  var settings = old_claim_rules
  settings.carpet.takes_baseboard = true
  expect summary(Plan { ..wet_l(), cabinets: [washer] }, settings)[3..] == [
    "1 A B3 Replace baseboard 46.00 230.00",
    "2 A B3 Replace baseboard 22.00 110.00",
    "2 A C2 Pull and reset washer 1.00 85.00",
    "1397.00",
  ]
}

test "a doorway that's an inch past a corner doesn't carry the floor into the third room" {
  house = wet_hall(Span(91, 121))
  found = lines_for(house)
  expect found.total(old_claim_rules) == 2665.40
  expect found.filter(it => it.heading.room == 1).quantity_of(:flooring) == 80.00
  expect found.filter(it => it.heading.room == 2).quantity_of(:flooring) == 100.00
  expect found.filter(it => it.heading.room == 3).all == []
  expect arrows_on(house, old_claim_rules) == ["11 south"]
}

fn rooms_and_total(from: Int, to: Int) -> (List<Int>, Usd) {
  found = lines_for(wet_hall(Span(from, to)))
  ([1, 2, 3].filter(id => found.all.any(it => it.heading.room == id)), found.total(old_claim_rules))
}

test rooms_and_total {
  101, 131 => ([1, 2], 2669.60)
  102, 132 => ([1, 2, 3], 4115.00)
  109, 139 => ([1, 3], 2669.60)
  60, 66   => ([1, 2], 2685.00)
}

test "the base across a corner one comes out too, with its top, unless it leaves room to work" {
  (cut, corner) =
    ("1 A W1 Replace wallboard 4.00 16.00", "1 A C3 Pull and reset base cabinet 1.00 160.00")
  expect summary(corner_kitchen(each(0, 6)), old_claim_rules) == [
    cut,
    corner,
    "1 A C4 Lift and reset countertop 6.00 180.00",
    "1 A C5 Pull and reset base cabinet 1.00 160.00",
    "516.00",
  ]
  expect summary(corner_kitchen(7), old_claim_rules)
    == [cut, corner, "1 A C4 Lift and reset countertop 4.00 120.00", "296.00"]
}
