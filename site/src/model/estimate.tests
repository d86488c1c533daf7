import ./faults
import ./fixtures { puddle, three_rooms }
import ./geometry { rect }
import ./policy { example_rules, old_claim_rules }
import ./readings { repair_of, summary }
import ./sample

test "the sample is a plan that could be drawn" {
  expect faults.first_fault(sample.house()) is none
}

test "under an old claim's rules, the sample's quantities are those worked out by hand" {
  found = repair_of(sample.house(), old_claim_rules).lines

  // The kitchen less its four dry built-ins, the dining room and the hall.
  expect found.quantity_of(:flooring) == Quantity.units((168 - 4 * 4 + 144 + 56) * 100)

  // Four wet feet and a foot each side, cut two feet high.
  expect found.quantity_of(:wallboard) == 12.00

  // The kitchen has 52 feet of wall, less 10.5 of openings and 19 behind cabinets. The dining room
  // has 48 less 10, and the hall has 36 less 13.5.
  expect found.quantity_of(:baseboard) == 83.00

  // The sink, the dishwasher and the base beside it are wet, and two more appliances have to move.
  expect found.quantity_of(:cabinets) == 5.00
  expect found.quantity_of(:countertops) == 9.00

  // 4,400 + 48 + 415 + 2 × 160 + 3 × 85 + 270.
  expect found.total(old_claim_rules) == 5708.00
}

test "under a new page's rules, the sample also has new cabinets and paint" {
  found = repair_of(sample.house(), example_rules).lines

  // The sink and the wet base are replaced, and so are the other base and the pantry in their run.
  expect found.quantity_of(:new_cabinets) == 9.00 and found.quantity_of(:cabinets) == 3.00

  // Cabinets hide all of the new wallboard.
  expect found.quantity_of(:wall_paint) == 0.00 and found.quantity_of(:baseboard_paint) == 83.00

  // 5,708 - 2 × 160 + 7 × 260 + 2 × 420 + 83 × 1.50.
  expect found.total(example_rules) == 8172.50
}

test "a line is rounded to hundredths and then priced" {
  var house = Plan { ..three_rooms(), patches: [puddle(1, rect(24, 24, 7, 7))] }
  house.rooms[0].finish = :tile
  found = repair_of(house, old_claim_rules).lines

  // With its margin, the patch is 31 inches square, which is 6.6736 square feet.
  expect found.all.map(it => (it.size, "{it.quantity()}", "{it.amount(old_claim_rules)}"))
    == [(961, "6.67", "93.38")]
}

test "half a hundredth of a foot is rounded up, and so is half a cent" {
  var house = Plan { ..three_rooms(), patches: [puddle(1, rect(24, 24, 9, 10))] }
  house.rooms[0].finish = :tile
  var settings = Policy { ..old_claim_rules, floor_margin: 0 }
  settings.tile.price = 1.50

  // 90 square inches are 0.625 square feet, and 0.63 of them cost 94.5 cents.
  expect summary(house, settings) == ["1 A F1 Replace tile 0.63 0.95", "0.95"]
}

test "each item is named for its own work" {
  items = [Item.flooring(:vinyl), :wallboard, :baseboard, :cabinet(:sink), :countertop]
  expect items.map(it => "{it.label()}, {trade_of(it).label}, {trade_of(it).unit.label}") == [
    "Replace vinyl plank, Flooring, SF",
    "Replace wallboard, Wallboard, SF",
    "Replace baseboard, Baseboard, LF",
    "Pull and reset sink base, Cabinets out, EA",
    "Lift and reset countertop, Countertop, LF",
  ]
}

test "a dry house has no lines" {
  expect repair_of(three_rooms(), old_claim_rules).lines.all == []
}

type Inch = Int where 0 <= it <= 100

test "a patch on flooring that's already being replaced changes no total, by a cent" (
  x: Inch,
  y: Inch,
) {
  var house = Plan { ..three_rooms(), patches: [puddle(1, rect(24, 24, 7, 7))] }
  house.patches.push(puddle(2, rect(x, y, 11, 13)))
  found = repair_of(house, old_claim_rules).lines
  expect found.quantity_of(:flooring) == 300.00
  expect found.filter(it => it.trade() == :flooring).total(old_claim_rules) == 3750.00
}
