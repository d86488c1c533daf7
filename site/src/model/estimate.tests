import ./faults
import ./fixtures { puddle, three_rooms }
import ./geometry { rect }
import ./sample
import ./scope

fn lines_for(house: Plan) -> List<Line> { lines(house, scope.of(house, Policy {})) }

test "the sample is a plan that could be drawn" {
  expect faults.first_fault(sample.house()) is none
}

test "the sample's quantities are those worked out by hand" {
  found = lines_for(sample.house())

  // The kitchen less its four dry built-ins, the dining room and the hall.
  expect quantity_of(found, :flooring) == Quantity.units((168 - 4 * 4 + 144 + 56) * 100)

  // Four wet feet and a foot each side, cut two feet high.
  expect quantity_of(found, :wallboard) == 12.00

  // The kitchen has 52 feet of wall, less 10.5 of openings and 19 behind cabinets. The dining room
  // has 48 less 10, and the hall has 36 less 13.5.
  expect quantity_of(found, :baseboard) == 83.00

  // The sink, the dishwasher and the base beside it are wet, and two more appliances have to move.
  expect quantity_of(found, :cabinets) == 5.00
  expect quantity_of(found, :countertops) == 9.00

  // 4,400 + 48 + 415 + 2 × 160 + 3 × 85 + 270.
  expect total(found, Policy {}) == 5708.00
}

test "a line is rounded to hundredths and then priced" {
  var house = Plan { ..three_rooms(), patches: [puddle(1, rect(24, 24, 7, 7))] }
  house.rooms[0].finish = :tile
  found = lines_for(house)

  // With its margin, the patch is 31 inches square, which is 6.6736 square feet.
  expect found.map(it => (it.size, "{it.quantity()}", "{it.amount(Policy {})}"))
    == [(961, "6.67", "93.38")]
}

test "a dry house has no lines" { expect lines_for(three_rooms()) == [] }

type Inch = Int where 0 <= it <= 100

test "a patch on flooring that's already being replaced changes no total, by a cent" (
  x: Inch,
  y: Inch,
) {
  var house = Plan { ..three_rooms(), patches: [puddle(1, rect(24, 24, 7, 7))] }
  house.patches.push(puddle(2, rect(x, y, 11, 13)))
  found = lines_for(house)
  expect quantity_of(found, :flooring) == 300.00
  expect total(found.filter(it => it.trade() == :flooring), Policy {}) == 3750.00
}
