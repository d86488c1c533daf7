import ./fixtures { cabinet, puddle, stain, three_rooms }
import ./geometry { rect }
import ./ledger { Cause, Entry, Ledger }
import ./policy { example_rules }

// A rule's parts may overlap, so they're measured through a ledger.
fn inches(parts: [Part]) -> Int {
  needs = parts.map(part => Entry { part, cause: Cause { patch: 1, rule: :wet_baseboard } })
  Ledger.of(needs).entries.sum(it => it.part.area.area())
}

test "wet baseboard is spliced a foot past the water, or replaced from corner to corner" {
  at_wall = puddle(1, rect(36, 0, 24, 24))
  expect inches(wet_baseboard(three_rooms(), example_rules, at_wall)) == 48
  corner_to_corner = Policy { ..example_rules, replaces_whole_baseboard: true }
  expect inches(wet_baseboard(three_rooms(), corner_to_corner, at_wall)) == 120
  expect wet_baseboard(three_rooms(), example_rules, puddle(1, rect(36, 1, 24, 24))) == []
}

test "there's none behind a built-in or a dishwasher, but there is behind a refrigerator" {
  cabinets = [
    cabinet(21, :base, 12), cabinet(22, :dishwasher, 36), cabinet(23, :fridge, 60),
    cabinet(24, :upper, 12),
  ]
  house = Plan { ..three_rooms(), cabinets: cabinets }
  expect inches(wet_baseboard(house, example_rules, puddle(1, rect(1, 0, 118, 6)))) == 120 - 48
  expect wet_baseboard(house, example_rules, puddle(1, rect(12, 0, 48, 6))) == []
}

test "a cut takes the baseboard below it" {
  expect inches(under_cut(three_rooms(), example_rules, stain(1, :south, Span(24, 48), 6))) == 48
}

test "new hardwood takes all the baseboard round it, less the doorways, and carpet takes none" {
  leak = puddle(1, rect(24, 24, 24, 24))
  var house = three_rooms()
  expect inches(along_new_floor(house, example_rules, leak)) == 3 * 480 - 4 * 36
  house.rooms[0].finish = :carpet
  expect along_new_floor(house, example_rules, leak) == []
}
