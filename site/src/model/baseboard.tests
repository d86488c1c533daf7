import ./fixtures { cabinet, puddle, stain, three_rooms }
import ./geometry { rect }
import ./ledger { Cause, Entry, Ledger }

// A rule's parts may overlap, so they're measured through a ledger.
fn inches(parts: [Part]) -> Int {
  needs = parts.map(part => Entry { part, cause: Cause { patch: 1, rule: :wet_baseboard } })
  Ledger.of(needs).entries.sum(it => it.part.area.area())
}

test "wet baseboard is spliced a foot past the water, or replaced from corner to corner" {
  at_wall = puddle(1, rect(36, 0, 24, 24))
  expect inches(wet_baseboard(three_rooms(), Policy {}, at_wall)) == 48
  expect inches(wet_baseboard(three_rooms(), Policy { replaces_whole_baseboard: true }, at_wall))
    == 120
  expect wet_baseboard(three_rooms(), Policy {}, puddle(1, rect(36, 1, 24, 24))) == []
}

test "there's none behind a built-in or a dishwasher, but there is behind a refrigerator" {
  cabinets = [
    cabinet(21, :base, 12), cabinet(22, :dishwasher, 36), cabinet(23, :fridge, 60),
    cabinet(24, :upper, 12),
  ]
  house = Plan { ..three_rooms(), cabinets: cabinets }
  expect inches(wet_baseboard(house, Policy {}, puddle(1, rect(1, 0, 118, 6)))) == 120 - 48
  expect wet_baseboard(house, Policy {}, puddle(1, rect(12, 0, 48, 6))) == []
}

test "a cut takes the baseboard below it" {
  expect inches(under_cut(three_rooms(), Policy {}, stain(1, :south, Span(24, 48), 6))) == 48
}

test "new hardwood takes all the baseboard round it, less the doorways, and carpet takes none" {
  leak = puddle(1, rect(24, 24, 24, 24))
  var house = three_rooms()
  expect inches(along_new_floor(house, Policy {}, leak)) == 3 * 480 - 4 * 36
  house.rooms[0].finish = :carpet
  expect along_new_floor(house, Policy {}, leak) == []
}
