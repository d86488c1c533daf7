import ./fixtures { cabinet, corner_kitchen, l_shape, puddle, stain, three_rooms }
import ./geometry { Span }
import ./ledger { Surface }
import ./policy { old_claim_rules }
import ./readings { summary }

// From west to east: a base, a sink, a dishwasher and a range, with a wall cabinet over the sink.
fn kitchen() -> Plan {
  row = [
    cabinet(21, :base, 0), cabinet(22, :sink, 24), cabinet(23, :dishwasher, 60),
    cabinet(24, :range, 84), cabinet(25, :upper, 24),
  ]
  Plan { ..three_rooms(), cabinets: row }
}

fn ids(cabinets: [Cabinet]) -> List<Int> { cabinets.map(it => it.id) }

test "what stands in the water comes out, but not what hangs over it or is beside it" {
  expect ids(wet_beneath(kitchen(), puddle(1, rect(24, 0, 48, 48)))) == [22, 23]
}

test "a wall cabinet comes down only when the cut reaches it" {
  (low, high) = (stain(1, :north, Span(36, 48), 36), stain(1, :north, Span(36, 48), 37))
  expect ids(blocking_walls(kitchen(), old_claim_rules, low)) == [22]
  expect ids(blocking_walls(kitchen(), old_claim_rules, high)) == [22, 25]
}

test "a cabinet blocks a side wall if it leaves no room to work" {
  east = stain(1, :east, Span(0, 12), 6)
  expect ids(blocking_walls(kitchen(), Policy { ..old_claim_rules, working_room: 6 }, east)) == [24]
  expect ids(blocking_walls(kitchen(), Policy { ..old_claim_rules, working_room: 5 }, east)) == []
}

test "new flooring moves the appliances, and the built-ins only if it's laid under them" {
  leak = puddle(1, rect(24, 72, 24, 24))
  expect ids(on_new_floor(kitchen(), old_claim_rules, leak)) == [23, 24]
  laid_under = Policy { ..old_claim_rules, floors_under_built_ins: true }
  expect ids(on_new_floor(kitchen(), laid_under, leak)) == [21, 22, 23, 24]
}

test "a one-piece countertop lifts over the dishwasher, and ends at the range" {
  under_sink = puddle(1, rect(30, 6, 12, 12))
  lifted = countertops(kitchen(), old_claim_rules, under_sink).map(it => it.surface)
  expect Set.of(lifted) == Set.of([Surface.countertop(21), :countertop(22), :countertop(23)])
  in_parts =
    countertops(kitchen(), Policy { ..old_claim_rules, lifts_whole_countertop: false }, under_sink)
  expect in_parts.all(it => it.surface == :countertop(22)) and not in_parts.is_empty()
}

test "a dishwasher comes out without its countertop" {
  expect countertops(kitchen(), old_claim_rules, puddle(1, rect(66, 6, 12, 12))) == []
}

test "a one-piece countertop runs on into the other part of a room, but not through a wall" {
  var house = l_shape()
  house.cabinets = [
    Cabinet { id: 21, room: 1, kind: :sink, box: rect(132, 120, 36, 24), back: :south },
    Cabinet { id: 22, room: 2, kind: :base, box: rect(168, 120, 96, 24), back: :south },
  ]
  under_sink = puddle(1, rect(138, 126, 12, 12))
  expect countertops(house, old_claim_rules, under_sink).map(it => (it.room, it.area.area()))
    == [(1, 36), (2, 96)]

  // Now the opening ends at the cabinets' fronts.
  house.openings[0].run.span.to = 120
  expect countertops(house, old_claim_rules, under_sink).map(it => it.room) == [1]
}

test "the base across a corner one comes out too, with its top, unless it leaves room to work" {
  cut = "1 A W1 Replace wallboard 4.00 16.00"
  corner = "1 A C3 Pull and reset base cabinet 1.00 160.00"
  expect summary(corner_kitchen(each(0, 6)), old_claim_rules) == [
    cut,
    corner,
    "1 A C4 Lift and reset countertop 6.00 180.00",
    "1 A C5 Pull and reset base cabinet 1.00 160.00",
    "516.00",
  ]
  expect summary(corner_kitchen(7), old_claim_rules)
    == [cut, corner, "1 A C4 Lift and reset countertop 4.00 120.00", "296.00"]
}

test "what blocks a blocker comes out too, but not what's beside it or hangs over it" {
  var house = corner_kitchen(0)
  house.cabinets += [
    Cabinet { id: 24, room: 1, kind: :upper, box: rect(0, 24, 12, 24), back: :west },
    Cabinet { id: 25, room: 1, kind: :base, box: rect(0, 48, 24, 24), back: :west },
    Cabinet { id: 26, room: 1, kind: :range, box: rect(30, 47, 30, 26), back: :north },
  ]
  expect ids(blocking_cabinets(house, old_claim_rules, house.patches[0])) == [23, 26]
  less_room = Policy { ..old_claim_rules, working_room: 5 }
  expect ids(blocking_cabinets(house, less_room, house.patches[0])) == [23]
}

test "a cabinet in another part of the room isn't pulled as a blocker" {
  var house = l_shape()
  house.cabinets = [
    Cabinet { id: 21, room: 1, kind: :base, box: rect(144, 120, 24, 24), back: :west },
    Cabinet { id: 22, room: 2, kind: :base, box: rect(168, 120, 24, 24), back: :south },
  ]
  expect blocking_cabinets(house, old_claim_rules, puddle(1, rect(150, 126, 12, 12))) == []
}
