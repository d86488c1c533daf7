import ./fixtures { cabinet, l_shape, no_wall, puddle, room, three_rooms }
import ./geometry { Span, rect }
import ./policy { example_rules }
import ./readings { arrows_on }

const leak = puddle(1, rect(24, 24, 24, 24))

fn rooms_reached(house: Plan, settings: Policy) -> List<Int> {
  house.rooms
    .map(it => it.id)
    .filter(id => new_flooring(house, settings, leak).any(it => it.room == id))
}

fn square_feet(parts: [Part]) -> Int { parts.sum(it => it.area.area()) / 144 }

test "hardwood runs through open doorways, room after room" {
  expect rooms_reached(three_rooms(), example_rules) == [1, 2, 3]
}

test "a threshold stops it" {
  var house = three_rooms()
  house.openings[1].has_threshold = true
  expect rooms_reached(house, example_rules) == [1, 2]
}

test "another finish stops it, even with the same floor beyond" {
  var house = three_rooms()
  house.rooms[1].finish = :laminate
  expect rooms_reached(house, example_rules) == [1]
}

test "a wall with no opening stops it" {
  expect rooms_reached(Plan { ..three_rooms(), openings: [] }, example_rules) == [1]
}

test "a doorway leads nowhere if the next room is an inch away, or only beside it" {
  for place in [room(2, 121, 0), room(2, 120, 84)] {
    expect rooms_reached(Plan { ..three_rooms(), rooms: [room(1, 0, 0), place] }, example_rules)
      == [1]
  }
}

test "it goes round a threshold by a second opening" {
  var house = three_rooms()
  house.openings.push(Opening { ..house.openings[0], id: 13 })
  house.openings[2].run.span = Span(0, 36)
  house.openings[0].has_threshold = true
  expect rooms_reached(house, example_rules) == [1, 2, 3]
}

test "each finish goes only as far as the company says" {
  var settings = example_rules
  settings.hardwood.reach = :whole_room
  expect rooms_reached(three_rooms(), settings) == [1]
  expect square_feet(rest_of_room(three_rooms(), settings, leak)) == 100
  settings.hardwood.reach = :wet_area
  expect square_feet(new_flooring(three_rooms(), settings, leak)) == 16
}

test "one opening has to have both no wall and no threshold, though it may be narrow" {
  var house = l_shape()
  house.openings = [
    no_wall(11, 168, Span(72, 78)),
    Opening { ..no_wall(12, 168, Span(96, 128)), kind: :doorway },
  ]
  house.patches = [leak]
  expect rooms_reached(house, example_rules) == [1, 2]
  expect arrows_on(house, example_rules) == ["11 east"]
  house.openings[0].has_threshold = true
  expect rooms_reached(house, example_rules) == [1] and arrows_on(house, example_rules) == []
}

test "from the smaller part of an L, the floor and its arrow head the other way" {
  spill = puddle(1, rect(204, 96, 24, 24))
  house = Plan { ..l_shape(), patches: [spill] }
  expect square_feet(rest_of_room(house, example_rules, spill)) == 216
  expect arrows_on(house, example_rules) == ["11 west"]
}

test "a floor that can be patched stays in its own part of an L, margin and all" {
  var settings = example_rules
  settings.carpet.reach = :wet_area
  spill = puddle(1, rect(144, 96, 24, 24))
  house = Plan { ..l_shape(), patches: [spill] }
  expect new_flooring(house, settings, spill)
    == [Part { room: 1, surface: :floor, area: rect(132, 84, 36, 48) }]
  expect arrows_on(house, settings) == []
}

test "the margin doesn't pass through a wall" {
  parts = wet_floor(three_rooms(), example_rules, puddle(1, rect(96, 0, 24, 24)))
  expect parts == [Part { room: 1, surface: :floor, area: rect(84, 0, 36, 36) }]
}

test "flooring is cut around a dry built-in, but runs under a wet one and an appliance" {
  cabinets = [cabinet(21, :base, 0), cabinet(22, :base, 48), cabinet(23, :dishwasher, 96)]
  house = Plan { ..three_rooms(), cabinets: cabinets }
  corner = puddle(1, rect(0, 0, 12, 12))
  expect square_feet(rest_of_room(house, example_rules, corner)) == 96
  laid_under = Policy { ..example_rules, floors_under_built_ins: true }
  expect square_feet(rest_of_room(house, laid_under, corner)) == 100
}
