import ./fixtures { puddle, spill_in_closet, wet_bedroom, with_nook, with_nursery }
import ./geometry { rect }
import ./policy { example_rules }
import ./readings { arrows_on }

test "the arrows lead into a closet and through its parts, and no further" {
  var house = with_nook(with_nursery(wet_bedroom()))
  house.rooms[2].is_closet = each(false, true)
  if each(false, true) { house.rooms.reverse() }
  expect arrows_on(house, example_rules) == ["11 east", "13 south"]
  house.openings[0].has_threshold = true
  expect arrows_on(house, example_rules) == []
}

test "an arrow never leads back out of a closet that F4 has taken" {
  var house = with_nursery(wet_bedroom())
  house.rooms[0].is_closet = true
  house.patches = [puddle(1, rect(240, 48, 24, 24))]
  expect arrows_on(house, example_rules) == ["12 west"]
}

test "from a wet closet, only F3 has an arrow to the bedroom" {
  house = Plan { ..wet_bedroom(), patches: [spill_in_closet] }
  expect arrows_on(house, example_rules) == []
  var settings = example_rules
  settings.carpet.reach = :to_threshold
  expect arrows_on(house, settings) == ["11 west"]
}
