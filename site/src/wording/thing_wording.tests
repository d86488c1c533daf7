import ../model/fixtures { puddle, stain, wet_hall }
import ../model/geometry { Span, rect }
import ../model/policy { example_rules }
import ../model/readings { arrows_on }

fn verdict(house: Plan) -> Text { about_opening(house, house.openings[0]) }

// What each room's panel calls the doorway.
fn names(house: Plan) -> List<Text> {
  house.rooms.map(it => opening_by_destination(house, house.openings[0], it))
}

test "a doorway past a corner is said to join the room that has a foot of it" {
  var house = wet_hall(Span(109, 139))
  expect verdict(house) == "The same floor runs unbroken between Hall and East."
  expect names(house) == ["Opening to East", "Opening to Hall", "Opening to Hall"]
  house.rooms[2].finish = :tile
  expect verdict(house) == "The floor breaks here, between hardwood and tile."
  expect arrows_on(house, example_rules) == []
}

test "an opening with less than a foot in either room says so, and has no arrow" {
  var house = wet_hall(Span(109, 131))
  house.openings[0].kind = each(plan.OpeningKind.all)
  expect verdict(house)
    == "Less than a foot of it is between Hall and West, so the floor breaks here."
  expect names(house) == ["Opening to West", "Opening to Hall", "Opening to Hall"]
  expect arrows_on(house, example_rules) == []
}

fn warnings(patch: Patch) -> List<Text> {
  wet_hall(Span(60, 90)).rooms.filter_map(it => sliver_warning(patch, it))
}

test warnings {
  puddle(1, rect(114, 42, 6, 6))   => []
  puddle(1, rect(114, 42, 12, 12)) => []
  stain(1, :south, Span(0, 6), 1)  => []
  puddle(2, rect(12, 47, 24, 24))  => [`Patch B reaches only 1" into Hall.`]
  puddle(1, rect(100, 30, 23, 23)) => [
    `Patch A reaches only 5" into West.`,
    `Patch A reaches only 3" into East.`,
  ]
}
