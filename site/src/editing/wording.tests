import ../model/fixtures { wet_hall }
import ../model/geometry { Span }

fn verdict(house: Plan) -> Text { about_opening(house, house.openings[0]) }

// What each room's panel calls the doorway.
fn names(house: Plan) -> List<Text> {
  house.rooms.map(it => opening_name(house, house.openings[0], it))
}

test "a doorway past a corner is said to join the room that has a foot of it" {
  var house = wet_hall(Span(109, 139))
  expect verdict(house) == "The same floor runs unbroken between Hall and East."
  expect names(house) == ["Opening to East", "Opening to Hall", "Opening to Hall"]
  house.rooms[2].finish = :tile
  expect verdict(house) == "The floor breaks here, between hardwood and tile."
  expect flooring.crossings(house, Policy {}) == []
}

test "an opening with less than a foot in either room says so, and has no arrow" {
  var house = wet_hall(Span(109, 131))
  house.openings[0].kind = each(plan.OpeningKind.all)
  expect verdict(house)
    == "Less than a foot of it is between Hall and West, so the floor breaks here."
  expect names(house) == ["Opening to West", "Opening to Hall", "Opening to Hall"]
  expect flooring.crossings(house, Policy {}) == []
}
