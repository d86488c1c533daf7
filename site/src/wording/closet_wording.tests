import ../model/fixtures { spill_in_closet, wet_bedroom, with_nook, with_nursery }
import ../model/geometry { Span }
import ../model/houses { drawn_job }
import ../model/plan { Cabinet }
import ../model/policy { Policy, example_rules }
import ../model/readings { repair_of }

fn verdict(house: Plan, id: Int, settings: Policy) -> Text? {
  room = house.room(id) else panic("the room is in the house")
  describe(repair_of(house, settings), room)
}

test "each part of a closet names its patch and rule, and another room says nothing" {
  house = with_nook(wet_bedroom())
  expect verdict(house, each(2, 4), example_rules)
    == "Its floor is replaced for patch A, under F4: closets."
  expect verdict(house, 1, example_rules) is none
}

test "a wet closet names each rule that it's under, and says if it's only patched" {
  house = Plan { ..wet_bedroom(), patches: [spill_in_closet] }
  expect verdict(house, 2, example_rules)
    == "Its floor is replaced for patch A, under F1: wet flooring, and for patch A, under F2: finish the room."
  var settings = example_rules
  settings.carpet.reach = :wet_area
  expect verdict(house, 2, settings)
    == "Only its wet floor and the margin are replaced, for patch A, under F1: wet flooring. Carpet is set to Wet area only."
}

fn reason(house: Plan, id: Int) -> Text? {
  said = try verdict(house, id, example_rules)
  "{try said.strip_prefix("Its floor stays. ")}"
}

// The Walk-in's other doorway is from a dry room, which is no reason while the Bedroom is wet.
test "a closet says what breaks the floor at the wet room's doorway" {
  var house = with_nursery(wet_bedroom())
  house.rooms.reverse()
  house.openings[0].has_threshold = true
  expect reason(house, 2) == "A threshold breaks the floor at the doorway from Bedroom."
  house.rooms[1].finish = :tile
  expect reason(house, 2)
    == "The floor breaks at the doorway from Bedroom, between carpet and tile."
  house.openings[0].run.span = Span(61, 91)
  expect reason(house, 2) == "Less than a foot of the doorway is between Bedroom and Walk-in."
}

test "a closet says if it has no doorway, or if its room is dry" {
  expect reason(Plan { ..wet_bedroom(), openings: [] }, 2)
    == "No doorway leads to it from another room."
  expect reason(Plan { ..wet_bedroom(), patches: [] }, 2)
    == "It opens off Bedroom, whose floor stays too."
}

test "a closet says if it's a doorway too deep, or if the wrong part is marked" {
  var house = with_nook(with_nursery(wet_bedroom()))
  house.rooms[2].is_closet = true
  expect reason(house, 3) == "F4 takes Walk-in, but goes only one doorway deep."
  house.rooms[1].is_closet = false
  house.rooms[3].is_closet = true
  expect reason(house, 4)
    == "The doorway from Bedroom is in Walk-in, which isn't marked as a closet."
}

test "a closet that's filled with a built-in says so" {
  var house = wet_bedroom()
  house.cabinets = [
    Cabinet { id: 21, room: 2, kind: :pantry, box: house.rooms[1].box, back: :east },
  ]
  expect reason(house, 2) == "All of it is under built-ins."
}

test "a drawn house's closets say that a floor stays only where it does" (seed: u32) {
  repair = Repair.of(drawn_job(seed))
  floor = repair.ledger.areas_on(:floor)
  stays = repair.plan.rooms.filter(room => not floor.any(it => it.overlaps(room.box)))
  for room in repair.plan.rooms.filter(it => it.is_closet) {
    said = describe(repair, room) else panic("a closet has a verdict")
    expect said.starts_with("Its floor stays. ") == stays.has(room)
    if said.ends_with("stays too.") { expect stays.any(it => said.contains(it.name)) }
  }
}
