// Rule F4. The figures were worked out by hand.
import ./fixtures { puddle, spill_in_closet, wet_bedroom, with_nook, with_nursery }
import ./geometry { Span, rect }
import ./houses { drawn_job }
import ./plan { Cabinet, Plan }
import ./policy { Policy, example_rules }
import ./readings { summary_where }
import ./scope

fn past_bedroom(house: Plan, rules: Policy) -> List<Text> {
  summary_where(house, rules, it => it.heading.room != 1)
}

fn unmarked(take house: Plan) -> Plan {
  house.rooms[1].is_closet = false
  house
}

const walk_in = "2 A F4 Replace carpet 30.00 135.00"

test "a closet goes with its room once it's marked" {
  expect past_bedroom(unmarked(wet_bedroom()), example_rules) == ["540.00"]
  expect past_bedroom(wet_bedroom(), example_rules) == [walk_in, "675.00"]
}

test "F4 doesn't go on from a closet, even into another" {
  var house = with_nursery(wet_bedroom())
  house.rooms[2].is_closet = each(false, true)
  expect past_bedroom(house, example_rules) == [walk_in, "675.00"]
}

test "a closet is taken whole, if the part with the doorway is marked" {
  var house = with_nook(wet_bedroom())
  expect past_bedroom(house, example_rules)
    == [walk_in, "4 A F4 Replace carpet 12.00 54.00", "729.00"]
  house.rooms[2].is_closet = true
  expect past_bedroom(unmarked(house), example_rules) == ["540.00"]
  house.openings[1].has_threshold = true
  expect past_bedroom(house, example_rules) == [walk_in, "675.00"]
}

test "water in a closet isn't carried out to the bedroom" {
  house = Plan { ..wet_bedroom(), patches: [spill_in_closet] }
  expect past_bedroom(house, example_rules)
    == ["2 A F1 Replace carpet 9.00 40.50", "2 A F2 Replace carpet 21.00 94.50", "135.00"]
}

test "a wet room keeps its closet when it's marked as one too" {
  var house = Plan { ..with_nursery(wet_bedroom()), patches: [spill_in_closet] }
  house.rooms[2].is_closet = true
  expect past_bedroom(unmarked(house), example_rules) == [
    "2 A F1 Replace carpet 9.00 40.50",
    "2 A F2 Replace carpet 21.00 94.50",
    "3 A F4 Replace carpet 100.00 450.00",
    "585.00",
  ]
  expect past_bedroom(house, example_rules) == past_bedroom(unmarked(house), example_rules)
}

test "a patched floor leaves its closet, and a continuous one takes it under F3" {
  var settings = example_rules
  settings.carpet.reach = :wet_area
  expect past_bedroom(wet_bedroom(), settings) == ["72.00"]
  settings.carpet.reach = :to_threshold
  expect past_bedroom(wet_bedroom(), settings) == ["2 A F3 Replace carpet 30.00 135.00", "675.00"]
}

test "a closet stays where the floor breaks at its doorway" {
  var house = wet_bedroom()
  match each(0..3) {
    0 => house.openings[0].has_threshold = true
    1 => house.rooms[1].finish = :vinyl
    else => house.openings[0].run.span = Span(61, 91)
  }

  expect past_bedroom(house, example_rules) == ["540.00"]
}

test "a closet can open off a dry part of the wet room" {
  var house = with_nursery(unmarked(wet_bedroom()))
  house.openings[0].kind = :open
  house.rooms[2].is_closet = true
  expect past_bedroom(house, example_rules)
    == ["2 A F2 Replace carpet 30.00 135.00", "3 A F4 Replace carpet 100.00 450.00", "1125.00"]
}

test "a shared closet goes to the first rule, and then to the earliest patch" {
  var house = with_nursery(wet_bedroom())
  house.patches = [puddle(1, rect(240, 48, 24, 24)), puddle(2, rect(48, 48, 24, 24))]
  expect past_bedroom(house, example_rules) == [
    "3 A F1 Replace carpet 16.00 72.00",
    "3 A F2 Replace carpet 84.00 378.00",
    walk_in,
    "1125.00",
  ]
  house.patches[0] = puddle(1, rect(48, 48, 24, 24))
  house.patches[1] = puddle(2, rect(168, 24, 12, 12))
  expect past_bedroom(house, example_rules)
    == ["2 B F1 Replace carpet 9.00 40.50", "2 B F2 Replace carpet 21.00 94.50", "675.00"]
}

test "a closet's flooring is like any other for built-ins, appliances and baseboard" {
  house = Plan {
    ..wet_bedroom(),
    cabinets: [
      Cabinet { id: 21, room: 2, kind: :washer, box: rect(177, 0, 27, 30), back: :north },
      Cabinet { id: 22, room: 2, kind: :base, box: rect(180, 48, 24, 24), back: :south },
    ],
  }

  expect past_bedroom(house, example_rules)
    == ["2 A F4 Replace carpet 26.00 117.00", "2 A C2 Pull and reset washer 1.00 85.00", "742.00"]
  var settings = example_rules
  settings.carpet.takes_baseboard = true
  expect past_bedroom(house, settings) == [
    "2 A F4 Replace carpet 26.00 117.00",
    "2 A B3 Replace baseboard 15.50 77.50",
    "2 A C2 Pull and reset washer 1.00 85.00",
    "2 A P1 Paint baseboard 15.50 23.25",
    "1112.50",
  ]
  expect past_bedroom(unmarked(house), settings) == ["809.75"]
}

test "a closet isn't one with its room for R2 or P2" {
  var house = wet_bedroom()
  house.cabinets = [
    Cabinet { id: 21, room: 1, kind: :base, box: rect(48, 48, 24, 24), back: :north },
    Cabinet { id: 22, room: 2, kind: :base, box: rect(180, 48, 24, 24), back: :south },
  ]
  house.patches.push(fixtures.stain(2, :north, Span(24, 60), 6))
  settings = Policy { ..example_rules, matching: :whole_room, painting: :whole_room }
  found = past_bedroom(house, settings)
  expect found[..found.size - 1] == ["2 A F4 Replace carpet 26.00 117.00"]
}

test "marking any room of a drawn house as a closet takes no new flooring away" (seed: u32) {
  set_time_limit(120s)
  job = drawn_job(seed)
  before = scope.of(job.plan, job.policy).areas_on(:floor)
  for at, room in job.plan.rooms {
    if room.is_closet { continue }
    var marked = copy job.plan
    marked.rooms[at].is_closet = true
    after = scope.of(marked, job.policy).areas_on(:floor)
    expect before.all(it => it.without(after).is_empty())
  }
}
