// Rule F4. The figures were worked out by hand.
import ./estimate { Heading }
import ./fixtures { puddle, spill_in_closet, wet_bedroom, with_nook, with_nursery }
import ./geometry { Span, rect }
import ./houses { drawn_job }
import ./job { Job }
import ./plan { Cabinet, Plan }
import ./policy { Policy, example_rules }
import ./repair { Repair }
import ./scope

// The room, patch, rule and quantity of each line outside the bedroom, and then the whole total.
fn summary(house: Plan, settings: Policy = example_rules) -> List<Text> {
  lines = Repair.of(Job { title: "", plan: house, policy: settings }).lines
  lines.all.filter(it => it.heading.room != 1).map(line => {
    Heading { room, cause, .. } = line.heading
    patch = house.patch(cause.patch) else panic("no patch")
    "{room} {patch.letter()} {cause.rule.code} {line.quantity()}"
  }) + ["{lines.total(settings)}"]
}

fn unmarked(take house: Plan) -> Plan {
  house.rooms[1].is_closet = false
  house
}

test "a closet goes with its room once it's marked" {
  expect summary(unmarked(wet_bedroom())) == ["540.00"]
  expect summary(wet_bedroom()) == ["2 A F4 30.00", "675.00"]
}

test "F4 doesn't go on from a closet, even into another" {
  var house = with_nursery(wet_bedroom())
  house.rooms[2].is_closet = each(false, true)
  expect summary(house) == ["2 A F4 30.00", "675.00"]
}

test "a closet is taken whole, if the part with the doorway is marked" {
  var house = with_nook(wet_bedroom())
  expect summary(house) == ["2 A F4 30.00", "4 A F4 12.00", "729.00"]
  house.rooms[2].is_closet = true
  expect summary(unmarked(house)) == ["540.00"]
  house.openings[1].has_threshold = true
  expect summary(house) == ["2 A F4 30.00", "675.00"]
}

test "water in a closet isn't carried out to the bedroom" {
  house = Plan { ..wet_bedroom(), patches: [spill_in_closet] }
  expect summary(house) == ["2 A F1 9.00", "2 A F2 21.00", "135.00"]
}

test "a wet room keeps its closet when it's marked as one too" {
  var house = Plan { ..with_nursery(wet_bedroom()), patches: [spill_in_closet] }
  house.rooms[2].is_closet = true
  expect summary(unmarked(house)) == ["2 A F1 9.00", "2 A F2 21.00", "3 A F4 100.00", "585.00"]
  expect summary(house) == summary(unmarked(house))
}

test "a patched floor leaves its closet, and a continuous one takes it under F3" {
  var settings = example_rules
  settings.carpet.reach = :wet_area
  expect summary(wet_bedroom(), settings: settings) == ["72.00"]
  settings.carpet.reach = :to_threshold
  expect summary(wet_bedroom(), settings: settings) == ["2 A F3 30.00", "675.00"]
}

test "a closet stays where the floor breaks at its doorway" {
  var house = wet_bedroom()
  match each(0..3) {
    0 => house.openings[0].has_threshold = true
    1 => house.rooms[1].finish = :vinyl
    else => house.openings[0].run.span = Span(61, 91)
  }

  expect summary(house) == ["540.00"]
}

test "a closet can open off a dry part of the wet room" {
  var house = with_nursery(unmarked(wet_bedroom()))
  house.openings[0].kind = :open
  house.rooms[2].is_closet = true
  expect summary(house) == ["2 A F2 30.00", "3 A F4 100.00", "1125.00"]
}

test "a shared closet goes to the first rule, and then to the earliest patch" {
  var house = with_nursery(wet_bedroom())
  house.patches = [puddle(1, rect(240, 48, 24, 24)), puddle(2, rect(48, 48, 24, 24))]
  expect summary(house) == ["3 A F1 16.00", "3 A F2 84.00", "2 A F4 30.00", "1125.00"]
  house.patches[0] = puddle(1, rect(48, 48, 24, 24))
  house.patches[1] = puddle(2, rect(168, 24, 12, 12))
  expect summary(house) == ["2 B F1 9.00", "2 B F2 21.00", "675.00"]
}

test "a closet's flooring is like any other for built-ins, appliances and baseboard" {
  house = Plan {
    ..wet_bedroom(),
    cabinets: [
      Cabinet { id: 21, room: 2, kind: :washer, box: rect(177, 0, 27, 30), back: :north },
      Cabinet { id: 22, room: 2, kind: :base, box: rect(180, 48, 24, 24), back: :south },
    ],
  }

  expect summary(house) == ["2 A F4 26.00", "2 A C2 1.00", "742.00"]
  var settings = example_rules
  settings.carpet.takes_baseboard = true
  expect summary(house, settings: settings)
    == ["2 A F4 26.00", "2 A B3 15.50", "2 A C2 1.00", "2 A P1 15.50", "1112.50"]
  expect summary(unmarked(house), settings: settings) == ["809.75"]
}

test "a closet isn't one with its room for R2 or P2" {
  var house = wet_bedroom()
  house.cabinets = [
    Cabinet { id: 21, room: 1, kind: :base, box: rect(48, 48, 24, 24), back: :north },
    Cabinet { id: 22, room: 2, kind: :base, box: rect(180, 48, 24, 24), back: :south },
  ]
  house.patches.push(fixtures.stain(2, :north, Span(24, 60), 6))
  settings = Policy { ..example_rules, matching: :whole_room, painting: :whole_room }
  found = summary(house, settings: settings)
  expect found[..found.size - 1] == ["2 A F4 26.00"]
}

test "marking any room of a drawn house as a closet takes no new flooring away" (seed: u32) {
  set_time_limit(120s)
  job = drawn_job(seed)
  before = scope.of(job.plan, job.policy).areas_on(:floor)
  for at, room in job.plan.rooms {
    if room.is_closet { continue }
    var marked = copy job.plan
    marked.rooms[at].is_closet = true
    after = scope.of(marked, job.policy).areas_on(:floor)
    expect before.all(it => it.without(after).is_empty())
  }
}
