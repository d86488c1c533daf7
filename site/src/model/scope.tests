import ./arrows
import ./fixtures { cabinet, corner_kitchen, puddle, stain, three_rooms }
import ./geometry { Point, Span, rect }
import ./ledger { Surface }
import ./plan { Finish, OpeningKind }
import ./policy { Reach, old_claim_rules }
import ./readings { pulls }

fn amounts(ledger: Ledger) -> Map<Surface, Int> {
  var found = Map<Surface, Int>()
  for entry in ledger.entries {
    found.get_or_insert(entry.part.surface, 0) += entry.part.area.area()
  }

  found
}

test "wet flooring is charged to the patch that wet it, and not to one that only spreads there" {
  patches = [puddle(1, rect(24, 24, 24, 24)), puddle(2, rect(144, 24, 24, 24))]
  ledger = of(Plan { ..three_rooms(), patches: patches }, old_claim_rules)
  floor = ledger.entries.filter(it => it.part.surface == :floor and it.part.room == 2)
  expect floor.all(it => it.cause.patch == 102)
  expect floor.filter(it => it.cause.rule == :wet_floor).map(it => it.part.area)
    == [rect(132, 12, 48, 48)]
  expect floor.filter(it => it.cause.rule == :rest_of_room).sum(it => it.part.area.area())
    == 120 * 120 - 48 * 48
}

test "two cuts of different heights share the board where they overlap" {
  patches = [stain(1, :north, Span(24, 48), 6), stain(2, :north, Span(48, 72), 20)]
  found = amounts(of(Plan { ..three_rooms(), patches: patches }, old_claim_rules))
  expect found.get(:wallboard(1, :north)) == 24 * 24 + 48 * 48
  expect found.get(:baseboard(1, :north)) == 72
}

fn corner_with_puddle(water: geometry.Rect) -> Plan {
  var house = corner_kitchen(0)
  house.patches.push(puddle(2, water))
  house
}

test "a blocker is charged to the same patch as what it blocks, though an earlier one needs both" {
  expect pulls(corner_with_puddle(rect(6, 6, 6, 6)), old_claim_rules) == ["21 B C1", "23 B C5"]
}

test "a blocker that another rule pulls is charged to that rule, even for a later patch" {
  expect pulls(corner_with_puddle(rect(6, 30, 6, 6)), old_claim_rules) == ["23 B C1", "21 A C3"]
}

// The generated patches are in whole feet, so that they often overlap and meet the walls.
type Feet = Int where 0 <= it <= 9
data Leak { column: Feet, row: Feet, width: Feet, depth: Feet }
data Terms { is_tile: Bool, has_threshold: Bool, kind: OpeningKind }

fn Leak.box(self) -> geometry.Rect {
  rect(@column * 36, @row * 12, (@width + 1) * 12, (@depth + 1) * 12)
}

test "the order of the patches, or drawing them all twice, changes no quantity" (
  leaks: [Leak; 3],
  under_built_ins: Bool,
) {
  settings = Policy {
    ..old_claim_rules,
    wick_height: 6,
    opens_far_side: true,
    floors_under_built_ins: under_built_ins,
  }

  house = Plan { ..three_rooms(), cabinets: [cabinet(21, :sink, 24), cabinet(22, :fridge, 60)] }
  patches = List.filled_by(3, i => puddle(i + 1, leaks[i].box()))
  again = List.filled_by(3, i => puddle(i + 4, leaks[i].box()))
  once = amounts(of(Plan { ..house, patches }, settings))
  expect amounts(of(Plan { ..house, patches: patches.reversed() }, settings)) == once
  expect amounts(of(Plan { ..house, patches: patches + again }, settings)) == once
}

test "the flooring and its arrows agree with a count of its square feet, one at a time" (
  leaks: [Leak; 2],
  rooms: [Terms; 3],
  reach: Reach,
) {
  var house = Plan {
    ..three_rooms(),
    patches: List.filled_by(2, i => puddle(i + 1, leaks[i].box())),
  }

  for i, terms in rooms {
    if terms.is_tile { house.rooms[i].finish = Finish.tile }
    if i < 2 {
      house.openings[i].has_threshold = terms.has_threshold
      house.openings[i].kind = terms.kind
    }
  }

  var settings = Policy { ..old_claim_rules, floor_margin: 0 }
  settings.hardwood.reach = reach

  var wet_feet = [0, 0, 0]
  for x in 0..30 {
    for y in 0..10 {
      if leaks.any(it => it.box().has(Point { x: x * 12, y: y * 12 })) { wet_feet[x / 10] += 1 }
    }
  }

  var expected = 0, under_f3 = 0, is_crossed = [false, false]
  for i in 0..3 {
    var is_whole = false, is_in_a_wet_room = false
    for source in 0..3 {
      (west, east) = (min(i, source), max(i, source))
      is_open = rooms[west..east].all(it => not it.has_threshold)
        and rooms[west..east + 1].all(it => not it.is_tile)
      is_one_room = rooms[west..east].all(it => it.kind == :open)
      goes_that_far = reach == :to_threshold or (reach == :whole_room and is_one_room)
      if wet_feet[source] > 0 and is_open and goes_that_far {
        is_whole = true
        if is_one_room { is_in_a_wet_room = true }
        for between in west..east { is_crossed[between] = true }
      }
    }

    expected += if is_whole { 100 } else { wet_feet[i] }
    if is_whole and not is_in_a_wet_room { under_f3 += 100 }
  }

  ledger = of(house, settings)
  expect (amounts(ledger).get(:floor) else 0) == expected * 144
  expect ledger.entries.filter(it => it.cause.rule == :continuous).sum(it => it.part.area.area())
    == under_f3 * 144
  drawn = arrows.of(house, settings)
  expect house.openings.map(opening => drawn.any(it => it.opening == opening)) == is_crossed
}
