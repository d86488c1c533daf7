import ./fixtures { cabinet, no_wall, puddle, stain, wet_den }
import ./geometry { Run, Span, rect }
import ./plan { Cabinet, CabinetKind, Opening, WetWall }
import ./policy { Painting, old_claim_rules }
import ./readings { summary_where }

// The lines of paint and the whole total, under an old claim's rules with just paint changed.
fn paint_lines(house: Plan, painting: Painting) -> List<Text> {
  rules = Policy { ..old_claim_rules, painting }
  summary_where(house, rules, it => it.trade() is :wall_paint | :baseboard_paint)
}

const new_board = "1 A P1 Paint wall 10.00 11.00"
const new_trim = "1 A P1 Paint baseboard 5.00 7.50"

test "the den's new wallboard and baseboard are painted, unless paint is off" {
  expect paint_lines(wet_den(), :new_work) == [new_board, new_trim, "83.50"]
  expect paint_lines(wet_den(), :off) == ["65.00"]
}

// The square feet of the den's cut that show, with a 2-foot cabinet this far in front of them.
fn showing_behind(kind: CabinetKind, gap: Int, back: Side) -> Int {
  one = Cabinet { id: 21, room: 1, kind, box: rect(24, gap, 24, 24), back }
  house = Plan { ..wet_den(), cabinets: [one] }
  on_new_board(house, old_claim_rules, house.patches[0]).sum(it => it.area.area()) / 144
}

test showing_behind {
  :base, 0, :north       => 6
  :base, 0, :west        => 6
  :base, 1, :north       => 10
  :pantry, 0, :north     => 6
  :dishwasher, 0, :north => 6
  :upper, 0, :north      => 10
  :range, 0, :north      => 10
  :fridge, 0, :north     => 10
  :washer, 0, :north     => 10
}

test "new baseboard is painted where no wall is cut, and once where two patches need it" {
  var house = wet_den()
  house.patches = [puddle(1, rect(24, 0, 12, 12)), puddle(2, rect(36, 0, 12, 12))]
  expect paint_lines(house, :new_work)[..2]
    == ["1 A P1 Paint baseboard 3.00 4.50", "1 B P1 Paint baseboard 1.00 1.50"]
}

test "the den's paint is blended over its doorway, or round the whole room" {
  expect paint_lines(wet_den(), :same_wall)
    == [new_board, new_trim, "1 A P2 Paint wall 66.00 72.60", "156.10"]
  expect paint_lines(wet_den(), :whole_room)
    == [new_board, new_trim, "1 A P2 Paint wall 322.00 354.20", "437.70"]
}

test "a second patch on the den's wall takes its own new work, and adds no paint" {
  var house = wet_den()
  house.patches.push(stain(2, :north, Span(48, 72), 18))
  expect paint_lines(house, :same_wall) == [
    new_board,
    new_trim,
    "1 B P1 Paint wall 10.00 11.00",
    "1 B P1 Paint baseboard 1.00 1.50",
    "1 A P2 Paint wall 56.00 61.60",
    "202.60",
  ]
}

test "a wall cabinet hides what's behind it, and isn't pulled for paint" {
  upper = Cabinet { ..cabinet(21, :upper, 24), box: rect(24, 0, 36, 12) }
  expect paint_lines(Plan { ..wet_den(), cabinets: [upper] }, :same_wall)
    == [new_board, new_trim, "1 A P2 Paint wall 58.50 64.35", "147.85"]
}

test "a cut that's wholly hidden brings no paint, and one that shows by an inch brings the wall" {
  var house = wet_den()
  house.cabinets = [Cabinet { ..cabinet(21, :base, 12), box: rect(12, 0, 60, 24) }]
  expect blending(house, Policy { ..old_claim_rules, painting: :whole_room }, house.patches[0])
    == []
  house.cabinets[0].box.x.to = 71
  expect blending(house, Policy { ..old_claim_rules, painting: :same_wall }, house.patches[0])
      .sum(it => it.area.area())
    == 76 * 144 - 59 * 36
}

test "a No wall gap ends the wall" {
  var house = wet_den()
  house.openings[0].kind = :open
  expect paint_lines(house, :same_wall)[2] == "1 A P2 Paint wall 54.00 59.40"
}

// A tile kitchen with a wet north wall, and a hardwood dining room beyond this much No wall.
fn kitchen_and_dining(gap: Span) -> Plan {
  var house = Plan {
    ..wet_den(),
    openings: [Opening { ..no_wall(11, 144, gap), has_threshold: true }],
  }

  house.rooms.push(Room { id: 2, name: "Dining room", box: rect(144, 0, 120, 120) })
  house
}

test "a wall runs on into the next part of the room, unless a stub makes a corner" {
  kitchen = "1 A P2 Paint wall 86.00 94.60"
  expect paint_lines(kitchen_and_dining(Span(0, 120)), :same_wall)[2..]
    == [kitchen, "2 A P2 Paint wall 80.00 88.00", "266.10"]
  stubbed = kitchen_and_dining(Span(12, 120))
  expect paint_lines(stubbed, :same_wall)[2..] == [kitchen, "178.10"]
  expect paint_lines(stubbed, :whole_room)[2..]
    == ["1 A P2 Paint wall 270.00 297.00", "2 A P2 Paint wall 248.00 272.80", "653.30"]
}

fn rooms_blended(house: Plan) -> List<Int> {
  parts = blending(house, Policy { ..old_claim_rules, painting: :same_wall }, house.patches[0])
  [1, 2].filter(id => parts.any(it => it.room == id))
}

// The kitchen and the dining room, mirrored so that the dining room is to the south.
fn transposed(take house: Plan) -> Plan {
  for edit room in house.rooms { room.box = Rect(room.box.y, room.box.x) }
  for edit opening in house.openings { opening.run.axis = :x }
  house
}

test "on every side and from either part, an inch of stub, a doorway or a jog ends the wall" {
  (side, wet_room) = (Side.all[each(0..4)], each(1, 2))
  from = if wet_room == 1 { 24 } else { 168 }
  wet = WetWall { room: wet_room, side, span: Span(from, from + 12), height: 6 }
  (near_stub, far_stub) = if side is :north | :west {
    (Span(1, 120), Span(0, 119))
  } else {
    (Span(0, 119), Span(1, 120))
  }

  var doorway = kitchen_and_dining(Span(0, 120)), jog = kitchen_and_dining(Span(0, 120))
  doorway.openings[0].kind = :doorway
  jog.rooms[1].box.y = Span(-1, 121)
  for (drawn, expected) in [
    (kitchen_and_dining(far_stub), [1, 2].list()),
    (kitchen_and_dining(near_stub), [wet_room].list()),
    (doorway, [wet_room].list()),
    (jog, [wet_room].list()),
  ] {
    var house = if side.axis == :x { copy drawn } else { transposed(drawn) }
    house.patches[0].wet = :wall(wet)
    expect rooms_blended(house) == expected
  }
}
