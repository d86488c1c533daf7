// What's true of the paint, for every plan and all the company's settings.
import ./buildable
import ./geometry { Point, Side }
import ./ledger { Spot }
import ./lemmas/blending
import ./lemmas/entries { is_entered, is_new_baseboard, is_new_wallboard, origin_of }
import ./paint { shows }
import ./plan { Plan, Room }
import ./policy { Policy }
import ./scope
import ./stretches { takes_in }
import ./wallboard

pub spec fn paint_at(room: Room, side: Side, point: Point) -> Spot {
  Spot { surface: :wall_paint(room.id, side), point }
}

pub proof fn no_hidden_wall_is_painted(
  plan: Plan,
  policy: Policy,
  room: Room,
  side: Side,
  point: Point,
) {
  require buildable.is_numbering(buildable.ids_on(plan)) and plan.rooms.has(room)
  require scope.of(plan, policy).includes(paint_at(room, side, point))
  claim shows(plan, room, side, point)
}

pub proof fn no_new_wallboard_is_left_bare(
  plan: Plan,
  policy: Policy,
  room: Room,
  side: Side,
  point: Point,
) {
  require buildable.is_numbering(buildable.ids_on(plan)) and plan.rooms.has(room)
  require policy.painting != :off and shows(plan, room, side, point)
  require every patch in plan.patches { paint.new_work(plan, policy, patch) returns _ }

  spec spot = Spot { surface: :wallboard(room.id, side), point }

  require scope.of(plan, policy).includes(spot)

  claim scope.of(plan, policy).includes(paint_at(room, side, point))

  entry = scope.of(plan, policy).entries.first_where(it => it.part.covers(spot)) else return
  (patch, cut) = origin_of(plan, policy, entry) else return
  prove cut.covers(spot)
  is_new_wallboard(plan, policy, patch, entry.cause.rule, cut)
  prove wallboard.cuts(plan, policy, patch).has(cut)
  spec wanted = paint_at(room, side, point)
  prove paint.on_new_board(plan, policy, patch) returns _
  prove plan.room(room.id) == room
    and cut.surface == :wallboard(room.id, side)
    and cut.area.has(point)
  prove paint.on_new_board(plan, policy, patch)
    .any(it => it.surface == :wall_paint(room.id, side) and it.area.has(point))
  prove paint.on_new_board(plan, policy, patch).any(it => it.covers(wanted))
  is_entered(plan, policy, patch, :new_paint, wanted)
}

pub proof fn no_new_baseboard_is_left_bare(
  plan: Plan,
  policy: Policy,
  room: Int,
  side: Side,
  point: Point,
) {
  require buildable.is_numbering(buildable.ids_on(plan)) and policy.painting != :off
  require every patch in plan.patches { paint.new_work(plan, policy, patch) returns _ }

  spec spot = Spot { surface: :baseboard(room, side), point }
  spec wanted = Spot { surface: :baseboard_paint(room, side), point }

  require scope.of(plan, policy).includes(spot)

  claim scope.of(plan, policy).includes(wanted)

  entry = scope.of(plan, policy).entries.first_where(it => it.part.covers(spot)) else return
  (patch, part) = origin_of(plan, policy, entry) else return
  prove paint.new_work(plan, policy, patch) returns _
  is_new_baseboard(plan, policy, patch, entry.cause.rule, part)
  prove paint.on_new_baseboard(plan, policy, patch).any(it => it.covers(wanted))
  covering =
    paint.on_new_baseboard(plan, policy, patch).first_where(it => it.covers(wanted)) else return
  prove scope.asked_by(plan, policy, patch, :new_paint).has(covering)
  is_entered(plan, policy, patch, :new_paint, wanted)
}

// An inch along one side of a room.
pub data Post { room: Room, inch: Int }

// A wall is any row of posts, each going on from the last.
pub spec fn is_one_wall(plan: Plan, side: Side, wall: [Post]) -> Bool {
  wall.all(it => plan.rooms.has(it.room))
    and (every i in 1..wall.size {
      stretches.goes_on(plan, side, wall[i - 1].room, wall[i - 1].inch, wall[i].room, wall[i].inch)
    })
}

// If any of a wall is painted, so is all of it that shows.
pub proof fn no_wall_is_left_half_painted(
  plan: Plan,
  policy: Policy,
  side: Side,
  wall: [Post],
  painted: Int,
  low: Int,
  other: Int,
  high: Int,
) {
  require buildable.is_numbering(buildable.ids_on(plan))
    and policy.painting is :same_wall | :whole_room
  require is_one_wall(plan, side, wall) and 0 <= painted < wall.size and 0 <= other < wall.size

  // This only leaves out an estimate that's never finished.
  require every patch in plan.patches { paint.blending(plan, policy, patch) returns _ }

  spec (here, there) =
    (Point { x: wall[painted].inch, y: low }, Point { x: wall[other].inch, y: high })

  require scope.of(plan, policy).includes(paint_at(wall[painted].room, side, here))
  require shows(plan, wall[other].room, side, there)

  claim scope.of(plan, policy).includes(paint_at(wall[other].room, side, there))

  // The patch that's charged with the first spot blends its post, and so every post in the row.
  buildable.ids_find_their_own(plan)
  spec spot = paint_at(wall[painted].room, side, here)
  entry = scope.of(plan, policy).entries.first_where(it => it.part.covers(spot)) else return
  (patch, part) = origin_of(plan, policy, entry) else return
  spec rule = entry.cause.rule
  prove paint.blending(plan, policy, patch) returns _
  fresh = paint.on_new_board(plan, policy, patch)
  blended = paint.walls_to_blend(plan, policy, fresh)
  parts = paint.all_over(plan, blended)
  spec room = wall[painted].room
  prove part.covers(spot) and rule is :new_paint | :blending
  if rule == :new_paint {
    prove fresh.has(part) and part.room == room.id
  } else {
    prove parts.has(part)
    blending.is_from_a_stretch(plan, blended, part, room, side, here)
  }

  // Each of the two posts is blended just if the row's first one is.
  blending.all_or_none(plan, side, wall, blended, painted)

  // So the other post is blended too.
  blending.all_or_none(plan, side, wall, blended, other)
  blending.stretch_is_painted(plan, blended, parts, wall[other].room, side, there)

  // What P2 asks for is in the ledger.
  is_entered(plan, policy, patch, :blending, paint_at(wall[other].room, side, there))
}
