// Rules W1 to W3 say which wallboard a patch takes.
import ./geometry { Point, Rect, Side, Span, opposite }
import ./ledger { Part }
import ./plan { Opening, Patch, Plan, Room, WetWall, door_height }
import ./policy { Policy }
import ./surfaces { is_on_plan }

// One face of a wall, as it's seen from its room.
pub fn face(room: Room, side: Side) -> Rect {
  Rect(room.box.edge(side).span, Span(0, room.ceiling))
}

// The holes that openings make in a face.
pub fn gaps(plan: Plan, room: Room, side: Side) -> List<Rect> {
  plan.openings.filter(it => it.run.overlaps(room.box.edge(side))).map(it => {
    Rect(it.run.span, Span(0, if it.kind == :doorway { door_height } else { room.ceiling }))
  })
}

// Whether an opening is at this inch along one of a room's walls.
pub spec fn opens(opening: Opening, room: Room, side: Side, inch: Int) -> Bool {
  run = opening.run
  run.span.has(inch) and match side {
    :north => run.axis == :x and run.at == room.box.y.from
    :east => run.axis == :y and run.at == room.box.x.to
    :south => run.axis == :x and run.at == room.box.y.to
    :west => run.axis == :y and run.at == room.box.x.from
  }
}

// There's wallboard from corner to corner and from floor to ceiling, except in an opening. A
// doorway is 80 inches high.
pub spec fn is_board(plan: Plan, room: Room, side: Side, point: Point) -> Bool {
  (if side is :north | :south { room.box.x } else { room.box.y }).has(point.x)
    and 0 <= point.y < room.ceiling
    and not (any opening in plan.openings {
      opens(opening, room, side, point.x) and (opening.kind == :open or point.y < 80)
    })
}

// The wallboard within an area of a face.
pub fn board_in(plan: Plan, room: Room, side: Side, area: Rect) -> List<Rect> {
  claim every piece in result { face(room, side).contains(piece) and area.contains(piece) }
  claim every point: Point {
    result.any(it => it.has(point)) == (area.has(point) and is_board(plan, room, side, point))
  }

  face(room, side).shared(area).without(gaps(plan, room, side))
}

// Whether a square inch of floor is in a room, and at the foot of one of its walls.
pub spec fn is_at_foot(room: Room, side: Side, point: Point) -> Bool {
  room.box.has(point) and match side {
    :north => point.y == room.box.y.from
    :east => point.x == room.box.x.to - 1
    :south => point.y == room.box.y.to - 1
    :west => point.x == room.box.x.from
  }
}

// Where an area of floor comes up to one of a room's walls, if it does.
pub fn contact(room: Room, side: Side, area: Rect) -> Span? {
  claim every foot: Point {
    if is_at_foot(room, side, foot) {
      area.has(foot) == (result is some(span) and span.has(foot.along(side.axis)))
    }
  }

  inside = room.box.shared(area)
  if inside.is_empty() or inside.edge(side).at != room.box.edge(side).at { return none }
  inside.edge(side).span
}

// The walls that a patch on the floor reaches, as if each were wet up to `height`.
pub fn walls_reached(plan: Plan, patch: Patch, height: Int) -> List<WetWall> {
  :floor(water) = patch.wet else return []
  plan.rooms.flat_map(room => Side.all.filter_map(side => {
    WetWall { room: room.id, side, span: try contact(room, side, water), height }
  }))
}

// The lowest standard height that clears the water, or else the ceiling.
pub fn cut_height(policy: Policy, water: Int, ceiling: Int) -> Int {
  spec needed = water + policy.cut_clearance
  claim min(needed, ceiling) <= result <= ceiling
  claim result == ceiling or policy.cut_heights.any(it => it == result)
  claim every height in policy.cut_heights {
    if height >= needed { result <= height }
  }

  standard = policy.cut_heights.filter(it => Int(it) - policy.cut_clearance >= water).min()
    else return ceiling
  min(standard, ceiling)
}

// W1 cuts out the wallboard round a patch on a wall.
pub fn flood_cut(plan: Plan, policy: Policy, patch: Patch) -> List<Part> {
  :wall(wet) = patch.wet else return []
  cut_out(plan, policy, wet)
}

// W2 treats a wall as wet where a patch on the floor reaches it.
pub fn wicking(plan: Plan, policy: Policy, patch: Patch) -> List<Part> {
  claim every part in result { part.surface is :wallboard(_, _) and is_on_plan(plan, part) }

  walls_reached(plan, patch, policy.wick_height).flat_map(wet => cut_out(plan, policy, wet))
}

// W3 opens a wet wall from the room behind it too.
pub fn far_side(plan: Plan, policy: Policy, patch: Patch) -> List<Part> {
  claim every part in result { part.surface is :wallboard(_, _) and is_on_plan(plan, part) }

  if not policy.opens_far_side { return [] }
  wet_faces(plan, patch, policy.wick_height)
    .flat_map(wet => behind(plan, wet))
    .flat_map(wet => cut_out(plan, policy, wet))
}

pub fn cuts(plan: Plan, policy: Policy, patch: Patch) -> List<Part> {
  flood_cut(plan, policy, patch) + wicking(plan, policy, patch) + far_side(plan, policy, patch)
}

// Whether a patch lies at this foot of a wall, or is drawn on the wall above it.
pub spec fn wets_foot(patch: Patch, room: Room, side: Side, foot: Point) -> Bool {
  match patch.wet {
    :floor(water) => water.has(foot)
    :wall(wet) => wet.room == room.id and wet.side == side and wet.span.has(foot.along(side.axis))
  }
}

// The faces that a patch is drawn on, or that it reaches and climbs to `wick_height`.
pub fn wet_faces(plan: Plan, patch: Patch, wick_height: Int) -> List<WetWall> {
  claim every room in plan.rooms {
    every side in Side.all {
      every foot: Point {
        if is_at_foot(room, side, foot) and wets_foot(patch, room, side, foot) {
          result.any(
            it => it.room == room.id and it.side == side and it.span.has(foot.along(side.axis))
          )
        }
      }
    }
  }

  match patch.wet {
    :wall(wet) => [wet]
    :floor(_) => walls_reached(plan, patch, wick_height)
  }
}

fn behind(plan: Plan, wet: WetWall) -> List<WetWall> {
  near = plan.room(wet.room) else return []
  side = opposite(wet.side)
  plan.rooms
    .filter(far => far.box.edge(side).is_in_line_with(near.box.edge(wet.side)))
    .map(far => WetWall { ..wet, room: far.id, side })
}

// Water that only lies in a doorway wets no wallboard, so the margin is added to what's really wet.
fn cut_out(plan: Plan, policy: Policy, wet: WetWall) -> List<Part> {
  claim every part in result {
    part.surface == :wallboard(wet.room, wet.side) and is_on_plan(plan, part)
  }

  claim if plan.room(wet.room) is some(its_room) {
    every point: Point {
      if wet.area().has(point) and is_board(plan, its_room, wet.side, point) {
        result.any(it => it.area.has(point))
      }
    }
  }

  room = plan.room(wet.room) else return []
  heights = Span(0, cut_height(policy, wet.height, room.ceiling))
  board_in(plan, room, wet.side, wet.area())
    .flat_map(
      soaked => board_in(plan, room, wet.side, Rect(soaked.x.grown(policy.wall_margin), heights))
    )
    .map(area => Part { room: room.id, surface: :wallboard(room.id, wet.side), area })
}
