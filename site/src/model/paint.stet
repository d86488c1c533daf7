// Rules P1 and P2 say what's painted.
import ./baseboard
import ./cabinets
import ./geometry { Point, Rect, Side, Span }
import ./ledger { Part }
import ./plan { Cabinet, Patch, Plan, Room }
import ./policy { Policy }
import ./stretches { Stretch, are_whole, is_wall, same_walls, takes_in, walls_round }
import ./surfaces { is_on_plan, is_on_room }
import ./wallboard

// Wallboard shows unless a cabinet of any kind, or a dishwasher, is right against it and covers it.
pub spec fn shows(plan: Plan, room: Room, side: Side, point: Point) -> Bool {
  wallboard.is_board(plan, room, side, point)
    and not (any cabinet in plan.cabinets { hides(cabinet, room, side, point) })
}

spec fn hides(cabinet: Cabinet, room: Room, side: Side, point: Point) -> Bool {
  box = cabinet.box
  cabinet.room == room.id
    and cabinet.kind is :base | :sink | :vanity | :pantry | :upper | :dishwasher
    and cabinet.kind.bottom <= point.y < cabinet.kind.top
    and match side {
      :north => box.y.from == room.box.y.from and box.x.has(point.x)
      :east => box.x.to == room.box.x.to and box.y.has(point.x)
      :south => box.y.to == room.box.y.to and box.x.has(point.x)
      :west => box.x.from == room.box.x.from and box.y.has(point.x)
    }
}

pub spec fn is_on_what_shows(plan: Plan, part: Part) -> Bool {
  part.surface is :wall_paint(id, side)
    and (any room in plan.rooms { room.id == id and all_shows(plan, room, side, part.area) })
}

spec fn all_shows(plan: Plan, room: Room, side: Side, area: Rect) -> Bool {
  every point: Point {
    if area.has(point) { shows(plan, room, side, point) }
  }
}

// P1 paints the new wallboard that shows, and all the new baseboard.
pub fn new_work(plan: Plan, policy: Policy, patch: Patch) -> List<Part> {
  claim every part in result {
    part.surface is :wall_paint(_, _) | :baseboard_paint(_, _) and is_on_plan(plan, part)
  }

  claim every part in result {
    if part.surface is :wall_paint(_, _) { is_on_what_shows(plan, part) }
  }

  if policy.painting == :off { return [] }
  on_new_board(plan, policy, patch) + on_new_baseboard(plan, policy, patch)
}

pub fn on_new_board(plan: Plan, policy: Policy, patch: Patch) -> List<Part> {
  claim every part in result { is_on_what_shows(plan, part) and is_on_plan(plan, part) }

  claim every cut in wallboard.cuts(plan, policy, patch) {
    every point: Point {
      if cut.surface is :wallboard(id, side)
          and plan.room(id) is some(room)
          and cut.area.has(point)
          and shows(plan, room, side, point) {
        result.any(it => it.surface == :wall_paint(id, side) and it.area.has(point))
      }
    }
  }

  wallboard.cuts(plan, policy, patch).flat_map(cut => {
    :wallboard(id, side) = cut.surface else return []
    room = plan.room(id) else return []
    showing_in(plan, room, side, cut.area)
  })
}

pub fn on_new_baseboard(plan: Plan, policy: Policy, patch: Patch) -> List<Part> {
  claim every part in result {
    part.surface is :baseboard_paint(_, _) and is_on_plan(plan, part)
  }

  claim every part in baseboard.new_baseboard(plan, policy, patch) {
    if part.surface is :baseboard(id, side) {
      result.any(it => it.surface == :baseboard_paint(id, side) and it.area == part.area)
    }
  }

  baseboard.new_baseboard(plan, policy, patch).filter_map(part => {
    :baseboard(id, side) = part.surface else return none
    Part { ..part, surface: :baseboard_paint(id, side) }
  })
}

// P2 paints all that shows of the same wall or the whole room, where some new wallboard shows.
pub fn blending(plan: Plan, policy: Policy, patch: Patch) -> List<Part> {
  claim every part in result { is_on_what_shows(plan, part) and is_on_plan(plan, part) }

  if policy.painting is :off | :new_work { return [] }
  all_over(plan, walls_to_blend(plan, policy, on_new_board(plan, policy, patch)))
}

pub fn all_over(plan: Plan, walls: [Stretch]) -> List<Part> {
  proved require walls.all(it => plan.rooms.has(it.room))
  claim every part in result { is_on_what_shows(plan, part) and is_on_plan(plan, part) }
  claim every part in result {
    any wall in walls {
      part.surface == :wall_paint(wall.room.id, wall.side) and wall.span.contains(part.area.x)
    }
  }

  claim every wall in walls {
    every point: Point {
      if wall.span.has(point.x) and shows(plan, wall.room, wall.side, point) {
        result.any(it => it.surface == :wall_paint(wall.room.id, wall.side) and it.area.has(point))
      }
    }
  }

  walls.flat_map(it => showing_in(plan, it.room, it.side, Rect(it.span, Span(0, it.room.ceiling))))
}

pub fn walls_to_blend(plan: Plan, policy: Policy, fresh: [Part]) -> List<Stretch> {
  claim every wall in result { plan.rooms.has(wall.room) }
  claim are_whole(plan, result)
  claim every part in fresh {
    every room in plan.rooms {
      every side: Side {
        every inch: Int {
          if part.room == room.id
              and part.surface == :wall_paint(room.id, side)
              and part.area.x.has(inch)
              and is_wall(plan, room, side, inch) {
            takes_in(result, room, side, inch)
          }
        }
      }
    }
  }

  walls = walls_round(plan, plan.rooms.filter(room => fresh.any(it => it.room == room.id)))

  if policy.painting == :whole_room { return walls }
  same_walls(plan, walls, under(fresh, walls))
}

// The stretches that have some of this paint on them.
fn under(fresh: [Part], walls: [Stretch]) -> List<Stretch> {
  claim every wall in result { walls.has(wall) }
  claim every part in fresh {
    every room: Room {
      every side: Side {
        every inch: Int {
          if part.surface == :wall_paint(room.id, side)
              and part.area.x.has(inch)
              and takes_in(walls, room, side, inch) {
            takes_in(result, room, side, inch)
          }
        }
      }
    }
  }

  walls.filter(wall => fresh.any(it => {
    it.surface == :wall_paint(wall.room.id, wall.side) and it.area.x.overlaps(wall.span)
  }))
}

// Paint for the wallboard within an area of a face, less what a cabinet or a dishwasher hides.
fn showing_in(plan: Plan, room: Room, side: Side, area: Rect) -> List<Part> {
  claim every part in result {
    part.surface == :wall_paint(room.id, side) and is_on_room(room, part)
  }

  claim every part in result {
    area.contains(part.area) and all_shows(plan, room, side, part.area)
  }

  claim every point: Point {
    result.any(it => it.area.has(point)) == (area.has(point) and shows(plan, room, side, point))
  }

  hidden = plan.cabinets_in(room)
    .filter(it => it.kind.is_fitted() or it.kind.mount == :hung)
    .filter(it => cabinets.is_near_wall(it, room, side, 0))
    .map(it => cabinets.silhouette(it, side))
  prove every point: Point {
    hidden.any(it => it.has(point)) == plan.cabinets.any(it => hides(it, room, side, point))
  }

  boards = wallboard.board_in(plan, room, side, area)
  pieces = boards.flat_map(board => uncovered(board, hidden))
  prove every point: Point {
    pieces.any(it => it.has(point))
      == (boards.any(it => it.has(point)) and not hidden.any(it => it.has(point)))
  }

  pieces.map(piece => Part { room: room.id, surface: :wall_paint(room.id, side), area: piece })
}

fn uncovered(board: Rect, hidden: [Rect]) -> List<Rect> {
  claim every piece in result { board.contains(piece) }
  claim every point: Point {
    result.any(it => it.has(point)) == (board.has(point) and not hidden.any(it => it.has(point)))
  }

  board.without(hidden)
}
