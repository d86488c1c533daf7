// Rules P1 and P2 say what's painted.
import ./baseboard
import ./cabinets
import ./chain
import ./geometry { Point, Rect, Side, Span }
import ./ledger { Part }
import ./open_plan
import ./plan { Cabinet, Patch, Plan, Room }
import ./policy { Policy }
import ./surfaces { is_on_plan, is_on_room }
import ./wallboard

// Wallboard shows unless a cabinet of any kind, or a dishwasher, is right against it and covers it.
pub spec fn shows(plan: Plan, room: Room, side: Side, point: Point) -> Bool {
  wallboard.is_board(plan, room, side, point)
    and not (any cabinet in plan.cabinets { hides(cabinet, room, side, point) })
}

spec fn hides(cabinet: Cabinet, room: Room, side: Side, point: Point) -> Bool {
  box = cabinet.box
  cabinet.room == room.id
    and cabinet.kind is :base | :sink | :vanity | :pantry | :upper | :dishwasher
    and cabinet.kind.bottom <= point.y < cabinet.kind.top
    and match side {
      :north => box.y.from == room.box.y.from and box.x.has(point.x)
      :east => box.x.to == room.box.x.to and box.y.has(point.x)
      :south => box.y.to == room.box.y.to and box.x.has(point.x)
      :west => box.x.from == room.box.x.from and box.y.has(point.x)
    }
}

pub spec fn is_on_what_shows(plan: Plan, part: Part) -> Bool {
  part.surface is :wall_paint(id, side)
    and (any room in plan.rooms { room.id == id and all_shows(plan, room, side, part.area) })
}

spec fn all_shows(plan: Plan, room: Room, side: Side, area: Rect) -> Bool {
  every point: Point {
    if area.has(point) { shows(plan, room, side, point) }
  }
}

// P1 paints the new wallboard that shows, and all the new baseboard.
pub fn new_work(plan: Plan, policy: Policy, patch: Patch) -> List<Part> {
  claim every part in result {
    part.surface is :wall_paint(_, _) | :baseboard_paint(_, _) and is_on_plan(plan, part)
  }

  claim every part in result {
    if part.surface is :wall_paint(_, _) { is_on_what_shows(plan, part) }
  }

  if policy.painting == :off { return [] }
  on_new_board(plan, policy, patch) + on_new_baseboard(plan, policy, patch)
}

fn on_new_board(plan: Plan, policy: Policy, patch: Patch) -> List<Part> {
  claim every part in result { is_on_what_shows(plan, part) and is_on_plan(plan, part) }

  wallboard.cuts(plan, policy, patch).flat_map(cut => {
    :wallboard(id, side) = cut.surface else return []
    room = plan.room(id) else return []
    showing_in(plan, room, side, cut.area)
  })
}

fn on_new_baseboard(plan: Plan, policy: Policy, patch: Patch) -> List<Part> {
  claim every part in result {
    part.surface is :baseboard_paint(_, _) and is_on_plan(plan, part)
  }

  baseboard.new_baseboard(plan, policy, patch).filter_map(part => {
    :baseboard(id, side) = part.surface else return none
    Part { ..part, surface: :baseboard_paint(id, side) }
  })
}

// Some of one face, from a corner or a No wall gap to the next.
data Stretch { room: Room, side: Side, span: Span }

// P2 paints all that shows of the same wall or the whole room, where some new wallboard shows.
pub fn blending(plan: Plan, policy: Policy, patch: Patch) -> List<Part> {
  claim every part in result { is_on_what_shows(plan, part) and is_on_plan(plan, part) }

  if policy.painting is :off | :new_work { return [] }
  walls_to_blend(plan, policy, on_new_board(plan, policy, patch))
    .flat_map(it => showing_in(plan, it.room, it.side, Rect(it.span, Span(0, it.room.ceiling))))
}

fn walls_to_blend(plan: Plan, policy: Policy, fresh: [Part]) -> List<Stretch> {
  claim every wall in result { plan.rooms.has(wall.room) }

  starts = plan.rooms.filter(room => fresh.any(it => it.room == room.id))
  walls = open_plan.whole_rooms(plan, starts)
    .flat_map(room => Side.all.flat_map(side => stretches_of(plan, room, side)))
  prove every wall in walls { plan.rooms.has(wall.room) }
  if policy.painting == :whole_room { return walls }
  patched = walls.filter(wall => fresh.any(it => {
    it.surface == :wall_paint(wall.room.id, wall.side) and it.area.x.overlaps(wall.span)
  }))

  chain.reachable(walls, patched, (a, b) => runs_on(plan, a, b) or runs_on(plan, b, a))
}

// A wall goes over a doorway, so only No wall breaks it.
fn stretches_of(plan: Plan, room: Room, side: Side) -> List<Stretch> {
  claim every stretch in result { stretch.room == room and stretch.side == side }

  wall = room.box.edge(side)
  gaps = plan.openings.filter(it => it.kind == :open and it.run.overlaps(wall))
  baseboard.strip(wall.span)
    .without(gaps.map(it => baseboard.strip(it.run.span)))
    .map(it => Stretch { room, side, span: it.x })
}

// Whether one stretch begins where the other ends, in line with it and with no corner between.
fn runs_on(plan: Plan, a: Stretch, b: Stretch) -> Bool {
  if a.side != b.side or a.span.to != b.span.from { return false }
  line = a.room.box.edge(a.side).at
  if line != b.room.box.edge(b.side).at { return false }

  // The opening between the two parts has to come right up to that line.
  plan.openings.any(it => {
    gap = it.run.span
    clears_corner = if a.side is :north | :west { gap.has(line) } else { gap.from < line <= gap.to }
    it.kind == :open and clears_corner and it.joins(a.room, b.room)
  })
}

// Paint for the wallboard within an area of a face, less what a cabinet or a dishwasher hides.
fn showing_in(plan: Plan, room: Room, side: Side, area: Rect) -> List<Part> {
  claim every part in result {
    part.surface == :wall_paint(room.id, side) and is_on_room(room, part)
  }

  claim every part in result { all_shows(plan, room, side, part.area) }
  claim every point: Point {
    result.any(it => it.area.has(point)) == (area.has(point) and shows(plan, room, side, point))
  }

  hidden = plan.cabinets_in(room)
    .filter(it => it.kind.is_fitted() or it.kind.mount == :hung)
    .filter(it => cabinets.is_near_wall(it, room, side, 0))
    .map(it => cabinets.silhouette(it, side))
  prove every point: Point {
    hidden.any(it => it.has(point)) == plan.cabinets.any(it => hides(it, room, side, point))
  }

  wallboard.board_in(plan, room, side, area)
    .flat_map(board => board.without(hidden))
    .map(piece => Part { room: room.id, surface: :wall_paint(room.id, side), area: piece })
}
