// What counts as the same wall for P2: one face, as far as it runs straight and unbroken.
import ./baseboard
import ./chain
import ./geometry { Point, Rect, Side, Span }
import ./joins
import ./plan { Plan, Room }
import ./wallboard

// Some of one face, from a corner or a No wall gap to the next.
pub data Stretch { room: Room, side: Side, span: Span }

pub spec fn takes_in(walls: [Stretch], room: Room, side: Side, inch: Int) -> Bool {
  walls.any(it => it.room == room and it.side == side and it.span.has(inch))
}

// Whether there's a wall at this inch along one of a room's sides, if only over a doorway.
pub spec fn is_wall(plan: Plan, room: Room, side: Side, inch: Int) -> Bool {
  (if side is :north | :south { room.box.x } else { room.box.y }).has(inch)
    and not plan.openings.any(it => it.kind == :open and wallboard.opens(it, room, side, inch))
}

// Whether two rooms' walls on one side are in line, and a No wall opening leaves no corner between.
pub spec fn are_flush(plan: Plan, a: Room, b: Room, side: Side) -> Bool {
  any opening in plan.openings {
    gap = opening.run.span
    opening.kind == :open and opening.joins(a, b) and match side {
      :north => a.box.y.from == b.box.y.from and gap.from <= a.box.y.from < gap.to
      :east => a.box.x.to == b.box.x.to and gap.from < a.box.x.to <= gap.to
      :south => a.box.y.to == b.box.y.to and gap.from < a.box.y.to <= gap.to
      :west => a.box.x.from == b.box.x.from and gap.from <= a.box.x.from < gap.to
    }
  }
}

// Whether an inch of wall in one room, and the inch after it in the same or another, are one wall.
pub spec fn goes_on(plan: Plan, side: Side, a: Room, inch: Int, b: Room, next: Int) -> Bool {
  next == inch + 1
    and is_wall(plan, a, side, inch)
    and is_wall(plan, b, side, next)
    and (a == b or are_flush(plan, a, b, side))
}

// These stretches never stop partway along a wall.
pub spec fn are_whole(plan: Plan, walls: [Stretch]) -> Bool {
  every a in plan.rooms {
    every b in plan.rooms {
      every side: Side {
        every inch: Int {
          every next: Int {
            if goes_on(plan, side, a, inch, b, next) {
              takes_in(walls, a, side, inch) == takes_in(walls, b, side, next)
            }
          }
        }
      }
    }
  }
}

// Every wall of these rooms, and of the rest of their open space.
pub fn walls_round(plan: Plan, starts: [Room]) -> List<Stretch> {
  proved require starts.all(it => plan.rooms.has(it))
  claim every wall in result { plan.rooms.has(wall.room) }
  claim are_whole(plan, result)
  claim every room in starts {
    every side: Side {
      every inch: Int {
        if is_wall(plan, room, side, inch) { takes_in(result, room, side, inch) }
      }
    }
  }

  rooms = joins.open_space(plan, starts)
  walls = rooms.flat_map(room => Side.all.flat_map(side => stretches_of(plan, room, side)))
  prove every wall in walls { rooms.has(wall.room) }
  prove every room in rooms {
    every side: Side {
      every inch: Int {
        if is_wall(plan, room, side, inch) { takes_in(walls, room, side, inch) }
      }
    }
  }

  prove every a in plan.rooms {
    every b in plan.rooms {
      every side: Side {
        if are_flush(plan, a, b, side) { rooms.has(a) == rooms.has(b) }
      }
    }
  }

  walls
}

// A wall goes over a doorway, so only No wall breaks it.
fn stretches_of(plan: Plan, room: Room, side: Side) -> List<Stretch> {
  claim every stretch in result { stretch.room == room and stretch.side == side }
  claim every inch: Int {
    if is_wall(plan, room, side, inch) { result.any(it => it.span.has(inch)) }
  }

  wall = room.box.edge(side)
  gaps = plan.openings
    .filter(it => it.kind == :open and it.run.overlaps(wall))
    .map(it => baseboard.strip(it.run.span))
  pieces = baseboard.strip(wall.span).without(gaps)
  prove every inch: Int {
    if is_wall(plan, room, side, inch) { pieces.any(it => it.x.has(inch)) }
  } by {
    spec foot = Point { x: inch, y: 0 }
    prove Rect(wall.span, Span(0, 1)).has(foot)
    prove not gaps.any(it => it.has(foot))
    prove pieces.count(it => it.has(foot)) == 1
  }

  pieces.map(it => Stretch { room, side, span: it.x })
}

// These stretches, and all among `walls` that they run on into.
pub fn same_walls(plan: Plan, walls: [Stretch], starts: [Stretch]) -> List<Stretch> {
  proved require are_whole(plan, walls) and starts.all(it => walls.has(it))
  claim every room: Room {
    every side: Side {
      every inch: Int {
        if takes_in(starts, room, side, inch) { takes_in(result, room, side, inch) }
      }
    }
  }

  claim every wall in result { walls.has(wall) }
  claim are_whole(plan, result)

  chain.reachable(walls, starts, (a, b) => runs_on(plan, a, b) or runs_on(plan, b, a))
}

// Whether one stretch comes up to the other, in line with it and with no corner between.
fn runs_on(plan: Plan, a: Stretch, b: Stretch) -> Bool {
  claim result
    == (a.side == b.side
      and b.span.from <= a.span.to
      and a.span.from < b.span.to
      and (a.room == b.room or are_flush(plan, a.room, b.room, a.side)))

  if a.side != b.side or a.span.to < b.span.from or b.span.to <= a.span.from { return false }
  line = a.room.box.edge(a.side).at
  if line != b.room.box.edge(b.side).at { return false }

  // The opening between two parts of a room has to come right up to that line.
  a.room == b.room or plan.openings.any(it => {
    gap = it.run.span
    clears_corner = if a.side is :north | :west { gap.has(line) } else { gap.from < line <= gap.to }
    it.kind == :open and clears_corner and it.joins(a.room, b.room)
  })
}
