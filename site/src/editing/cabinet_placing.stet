// Where a cabinet goes when it's placed, dragged, turned or given a size.
import ../model/geometry { Axis, Rect, Side, Span }
import ../model/plan { Cabinet, Plan, Room }
import ../model/walls { Wall, nearest_wall }
import ./snapping { Grid, Pointer, fine_step }

// Stands a cabinet with its middle near a point. It turns its back to a wall that's close, though
// not while it's sliding along another into a corner, and it lines up with its neighbors.
pub fn stand(plan: Plan, cabinet: Cabinet, pointer: Pointer) -> Cabinet {
  (point, width, depth) = (pointer.point, cabinet.width(), cabinet.depth())
  room = (nearest_wall(plan, point) else return cabinet).room
  close = Side.all.filter(
    side => Wall { room, side }.distance(point) <= depth / 2 + 12 or not room.box.has(point)
  )
  is_sliding = close.has(cabinet.back) and room.box.has(point)
  wall = if is_sliding {
    cabinet.back
  } else {
    close.min_by(side => Wall { room, side }.distance(point))
  }

  back = wall else cabinet.back

  neighbors = plan.cabinets_in(room).filter(it => it.id != cabinet.id).map(it => it.box)
  (across, down) = if back.axis == :x { (width, depth) } else { (depth, width) }
  box = Rect(
    centered(room, neighbors, :x, pointer, across),
    centered(room, neighbors, :y, pointer, down),
  )
  against = if wall is none { box } else { room.box.band(back, box.along(back.axis), 0, depth) }
  Cabinet { ..cabinet, room: room.id, back, box: against }
}

fn centered(room: Room, neighbors: [Rect], axis: Axis, pointer: Pointer, length: Int) -> Span {
  grid = Grid { guides: neighbors + [room.box], step: fine_step }
  magnet = grid.magnet(axis, max(pointer.slack, 6))
  middle = pointer.point.along(axis)
  from = magnet.stretch(middle, middle, length, length).slid_into(room.box.along(axis)).from
  Span(from, from + length)
}

// Turns or resizes a cabinet where it stands. Its back stays put, unless it has to slide to fit.
pub fn refitted(cabinet: Cabinet, room: Room, back: Side, width: Int, depth: Int) -> Cabinet {
  box = cabinet.box.band(back, cabinet.box.along(back.axis).resized(width), 0, depth)
  x = box.x.slid_into(room.box.x).resized(box.x.length())
  y = box.y.slid_into(room.box.y).resized(box.y.length())
  Cabinet { ..cabinet, back, box: Rect(x, y) }
}
