// Turns where the pointer is into where the adjuster means.
import ../model/geometry { Axis, Point, Rect, Side, Span }
import ../model/plan { Cabinet, Plan, Room }

pub const room_step = 6
pub const fine_step = 3

// `slack` is how many inches count as near, at the present zoom.
pub data Pointer { point: Point, slack: Int }

// Pulls a position to a guide that's within the slack, or else to a whole step.
pub data Magnet { guides: List<Int>, slack: Int, step: Int }

pub fn Magnet.between(boxes: [Rect], axis: Axis, slack: Int, step: Int) -> Magnet {
  Magnet { guides: boxes.flat_map(it => [it.along(axis).from, it.along(axis).to]), slack, step }
}

pub fn rounded(inches: Int, step: Int) -> Int { (inches + step / 2).floor_div(step) * step }

// The least nudge that puts one of these edges on a guide, if any is near enough.
fn Magnet.pull(self, edges: [Int]) -> Int? {
  @guides
    .flat_map(guide => edges.map(edge => guide - edge))
    .filter(it => it.abs() <= @slack)
    .min_by(it => it.abs())
}

pub fn Magnet.snap(self, position: Int) -> Int {
  position + (@pull([position]) else return rounded(position, @step))
}

// Moves a span by about `distance`. It goes in whole steps, so a measured position isn't lost.
pub fn Magnet.slide(self, span: Span, distance: Int) -> Span {
  moved = span.shifted(distance)
  moved.shifted(@pull([moved.from, moved.to]) else return span.shifted(rounded(distance, @step)))
}

// The span between two positions. If they're together, as in a click, it has the usual length.
pub fn Magnet.stretch(self, start: Int, end: Int, least: Int, usual: Int) -> Span {
  if start == end {
    from = rounded(start - usual / 2, @step)
    return @slide(Span(from, from + usual), 0)
  }

  (from, to) = (@snap(start), @snap(end))
  if end > start { Span(from, max(to, from + least)) } else { Span(min(to, from - least), from) }
}

pub fn walls_except(plan: Plan, id: Int) -> List<Rect> {
  plan.rooms.filter(it => it.id != id).map(it => it.box)
}

pub fn room_at(plan: Plan, point: Point) -> Room? {
  plan.rooms.first_where(it => it.box.has(point))
}

pub data Wall { room: Room, side: Side }

pub fn Wall.run(self) -> geometry.Run { @room.box.edge(@side) }

fn Wall.distance(self, point: Point) -> Int {
  line = @run().widened(0)
  max(0, max(line.x.from - point.x, point.x - line.x.to))
    + max(0, max(line.y.from - point.y, point.y - line.y.to))
}

// A wall between two rooms is taken from the side that the point is on.
pub fn nearest_wall(plan: Plan, point: Point) -> Wall? {
  plan.rooms
    .flat_map(room => Side.all.map(side => Wall { room, side }))
    .min_by(it => (it.distance(point), not it.room.box.has(point)))
}

// Stands a cabinet with its middle near a point. It turns its back to a wall that's close, though
// not while it's sliding along another into a corner, and it lines up with its neighbors.
pub fn stand(plan: Plan, cabinet: Cabinet, pointer: Pointer) -> Cabinet {
  (point, width, depth) = (pointer.point, cabinet.width(), cabinet.depth())
  room = (nearest_wall(plan, point) else return cabinet).room
  close = Side.all.filter(
    side => Wall { room, side }.distance(point) <= depth / 2 + 12 or not room.box.has(point)
  )
  is_sliding = close.has(cabinet.back) and room.box.has(point)
  wall = if is_sliding {
    cabinet.back
  } else {
    close.min_by(side => Wall { room, side }.distance(point))
  }

  back = wall else cabinet.back

  neighbors = plan.cabinets_in(room).filter(it => it.id != cabinet.id).map(it => it.box)
  (across, down) = if back.axis == :x { (width, depth) } else { (depth, width) }
  box = Rect(
    centered(room, neighbors, :x, pointer, across),
    centered(room, neighbors, :y, pointer, down),
  )
  against = if wall is none { box } else { room.box.band(back, box.along(back.axis), 0, depth) }
  Cabinet { ..cabinet, room: room.id, back, box: against }
}

fn centered(room: Room, neighbors: [Rect], axis: Axis, pointer: Pointer, length: Int) -> Span {
  magnet = Magnet.between(neighbors + [room.box], axis, max(pointer.slack, 6), fine_step)
  middle = pointer.point.along(axis)
  from = magnet.stretch(middle, middle, length, length).slid_into(room.box.along(axis)).from
  Span(from, from + length)
}
