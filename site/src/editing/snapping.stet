// Turns where the pointer is into where the adjuster means.
import ../model/geometry { Axis, Point, Rect, Side, Span }
import ../model/plan { Cabinet, Plan, Room }

pub const room_step = 6
pub const fine_step = 3
pub const inch = 1
pub const foot = 12

// `slack` is how many inches count as near, at the present zoom.
pub data Pointer { point: Point, slack: Int }

// Pulls a position to a guide that's within the slack, or else to a whole step.
pub data Magnet { guides: List<Int>, slack: Int, step: Int }

pub fn Magnet.between(boxes: [Rect], axis: Axis, slack: Int, step: Int) -> Magnet {
  Magnet { guides: boxes.flat_map(it => [it.along(axis).from, it.along(axis).to]), slack, step }
}

pub fn rounded(inches: Int, step: Int) -> Int { (inches + step / 2).floor_div(step) * step }

// The least nudge that puts one of these edges on a guide, if any is near enough.
fn Magnet.pull(self, edges: [Int]) -> Int? {
  @guides
    .flat_map(guide => edges.map(edge => guide - edge))
    .filter(it => it.abs() <= @slack)
    .min_by(it => it.abs())
}

pub fn Magnet.snap(self, position: Int) -> Int {
  position + (@pull([position]) else return rounded(position, @step))
}

// Moves a span by about `distance`. It goes in whole steps, so a measured position isn't lost.
pub fn Magnet.slide(self, span: Span, distance: Int) -> Span {
  moved = span.shifted(distance)
  moved.shifted(@pull([moved.from, moved.to]) else return span.shifted(rounded(distance, @step)))
}

// The span between two positions. If they're together, as in a click, it has the usual length.
pub fn Magnet.stretch(self, start: Int, end: Int, least: Int, usual: Int) -> Span {
  if start == end {
    from = rounded(start - usual / 2, @step)
    return @slide(Span(from, from + usual), 0)
  }

  (from, to) = (@snap(start), @snap(end))
  if end > start { Span(from, max(to, from + least)) } else { Span(min(to, from - least), from) }
}

pub fn walls_except(plan: Plan, id: Int) -> List<Rect> {
  plan.rooms.filter(it => it.id != id).map(it => it.box)
}

pub fn room_at(plan: Plan, point: Point) -> Room? {
  plan.rooms.first_where(it => it.box.has(point))
}

pub data Wall { room: Room, side: Side }

pub fn Wall.run(self) -> geometry.Run { @room.box.edge(@side) }

fn Wall.distance(self, point: Point) -> Int {
  line = @run().widened(0)
  max(0, max(line.x.from - point.x, point.x - line.x.to))
    + max(0, max(line.y.from - point.y, point.y - line.y.to))
}

// How far a point is in front of a wall's line. It's negative behind the wall.
fn Wall.inset(self, point: Point) -> Int {
  offset = (if @side.axis == :x { point.y } else { point.x }) - @run().at
  if @side is :north | :west { offset } else { -offset }
}

pub fn all_walls(plan: Plan) -> List<Wall> {
  plan.rooms.flat_map(room => Side.all.map(side => Wall { room, side }))
}

pub fn nearest_wall(plan: Plan, point: Point) -> Wall? { nearest_of(all_walls(plan), point) }

// A wall between two rooms is taken from the side that the point is on.
pub fn nearest_of(walls: [Wall], point: Point) -> Wall? {
  walls.min_by(it => (it.distance(point), not it.room.box.has(point)))
}

// The places along a wall where some room has a corner.
pub fn corners_on(plan: Plan, wall: Wall) -> List<Int> {
  all_walls(plan)
    .filter(it => it.run().overlaps(wall.run()))
    .flat_map(it => [it.run().span.from, it.run().span.to])
    .filter(it => wall.run().span.has(it))
}

// Whether a drag begins within a foot of a corner, and has gone far enough to have a direction.
pub fn leaves_a_corner(plan: Plan, start: Point, end: Point) -> Bool {
  max((end.x - start.x).abs(), (end.y - start.y).abs()) >= foot
    and plan.rooms.any(it => is_near_corner(it.box, start))
}

fn is_near_corner(box: Rect, point: Point) -> Bool {
  x = min((point.x - box.x.from).abs(), (point.x - box.x.to).abs())
  y = min((point.y - box.y.from).abs(), (point.y - box.y.to).abs())
  x * x + y * y <= foot * foot
}

// The wall that a drag means. Several are about as near to a corner, so a drag from there is judged
// by the way that it goes. Between two rooms, what goes on `one_face` takes the side that the drag
// is on, and otherwise it's the wall that has more of the drag.
pub fn dragged_wall(plan: Plan, start: Point, end: Point, one_face: Bool = false) -> Wall? {
  if not leaves_a_corner(plan, start, end) { return nearest_wall(plan, start) }
  axis: Axis = if (end.x - start.x).abs() >= (end.y - start.y).abs() { :x } else { :y }
  (from, to) = (start.along(axis), end.along(axis))
  stretch = Span(min(from, to), max(from, to))
  followed = all_walls(plan).filter(wall => {
    wall.side.axis == axis
      and wall.run().span.overlaps(stretch)
      and wall.run().span.grown(foot).contains(Span(from, from))
      and wall.inset(start).abs() <= foot
  })

  // The drag may begin beside the wall that ends at the corner, so look a little way along it.
  lead = min(foot, stretch.length() / 2)
  ahead = if to > from { from + lead } else { from - lead - 1 }
  followed.min_by(wall => {
    (span, inset) = (wall.run().span, wall.inset(start) + wall.inset(end))
    (
      not span.has(ahead),
      inset.abs(),
      one_face and inset < 0,
      -span.shared(stretch).length(),
      wall.side is :south | :east,  // As with a click, the line itself is in the room after it.
    )
  }) else return nearest_wall(plan, start)
}

// Stands a cabinet with its middle near a point. It turns its back to a wall that's close, though
// not while it's sliding along another into a corner, and it lines up with its neighbors.
pub fn stand(plan: Plan, cabinet: Cabinet, pointer: Pointer) -> Cabinet {
  (point, width, depth) = (pointer.point, cabinet.width(), cabinet.depth())
  room = (nearest_wall(plan, point) else return cabinet).room
  close = Side.all.filter(
    side => Wall { room, side }.distance(point) <= depth / 2 + 12 or not room.box.has(point)
  )
  is_sliding = close.has(cabinet.back) and room.box.has(point)
  wall = if is_sliding {
    cabinet.back
  } else {
    close.min_by(side => Wall { room, side }.distance(point))
  }

  back = wall else cabinet.back

  neighbors = plan.cabinets_in(room).filter(it => it.id != cabinet.id).map(it => it.box)
  (across, down) = if back.axis == :x { (width, depth) } else { (depth, width) }
  box = Rect(
    centered(room, neighbors, :x, pointer, across),
    centered(room, neighbors, :y, pointer, down),
  )
  against = if wall is none { box } else { room.box.band(back, box.along(back.axis), 0, depth) }
  Cabinet { ..cabinet, room: room.id, back, box: against }
}

fn centered(room: Room, neighbors: [Rect], axis: Axis, pointer: Pointer, length: Int) -> Span {
  magnet = Magnet.between(neighbors + [room.box], axis, max(pointer.slack, 6), fine_step)
  middle = pointer.point.along(axis)
  from = magnet.stretch(middle, middle, length, length).slid_into(room.box.along(axis)).from
  Span(from, from + length)
}
