// Which wall a drag on the plan means, for an opening or a wet wall.
import ../model/geometry { Axis, Point, Rect, Span }
import ../model/plan { Plan }
import ../model/walls { Wall, all_walls, nearest_wall }
import ./snapping { foot }

// The places along a wall where some room has a corner.
pub fn corners_on(plan: Plan, wall: Wall) -> List<Int> {
  all_walls(plan)
    .filter(it => it.run().overlaps(wall.run()))
    .flat_map(it => [it.run().span.from, it.run().span.to])
    .filter(it => wall.run().span.has(it))
}

// Whether a drag begins within a foot of a corner, and has gone far enough to have a direction.
pub fn leaves_a_corner(plan: Plan, start: Point, end: Point) -> Bool {
  max((end.x - start.x).abs(), (end.y - start.y).abs()) >= foot
    and plan.rooms.any(it => is_near_corner(it.box, start))
}

fn is_near_corner(box: Rect, point: Point) -> Bool {
  x = min((point.x - box.x.from).abs(), (point.x - box.x.to).abs())
  y = min((point.y - box.y.from).abs(), (point.y - box.y.to).abs())
  x * x + y * y <= foot * foot
}

// The wall that a drag means. Several are about as near to a corner, so a drag from there is judged
// by the way that it goes. Between two rooms, what goes on `one_face` takes the side that the drag
// is on, and otherwise it's the wall that has more of the drag.
pub fn dragged_wall(plan: Plan, start: Point, end: Point, one_face: Bool = false) -> Wall? {
  if not leaves_a_corner(plan, start, end) { return nearest_wall(plan, start) }
  axis: Axis = if (end.x - start.x).abs() >= (end.y - start.y).abs() { :x } else { :y }
  (from, to) = (start.along(axis), end.along(axis))
  stretch = Span(min(from, to), max(from, to))
  followed = all_walls(plan).filter(wall => {
    wall.side.axis == axis
      and wall.run().span.overlaps(stretch)
      and wall.run().span.grown(foot).contains(Span(from, from))
      and wall.inset(start).abs() <= foot
  })

  // The drag may begin beside the wall that ends at the corner, so look a little way along it.
  lead = min(foot, stretch.length() / 2)
  ahead = if to > from { from + lead } else { from - lead - 1 }
  followed.min_by(wall => {
    (span, inset) = (wall.run().span, wall.inset(start) + wall.inset(end))
    (
      not span.has(ahead),
      inset.abs(),
      one_face and inset < 0,
      -span.shared(stretch).length(),
      wall.side is :south | :east,  // As with a click, the line itself is in the room after it.
    )
  }) else return nearest_wall(plan, start)
}
