// A wall as it's seen from its room, and the drags that wet it. A point on a wall has the plan's
// coordinate along it as x, and its height as y.
import ../model/geometry { Point, Rect, Span }
import ../model/plan { Patch, Plan, WetWall }
import ../model/wallboard
import ../model/walls { Wall }
import ./camera { Camera }
import ./grips { Grip, Pull, whole }
import ./picking { Handle }
import ./snapping { Pointer }
import ./tools

// The plan's coordinates run from right to left for someone who faces south or west.
fn is_mirrored(wall: Wall) -> Bool { wall.side is :south | :west }

// A drawing's origin is the wall's top left corner.
pub fn to_drawing(wall: Wall, point: Point) -> Point {
  span = wall.run().span
  Point {
    x: if is_mirrored(wall) { span.to - point.x } else { point.x - span.from },
    y: wall.room.ceiling - point.y,
  }
}

pub fn from_drawing(wall: Wall, point: Point) -> Point {
  span = wall.run().span
  Point {
    x: if is_mirrored(wall) { span.to - point.x } else { point.x + span.from },
    y: wall.room.ceiling - point.y,
  }
}

// Where an area of the wall is drawn, less any of it that's past the wall's edges.
pub fn drawn_area(wall: Wall, area: Rect) -> Rect {
  inside = wallboard.face(wall.room, wall.side).shared(area)
  a = to_drawing(wall, Point { x: inside.x.from, y: inside.y.to })
  b = to_drawing(wall, Point { x: inside.x.to, y: inside.y.from })
  Rect(Span(min(a.x, b.x), max(a.x, b.x)), Span(a.y, b.y))
}

// This leaves room for the heights on the left, and the length below.
pub fn camera_for(wall: Wall) -> Camera {
  Camera.on(Rect(Span(-20, wall.run().span.length() + 8), Span(-7, wall.room.ceiling + 15)))
}

pub fn patches_on(plan: Plan, wall: Wall) -> List<(Patch, WetWall)> {
  plan.patches.filter_map(patch => {
    :wall(wet) = patch.wet else return none
    if wet.room == wall.room.id and wet.side == wall.side { (patch, wet) } else { none }
  })
}

pub fn handles(wet: WetWall) -> List<Handle> {
  grips = [
    Grip { x: :from, y: :neither },
    Grip { x: :neither, y: :to },
    Grip { x: :to, y: :neither },
  ]
  grips.map(grip => picking.handle_on(wet.area(), grip))
}

// The selected patch's handles come first, and then the smallest patch under the pointer.
pub fn grab(plan: Plan, wall: Wall, selected: Int?, pointer: Pointer) -> (Patch, Grip)? {
  patches = patches_on(plan, wall)
  if patches.first_where(it => selected == it.0.id) is some((patch, wet)) {
    if picking.grip_near(handles(wet), wet.area(), pointer) is some(grip) { return (patch, grip) }
  }

  under = patches.filter(it => it.1.area().grown(pointer.slack / 2).has(pointer.point))
  ((try under.min_by(it => it.1.area().area())).0, whole)
}

// A new patch rises from the floor to the higher end of the drag. There's none if the drag stays
// off the wall.
pub fn soaked(plan: Plan, wall: Wall, start: Point, pointer: Pointer) -> Patch? {
  face = wallboard.face(wall.room, wall.side)
  if not face.touches(Rect.between(start, pointer.point)) { return none }
  ends = wall.run().span
  span = tools.stretch_within(ends, start.x, pointer.point.x, pointer.slack, tools.usual_patch)
  height = max(start.y, pointer.point.y).clamp(1, wall.room.ceiling)
  tools.new_patch(plan, :wall(WetWall { room: wall.room.id, side: wall.side, span, height }))
}

// A patch that's held in the middle slides along the wall, and also climbs it once the pointer has
// clearly moved up or down.
pub fn reshaped(plan: Plan, patch: Patch, pull: Pull) -> Patch? {
  :wall(wet) = patch.wet else return none
  room = try plan.room(wet.room)
  face = wallboard.face(room, wet.side)
  climbs = pull.grip.y == :to or (pull.grip == whole and pull.by.y.abs() > pull.slack)
  height = if climbs { (wet.height + pull.by.y).clamp(1, room.ceiling) } else { wet.height }
  Patch {
    ..patch,
    wet: :wall(WetWall { ..wet, span: pull.apply_within(wet.span, :x, face), height }),
  }
}
