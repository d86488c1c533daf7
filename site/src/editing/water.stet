// How a patch on the floor snaps as it's drawn, moved or resized. An inch of it under a cabinet can
// replace a whole run, so each drag is worked out twice: first with no snapping, to find the rooms
// and cabinets that it really reaches, and then with. It keeps what it can of the second.
import ../model/faults { least_size }
import ../model/geometry { Axis, Point, Rect, Span }
import ../model/plan { Cabinet, Plan }
import ./grips { Pull, whole }
import ./snapping { Grid, Pointer, fine_step, no_snapping }

// A drag that goes less far than this under a cabinet may be snapped back out.
const plainly_under = 3

// The floor that a drag covered, with nothing snapped or rounded.
pub spec data Sweep { west: Int, east: Int, north: Int, south: Int }

// Water is under no cabinet that the drag didn't reach, and under each that it went 3 inches under.
// A drag that's under 6 inches either way is made larger, and isn't covered.
pub spec fn keeps_to(water: Rect, drag: Sweep, plan: Plan) -> Bool {
  if drag.east - drag.west >= 6 and drag.south - drag.north >= 6 {
    every cabinet in plan.cabinets {
      (x, y) = (cabinet.box.x, cabinet.box.y)
      depth =
        min(min(drag.east - x.from, x.to - drag.west), min(drag.south - y.from, y.to - drag.north))
      is_wet = water.overlaps(cabinet.box)
      (if depth <= 0 { not is_wet }) and (if depth >= 3 and not cabinet.box.is_empty() { is_wet })
    }
  } else {
    true
  }
}

// Where a patch would go without snapping and with it. One that's placed or moved whole keeps its
// size, so its ends can't snap separately.
data Snap { unsnapped: Rect, snapped: Rect, keeps_size: Bool }

// A click draws a patch of the `usual` size.
pub fn drawn(plan: Plan, start: Point, pointer: Pointer, usual: Int) -> Rect {
  dragged = Rect.between(start, pointer.point)
  unsnapped =
    kept_in_room(plan, dragged, no_snapping.box_between(start, pointer, least_size, usual))
  grid = grid_near(plan, unsnapped)
  snapped = kept_in_room(plan, dragged, grid.box_between(start, pointer, least_size, usual))
  snap = Snap { unsnapped, snapped, keeps_size: start == pointer.point }

  // Only what the hand covered has to stay wet, and not what a click or a thin drag has grown over.
  snap.settled(plan, plainly_wet(plan, dragged))
}

pub fn reshaped(plan: Plan, box: Rect, pull: Pull) -> Rect {
  unsnapped = pull.apply_to_box(box, no_snapping, least_size)
  snapped = pull.apply_to_box(box, grid_near(plan, unsnapped), least_size)
  snap = Snap { unsnapped, snapped, keeps_size: pull.grip == whole }
  snap.settled(plan, plainly_wet(plan, unsnapped))
}

// A click or a thin drag is made larger than it was drawn, and that mustn't take it through a wall.
fn kept_in_room(plan: Plan, dragged: Rect, box: Rect) -> Rect {
  room = plan.rooms.first_where(it => it.box.contains(dragged)) else return box
  Rect(box.x.slid_into(room.box.x), box.y.slid_into(room.box.y))
}

// Water only snaps to the rooms that it's in or touches.
fn grid_near(plan: Plan, unsnapped: Rect) -> Grid {
  Grid { guides: plan.rooms.map(it => it.box).filter(it => it.touches(unsnapped)), step: fine_step }
}

fn plainly_wet(plan: Plan, dragged: Rect) -> List<Cabinet> {
  plan.cabinets.filter(it => goes_into(dragged.x, it.box.x) and goes_into(dragged.y, it.box.y))
}

fn goes_into(span: Span, other: Span) -> Bool {
  span.to - other.from >= plainly_under and other.to - span.from >= plainly_under
}

// Takes as much of the snap as wets no more cabinets, and dries none of those that must stay `wet`.
fn Snap.settled(self, plan: Plan, wet: [Cabinet]) -> Rect {
  claim every cabinet in plan.cabinets {
    if result.overlaps(cabinet.box) { @unsnapped.overlaps(cabinet.box) }
  }

  claim every cabinet in wet {
    if @unsnapped.overlaps(cabinet.box) { result.overlaps(cabinet.box) }
  }

  dry = plan.cabinets.filter(it => not @unsnapped.overlaps(it.box))
  down = @choices(:y)
  boxes = @choices(:x).flat_map(x => down.map(y => Rect(x, y)))
  boxes.first_where(box => {
    wet.all(it => box.overlaps(it.box)) and not dry.any(it => box.overlaps(it.box))
  }) else @unsnapped
}

// Both ends snapped, or else one, or else neither.
fn Snap.choices(self, axis: Axis) -> List<Span> {
  (unsnapped, snapped) = (@unsnapped.along(axis), @snapped.along(axis))
  if @keeps_size { return [snapped, unsnapped] }
  one_end = [Span(snapped.from, unsnapped.to), Span(unsnapped.from, snapped.to)]
  [snapped] + one_end.filter(it => it.length() >= least_size) + [unsnapped]
}
