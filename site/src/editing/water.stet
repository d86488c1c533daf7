// Limits how water on the floor snaps, since an inch of it under a cabinet can replace a whole run.
import ../model/faults { least_size }
import ../model/geometry { Rect, Span }
import ../model/plan { Plan }

// A drag that goes less far than this under a cabinet may be snapped back out.
const plainly_under = 3

// The floor that a drag covered, with nothing snapped or rounded.
pub spec data Sweep { west: Int, east: Int, north: Int, south: Int }

// Water is under no cabinet that the drag didn't reach, and under each that it went 3 inches under.
// A drag that's under 6 inches either way is made larger, and isn't covered.
pub spec fn keeps_to(water: Rect, drag: Sweep, plan: Plan) -> Bool {
  if drag.east - drag.west >= 6 and drag.south - drag.north >= 6 {
    every cabinet in plan.cabinets {
      (x, y) = (cabinet.box.x, cabinet.box.y)
      depth =
        min(min(drag.east - x.from, x.to - drag.west), min(drag.south - y.from, y.to - drag.north))
      is_wet = water.overlaps(cabinet.box)
      (if depth <= 0 { not is_wet }) and (if depth >= 3 and not cabinet.box.is_empty() { is_wet })
    }
  } else {
    true
  }
}

// Water only snaps to the rooms that it's in or touches.
pub fn guides(plan: Plan, unsnapped: Rect) -> List<Rect> {
  plan.rooms.map(it => it.box).filter(it => it.touches(unsnapped))
}

// Takes as much of a snap as the cabinets allow. `unsnapped` is what was `dragged`, made larger if
// that was a click or a thin drag.
pub fn settled(
  plan: Plan,
  dragged: Rect,
  unsnapped: Rect,
  snapped: Rect,
  keeps_size: Bool,
) -> Rect {
  claim every cabinet in plan.cabinets {
    if result.overlaps(cabinet.box) { unsnapped.overlaps(cabinet.box) }
  }

  claim every cabinet in plan.cabinets {
    if is_plainly_under(dragged, cabinet.box) and unsnapped.overlaps(cabinet.box) {
      result.overlaps(cabinet.box)
    }
  }

  dry = plan.cabinets.filter(it => not unsnapped.overlaps(it.box))
  wet = plan.cabinets.filter(it => is_plainly_under(dragged, it.box))
  down = choices(unsnapped.y, snapped.y, keeps_size)
  boxes = choices(unsnapped.x, snapped.x, keeps_size).flat_map(x => down.map(y => Rect(x, y)))
  boxes.first_where(box => {
    wet.all(it => box.overlaps(it.box)) and not dry.any(it => box.overlaps(it.box))
  }) else unsnapped
}

fn is_plainly_under(dragged: Rect, cabinet: Rect) -> Bool {
  goes_into(dragged.x, cabinet.x) and goes_into(dragged.y, cabinet.y)
}

fn goes_into(span: Span, other: Span) -> Bool {
  span.to - other.from >= plainly_under and other.to - span.from >= plainly_under
}

// Both ends snapped, or else one, or else neither.
fn choices(unsnapped: Span, snapped: Span, keeps_size: Bool) -> List<Span> {
  if keeps_size { return [snapped, unsnapped] }
  one_end = [Span(snapped.from, unsnapped.to), Span(unsnapped.from, snapped.to)]
  [snapped] + one_end.filter(it => it.length() >= least_size) + [unsnapped]
}
