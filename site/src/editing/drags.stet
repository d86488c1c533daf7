// A drag remembers only how it began, so its outcome depends on where the pointer is and not on
// the way that it took. It holds a thing by its id, since a copy could go out of date.
import ../model/geometry { Point }
import ../model/plan { CabinetKind, Plan }
import ../model/walls { Wall }
import ./elevation
import ./grips { Grip, Pull }
import ./reshaping
import ./snapping { Pointer }
import ./things { Thing }
import ./tools { Tool }

pub type Drag =
  | draw(tool: Tool, kind: CabinetKind, start: Point)
  | reshape(id: Int, grip: Grip, start: Point)
  | soak(wall: Wall, start: Point)
  | reshape_on_wall(id: Int, grip: Grip, start: Point)
  | scroll  // A finger that's left to the browser.

pub fn Drag.outcome(self, plan: Plan, pointer: Pointer) -> Thing? {
  match self {
    :draw(tool, kind, start) => tools.drawn(plan, tool, kind, start, pointer)
    :reshape(id, grip, start) =>
      reshaping.reshaped(plan, try things.find(plan, id), pull(grip, start, pointer))
    :soak(wall, start) => :patch(try elevation.soaked(plan, wall, start, pointer))
    :reshape_on_wall(id, grip, start) =>
      :patch(try elevation.reshaped(plan, try plan.patch(id), pull(grip, start, pointer)))
    :scroll => none
  }
}

fn pull(grip: Grip, start: Point, pointer: Pointer) -> Pull {
  Pull {
    grip,
    by: Point { x: pointer.point.x - start.x, y: pointer.point.y - start.y },
    slack: pointer.slack,
  }
}
