// A drag remembers only how it began, so its outcome depends on where the pointer is and not on
// the way that it took.
import ../model/geometry { Point }
import ../model/plan { CabinetKind, Patch, Plan }
import ./elevation
import ./reshaping { Grip, Pull }
import ./snapping { Pointer, Wall }
import ./things { Thing }
import ./tools { Tool }

pub type Drag =
  | draw(tool: Tool, kind: CabinetKind, start: Point)
  | reshape(thing: Thing, grip: Grip, start: Point)
  | soak(wall: Wall, start: Point)
  | reshape_on_wall(patch: Patch, grip: Grip, start: Point)

pub fn Drag.outcome(self, plan: Plan, pointer: Pointer) -> Thing? {
  match self {
    :draw(tool, kind, start) => tools.drawn(plan, tool, kind, start, pointer)
    :reshape(thing, grip, start) => reshaping.reshaped(plan, thing, pull(grip, start, pointer))
    :soak(wall, start) => :patch(elevation.soaked(plan, wall, start, pointer))
    :reshape_on_wall(patch, grip, start) =>
      :patch(try elevation.reshaped(plan, patch, pull(grip, start, pointer)))
  }
}

fn pull(grip: Grip, start: Point, pointer: Pointer) -> Pull {
  Pull {
    grip,
    by: Point { x: pointer.point.x - start.x, y: pointer.point.y - start.y },
    slack: pointer.slack,
  }
}
