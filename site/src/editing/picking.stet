// Where things are on the plan, and which of them the pointer is on.
import ../model/geometry { Rect }
import ../model/plan { Plan }
import ./things { Thing }

// The floor that a thing takes up. What's on a wall gets a few inches, so that it can be picked.
pub fn bounds(plan: Plan, thing: Thing) -> Rect? {
  match thing {
    :room(room) => room.box
    :opening(opening) => opening.run.widened(4)
    :cabinet(cabinet) => cabinet.box
    :patch(patch) => match patch.wet {
      :floor(box) => box
      :wall(wet) => (try plan.room(wet.room)).box.band(wet.side, wet.span, 0, 5)
    }
  }
}
