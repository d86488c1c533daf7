// What's true of the paint, for every plan and all the company's settings.
import ./buildable
import ./geometry { Point, Side }
import ./ledger { Part, Spot }
import ./paint { shows }
import ./plan { Patch, Plan, Room }
import ./policy { Policy }
import ./scope

spec fn paint_at(room: Room, side: Side, point: Point) -> Spot {
  Spot { surface: :wall_paint(room.id, side), point }
}

pub proof fn no_hidden_wall_is_painted(
  plan: Plan,
  policy: Policy,
  room: Room,
  side: Side,
  point: Point,
) {
  require buildable.is_numbering(buildable.ids_on(plan)) and plan.rooms.has(room)
  require scope.of(plan, policy).includes(paint_at(room, side, point))
  claim shows(plan, room, side, point)

  buildable.ids_find_their_own(plan)
  spec spot = paint_at(room, side, point)
  entry = scope.of(plan, policy).entries.first_where(it => it.part.covers(spot)) else return
  patch = plan.patch(entry.cause.patch) else return
  spec rule = entry.cause.rule
  part =
    scope.asked_by(plan, policy, patch, rule).first_where(it => it.contains(entry.part)) else return
  prove part.covers(spot)
  prove paint.is_on_what_shows(plan, part)
}
