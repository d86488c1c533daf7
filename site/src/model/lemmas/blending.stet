// Steps toward the guarantee that no wall is left half painted.
import ../buildable
import ../geometry { Point, Side }
import ../ledger { Part }
import ../paint { shows }
import ../paint_guarantees { Post, is_one_wall, paint_at }
import ../plan { Plan, Room }
import ../stretches { Stretch, takes_in }

pub proof fn is_from_a_stretch(
  plan: Plan,
  blended: [Stretch],
  part: Part,
  room: Room,
  side: Side,
  point: Point,
) {
  require buildable.is_numbering(buildable.ids_on(plan)) and plan.rooms.has(room)
  require blended.all(it => plan.rooms.has(it.room))
  require paint.all_over(plan, blended).has(part) and part.covers(paint_at(room, side, point))
  claim takes_in(blended, room, side, point.x)
}

pub proof fn stretch_is_painted(
  plan: Plan,
  blended: [Stretch],
  parts: [Part],
  room: Room,
  side: Side,
  point: Point,
) {
  require blended.all(it => plan.rooms.has(it.room))
  require takes_in(blended, room, side, point.x) and shows(plan, room, side, point)
  require parts == paint.all_over(plan, blended)
  claim parts.any(it => it.covers(paint_at(room, side, point)))
}

pub proof fn all_or_none(plan: Plan, side: Side, wall: [Post], blended: [Stretch], at: Int) {
  require is_one_wall(plan, side, wall)
    and stretches.are_whole(plan, blended)
    and 0 <= at < wall.size
  claim takes_in(blended, wall[at].room, side, wall[at].inch)
    == takes_in(blended, wall[0].room, side, wall[0].inch)

  if at > 0 { all_or_none(plan, side, wall, blended, at - 1) }
}
