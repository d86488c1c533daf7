// What's true of closets, for every plan and all the company's settings.
import ./flooring
import ./geometry { Point }
import ./joins
import ./ledger { Spot }
import ./lemmas/entries { is_entered, origin_of }
import ./lemmas/floors
import ./lemmas/marking
import ./plan { Patch, Plan, Room }
import ./policy { Policy }
import ./scope

pub proof fn no_closet_means_no_change(plan: Plan, policy: Policy, patch: Patch) {
  require plan.rooms.all(it => not it.is_closet)
  claim scope.asked_by(plan, policy, patch, :closets).is_empty()
  claim flooring.new_flooring(plan, policy, patch)
    == flooring.wet_floor(plan, policy, patch)
      + flooring.rest_of_room(plan, policy, patch)
      + flooring.continuous(plan, policy, patch)
}

// A closet is a row of parts, and the first has the doorway from a room that F2 or F3 takes.
pub proof fn no_closet_is_left(
  plan: Plan,
  policy: Policy,
  patch: Patch,
  from: Room,
  parts: [Room],
  point: Point,
) {
  require plan.patches.has(patch) and parts.size > 0 and parts.all(it => plan.rooms.has(it))
  require flooring.is_closet_of(plan, from, parts[0])
  require every i in 1..parts.size { joins.is_open_floor(plan, parts[i - 1], parts[i]) }
  require parts[parts.size - 1].box.has(point) and flooring.can_be_floored(plan, policy, point)

  spec under_f2 = flooring.f2_rooms(plan, policy, patch)
  spec under_f3 = flooring.f3_rooms(plan, policy, patch)

  require under_f2.has(from) or under_f3.has(from)

  spec spot = Spot { surface: :floor, point }
  claim scope.of(plan, policy).includes(spot)

  if under_f2.has(from) {
    prove every i in 0..parts.size { flooring.f4_rooms(plan, policy, patch).has(parts[i]) }

    is_entered(plan, policy, patch, :closets, spot)
  } else {
    floors.runs_through(plan, flooring.f3_starts(plan, policy, patch), parts, parts.size - 1)
    is_entered(plan, policy, patch, :continuous, spot)
  }
}

// A twin is the same room after some have been marked.
pub spec fn is_twin(room: Room, twin: Room) -> Bool {
  twin == room or twin == (Room { ..room, is_closet: true })
}

// It's the same plan, but for any number of rooms that are now marked as closets.
pub spec fn marks_closets(before: Plan, after: Plan) -> Bool {
  after.openings == before.openings
    and after.cabinets == before.cabinets
    and after.patches == before.patches
    and (every room in before.rooms { after.rooms.any(it => is_twin(room, it)) })
}

pub proof fn marking_takes_no_flooring_away(
  before: Plan,
  after: Plan,
  policy: Policy,
  point: Point,
) {
  spec spot = Spot { surface: :floor, point }

  require marks_closets(before, after) and scope.of(before, policy).includes(spot)

  claim scope.of(after, policy).includes(spot)

  // The same patch still asks for it under the same rule, in the twin of the same room.
  entry = scope.of(before, policy).entries.first_where(it => it.part.covers(spot)) else return
  spec rule = entry.cause.rule
  (patch, _) = origin_of(before, policy, entry) else return
  marking.is_still_asked(before, after, policy, patch, rule, spot)
  is_entered(after, policy, patch, rule, spot)
}
