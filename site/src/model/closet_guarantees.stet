// What's true of closets, for every plan and all the company's settings.
import ./flooring
import ./geometry { Point }
import ./guarantees
import ./ledger { Spot }
import ./plan { Patch, Plan, Room }
import ./policy { Policy }
import ./scope

pub proof fn no_closet_means_no_change(plan: Plan, policy: Policy, patch: Patch) {
  require plan.rooms.all(it => not it.is_closet)
  claim scope.asked_by(plan, policy, patch, :closets).is_empty()
  claim flooring.new_flooring(plan, policy, patch)
    == flooring.wet_floor(plan, policy, patch)
      + flooring.rest_of_room(plan, policy, patch)
      + flooring.continuous(plan, policy, patch)
}

// A closet is a row of parts, and the first has the doorway from a room that F2 or F3 takes.
pub proof fn no_closet_is_left(
  plan: Plan,
  policy: Policy,
  patch: Patch,
  from: Room,
  parts: [Room],
  point: Point,
) {
  require plan.patches.has(patch) and parts.size > 0 and parts.all(it => plan.rooms.has(it))
  require flooring.is_closet_of(plan, from, parts[0])
  require every i in 1..parts.size { flooring.are_one_room(plan, parts[i - 1], parts[i]) }
  require parts[parts.size - 1].box.has(point) and flooring.can_be_floored(plan, policy, point)

  spec under_f2 = flooring.whole_rooms(plan, flooring.rooms_to_finish(plan, policy, patch))
  spec under_f3 = flooring.same_floor(plan, flooring.spreading_rooms(plan, policy, patch))

  require under_f2.has(from) or under_f3.has(from)

  spec spot = Spot { surface: :floor, point }
  claim scope.of(plan, policy).includes(spot)

  if under_f2.has(from) {
    prove every i in 0..parts.size {
      flooring.closets_to_finish(plan, policy, patch).has(parts[i])
    }

    guarantees.is_covered(plan, policy, patch, :closets, spot)
  } else {
    prove every i in 0..parts.size { under_f3.has(parts[i]) }
    guarantees.is_covered(plan, policy, patch, :continuous, spot)
  }
}
