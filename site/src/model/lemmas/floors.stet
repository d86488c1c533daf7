// Steps toward the guarantees that no part of a room or a closet is left.
import ../flooring
import ../guarantees { has_to_run_on }
import ../joins
import ../plan { Patch, Plan, Room }
import ../policy { Policy }

pub proof fn is_reached(plan: Plan, policy: Policy, patch: Patch, row: [Room], at: Int) {
  require 0 <= at < row.size and row.all(it => plan.rooms.has(it))
  require patch.wets(row[0].box) and policy.terms(row[0].finish).reach != :wet_area
  require every i in 1..row.size { has_to_run_on(plan, policy, row[i - 1], row[i]) }
  claim row[at].finish == row[0].finish
  claim if policy.terms(row[0].finish).reach == :to_threshold {
    flooring.f3_rooms(plan, policy, patch).has(row[at])
  } else {
    flooring.f2_rooms(plan, policy, patch).has(row[at])
  }

  if at > 0 { is_reached(plan, policy, patch, row, at - 1) }
}

// A floor that's in the first of a row of parts runs on through them all.
pub proof fn runs_through(plan: Plan, starts: [Room], parts: [Room], at: Int) {
  require 0 <= at < parts.size and parts.all(it => plan.rooms.has(it))
  require joins.same_floor(plan, starts).has(parts[0])
  require every i in 1..parts.size { joins.is_open_floor(plan, parts[i - 1], parts[i]) }
  claim joins.same_floor(plan, starts).has(parts[at])

  if at > 0 { runs_through(plan, starts, parts, at - 1) }
}
