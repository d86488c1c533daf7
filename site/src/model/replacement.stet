// Rules R1 and R2 say which cabinets are replaced.
import ./cabinets
import ./chain
import ./joins
import ./plan { Cabinet, Patch, Plan }
import ./policy { Policy }

// R1 replaces a cabinet that stands in the water, or that's marked Ruined and has to come out.
pub fn ruined(plan: Plan, policy: Policy, patch: Patch) -> List<Cabinet> {
  claim if cabinets.pulled_first(plan, policy, patch) returns first {
    result == ruined_among(plan, policy, patch, first)
  }

  // C2 and C3 are slow to work out, and only matter to a cabinet that's marked.
  pulled = if plan.cabinets.any(it => it.condition == :ruined) {
    cabinets.pulled_first(plan, policy, patch)
  } else {
    cabinets.wet_beneath(plan, patch)
  }

  ruined_among(plan, policy, patch, pulled)
}

// What R1 replaces, of the cabinets that C1, C2 or C3 would pull.
pub fn ruined_among(plan: Plan, policy: Policy, patch: Patch, pulled: [Cabinet]) -> List<Cabinet> {
  plan.cabinets.filter(it => is_ruined(policy, patch, it) and pulled.has(it))
}

fn is_ruined(policy: Policy, patch: Patch, cabinet: Cabinet) -> Bool {
  cabinet.kind.mount != :appliance and match cabinet.condition {
    :by_the_rules => policy.replaces_wet_cabinets and cabinets.stands_in(cabinet, patch)
    :dries_out => false
    :ruined => true
  }
}

// R2 replaces the cabinets that have to match these, whatever their Condition.
pub fn matching(plan: Plan, policy: Policy, replaced: [Cabinet]) -> List<Cabinet> {
  claim every cabinet in result {
    plan.cabinets.has(cabinet) and cabinet.kind.mount != :appliance
  }

  if policy.matching == :off { return [] }
  runs = chain.reachable(plan.cabinets, replaced, (a, b) => are_in_a_run(plan, a, b))
  starts = plan.rooms.filter(room => {
    policy.matching == :whole_room and replaced.any(it => it.room == room.id)
  })

  rooms = joins.open_space(plan, starts)
  plan.cabinets.filter(cabinet => {
    cabinet.kind.mount != :appliance
      and (runs.has(cabinet) or rooms.any(it => it.id == cabinet.room))
  })
}

// A run passes through a dishwasher, and wall cabinets make runs only with each other.
fn are_in_a_run(plan: Plan, a: Cabinet, b: Cabinet) -> Bool {
  are_level = if a.kind.mount == :hung {
    b.kind.mount == :hung
  } else {
    a.kind.is_fitted() and b.kind.is_fitted()
  }

  are_level and cabinets.touch(plan, a, b)
}
