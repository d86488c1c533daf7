// Rule R1 says which of the cabinets that come out are replaced.
import ./cabinets
import ./plan { Cabinet, Patch, Plan }
import ./policy { Policy }

// R1 replaces a cabinet that stands in the water, or that's marked Ruined and has to come out.
pub fn ruined(plan: Plan, policy: Policy, patch: Patch) -> List<Cabinet> {
  // C2 and C3 are slow to work out, and only matter to a cabinet that's marked.
  pulled = if plan.cabinets.any(it => it.condition == :ruined) {
    cabinets.pulled_first(plan, policy, patch)
  } else {
    cabinets.wet_beneath(plan, patch)
  }

  pulled.filter(it => is_ruined(policy, patch, it))
}

// Whether R1 replaces a cabinet, given that C1, C2 or C3 would pull it.
fn is_ruined(policy: Policy, patch: Patch, cabinet: Cabinet) -> Bool {
  cabinet.kind.mount != :appliance and match cabinet.condition {
    :by_the_rules => policy.replaces_wet_cabinets and cabinets.stands_in(cabinet, patch)
    :dries_out => false
    :ruined => true
  }
}
