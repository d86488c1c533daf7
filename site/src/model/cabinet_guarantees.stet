// What's true of the cabinets that are replaced, for every plan and all the company's settings.
import ./buildable
import ./geometry { Point }
import ./ledger { Entry, Spot }
import ./plan { Cabinet, Plan }
import ./policy { Policy }
import ./replacement
import ./scope

// An entry goes into just one line, which either replaces the cabinet or resets it.
pub proof fn no_cabinet_is_paid_for_twice(plan: Plan, policy: Policy, id: Int) {
  spec entries = scope.of(plan, policy).entries
  claim entries.count(it => it.part.surface == :cabinet(id)) <= 1

  spec spot = Spot { surface: :cabinet(id), point: Point { x: 0, y: 0 } }
  prove every entry in entries {
    (entry.part.surface == :cabinet(id)) == entry.part.covers(spot)
  }
}

pub proof fn no_appliance_is_replaced(plan: Plan, policy: Policy, entry: Entry, cabinet: Cabinet) {
  require buildable.is_numbering(buildable.ids_on(plan)) and plan.cabinets.has(cabinet)
  require scope.of(plan, policy).entries.has(entry) and entry.part.surface == :cabinet(cabinet.id)
  require entry.cause.rule is :ruined | :matching
  claim cabinet.kind is :base | :sink | :vanity | :pantry | :upper

  buildable.ids_find_their_own(plan)
  patch = plan.patch(entry.cause.patch) else return
  ruined = replacement.ruined(plan, policy, patch)
  replaced = if entry.cause.rule == :ruined {
    ruined
  } else {
    replacement.matching(plan, policy, ruined)
  }

  prove replaced.any(it => it.id == cabinet.id)
  prove replaced.has(cabinet)
}
