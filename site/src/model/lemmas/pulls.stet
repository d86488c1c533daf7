// Steps toward the guarantees about cabinets.
import ../cabinets
import ../flooring
import ../ledger { Part, Spot }
import ../plan { Cabinet, Patch, Plan }
import ../policy { Policy }
import ../replacement
import ../rule { Rule }
import ../scope
import ./entries { is_entered }

pub proof fn pulled_for(
  plan: Plan,
  policy: Policy,
  patch: Patch,
  rule: Rule,
  part: Part,
  cabinet: Cabinet,
) {
  require scope.asked_by(plan, policy, patch, rule).has(part) and plan.cabinets.has(cabinet)
  require cabinets.is_in_the_way(plan, policy, cabinet, part)

  spec pulling = if part.surface == :floor { Rule.on_new_floor } else { Rule.blocks_wall }
  claim if scope.asked_by(plan, policy, patch, pulling) returns pulled {
    pulled.has(cabinets.removal(cabinet))
  } by {
    prove if part.surface == :floor { rule is :wet_floor | :rest_of_room | :continuous | :closets }
    prove if part.surface == :floor { flooring.new_flooring(plan, policy, patch).has(part) }
    cases rule
  }
}

pub proof fn asked_is_pulled(plan: Plan, policy: Policy, patch: Patch, rule: Rule, part: Part) {
  require scope.asked_by(plan, policy, patch, rule).has(part) and part.surface is :cabinet(_)
  claim cabinets.all_pulled(plan, policy, patch).any(it => part.surface == :cabinet(it.id))

  prove rule is :ruined | :matching | :wet_beneath | :on_new_floor | :blocks_wall | :blocks_cabinet

  pulled = match rule {
    :ruined => replacement.ruined(plan, policy, patch)
    :matching => replacement.matching(plan, policy, replacement.ruined(plan, policy, patch))
    :wet_beneath => cabinets.wet_beneath(plan, patch)
    :on_new_floor => cabinets.on_new_floor(plan, policy, patch)
    :blocks_wall => cabinets.blocking_walls(plan, policy, patch)
    else => cabinets.blocking_cabinets(plan, policy, patch)
  }

  prove pulled.any(it => part.surface == :cabinet(it.id))
  cabinet = pulled.first_where(it => part.surface == :cabinet(it.id)) else return
  prove cabinets.all_pulled(plan, policy, patch).has(cabinet)
}

pub proof fn pulled_is_entered(
  plan: Plan,
  policy: Policy,
  patch: Patch,
  cabinet: Cabinet,
  spot: Spot,
) {
  require plan.patches.has(patch) and cabinets.removal(cabinet).covers(spot)
  require if cabinets.all_pulled(plan, policy, patch) returns pulled { pulled.has(cabinet) }
  claim if scope.of(plan, policy) returns ledger { ledger.includes(spot) }

  if cabinets.wet_beneath(plan, patch).has(cabinet) {
    is_entered(plan, policy, patch, :wet_beneath, spot)
  } else if cabinets.on_new_floor(plan, policy, patch).has(cabinet) {
    is_entered(plan, policy, patch, :on_new_floor, spot)
  } else if cabinets.blocking_walls(plan, policy, patch).has(cabinet) {
    is_entered(plan, policy, patch, :blocks_wall, spot)
  } else if replacement.matching(plan, policy, replacement.ruined(plan, policy, patch))
      .has(cabinet) {
    is_entered(plan, policy, patch, :matching, spot)
  } else {
    prove cabinets.blocking_cabinets(plan, policy, patch).has(cabinet)
    is_entered(plan, policy, patch, :blocks_cabinet, spot)
  }
}
