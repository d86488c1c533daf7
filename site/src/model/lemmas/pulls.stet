// Steps toward the guarantees about cabinets.
import ../baseboard
import ../cabinets
import ../flooring
import ../ledger { Part, Spot }
import ../plan { Cabinet, Patch, Plan }
import ../policy { Policy }
import ../replacement
import ../rule { Rule }
import ../scope
import ../wallboard
import ./entries { is_entered, is_new_baseboard, is_new_flooring, is_new_wallboard }

pub proof fn pulled_for(
  plan: Plan,
  policy: Policy,
  patch: Patch,
  rule: Rule,
  part: Part,
  cabinet: Cabinet,
) {
  require scope.asked_by(plan, policy, patch, rule).has(part) and plan.cabinets.has(cabinet)
  require cabinets.is_in_the_way(plan, policy, cabinet, part)

  spec pulling = if part.surface == :floor { Rule.on_new_floor } else { Rule.blocks_wall }
  claim if scope.asked_by(plan, policy, patch, pulling) returns pulled {
    pulled.has(cabinets.removal(cabinet))
  }

  if part.surface == :floor {
    is_new_flooring(plan, policy, patch, rule, part)
    is_pulled_by_c2(plan, policy, patch, part, cabinet)
  } else {
    if part.surface is :wallboard(_, _) {
      is_new_wallboard(plan, policy, patch, rule, part)
    } else {
      is_new_baseboard(plan, policy, patch, rule, part)
    }

    is_pulled_by_c3(plan, policy, patch, part, cabinet)
  }
}

proof fn is_pulled_by_c2(plan: Plan, policy: Policy, patch: Patch, part: Part, cabinet: Cabinet) {
  require plan.cabinets.has(cabinet) and cabinets.is_in_the_way(plan, policy, cabinet, part)
  require if flooring.new_flooring(plan, policy, patch) returns work { work.has(part) }
  claim if scope.asked_by(plan, policy, patch, :on_new_floor) returns pulled {
    pulled.has(cabinets.removal(cabinet))
  }
}

proof fn is_pulled_by_c3(plan: Plan, policy: Policy, patch: Patch, part: Part, cabinet: Cabinet) {
  require plan.cabinets.has(cabinet) and cabinets.is_in_the_way(plan, policy, cabinet, part)
  require if wallboard.cuts(plan, policy, patch) returns cuts
      and baseboard.new_baseboard(plan, policy, patch) returns trim {
    cuts.has(part) or trim.has(part)
  }

  claim if scope.asked_by(plan, policy, patch, :blocks_wall) returns pulled {
    pulled.has(cabinets.removal(cabinet))
  }
}

pub proof fn asked_is_pulled(plan: Plan, policy: Policy, patch: Patch, rule: Rule, part: Part) {
  require scope.asked_by(plan, policy, patch, rule).has(part) and part.surface is :cabinet(_)
  claim cabinets.all_pulled(plan, policy, patch).any(it => part.surface == :cabinet(it.id))

  prove rule is :ruined | :matching | :wet_beneath | :on_new_floor | :blocks_wall | :blocks_cabinet

  pulled = match rule {
    :ruined => replacement.ruined(plan, policy, patch)
    :matching => replacement.matching(plan, policy, replacement.ruined(plan, policy, patch))
    :wet_beneath => cabinets.wet_beneath(plan, patch)
    :on_new_floor => cabinets.on_new_floor(plan, policy, patch)
    :blocks_wall => cabinets.blocking_walls(plan, policy, patch)
    else => cabinets.blocking_cabinets(plan, policy, patch)
  }

  prove pulled.any(it => part.surface == :cabinet(it.id))
  cabinet = pulled.first_where(it => part.surface == :cabinet(it.id)) else return
  prove cabinets.all_pulled(plan, policy, patch).has(cabinet)
}

pub proof fn pulled_is_entered(
  plan: Plan,
  policy: Policy,
  patch: Patch,
  cabinet: Cabinet,
  spot: Spot,
) {
  require plan.patches.has(patch) and cabinets.removal(cabinet).covers(spot)
  require if cabinets.all_pulled(plan, policy, patch) returns pulled { pulled.has(cabinet) }
  claim if scope.of(plan, policy) returns ledger { ledger.includes(spot) }

  if cabinets.wet_beneath(plan, patch).has(cabinet) {
    is_entered(plan, policy, patch, :wet_beneath, spot)
  } else if cabinets.on_new_floor(plan, policy, patch).has(cabinet) {
    is_entered(plan, policy, patch, :on_new_floor, spot)
  } else if cabinets.blocking_walls(plan, policy, patch).has(cabinet) {
    is_entered(plan, policy, patch, :blocks_wall, spot)
  } else if replacement.matching(plan, policy, replacement.ruined(plan, policy, patch))
      .has(cabinet) {
    is_entered(plan, policy, patch, :matching, spot)
  } else {
    prove cabinets.blocking_cabinets(plan, policy, patch).has(cabinet)
    is_entered(plan, policy, patch, :blocks_cabinet, spot)
  }
}
