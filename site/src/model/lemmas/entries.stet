// Steps that the guarantees share, between what a rule asks for and what's in the ledger.
import ../baseboard
import ../flooring
import ../ledger { Entry, Part, Spot }
import ../plan { Patch, Plan }
import ../policy { Policy }
import ../rule { Rule }
import ../scope
import ../wallboard

// Whatever a rule asks for is in the ledger.
pub proof fn is_entered(plan: Plan, policy: Policy, patch: Patch, rule: Rule, spot: Spot) {
  require plan.patches.has(patch)
  require if scope.asked_by(plan, policy, patch, rule) returns parts {
    parts.any(it => it.covers(spot))
  }

  claim if scope.of(plan, policy) returns ledger { ledger.includes(spot) }

  prove Rule.all.has(rule)
}

// The patch that an entry is charged to, and the part that its rule asked for.
pub spec fn origin_of(plan: Plan, policy: Policy, entry: Entry) -> (Patch, Part)? {
  claim if result is some((patch, part)) {
    plan.patches.has(patch)
      and scope.asked_by(plan, policy, patch, entry.cause.rule).has(part)
      and part.contains(entry.part)
  }

  claim if scope.of(plan, policy) returns ledger and ledger.entries.has(entry) {
    result is not none
  }

  rule = entry.cause.rule
  patch = try plan.patches.first_where(it => {
    it.id == entry.cause.patch
      and scope.asked_by(plan, policy, it, rule).any(part => part.contains(entry.part))
  })

  (patch, try scope.asked_by(plan, policy, patch, rule).first_where(it => it.contains(entry.part)))
}

// Each kind of material is asked for only by its own rules.

pub proof fn is_new_flooring(plan: Plan, policy: Policy, patch: Patch, rule: Rule, part: Part) {
  require scope.asked_by(plan, policy, patch, rule).has(part) and part.surface == :floor
  claim if flooring.new_flooring(plan, policy, patch) returns work { work.has(part) }

  prove rule is :wet_floor | :rest_of_room | :continuous | :closets
}

pub proof fn is_new_wallboard(plan: Plan, policy: Policy, patch: Patch, rule: Rule, part: Part) {
  require scope.asked_by(plan, policy, patch, rule).has(part) and part.surface is :wallboard(_, _)
  claim if wallboard.cuts(plan, policy, patch) returns work { work.has(part) }

  prove rule is :flood_cut | :wicking | :far_side
}

pub proof fn is_new_baseboard(plan: Plan, policy: Policy, patch: Patch, rule: Rule, part: Part) {
  require scope.asked_by(plan, policy, patch, rule).has(part) and part.surface is :baseboard(_, _)
  claim if baseboard.new_baseboard(plan, policy, patch) returns work { work.has(part) }

  prove rule is :wet_baseboard | :under_cut | :along_new_floor
}
