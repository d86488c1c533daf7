// Steps that the guarantees share, between what a rule asks for and what's in the ledger.
import ../ledger { Spot }
import ../plan { Patch, Plan }
import ../policy { Policy }
import ../rule { Rule }
import ../scope

// Whatever a rule asks for is in the ledger.
pub proof fn is_entered(plan: Plan, policy: Policy, patch: Patch, rule: Rule, spot: Spot) {
  require plan.patches.has(patch)
  require if scope.asked_by(plan, policy, patch, rule) returns parts {
    parts.any(it => it.covers(spot))
  }

  claim if scope.of(plan, policy) returns ledger { ledger.includes(spot) }

  prove Rule.all.has(rule)
}
