// Applies every rule to every patch.
import ./baseboard
import ./cabinets
import ./flooring
import ./ledger { Cause, Entry, Ledger, Part, Spot }
import ./paint
import ./plan { Patch, Plan }
import ./policy { Policy }
import ./replacement
import ./rule { Rule }
import ./surfaces { is_on_plan }
import ./wallboard

// What one rule asks for because of one patch, whatever the other patches are.
pub fn asked_by(plan: Plan, policy: Policy, patch: Patch, rule: Rule) -> List<Part> {
  claim every part in result {
    if part.surface == :floor { flooring.is_within_reach(plan, policy, patch, part) }
  }

  claim every part in result { is_on_plan(plan, part) }
  claim every part in result {
    if part.surface is :wall_paint(_, _) {
      rule is :new_paint | :blending and paint.is_on_what_shows(plan, part)
    }
  }

  claim never panics

  match rule {
    :wet_floor => flooring.wet_floor(plan, policy, patch)
    :rest_of_room => flooring.rest_of_room(plan, policy, patch)
    :continuous => flooring.continuous(plan, policy, patch)
    :closets => flooring.closets(plan, policy, patch)
    :flood_cut => wallboard.flood_cut(plan, policy, patch)
    :wicking => wallboard.wicking(plan, policy, patch)
    :far_side => wallboard.far_side(plan, policy, patch)
    :wet_baseboard => baseboard.wet_baseboard(plan, policy, patch)
    :under_cut => baseboard.under_cut(plan, policy, patch)
    :along_new_floor => baseboard.along_new_floor(plan, policy, patch)
    :ruined => replacement.ruined(plan, policy, patch).map(cabinets.removal)
    :matching => replacement.matching(plan, policy, replacement.ruined(plan, policy, patch))
      .map(cabinets.removal)
    :wet_beneath => cabinets.wet_beneath(plan, patch).map(cabinets.removal)
    :on_new_floor => cabinets.on_new_floor(plan, policy, patch).map(cabinets.removal)
    :blocks_wall => cabinets.blocking_walls(plan, policy, patch).map(cabinets.removal)
    :countertop => cabinets.countertops(plan, policy, patch)
    :blocks_cabinet => cabinets.blocking_cabinets(plan, policy, patch).map(cabinets.removal)
    :new_paint => paint.new_work(plan, policy, patch)
    :blending => paint.blending(plan, policy, patch)
  }
}

spec fn is_justified(plan: Plan, policy: Policy, entry: Entry) -> Bool {
  any patch in plan.patches {
    patch.id == entry.cause.patch and flooring.is_within_reach(plan, policy, patch, entry.part)
  }
}

pub fn of(plan: Plan, policy: Policy) -> Ledger {
  // Each entry names a patch on the plan, and a rule that asks for it because of that patch.
  claim every entry in result.entries {
    any patch in plan.patches {
      patch.id == entry.cause.patch
        and asked_by(plan, policy, patch, entry.cause.rule).any(it => it.contains(entry.part))
    }
  }

  // Flooring spreads only where the same floor continues unbroken.
  claim every entry in result.entries {
    if entry.part.surface == :floor { is_justified(plan, policy, entry) }
  }

  // Each entry is on something that's drawn, in the room that it's listed under.
  claim every entry in result.entries { is_on_plan(plan, entry.part) }

  // Nothing that a rule asks for is left out.
  claim every patch in plan.patches {
    every rule in Rule.all {
      every part in asked_by(plan, policy, patch, rule) {
        every spot: Spot {
          if part.covers(spot) { result.includes(spot) }
        }
      }
    }
  }

  claim never panics

  Ledger.of(in_charging_order(plan, policy, needs(plan, policy)))
}

// Of several patches that pull a cabinet, only one is charged. That one should be named for what
// blocks the cabinet too, so the others' needs under C5 go last.
fn in_charging_order(plan: Plan, policy: Policy, asked: [Entry]) -> List<Entry> {
  claim every need in result { asked.has(need) }
  claim every need in asked { result.has(need) }

  pulls = Ledger.of(
    asked.filter(it => it.part.surface is :cabinet(_) and it.cause.rule != :blocks_cabinet)
  )
  following = plan.patches.flat_map(patch => {
    own = pulls.entries.filter(it => it.cause.patch == patch.id).map(it => it.part.surface)
    pulled = plan.cabinets.filter(it => own.has(:cabinet(it.id)))
    freed = cabinets.with_blockers(plan, policy, pulled).map(cabinets.removal)
    charged(freed, Cause { patch: patch.id, rule: :blocks_cabinet })
  })

  preferred = Set.of(following)
  asked.filter(it => it.cause.rule != :blocks_cabinet or preferred.has(it))
    + asked.filter(it => it.cause.rule == :blocks_cabinet and not preferred.has(it))
}

fn needs(plan: Plan, policy: Policy) -> List<Entry> {
  claim every need in result { is_on_plan(plan, need.part) }
  claim every need in result {
    if need.part.surface == :floor { is_justified(plan, policy, need) }
  }

  claim every need in result {
    any patch in plan.patches {
      patch.id == need.cause.patch and asked_by(plan, policy, patch, need.cause.rule).has(need.part)
    }
  }

  claim every patch in plan.patches {
    every rule in Rule.all {
      every part in asked_by(plan, policy, patch, rule) { result.any(it => it.part == part) }
    }
  }

  found = Rule.all.flat_map(rule => needs_under(plan, policy, rule))

  // Without this step, the last claim takes a long search.
  prove every rule in Rule.all {
    every need in needs_under(plan, policy, rule) { found.any(it => it.part == need.part) }
  }

  found
}

fn needs_under(plan: Plan, policy: Policy, rule: Rule) -> List<Entry> {
  claim every need in result { is_on_plan(plan, need.part) }
  claim every need in result {
    if need.part.surface == :floor { is_justified(plan, policy, need) }
  }

  claim every need in result {
    need.cause.rule == rule
      and (any patch in plan.patches {
        patch.id == need.cause.patch and asked_by(plan, policy, patch, rule).has(need.part)
      })
  }

  claim every patch in plan.patches {
    every part in asked_by(plan, policy, patch, rule) { result.any(it => it.part == part) }
  }

  plan.patches.flat_map(patch => charged(asked_by(plan, policy, patch, rule), Cause {
    patch: patch.id,
    rule,
  }))
}

fn charged(parts: [Part], cause: Cause) -> List<Entry> {
  claim every entry in result { entry.cause == cause and parts.has(entry.part) }
  claim every part in parts { result.any(it => it.part == part) }

  parts.map(part => Entry { part, cause })
}
