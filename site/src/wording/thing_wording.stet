// Says in words what a thing is, and what the rules make of it.
import ../model/joins
import ../model/ledger { Ledger }
import ../model/plan { Cabinet, Opening, Patch, Plan, Room }
import ../model/policy { Policy }
import ../model/repair { Repair }
import ../model/rule { Rule }
import ../model/scope
import ./phrases { charged_to }

// Water that reaches less far than this into a room is easily missed under the drawn wall.
const plainly_wet = 6

// As in "Opening to Hall".
pub fn opening_by_destination(plan: Plan, opening: Opening, from: Room) -> Text {
  beyond = plan.rooms
    .filter(it => opening.run.is_between(from.box, it.box))
    .min_by(it => not opening.joins(from, it))
  "Opening to {beyond?.name else "outside"}"
}

pub fn about_opening(plan: Plan, opening: Opening) -> Text {
  pairs = plan.rooms.flat_map(
    a => plan.rooms.filter(b => opening.run.is_between(a.box, b.box)).map(b => (a, b))
  )
  if pairs.first_where(((a, b)) => joins.carries_floor(opening, a, b)) is some((a, b)) {
    return "The same floor runs unbroken between {a.name} and {b.name}."
  }

  (a, b) =
    pairs.min_by(it => not opening.joins(it.0, it.1)) else return "No room is on the other side."
  if not opening.joins(a, b) {
    return "Less than a foot of it is between {a.name} and {b.name}, so the floor breaks here."
  }

  if a.finish == b.finish { return "The threshold breaks the floor here." }
  "The floor breaks here, between {a.finish.label.lower_ascii()} and {b.finish.label.lower_ascii()}."
}

pub fn about_cabinet(repair: Repair, cabinet: Cabinet) -> Text {
  claim never panics

  cause = repair.ledger.cause_for(cabinet.id)
    else return "It stays in place.{about_condition(cabinet, none)}"
  patch = repair.plan.patch(cause.patch) else panic("each entry names a patch")
  rule = cause.rule
  fate = if rule.replaces_cabinets() { "It's replaced" } else { "It comes out" }
  "{fate} {charged_to(patch, rule)}.{about_condition(cabinet, rule)}"
}

// Explains a Condition that seems to have been ignored.
fn about_condition(cabinet: Cabinet, rule: Rule?) -> Text {
  if cabinet.kind.mount == :appliance { return "" }
  match cabinet.condition {
    :ruined if rule != :ruined => " It's marked Ruined, but R1 leaves it, since it isn't in water, on new flooring or in the way of work on a wall."
    :dries_out if rule == :matching => " It dries out, but has to match one that's ruined."
    else => ""
  }
}

pub fn about_patch(plan: Plan, policy: Policy, ledger: Ledger, patch: Patch) -> Text {
  if ledger.entries.any(it => it.cause.patch == patch.id) {
    return "Its lines are marked in the estimate."
  }

  if Rule.all.all(rule => scope.asked_by(plan, policy, patch, rule).is_empty()) {
    return "It isn't on any floor or wall."
  }

  "All that it needs is already counted under another patch."
}

pub fn sliver_warning(patch: Patch, room: Room) -> Text? {
  :floor(water) = patch.wet else return none
  part = water.shared(room.box)
  inches = min(part.x.length(), part.y.length())
  if inches == 0 or inches >= plainly_wet { return none }
  "Patch {patch.letter()} reaches only {inches}\" into {room.name}."
}
