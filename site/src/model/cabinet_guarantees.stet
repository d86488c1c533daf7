// What's true of the cabinets, for every plan and all the company's settings.
import ./buildable
import ./cabinets
import ./flooring
import ./geometry { Point, Rect, Side }
import ./ledger { Entry, Spot }
import ./lemmas/entries { is_entered, origin_of }
import ./lemmas/pulls
import ./plan { Cabinet, Patch, Plan }
import ./policy { Policy }
import ./replacement
import ./rule { Rule }
import ./scope
import ./surfaces { cabinet_spot }

// This goes for an appliance too, but not for a cabinet that hangs over the water.
pub proof fn no_cabinet_is_left_in_the_water(
  plan: Plan,
  policy: Policy,
  patch: Patch,
  cabinet: Cabinet,
  point: Point,
) {
  require plan.patches.has(patch) and plan.cabinets.has(cabinet) and cabinet.kind != :upper
  require flooring.is_wet(patch, point) and cabinet.box.has(point)

  spec spot = cabinet_spot(cabinet.id)
  claim scope.of(plan, policy).includes(spot)

  is_entered(plan, policy, patch, :wet_beneath, spot)
}

// A cabinet hides the floor that it stands on, and the wall behind it if it leaves no room to work.
spec fn hides(plan: Plan, policy: Policy, cabinet: Cabinet, spot: Spot) -> Bool {
  (box, point) = (cabinet.box, spot.point)
  match spot.surface {
    :floor => cabinet.kind != :upper and box.has(point)
    :wallboard(id, side) | :baseboard(id, side) => cabinet.room == id
      and plan.room(id) is some(room)
      and 0 <= gap_to_wall(box, room.box, side) <= policy.working_room
      and (if side is :north | :south { box.x } else { box.y }).has(point.x)
      and cabinet.kind.bottom <= point.y < cabinet.kind.top
    :cabinet(_) | :countertop(_) | :wall_paint(_, _) | :baseboard_paint(_, _) => false
  }
}

spec fn gap_to_wall(box: Rect, room: Rect, side: Side) -> Int {
  match side {
    :north => box.y.from - room.y.from
    :east => room.x.to - box.x.to
    :south => room.y.to - box.y.to
    :west => box.x.from - room.x.from
  }
}

// This is the next claim again, without the code's own idea of what's in the way.
pub proof fn no_new_material_is_hidden(plan: Plan, policy: Policy, cabinet: Cabinet, spot: Spot) {
  require plan.cabinets.has(cabinet) and hides(plan, policy, cabinet, spot)
  require scope.of(plan, policy).includes(spot)
  claim scope.of(plan, policy).includes(cabinet_spot(cabinet.id))

  entry = scope.of(plan, policy).entries.first_where(it => it.part.covers(spot)) else return
  no_cabinet_is_left_in_the_way(plan, policy, entry, cabinet)
}

pub proof fn no_cabinet_is_left_in_the_way(
  plan: Plan,
  policy: Policy,
  entry: Entry,
  cabinet: Cabinet,
) {
  require scope.of(plan, policy).entries.has(entry) and plan.cabinets.has(cabinet)
  require cabinets.is_in_the_way(plan, policy, cabinet, entry.part)

  spec spot = cabinet_spot(cabinet.id)
  claim scope.of(plan, policy).includes(spot)

  // The patch that asked for the entry also asks for the cabinet, under C2 or C3.
  (patch, part) = origin_of(plan, policy, entry) else return
  pulls.pulled_for(plan, policy, patch, entry.cause.rule, part, cabinet)
  spec pulling = if part.surface == :floor { Rule.on_new_floor } else { Rule.blocks_wall }
  is_entered(plan, policy, patch, pulling, spot)
}

// This holds whichever rule pulled the cabinet, and so for any number of them in turn.
pub proof fn no_cabinet_is_left_boxed_in(
  plan: Plan,
  policy: Policy,
  entry: Entry,
  cabinet: Cabinet,
  other: Cabinet,
) {
  require buildable.is_numbering(buildable.ids_on(plan))
  require scope.of(plan, policy).entries.has(entry) and entry.part.surface == :cabinet(cabinet.id)
  require plan.cabinets.has(cabinet) and plan.cabinets.has(other)
  require cabinets.is_boxed_in(policy, cabinet, other)

  spec spot = cabinet_spot(other.id)
  claim scope.of(plan, policy).includes(spot)

  // The patch that asked for the entry pulls the cabinet, and so the other one too.
  buildable.ids_find_their_own(plan)
  (patch, part) = origin_of(plan, policy, entry) else return
  pulls.asked_is_pulled(plan, policy, patch, entry.cause.rule, part)
  pulls.pulled_is_entered(plan, policy, patch, other, spot)
}

// An entry goes into just one line, which either replaces the cabinet or resets it.
pub proof fn no_cabinet_is_paid_for_twice(plan: Plan, policy: Policy, id: Int) {
  spec entries = scope.of(plan, policy).entries
  claim entries.count(it => it.part.surface == :cabinet(id)) <= 1

  spec spot = cabinet_spot(id)
  prove every entry in entries {
    (entry.part.surface == :cabinet(id)) == entry.part.covers(spot)
  }
}

pub proof fn no_appliance_is_replaced(plan: Plan, policy: Policy, entry: Entry, cabinet: Cabinet) {
  require buildable.is_numbering(buildable.ids_on(plan)) and plan.cabinets.has(cabinet)
  require scope.of(plan, policy).entries.has(entry) and entry.part.surface == :cabinet(cabinet.id)
  require entry.cause.rule is :ruined | :matching
  claim cabinet.kind is :base | :sink | :vanity | :pantry | :upper

  buildable.ids_find_their_own(plan)
  (patch, _) = origin_of(plan, policy, entry) else return
  ruined = replacement.ruined(plan, policy, patch)
  replaced = if entry.cause.rule == :ruined {
    ruined
  } else {
    replacement.matching(plan, policy, ruined)
  }

  prove replaced.any(it => it.id == cabinet.id)
  prove replaced.has(cabinet)
}
