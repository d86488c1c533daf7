// Rules C1 to C5 say which cabinets, appliances and countertops have to come out.
import ./baseboard
import ./chain
import ./flooring
import ./geometry { Rect, Side, opposite, rect }
import ./ledger { Part }
import ./plan { Cabinet, Patch, Plan, Room }
import ./policy { Policy }
import ./replacement
import ./surfaces { is_on_plan }
import ./wallboard

// The part of a wall that a cabinet is in front of.
pub fn silhouette(cabinet: Cabinet, side: Side) -> Rect {
  Rect(cabinet.box.edge(side).span, cabinet.heights())
}

// Whether a cabinet is no more than this many inches from one of a room's walls.
pub fn is_near_wall(cabinet: Cabinet, room: Room, side: Side, inches: Int) -> Bool {
  (wall, edge) = (room.box.edge(side).at, cabinet.box.edge(side).at)
  wall.saturating_sub(inches) <= edge <= wall.saturating_add(inches)
}

// Whether a cabinet has to move before this part can be replaced.
pub fn is_in_the_way(plan: Plan, policy: Policy, cabinet: Cabinet, part: Part) -> Bool {
  match part.surface {
    :floor => cabinet.kind.mount != :hung and cabinet.box.overlaps(part.area)
    :wallboard(id, side) | :baseboard(id, side) => {
      if cabinet.room != id { return false }
      room = plan.room(id) else return false
      is_near_wall(cabinet, room, side, policy.working_room)
        and silhouette(cabinet, side).overlaps(part.area)
    }
    :cabinet(_) | :countertop(_) | :wall_paint(_, _) | :baseboard_paint(_, _) => false
  }
}

// C1 pulls whatever stands in the water.
pub fn wet_beneath(plan: Plan, patch: Patch) -> List<Cabinet> {
  plan.cabinets.filter(it => stands_in(it, patch))
}

pub fn stands_in(cabinet: Cabinet, patch: Patch) -> Bool {
  cabinet.kind.mount != :hung and patch.wets(cabinet.box)
}

// C2 pulls whatever stands on flooring that's being replaced.
pub fn on_new_floor(plan: Plan, policy: Policy, patch: Patch) -> List<Cabinet> {
  in_the_way_of(plan, policy, flooring.new_flooring(plan, policy, patch))
}

// C3 pulls whatever is in front of wallboard or baseboard that's being replaced.
pub fn blocking_walls(plan: Plan, policy: Policy, patch: Patch) -> List<Cabinet> {
  in_the_way_of(
    plan,
    policy,
    wallboard.cuts(plan, policy, patch) + baseboard.new_baseboard(plan, policy, patch),
  )
}

fn in_the_way_of(plan: Plan, policy: Policy, work: [Part]) -> List<Cabinet> {
  claim every cabinet in result { plan.cabinets.has(cabinet) }
  claim every cabinet in plan.cabinets {
    every part in work {
      if is_in_the_way(plan, policy, cabinet, part) { result.has(cabinet) }
    }
  }

  plan.cabinets.filter(cabinet => work.any(part => is_in_the_way(plan, policy, cabinet, part)))
}

// C4 lifts the countertop off a built-in that comes out, and off the rest of its run if the company
// takes it to be one piece. An appliance slides out from under it.
pub fn countertops(plan: Plan, policy: Policy, patch: Patch) -> List<Part> {
  claim every part in result { part.surface is :countertop(_) and is_on_plan(plan, part) }

  pulled = all_pulled(plan, policy, patch)
  bared = pulled.filter(it => it.kind.mount == :built_in and it.kind.is_under_counter)
  lifted = chain.reachable(
    plan.cabinets,
    bared,
    (a, b) => policy.lifts_whole_countertop and share_a_top(plan, a, b),
  )

  // Without this step, the claim takes a long search.
  prove every cabinet in lifted { plan.cabinets.has(cabinet) and cabinet.kind.is_under_counter }
  lifted.map(it => Part {
    room: it.room,
    surface: :countertop(it.id),
    area: baseboard.strip(it.box.edge(it.back).span),
  })
}

fn share_a_top(plan: Plan, a: Cabinet, b: Cabinet) -> Bool {
  a.kind.is_under_counter and b.kind.is_under_counter and touch(plan, a, b)
}

// Cabinets in two rooms touch only where there's no wall, whatever the floor does there.
pub fn touch(plan: Plan, a: Cabinet, b: Cabinet) -> Bool {
  a.box.abuts(b.box)
    and (a.room == b.room
      or plan.openings.any(it => it.kind == :open and it.run.is_between(a.box, b.box)))
}

// C5 pulls whatever boxes in a cabinet that comes out, and so on in turn.
pub fn blocking_cabinets(plan: Plan, policy: Policy, patch: Patch) -> List<Cabinet> {
  claim every cabinet in result { plan.cabinets.has(cabinet) }

  first = pulled_or_replaced(plan, policy, patch)
  with_blockers(plan, policy, first).filter(it => not first.has(it))
}

pub fn all_pulled(plan: Plan, policy: Policy, patch: Patch) -> List<Cabinet> {
  claim every cabinet in result { plan.cabinets.has(cabinet) }
  claim every cabinet in result {
    every other in plan.cabinets {
      if is_boxed_in(policy, cabinet, other) { result.has(other) }
    }
  }

  with_blockers(plan, policy, pulled_or_replaced(plan, policy, patch))
}

// What C1 to C3 pull, which takes in all that R1 replaces, and what R2 adds to that.
fn pulled_or_replaced(plan: Plan, policy: Policy, patch: Patch) -> List<Cabinet> {
  claim every cabinet in result { plan.cabinets.has(cabinet) }
  claim every cabinet: Cabinet {
    result.has(cabinet)
      == (pulled_first(plan, policy, patch).has(cabinet)
        or replacement.matching(plan, policy, replacement.ruined(plan, policy, patch)).has(cabinet))
  }

  first = pulled_first(plan, policy, patch)
  first + replacement.matching(plan, policy, replacement.ruined_among(plan, policy, patch, first))
}

// What C1 to C3 pull.
pub fn pulled_first(plan: Plan, policy: Policy, patch: Patch) -> List<Cabinet> {
  claim every cabinet: Cabinet {
    result.has(cabinet)
      == (wet_beneath(plan, patch).has(cabinet)
        or blocking_walls(plan, policy, patch).has(cabinet)
        or on_new_floor(plan, policy, patch).has(cabinet))
  }

  wet_beneath(plan, patch) + blocking_walls(plan, policy, patch) + on_new_floor(plan, policy, patch)
}

// These cabinets, and all that have to come out before they can.
pub fn with_blockers(plan: Plan, policy: Policy, pulled: [Cabinet]) -> List<Cabinet> {
  claim every cabinet in pulled { result.has(cabinet) }
  claim every cabinet in result { pulled.has(cabinet) or plan.cabinets.has(cabinet) }
  claim every cabinet in result {
    every other in plan.cabinets {
      if is_boxed_in(policy, cabinet, other) { result.has(other) }
    }
  }

  chain.reachable(plan.cabinets, pulled, (a, b) => is_boxed_in_by(policy, a, b))
}

// Another cabinet in its room covers some of its front, and leaves it no room to work.
pub spec fn is_boxed_in(policy: Policy, cabinet: Cabinet, other: Cabinet) -> Bool {
  (box, ahead) = (cabinet.box, other.box)
  (gap, front, across) = match cabinet.back {
    :north => (ahead.y.from - box.y.to, box.x, ahead.x)
    :east => (box.x.from - ahead.x.to, box.y, ahead.y)
    :south => (box.y.from - ahead.y.to, box.x, ahead.x)
    :west => (ahead.x.from - box.x.to, box.y, ahead.y)
  }

  cabinet.room == other.room
    and 0 <= gap <= policy.working_room
    and (any inch in front.from..front.to { across.has(inch) })
    and (any height in cabinet.kind.bottom..cabinet.kind.top {
      other.kind.bottom <= height < other.kind.top
    })
}

fn is_boxed_in_by(policy: Policy, cabinet: Cabinet, other: Cabinet) -> Bool {
  claim result == is_boxed_in(policy, cabinet, other)

  if cabinet.room != other.room { return false }
  back = cabinet.back
  (front, facing) = (cabinet.box.edge(opposite(back)).at, other.box.edge(back).at)
  (from, to) = if back is :north | :west { (front, facing) } else { (facing, front) }
  from <= to <= from.saturating_add(policy.working_room)
    and silhouette(cabinet, back).overlaps(silhouette(other, back))
}

pub fn removal(cabinet: Cabinet) -> Part {
  Part { room: cabinet.room, surface: :cabinet(cabinet.id), area: rect(0, 0, 1, 1) }
}
