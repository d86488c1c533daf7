// Rules F1 to F4 say which flooring a patch takes.
import ./chain
import ./geometry { Point, Rect, Side }
import ./ledger { Part }
import ./plan { Opening, Patch, Plan, Room }
import ./policy { Policy }
import ./surfaces { is_on_plan }

// Whether the same floor continues from one room straight into the other.
pub fn is_unbroken(plan: Plan, a: Room, b: Room) -> Bool {
  claim result
    == (a.finish == b.finish and plan.openings.any(it => it.joins(a, b) and not it.has_threshold))

  a.box.abuts(b.box) and plan.openings.any(it => carries_floor(it, a, b))
}

pub fn carries_floor(opening: Opening, a: Room, b: Room) -> Bool {
  not opening.has_threshold and a.finish == b.finish and opening.joins(a, b)
}

// The rooms that these rooms' floors run through, in the order that they reach them.
pub fn same_floor(plan: Plan, starts: [Room]) -> List<Room> {
  claim every start in starts { result.has(start) }
  claim every room in result { starts.has(room) or plan.rooms.has(room) }

  // A floor only enters a room from one that it's already in, and only where it's unbroken.
  claim every i, room in result {
    starts.has(room) or result[..i].any(earlier => is_unbroken(plan, earlier, room))
  }

  // It doesn't stop short of a threshold.
  claim every reached in result {
    every room in plan.rooms {
      if is_unbroken(plan, reached, room) { result.has(room) }
    }
  }

  chain.reachable(plan.rooms, starts, (a, b) => is_unbroken(plan, a, b))
}

// Whether two of the plan's rooms count as one, as the two halves of an L do.
pub fn are_one_room(plan: Plan, a: Room, b: Room) -> Bool {
  claim result
    == (a.finish == b.finish
      and plan.openings.any(it => it.joins(a, b) and it.kind == :open and not it.has_threshold))

  a.box.abuts(b.box) and plan.openings.any(it => it.kind == :open and carries_floor(it, a, b))
}

// These rooms, and all that count as one with them.
pub fn whole_rooms(plan: Plan, starts: [Room]) -> List<Room> {
  claim every start in starts { result.has(start) }
  claim every room in result { starts.has(room) or plan.rooms.has(room) }

  // A doorway ends a room, and so does a threshold or another finish.
  claim every i, room in result {
    starts.has(room) or result[..i].any(earlier => are_one_room(plan, earlier, room))
  }

  claim every reached in result {
    every room in plan.rooms {
      if are_one_room(plan, reached, room) { result.has(room) }
    }
  }

  chain.reachable(plan.rooms, starts, (a, b) => are_one_room(plan, a, b))
}

// Whether a part lies in a room that the patch wets, or that the same floor runs on into.
pub spec fn is_within_reach(plan: Plan, policy: Policy, patch: Patch, part: Part) -> Bool {
  (any room in plan.rooms { patch.wets(room.box) and lies_in(part, room) })
    or (any room in whole_rooms(plan, rooms_to_finish(plan, policy, patch)) { lies_in(part, room) })
    or (any room in same_floor(plan, spreading_rooms(plan, policy, patch)) { lies_in(part, room) })
    or (any room in closets_to_finish(plan, policy, patch) { lies_in(part, room) })
}

spec fn lies_in(part: Part, room: Room) -> Bool {
  part.surface == :floor and part.room == room.id and room.box.contains(part.area)
}

pub spec fn is_wet(patch: Patch, point: Point) -> Bool {
  patch.wet is :floor(water) and water.has(point)
}

// Whether new flooring can be laid at a point even if it's dry.
pub spec fn can_be_floored(plan: Plan, policy: Policy, point: Point) -> Bool {
  policy.floors_under_built_ins
    or not plan.cabinets.any(it => it.kind.mount == :built_in and it.box.has(point))
}

// F1 takes the wet flooring and a margin, which stops at the walls.
pub fn wet_floor(plan: Plan, policy: Policy, patch: Patch) -> List<Part> {
  claim every part in result {
    part.surface == :floor and is_within_reach(plan, policy, patch, part)
  }

  claim every part in result { is_on_plan(plan, part) }

  claim every room in plan.rooms {
    every point: Point {
      if is_wet(patch, point) and room.box.has(point) { result.any(it => it.area.has(point)) }
    }
  }

  :floor(water) = patch.wet else return []
  plan.rooms.filter(room => patch.wets(room.box)).flat_map(room => {
    flooring_in(plan, policy, patch, room, water.grown(policy.floor_margin))
  })
}

// F2 takes the rest of a wet room, however many it's drawn as, unless its finish can be patched.
pub fn rest_of_room(plan: Plan, policy: Policy, patch: Patch) -> List<Part> {
  claim every part in result {
    part.surface == :floor and is_within_reach(plan, policy, patch, part)
  }

  claim every part in result { is_on_plan(plan, part) }

  claim every room in whole_rooms(plan, rooms_to_finish(plan, policy, patch)) {
    every point: Point {
      if can_be_floored(plan, policy, point) and room.box.has(point) {
        result.any(it => it.area.has(point))
      }
    }
  }

  whole_rooms(plan, rooms_to_finish(plan, policy, patch))
    .flat_map(room => flooring_in(plan, policy, patch, room, room.box))
}

pub fn rooms_to_finish(plan: Plan, policy: Policy, patch: Patch) -> List<Room> {
  claim every room in result { plan.rooms.has(room) and patch.wets(room.box) }

  plan.rooms.filter(room => patch.wets(room.box) and policy.terms(room.finish).reach != :wet_area)
}

// F3 follows the floor from room to room, up to the next threshold.
pub fn continuous(plan: Plan, policy: Policy, patch: Patch) -> List<Part> {
  claim every part in result {
    part.surface == :floor and is_within_reach(plan, policy, patch, part)
  }

  claim every part in result { is_on_plan(plan, part) }

  claim every room in same_floor(plan, spreading_rooms(plan, policy, patch)) {
    every point: Point {
      if can_be_floored(plan, policy, point) and room.box.has(point) {
        result.any(it => it.area.has(point))
      }
    }
  }

  same_floor(plan, spreading_rooms(plan, policy, patch))
    .flat_map(room => flooring_in(plan, policy, patch, room, room.box))
}

pub fn spreading_rooms(plan: Plan, policy: Policy, patch: Patch) -> List<Room> {
  claim every room in result { plan.rooms.has(room) and patch.wets(room.box) }

  plan.rooms.filter(
    room => patch.wets(room.box) and policy.terms(room.finish).reach == :to_threshold
  )
}

// F4 takes the closets of a room whose whole floor is replaced.
pub fn closets(plan: Plan, policy: Policy, patch: Patch) -> List<Part> {
  claim every part in result {
    part.surface == :floor and is_within_reach(plan, policy, patch, part)
  }

  claim every part in result { is_on_plan(plan, part) }

  claim every room in closets_to_finish(plan, policy, patch) {
    every point: Point {
      if can_be_floored(plan, policy, point) and room.box.has(point) {
        result.any(it => it.area.has(point))
      }
    }
  }

  closets_to_finish(plan, policy, patch)
    .flat_map(room => flooring_in(plan, policy, patch, room, room.box))
}

// Only F2's rooms matter here, since F3 has already gone through each doorway that F4 could.
pub fn closets_to_finish(plan: Plan, policy: Policy, patch: Patch) -> List<Room> {
  spec finished = whole_rooms(plan, rooms_to_finish(plan, policy, patch))

  // It enters a closet from one of F2's rooms, and goes on only into that closet's other parts.
  claim every i, room in result {
    finished.any(from => is_closet_of(plan, from, room))
      or result[..i].any(earlier => are_one_room(plan, earlier, room))
  }

  // A large room's parts are slow to find, and only matter if there's a closet.
  if not plan.rooms.any(it => it.is_closet) { return [] }
  closets_off(plan, whole_rooms(plan, rooms_to_finish(plan, policy, patch)))
}

// Every part of each closet that's one doorway from these rooms.
pub fn closets_off(plan: Plan, rooms: [Room]) -> List<Room> {
  whole_rooms(plan, plan.rooms.filter(to => rooms.any(from => is_closet_of(plan, from, to))))
}

pub fn is_closet_of(plan: Plan, from: Room, to: Room) -> Bool {
  claim result
    == (to.is_closet
      and from.finish == to.finish
      and plan.openings.any(
        it => it.joins(from, to) and it.kind == :doorway and not it.has_threshold
      ))

  to.is_closet and from.box.abuts(to.box) and plan.openings.any(it => leads_to_closet(it, from, to))
}

// As for any flooring, the same floor has to continue unbroken.
fn leads_to_closet(opening: Opening, from: Room, to: Room) -> Bool {
  to.is_closet and opening.kind == :doorway and carries_floor(opening, from, to)
}

// The rooms whose whole floor F2 or F3 takes for any patch, with the nearest to the water first.
pub fn finished_rooms(plan: Plan, policy: Policy) -> List<Room> {
  chain.reachable(
    plan.rooms,
    plan.patches.flat_map(patch => rooms_to_finish(plan, policy, patch)),
    (a, b) => a.box.abuts(b.box) and plan.openings.any(it => spreads_through(policy, it, a, b)),
  )
}

// An opening that new flooring passes through, and the way that it's heading.
pub data Crossing { opening: Opening, heading: Side }

// Each opening that some patch's flooring spreads through, for the plan to draw.
pub fn crossings(plan: Plan, policy: Policy) -> List<Crossing> {
  reached = finished_rooms(plan, policy)
  floored = reached + closets_off(plan, reached)
  plan.openings.filter_map(opening => {
    beside = floored.filter(it => it.box.overlaps(opening.run.widened(1)))
    from = try beside.first_where(a => beside.any(b => {
      spreads_through(policy, opening, a, b) or (reached.has(a) and leads_to_closet(opening, a, b))
    }))

    Crossing {
      opening,
      heading: try Side.all.first_where(side => from.box.edge(side).overlaps(opening.run)),
    }
  })
}

// Whether flooring goes on through an opening from any room whose whole floor is replaced.
fn spreads_through(policy: Policy, opening: Opening, from: Room, to: Room) -> Bool {
  carries_floor(opening, from, to)
    and (opening.kind == :open or policy.terms(from.finish).reach == :to_threshold)
}

pub fn new_flooring(plan: Plan, policy: Policy, patch: Patch) -> List<Part> {
  wet_floor(plan, policy, patch)
    + rest_of_room(plan, policy, patch)
    + continuous(plan, policy, patch)
    + closets(plan, policy, patch)
}

// New flooring is cut around dry built-ins, unless the company lays it under them.
pub fn flooring_in(plan: Plan, policy: Policy, patch: Patch, room: Room, area: Rect) -> List<Part> {
  claim every part in result { lies_in(part, room) }
  claim every point: Point {
    if is_wet(patch, point) and room.box.has(point) and area.has(point) {
      result.any(it => it.area.has(point))
    }
  }

  claim every point: Point {
    if can_be_floored(plan, policy, point) and room.box.has(point) and area.has(point) {
      result.any(it => it.area.has(point))
    }
  }

  staying = plan.cabinets_in(room).filter(it => {
    it.kind.mount == :built_in and not policy.floors_under_built_ins and not patch.wets(it.box)
  })

  room.box.shared(area)
    .without(staying.map(it => it.box))
    .map(piece => Part { room: room.id, surface: :floor, area: piece })
}
