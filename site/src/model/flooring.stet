// Rules F1 to F4 say which flooring a patch takes.
import ./chain
import ./geometry { Point, Rect }
import ./joins { carries_floor, is_open_floor, is_same_floor, open_floor, same_floor }
import ./ledger { Part }
import ./plan { Opening, Patch, Plan, Room }
import ./policy { Policy }
import ./surfaces { is_on_plan }

// Whether a part lies in a room that the patch wets, or that the same floor runs on into.
pub spec fn is_within_reach(plan: Plan, policy: Policy, patch: Patch, part: Part) -> Bool {
  (any room in plan.rooms { patch.wets(room.box) and lies_in(part, room) })
    or (any room in f2_rooms(plan, policy, patch) { lies_in(part, room) })
    or (any room in f3_rooms(plan, policy, patch) { lies_in(part, room) })
    or (any room in f4_rooms(plan, policy, patch) { lies_in(part, room) })
}

spec fn lies_in(part: Part, room: Room) -> Bool {
  part.surface == :floor and part.room == room.id and room.box.contains(part.area)
}

pub spec fn is_wet(patch: Patch, point: Point) -> Bool {
  patch.wet is :floor(water) and water.has(point)
}

// Whether new flooring can be laid at a point even if it's dry.
pub spec fn can_be_floored(plan: Plan, policy: Policy, point: Point) -> Bool {
  policy.floors_under_built_ins
    or not plan.cabinets.any(it => it.kind.mount == :built_in and it.box.has(point))
}

// F1 takes the wet flooring and a margin, which stops at the walls.
pub fn wet_floor(plan: Plan, policy: Policy, patch: Patch) -> List<Part> {
  claim every part in result {
    part.surface == :floor and is_within_reach(plan, policy, patch, part)
  }

  claim every part in result { is_on_plan(plan, part) }

  claim every room in plan.rooms {
    every point: Point {
      if is_wet(patch, point) and room.box.has(point) { result.any(it => it.area.has(point)) }
    }
  }

  :floor(water) = patch.wet else return []
  plan.rooms.filter(room => patch.wets(room.box)).flat_map(room => {
    flooring_in(plan, policy, patch, room, water.grown(policy.floor_margin))
  })
}

// F2 takes the rest of a wet room, however many it's drawn as, unless its finish can be patched.
pub fn rest_of_room(plan: Plan, policy: Policy, patch: Patch) -> List<Part> {
  claim every part in result {
    part.surface == :floor and is_within_reach(plan, policy, patch, part)
  }

  claim every part in result { is_on_plan(plan, part) }

  claim every room in f2_rooms(plan, policy, patch) {
    every point: Point {
      if can_be_floored(plan, policy, point) and room.box.has(point) {
        result.any(it => it.area.has(point))
      }
    }
  }

  f2_rooms(plan, policy, patch).flat_map(room => flooring_in(plan, policy, patch, room, room.box))
}

// The wet rooms that F2 starts from, and all their other parts.
pub fn f2_rooms(plan: Plan, policy: Policy, patch: Patch) -> List<Room> {
  // It takes a dry room only from one that it has already taken.
  claim every i, room in result {
    f2_starts(plan, policy, patch).has(room)
      or result[..i].any(earlier => is_open_floor(plan, earlier, room))
  }

  open_floor(plan, f2_starts(plan, policy, patch))
}

pub fn f2_starts(plan: Plan, policy: Policy, patch: Patch) -> List<Room> {
  claim every room in result { plan.rooms.has(room) and patch.wets(room.box) }

  plan.rooms.filter(room => patch.wets(room.box) and policy.terms(room.finish).reach != :wet_area)
}

// F3 follows the floor from room to room, up to the next threshold.
pub fn continuous(plan: Plan, policy: Policy, patch: Patch) -> List<Part> {
  claim every part in result {
    part.surface == :floor and is_within_reach(plan, policy, patch, part)
  }

  claim every part in result { is_on_plan(plan, part) }

  claim every room in f3_rooms(plan, policy, patch) {
    every point: Point {
      if can_be_floored(plan, policy, point) and room.box.has(point) {
        result.any(it => it.area.has(point))
      }
    }
  }

  f3_rooms(plan, policy, patch).flat_map(room => flooring_in(plan, policy, patch, room, room.box))
}

// The wet rooms that F3 starts from, and all that their floors run on into.
pub fn f3_rooms(plan: Plan, policy: Policy, patch: Patch) -> List<Room> {
  // It takes a dry room only from one that it has already taken.
  claim every i, room in result {
    f3_starts(plan, policy, patch).has(room)
      or result[..i].any(earlier => is_same_floor(plan, earlier, room))
  }

  same_floor(plan, f3_starts(plan, policy, patch))
}

pub fn f3_starts(plan: Plan, policy: Policy, patch: Patch) -> List<Room> {
  claim every room in result { plan.rooms.has(room) and patch.wets(room.box) }

  plan.rooms.filter(
    room => patch.wets(room.box) and policy.terms(room.finish).reach == :to_threshold
  )
}

// F4 takes the closets of a room whose whole floor is replaced.
pub fn closets(plan: Plan, policy: Policy, patch: Patch) -> List<Part> {
  claim every part in result {
    part.surface == :floor and is_within_reach(plan, policy, patch, part)
  }

  claim every part in result { is_on_plan(plan, part) }

  claim every room in f4_rooms(plan, policy, patch) {
    every point: Point {
      if can_be_floored(plan, policy, point) and room.box.has(point) {
        result.any(it => it.area.has(point))
      }
    }
  }

  f4_rooms(plan, policy, patch).flat_map(room => flooring_in(plan, policy, patch, room, room.box))
}

// Only F2's rooms matter here, since F3 has already gone through each doorway that F4 could.
pub fn f4_rooms(plan: Plan, policy: Policy, patch: Patch) -> List<Room> {
  // It enters a closet from one of F2's rooms, and goes on only into that closet's other parts.
  claim every i, room in result {
    f2_rooms(plan, policy, patch).any(from => is_closet_of(plan, from, room))
      or result[..i].any(earlier => is_open_floor(plan, earlier, room))
  }

  // A large room's parts are slow to find, and only matter if there's a closet.
  if not plan.rooms.any(it => it.is_closet) { return [] }
  closets_off(plan, f2_rooms(plan, policy, patch))
}

// Every part of each closet that's one doorway from these rooms.
pub fn closets_off(plan: Plan, rooms: [Room]) -> List<Room> {
  open_floor(plan, plan.rooms.filter(to => rooms.any(from => is_closet_of(plan, from, to))))
}

pub fn is_closet_of(plan: Plan, from: Room, to: Room) -> Bool {
  claim result
    == (to.is_closet
      and from.finish == to.finish
      and plan.openings.any(
        it => it.joins(from, to) and it.kind == :doorway and not it.has_threshold
      ))

  to.is_closet and from.box.abuts(to.box) and plan.openings.any(it => leads_to_closet(it, from, to))
}

// As for any flooring, the same floor has to continue unbroken.
pub fn leads_to_closet(opening: Opening, from: Room, to: Room) -> Bool {
  to.is_closet and opening.kind == :doorway and carries_floor(opening, from, to)
}

// The rooms whose whole floor F2 or F3 takes for any patch, with the nearest to the water first.
pub fn f2_and_f3_rooms(plan: Plan, policy: Policy) -> List<Room> {
  chain.reachable(
    plan.rooms,
    plan.patches.flat_map(patch => f2_starts(plan, policy, patch)),
    (a, b) => a.box.abuts(b.box) and plan.openings.any(it => spreads_through(policy, it, a, b)),
  )
}

// Whether flooring goes on through an opening from any room whose whole floor is replaced.
pub fn spreads_through(policy: Policy, opening: Opening, from: Room, to: Room) -> Bool {
  carries_floor(opening, from, to)
    and (opening.kind == :open or policy.terms(from.finish).reach == :to_threshold)
}

pub fn new_flooring(plan: Plan, policy: Policy, patch: Patch) -> List<Part> {
  wet_floor(plan, policy, patch)
    + rest_of_room(plan, policy, patch)
    + continuous(plan, policy, patch)
    + closets(plan, policy, patch)
}

// New flooring is cut around dry built-ins, unless the company lays it under them.
pub fn flooring_in(plan: Plan, policy: Policy, patch: Patch, room: Room, area: Rect) -> List<Part> {
  claim every part in result { lies_in(part, room) }
  claim every point: Point {
    if is_wet(patch, point) and room.box.has(point) and area.has(point) {
      result.any(it => it.area.has(point))
    }
  }

  claim every point: Point {
    if can_be_floored(plan, policy, point) and room.box.has(point) and area.has(point) {
      result.any(it => it.area.has(point))
    }
  }

  staying = plan.cabinets_in(room).filter(it => {
    it.kind.mount == :built_in and not policy.floors_under_built_ins and not patch.wets(it.box)
  })

  room.box.shared(area)
    .without(staying.map(it => it.box))
    .map(piece => Part { room: room.id, surface: :floor, area: piece })
}
