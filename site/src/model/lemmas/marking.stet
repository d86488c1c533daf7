// Steps toward the guarantee that marking closets takes no flooring away.
import ../closet_guarantees { is_twin, marks_closets }
import ../flooring
import ../geometry { Rect }
import ../joins
import ../ledger { Spot }
import ../plan { Patch, Plan, Room }
import ../policy { Policy }
import ../rule { Rule }
import ../scope

spec fn has_twins_of(twins: [Room], after: Plan, rooms: [Room]) -> Bool {
  every room in rooms {
    every twin in after.rooms {
      if is_twin(room, twin) { twins.has(twin) }
    }
  }
}

pub proof fn is_still_asked(
  before: Plan,
  after: Plan,
  policy: Policy,
  patch: Patch,
  rule: Rule,
  spot: Spot,
) {
  require marks_closets(before, after) and spot.surface == :floor
  require scope.asked_by(before, policy, patch, rule).any(it => it.covers(spot))
  claim if scope.asked_by(after, policy, patch, rule) returns parts {
    parts.any(it => it.covers(spot))
  }

  prove rule is :wet_floor | :rest_of_room | :continuous | :closets

  match rule {
    :wet_floor => f1_keeps(before, after, policy, patch, spot)
    :rest_of_room => f2_keeps(before, after, policy, patch, spot)
    :continuous => f3_keeps(before, after, policy, patch, spot)
    else => f4_keeps(before, after, policy, patch, spot)
  }
}

proof fn f1_keeps(before: Plan, after: Plan, policy: Policy, patch: Patch, spot: Spot) {
  require marks_closets(before, after)
  require flooring.wet_floor(before, policy, patch).any(it => it.covers(spot))
  claim if flooring.wet_floor(after, policy, patch) returns parts {
    parts.any(it => it.covers(spot))
  }

  :floor(water) = patch.wet else return
  room = before.rooms
      .filter(it => patch.wets(it.box))
      .first_where(
        it => flooring.flooring_in(before, policy, patch, it, water.grown(policy.floor_margin))
          .any(part => part.covers(spot))
      )
    else return
  twin = after.rooms.first_where(it => is_twin(room, it)) else return
  is_cut_alike(before, after, policy, patch, room, twin, water.grown(policy.floor_margin))
}

proof fn f2_keeps(before: Plan, after: Plan, policy: Policy, patch: Patch, spot: Spot) {
  require marks_closets(before, after)
  require flooring.rest_of_room(before, policy, patch).any(it => it.covers(spot))
  claim if flooring.rest_of_room(after, policy, patch) returns parts {
    parts.any(it => it.covers(spot))
  }

  parts_stay(
    before,
    after,
    flooring.f2_starts(before, policy, patch),
    flooring.f2_starts(after, policy, patch),
  )
  room = flooring.f2_rooms(before, policy, patch).first_where(
    it => flooring.flooring_in(before, policy, patch, it, it.box).any(part => part.covers(spot))
  ) else return
  twin = after.rooms.first_where(it => is_twin(room, it)) else return
  prove flooring.f2_rooms(after, policy, patch).has(twin)
}

proof fn f3_keeps(before: Plan, after: Plan, policy: Policy, patch: Patch, spot: Spot) {
  require marks_closets(before, after)
  require flooring.continuous(before, policy, patch).any(it => it.covers(spot))
  claim if flooring.continuous(after, policy, patch) returns parts {
    parts.any(it => it.covers(spot))
  }

  floor_stays(
    before,
    after,
    flooring.f3_starts(before, policy, patch),
    flooring.f3_starts(after, policy, patch),
  )
  room = flooring.f3_rooms(before, policy, patch).first_where(
    it => flooring.flooring_in(before, policy, patch, it, it.box).any(part => part.covers(spot))
  ) else return
  twin = after.rooms.first_where(it => is_twin(room, it)) else return
  prove flooring.f3_rooms(after, policy, patch).has(twin)
}

proof fn f4_keeps(before: Plan, after: Plan, policy: Policy, patch: Patch, spot: Spot) {
  require marks_closets(before, after)
  require flooring.closets(before, policy, patch).any(it => it.covers(spot))
  claim if flooring.closets(after, policy, patch) returns parts { parts.any(it => it.covers(spot)) }

  parts_stay(
    before,
    after,
    flooring.f2_starts(before, policy, patch),
    flooring.f2_starts(after, policy, patch),
  )
  closets_stay(
    before,
    after,
    flooring.f2_rooms(before, policy, patch),
    flooring.f2_rooms(after, policy, patch),
  )
  room = flooring.f4_rooms(before, policy, patch).first_where(
    it => flooring.flooring_in(before, policy, patch, it, it.box).any(part => part.covers(spot))
  ) else return
  twin = after.rooms.first_where(it => is_twin(room, it)) else return
  prove flooring.f4_rooms(after, policy, patch).has(twin)
  is_cut_alike(before, after, policy, patch, room, twin, room.box)
  prove flooring.flooring_in(after, policy, patch, twin, twin.box).any(it => it.covers(spot))
}

proof fn is_cut_alike(
  before: Plan,
  after: Plan,
  policy: Policy,
  patch: Patch,
  room: Room,
  twin: Room,
  area: Rect,
) {
  require after.cabinets == before.cabinets and is_twin(room, twin)
  claim flooring.flooring_in(after, policy, patch, twin, area)
    == flooring.flooring_in(before, policy, patch, room, area)
}

proof fn closets_stay(before: Plan, after: Plan, rooms: [Room], twins: [Room]) {
  require marks_closets(before, after) and rooms.all(it => before.rooms.has(it))
  require has_twins_of(twins, after, rooms)
  claim has_twins_of(flooring.closets_off(after, twins), after, flooring.closets_off(before, rooms))

  entered = before.rooms.filter(to => rooms.any(from => flooring.is_closet_of(before, from, to)))
  reentered = after.rooms.filter(to => twins.any(from => flooring.is_closet_of(after, from, to)))
  prove every room in entered {
    every twin in after.rooms {
      if is_twin(room, twin) { reentered.has(twin) }
    }
  } by {
    is_still_a_closet(before, after, rooms, twins, room)
  }

  parts_stay(before, after, entered, reentered)
}

proof fn is_still_a_closet(before: Plan, after: Plan, rooms: [Room], twins: [Room], closet: Room) {
  require marks_closets(before, after) and rooms.all(it => before.rooms.has(it))
  require has_twins_of(twins, after, rooms)
  require rooms.any(from => flooring.is_closet_of(before, from, closet))
  claim closet.is_closet and twins.any(from => flooring.is_closet_of(after, from, closet))
}

proof fn parts_stay(before: Plan, after: Plan, starts: [Room], twins: [Room]) {
  require marks_closets(before, after) and starts.all(it => before.rooms.has(it))
  require has_twins_of(twins, after, starts)
  claim has_twins_of(joins.open_floor(after, twins), after, joins.open_floor(before, starts))

  found = joins.open_floor(before, starts)
  refound = joins.open_floor(after, twins)
  prove every at in 0..found.size {
    every twin in after.rooms {
      if is_twin(found[at], twin) { refound.has(twin) }
    }
  } by {
    follows(before, after, false, starts, found, refound, at)
  }
}

proof fn floor_stays(before: Plan, after: Plan, starts: [Room], twins: [Room]) {
  require marks_closets(before, after) and starts.all(it => before.rooms.has(it))
  require has_twins_of(twins, after, starts)
  claim has_twins_of(joins.same_floor(after, twins), after, joins.same_floor(before, starts))

  found = joins.same_floor(before, starts)
  refound = joins.same_floor(after, twins)
  prove every at in 0..found.size {
    every twin in after.rooms {
      if is_twin(found[at], twin) { refound.has(twin) }
    }
  } by {
    follows(before, after, true, starts, found, refound, at)
  }
}

spec fn are_linked(plan: Plan, through_doorways: Bool, a: Room, b: Room) -> Bool {
  if through_doorways { joins.is_same_floor(plan, a, b) } else { joins.is_open_floor(plan, a, b) }
}

// Each link in a chain of rooms is still there between their twins.
proof fn follows(
  before: Plan,
  after: Plan,
  through_doorways: Bool,
  starts: [Room],
  found: [Room],
  refound: [Room],
  at: Int,
) {
  require marks_closets(before, after)
    and found.all(it => before.rooms.has(it))
    and 0 <= at < found.size
  require has_twins_of(refound, after, starts)
  require every i, room in found {
    starts.has(room) or found[..i].any(it => are_linked(before, through_doorways, it, room))
  }

  require every reached in refound {
    every room in after.rooms {
      if are_linked(after, through_doorways, reached, room) { refound.has(room) }
    }
  }

  claim every twin in after.rooms {
    if is_twin(found[at], twin) { refound.has(twin) }
  }

  decreases at

  if starts.has(found[at]) { return }
  earlier =
    found[..at].find_where(it => are_linked(before, through_doorways, it, found[at])) else return
  follows(before, after, through_doorways, starts, found, refound, earlier)
}
