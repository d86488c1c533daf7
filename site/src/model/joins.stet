// Which rooms count as one. There are three answers, since the rules stop at different things.
//
//                            A doorway     A threshold or another finish
//   open_space (R2 and P2)   ends it       doesn't
//   same_floor (F3)          doesn't       ends it
//   open_floor (F2 and F4)   ends it       ends it
import ./chain
import ./plan { Opening, Plan, Room }

// Whether there's a No wall opening between two rooms, whatever their floors or thresholds.
fn is_open_space(plan: Plan, a: Room, b: Room) -> Bool {
  claim result == plan.openings.any(it => it.kind == :open and it.joins(a, b))

  a.box.abuts(b.box) and plan.openings.any(it => it.kind == :open and it.joins(a, b))
}

// These rooms, and all that they reach through No wall openings.
pub fn open_space(plan: Plan, starts: [Room]) -> List<Room> {
  claim every start in starts { result.has(start) }
  claim every room in result { starts.has(room) or plan.rooms.has(room) }
  claim every reached in result {
    every room in plan.rooms {
      if plan.openings.any(it => it.kind == :open and it.joins(reached, room)) { result.has(room) }
    }
  }

  chain.reachable(plan.rooms, starts, (a, b) => is_open_space(plan, a, b))
}

pub fn carries_floor(opening: Opening, a: Room, b: Room) -> Bool {
  not opening.has_threshold and a.finish == b.finish and opening.joins(a, b)
}

// Whether the same floor continues unbroken from one room straight into the other.
pub fn is_same_floor(plan: Plan, a: Room, b: Room) -> Bool {
  claim result
    == (a.finish == b.finish and plan.openings.any(it => it.joins(a, b) and not it.has_threshold))

  a.box.abuts(b.box) and plan.openings.any(it => carries_floor(it, a, b))
}

// The rooms that these rooms' floors run through, in the order that they reach them.
pub fn same_floor(plan: Plan, starts: [Room]) -> List<Room> {
  claim every start in starts { result.has(start) }
  claim every room in result { starts.has(room) or plan.rooms.has(room) }

  // A floor only enters a room from one that it's already in, and only where it's unbroken.
  claim every i, room in result {
    starts.has(room) or result[..i].any(earlier => is_same_floor(plan, earlier, room))
  }

  // It doesn't stop short of a threshold.
  claim every reached in result {
    every room in plan.rooms {
      if is_same_floor(plan, reached, room) { result.has(room) }
    }
  }

  chain.reachable(plan.rooms, starts, (a, b) => is_same_floor(plan, a, b))
}

// Whether the same floor runs through a No wall opening, as it does between the halves of an L.
pub fn is_open_floor(plan: Plan, a: Room, b: Room) -> Bool {
  claim result
    == (a.finish == b.finish
      and plan.openings.any(it => it.joins(a, b) and it.kind == :open and not it.has_threshold))

  a.box.abuts(b.box) and plan.openings.any(it => it.kind == :open and carries_floor(it, a, b))
}

// These rooms, and all that their floors run into without passing a doorway.
pub fn open_floor(plan: Plan, starts: [Room]) -> List<Room> {
  claim every start in starts { result.has(start) }
  claim every room in result { starts.has(room) or plan.rooms.has(room) }

  // A doorway ends a room, and so does a threshold or another finish.
  claim every i, room in result {
    starts.has(room) or result[..i].any(earlier => is_open_floor(plan, earlier, room))
  }

  claim every reached in result {
    every room in plan.rooms {
      if is_open_floor(plan, reached, room) { result.has(room) }
    }
  }

  chain.reachable(plan.rooms, starts, (a, b) => is_open_floor(plan, a, b))
}
