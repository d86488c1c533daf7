// For R2 and P2, a No wall opening makes two rooms one, whatever their floors or thresholds.
import ./chain
import ./plan { Plan, Room }

fn are_open_to_each_other(plan: Plan, a: Room, b: Room) -> Bool {
  claim result == plan.openings.any(it => it.kind == :open and it.joins(a, b))

  a.box.abuts(b.box) and plan.openings.any(it => it.kind == :open and it.joins(a, b))
}

// These rooms, and all that count as one with them.
pub fn whole_rooms(plan: Plan, starts: [Room]) -> List<Room> {
  claim every start in starts { result.has(start) }
  claim every room in result { starts.has(room) or plan.rooms.has(room) }
  claim every reached in result {
    every room in plan.rooms {
      if plan.openings.any(it => it.kind == :open and it.joins(reached, room)) { result.has(room) }
    }
  }

  chain.reachable(plan.rooms, starts, (a, b) => are_open_to_each_other(plan, a, b))
}
