// What a room's move or new size has done to what each patch wets in it.
import ../model/cabinets { stands_in }
import ../model/plan { Cabinet, Patch, Plan, Room }

// Some of one room: the room itself if its floor is meant, and some of its cabinets.
pub data Contents { floor_of: Room?, cabinets: List<Cabinet> }

pub data Change { patch: Patch, dried: Contents, wetted: Contents }

// There's a change for each patch, in which nothing may have been dried or wetted.
pub fn changes(before: Plan, after: Plan, was: Room, room: Room) -> List<Change> {
  (stood, standing) = (before.cabinets_in(was), after.cabinets_in(room))
  after.patches.filter_map(patch => {
    earlier = wet_by(try before.patch(patch.id), was, stood)
    now = wet_by(patch, room, standing)
    Change { patch, dried: earlier.without(now), wetted: now.without(earlier) }
  })
}

fn wet_by(patch: Patch, room: Room, standing: [Cabinet]) -> Contents {
  Contents {
    floor_of: if patch.wets(room.box) { room } else { none },
    cabinets: standing.filter(it => stands_in(it, patch)),
  }
}

// A cabinet may have moved with its room, so it's known by its id.
fn Contents.without(self, other: Contents) -> Contents {
  Contents {
    floor_of: if other.floor_of is none { @floor_of } else { none },
    cabinets: @cabinets.filter(cabinet => not other.cabinets.any(it => it.id == cabinet.id)),
  }
}
