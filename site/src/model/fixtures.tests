// Small plans for the rules' tests, with round numbers that are easy to work out by hand.
import ./geometry { Rect, Run, Side, Span, rect }
import ./plan { Cabinet, CabinetKind, Opening, Patch, Plan, Room, WetWall }

// Rooms 1 to 3 are each 10 feet square, and stand in a row from west to east. A 3-foot doorway, 11
// or 12, joins each to the next.
pub fn three_rooms() -> Plan {
  Plan {
    rooms: [room(1, 0, 0), room(2, 120, 0), room(3, 240, 0)],
    openings: [door(11, 120), door(12, 240)],
  }
}

// An L-shaped room in carpet. Room 1 is 14 by 12 feet, and room 2, to its east, is 8 by 6. Their
// south walls are in line, and opening 11 leaves no wall between them.
pub fn l_shape() -> Plan {
  Plan {
    rooms: [carpeted(1, rect(0, 0, 168, 144)), carpeted(2, rect(168, 72, 96, 72))],
    openings: [no_wall(11, 168, Span(72, 144))],
  }
}

// A hall of 20 by 4 feet with a wet floor, and two rooms of 10 by 10 along its south wall, which
// meet at x = 120. All are hardwood, and doorway 11 takes this stretch of that wall.
pub fn wet_hall(doorway: Span) -> Plan {
  Plan {
    rooms: [
      Room { id: 1, name: "Hall", box: rect(0, 0, 240, 48) },
      Room { id: 2, name: "West", box: rect(0, 48, 120, 120) },
      Room { id: 3, name: "East", box: rect(120, 48, 120, 120) },
    ],
    openings: [Opening { id: 11, run: Run { axis: :x, at: 48, span: doorway } }],
    patches: [puddle(1, rect(12, 12, 24, 24))],
  }
}

// That hall, with a den along 15 feet of its south wall. The doorway is past the den, and leads
// outside.
pub fn hall_past_den() -> Plan {
  var house = wet_hall(Span(186, 222))
  house.rooms = [house.rooms[0], Room { id: 2, name: "Den", box: rect(0, 48, 180, 120) }]
  house
}

// A tile kitchen whose north wall is wet behind base 21, in its north-west corner. Base 22 is
// beside that, and base 23 stands on the west wall, `gap` inches from its front.
pub fn corner_kitchen(gap: Int) -> Plan {
  across = Cabinet { id: 23, room: 1, kind: :base, box: rect(0, 24 + gap, 24, 24), back: :west }
  Plan {
    rooms: [Room { id: 1, name: "Kitchen", box: rect(0, 0, 144, 120), finish: :tile }],
    cabinets: [cabinet(21, :base, 0), cabinet(22, :base, 24), across],
    patches: [stain(1, :north, Span(0, 12), 6)],
  }
}

// A tile kitchen of 12 by 10 feet, with four bases along its south wall, whose fronts are at
// y = 96. A living room lies between it and a bath, which ends at y = `bath_end`.
pub fn kitchen_far_from_bath(bath_end: Int) -> Plan {
  Plan {
    rooms: [
      Room { id: 1, name: "Kitchen", box: rect(0, 0, 144, 120), finish: :tile },
      Room { ..carpeted(2, rect(144, 0, 276, 300)), name: "Living room" },
      Room { id: 3, name: "Bath", box: rect(420, 0, 84, bath_end), finish: :tile },
    ],
    cabinets: List.filled_by(4, i => Cabinet {
      id: 21 + i,
      room: 1,
      kind: :base,
      box: rect(24 * i, 96, 24, 24),
      back: :south,
    }),
  }
}

// A dry tile den of 12 by 10 feet, with nothing in it.
pub fn bare_den() -> Plan {
  Plan { rooms: [Room { id: 1, name: "Den", box: rect(0, 0, 144, 120), finish: :tile }] }
}

// That den, with a doorway in its north wall, which is wet to the west of that.
pub fn wet_den() -> Plan {
  Plan {
    ..bare_den(),
    openings: [Opening { id: 11, run: Run { axis: :x, at: 0, span: Span(96, 132) } }],
    patches: [stain(1, :north, Span(24, 60), 6)],
  }
}

// A carpeted bedroom of 12 by 10 feet with a wet floor. Doorway 11 leads east to a closet of 5
// by 6.
pub fn wet_bedroom() -> Plan {
  Plan {
    rooms: [
      Room { ..carpeted(1, rect(0, 0, 144, 120)), name: "Bedroom" },
      Room { ..carpeted(2, rect(144, 0, 60, 72)), name: "Walk-in", is_closet: true },
    ],
    openings: [Opening { id: 11, run: Run { axis: :y, at: 144, span: Span(18, 48) } }],
    patches: [puddle(1, rect(48, 48, 24, 24))],
  }
}

pub const spill_in_closet = puddle(1, rect(168, 24, 12, 12))

// Adds a room of 10 by 10 feet beyond that closet, through doorway 12.
pub fn with_nursery(take house: Plan) -> Plan {
  house.rooms.push(Room { ..carpeted(3, rect(204, 0, 120, 120)), name: "Nursery" })
  house.openings.push(Opening { id: 12, run: Run { axis: :y, at: 204, span: Span(18, 48) } })
  house
}

// Adds a part of 3 by 4 feet to the south of that closet, with no wall between them.
pub fn with_nook(take house: Plan) -> Plan {
  house.rooms.push(Room { ..carpeted(4, rect(144, 72, 36, 48)), name: "Nook" })
  house.openings.push(Opening {
    id: 13,
    run: Run { axis: :x, at: 72, span: Span(144, 180) },
    kind: :open,
  })

  house
}

pub fn carpeted(id: Int, box: Rect) -> Room { Room { id, name: "Room {id}", box, finish: :carpet } }

pub fn no_wall(id: Int, x: Int, span: Span) -> Opening {
  Opening { id, run: Run { axis: :y, at: x, span }, kind: :open }
}

pub fn room(id: Int, left: Int, top: Int) -> Room {
  Room { id, name: "Room {id}", box: rect(left, top, 120, 120) }
}

pub fn door(id: Int, x: Int) -> Opening {
  Opening { id, run: Run { axis: :y, at: x, span: Span(48, 84) } }
}

// A cabinet against the north wall of room 1.
pub fn cabinet(id: Int, kind: CabinetKind, left: Int) -> Cabinet {
  Cabinet { id, room: 1, kind, box: rect(left, 0, kind.width, kind.depth), back: :north }
}

// Patch number 1 has the id 101, and so on.
pub fn puddle(number: Int, box: Rect) -> Patch {
  Patch { id: 100 + number, number, name: "Puddle", wet: :floor(box) }
}

// A patch on a wall of room 1.
pub fn stain(number: Int, side: Side, span: Span, height: Int) -> Patch {
  wet = WetWall { room: 1, side, span, height }
  Patch { id: 100 + number, number, name: "Stain", wet: :wall(wet) }
}
