// The house that a first visit opens with, after its dishwasher has leaked.
import ./geometry { Axis, Run, Span, rect }
import ./plan { Cabinet, Opening, Patch, Plan, Room, WetWall }

const kitchen = 1

pub fn house() -> Plan {
  Plan { rooms: rooms(), openings: openings(), cabinets: cabinets(), patches: patches() }
}

fn rooms() -> List<Room> {
  [
    Room { id: kitchen, name: "Kitchen", box: rect(84, 0, 168, 144) },
    Room { id: 2, name: "Dining room", box: rect(252, 0, 144, 144) },
    Room { id: 3, name: "Hall", box: rect(84, 144, 168, 48) },
    Room { id: 4, name: "Living room", box: rect(252, 144, 144, 156) },
    Room { id: 5, name: "Laundry", box: rect(0, 0, 84, 96), finish: :vinyl },
    Room { id: 6, name: "Bath", box: rect(0, 96, 84, 96), finish: :tile },
    Room { id: 7, name: "Bedroom", box: rect(0, 192, 144, 108), finish: :carpet },
    Room { id: 8, name: "Study", box: rect(144, 192, 108, 108), finish: :laminate },
  ]
}

fn run(axis: Axis, at: Int, from: Int, width: Int) -> Run {
  Run { axis, at, span: Span(from, from + width) }
}

fn openings() -> List<Opening> {
  [
    Opening { id: 11, run: run(:y, 252, 48, 60), kind: :open },
    Opening { id: 12, run: run(:x, 144, 108, 36) },
    Opening { id: 13, run: run(:x, 144, 294, 60), has_threshold: true },
    Opening { id: 14, run: run(:y, 252, 150, 36), has_threshold: true },
    Opening { id: 15, run: run(:y, 84, 48, 30) },
    Opening { id: 16, run: run(:y, 84, 153, 30), has_threshold: true },
    Opening { id: 17, run: run(:x, 192, 102, 30) },
    Opening { id: 18, run: run(:x, 192, 204, 30) },
    Opening { id: 19, run: run(:x, 300, 306, 36), has_threshold: true },
  ]
}

fn cabinets() -> List<Cabinet> {
  [
    Cabinet { id: 21, room: kitchen, kind: :fridge, box: rect(84, 0, 36, 30), back: :north },
    Cabinet { id: 22, room: kitchen, kind: :base, box: rect(120, 0, 24, 24), back: :north },
    Cabinet { id: 23, room: kitchen, kind: :sink, box: rect(144, 0, 36, 24), back: :north },
    Cabinet { id: 24, room: kitchen, kind: :dishwasher, box: rect(180, 0, 24, 24), back: :north },
    Cabinet { id: 25, room: kitchen, kind: :base, box: rect(204, 0, 24, 24), back: :north },
    Cabinet { id: 26, room: kitchen, kind: :pantry, box: rect(228, 0, 24, 24), back: :north },
    Cabinet { id: 27, room: kitchen, kind: :upper, box: rect(120, 0, 24, 12), back: :north },
    Cabinet { id: 28, room: kitchen, kind: :upper, box: rect(180, 0, 48, 12), back: :north },
    Cabinet { id: 29, room: kitchen, kind: :base, box: rect(174, 120, 24, 24), back: :south },
    Cabinet { id: 30, room: kitchen, kind: :range, box: rect(198, 118, 30, 26), back: :south },
    Cabinet { id: 31, room: kitchen, kind: :base, box: rect(228, 120, 24, 24), back: :south },
    Cabinet { id: 32, room: 5, kind: :washer, box: rect(6, 0, 27, 30), back: :north },
    Cabinet { id: 33, room: 6, kind: :vanity, box: rect(0, 96, 36, 21), back: :north },
  ]
}

fn patches() -> List<Patch> {
  behind = WetWall { room: kitchen, side: :north, span: Span(168, 216), height: 10 }
  [
    Patch { id: 41, number: 1, name: "Dishwasher leak", wet: :floor(rect(162, 0, 60, 60)) },
    Patch { id: 42, number: 2, name: "Behind the dishwasher", wet: :wall(behind) },
    Patch { id: 43, number: 3, name: "Run-off", wet: :floor(rect(204, 42, 72, 42)) },
  ]
}
