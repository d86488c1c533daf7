import ../model/fixtures { cabinet, door, puddle, stain, three_rooms }
import ../model/geometry { Run, rect }
import ../model/sample

fn furnished() -> Plan {
  var house = three_rooms()
  house.openings.push(door(13, 0))
  house.cabinets = [cabinet(21, :base, 48)]
  house.patches = [
    puddle(1, rect(24, 24, 24, 24)), stain(2, :north, Span(96, 120), 90),
    puddle(3, rect(108, 48, 24, 24)),
  ]
  house
}

fn with_first_room_at(box: Rect) -> Plan {
  put(furnished(), :room(Room { ..furnished().rooms[0], box }))
}

test "a room that's moved takes what's in it, and leaves what it shares" {
  moved = with_first_room_at(rect(-12, 6, 120, 120))
  expect moved.cabinets[0].box == rect(36, 6, 24, 24)
  expect moved.patches == [
    puddle(1, rect(12, 30, 24, 24)), stain(2, :north, Span(84, 108), 90),
    puddle(3, rect(108, 48, 24, 24)),
  ]
  expect moved.openings == [
    door(11, 120),
    door(12, 240),
    Opening { id: 13, run: Run { axis: :y, at: -12, span: Span(54, 90) } },
  ]
}

test "when a room is resized, only what's on a wall follows it" {
  resized = with_first_room_at(rect(-12, -24, 120, 144))
  expect resized.cabinets[0].box == rect(48, -24, 24, 24)
  expect resized.patches[..2]
    == [puddle(1, rect(24, 24, 24, 24)), stain(2, :north, Span(96, 108), 90)]
  expect resized.openings[2] == door(13, -12)
}

test "a room can't be pushed into a neighbor, or shrunk past a cabinet" {
  expect with_first_room_at(rect(1, 0, 120, 120)) fails Fault.rooms_overlap
  expect with_first_room_at(rect(0, 0, 60, 120)) fails Fault.outside_room
}

test "a lower ceiling brings the water line down with it" {
  lowered = put(furnished(), :room(Room { ..furnished().rooms[0], ceiling: 84 }))
  expect lowered.patches[1] == stain(2, :north, Span(96, 120), 84)
}

test "a room that's removed leaves what it shares" {
  expect remove(furnished(), 1).ids() == [2, 3, 11, 12, 103]
}

type Id = Int where 1 <= it <= 43

test "removing things never leaves a fault" (ids: List<Id>) {
  var house = sample.house()
  for id in ids {
    house = remove(house, id)
    expect faults.first_fault(house) is none and find(house, id) is none
  }
}
