import ./fixtures { cabinet, door, puddle, room, stain, three_rooms }
import ./geometry { rect }

fn fault_after(change: fn(edit Plan)) -> Fault? {
  var changed = three_rooms()
  change(edit changed)
  first_fault(changed)
}

test "rooms may share a wall, but not an inch of floor" {
  expect fault_after(it => it.rooms.push(room(4, 0, 120))) is none
  expect fault_after(it => it.rooms.push(room(4, 0, 119))) == :rooms_overlap
}

test "an opening has to lie on a wall, clear of the others" {
  expect fault_after(it => it.openings.push(door(13, 0))) is none
  expect fault_after(it => it.openings.push(door(13, 60))) == :off_the_wall
  expect fault_after(it => it.openings.push(door(13, 120))) == :openings_overlap
}

test "a wall cabinet may hang over a base cabinet, but not over a pantry" {
  expect fault_after(it => it.cabinets = [cabinet(21, :base, 0), cabinet(22, :upper, 0)]) is none
  expect fault_after(it => it.cabinets = [cabinet(21, :pantry, 0), cabinet(22, :upper, 0)])
    == :cabinets_overlap
  expect fault_after(it => it.cabinets = [cabinet(21, :base, 97)]) == :outside_room
}

test "a patch on a wall has to fit on it" {
  expect fault_after(it => it.patches = [stain(1, :north, Span(0, 120), 96)]) is none
  expect fault_after(it => it.patches = [stain(1, :north, Span(0, 121), 96)]) == :off_the_wall
  expect fault_after(it => it.patches = [stain(1, :north, Span(0, 120), 97)]) == :odd_height
}

test "no id is used twice" {
  expect fault_after(it => it.cabinets = [cabinet(1, :base, 0)]) == :bad_ids
}

test "any plan at all can be checked, since a file may hold anything" (anything: Plan) {
  _ = first_fault(anything)
}

test "patches are lettered past Z" {
  letters = [1, 2, 26, 27, 53].map(it => puddle(it, rect(0, 0, 12, 12)).letter())
  expect letters == ["A", "B", "Z", "AA", "BA"]
}

test "a room that's too narrow one way and endless the other is refused" {
  endless = Rect(Span(0, 1), Span(-Int.max_value(), Int.max_value()))
  expect fault_after(it => it.rooms[0].box = endless) == :too_far
}
