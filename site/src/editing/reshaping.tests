import ../model/fixtures { cabinet, door, stain, three_rooms }
import ../model/geometry { rect }

fn pulled(thing: Thing, grip: Grip, x: Int, y: Int) -> Thing? {
  reshaped(three_rooms(), thing, Pull { grip, by: Point { x, y }, slack: 4 })
}

test "a side that's dragged past the opposite one stops at the least size" {
  first = three_rooms().rooms[0]
  expect pulled(:room(first), Grip { x: :to, y: :neither }, -500, 9)
    == :room(Room { ..first, box: rect(0, 0, 24, 120) })
}

test "a wet wall stops at the corner, whether it's moved or stretched" {
  patch = Thing.patch(stain(1, :north, Span(24, 48), 12))
  expect pulled(patch, whole, 500, 30) == :patch(stain(1, :north, Span(96, 120), 12))
  expect pulled(patch, Grip { x: :to, y: :neither }, 500, 0)
    == :patch(stain(1, :north, Span(24, 120), 12))
}

test "an opening keeps its width on another wall" {
  moved = Opening { id: 11, run: Run { axis: :x, at: 120, span: Span(42, 78) } }
  expect pulled(:opening(door(11, 120)), whole, -60, 50) == :opening(moved)
}

test "a cabinet slides into a corner without turning, and turns when it's taken to another wall" {
  base = cabinet(21, :sink, 48)
  expect pulled(:cabinet(base), whole, 50, 3) == :cabinet(cabinet(21, :sink, 84))
  expect pulled(:cabinet(base), whole, -56, 48)
    == :cabinet(Cabinet { ..base, box: rect(0, 42, 24, 36), back: :west })
}

test "a wide opening keeps its width as it's moved past a small room" {
  var house = three_rooms()
  house.rooms[1].box = rect(120, 0, 120, 48)
  wide = Opening { id: 13, run: Run { axis: :y, at: 120, span: Span(48, 120) } }
  expect reshaped(house, :opening(wide), Pull { grip: whole, by: Point { x: 1, y: -42 }, slack: 4 })
    == :opening(Opening { ..wide, run: Run { ..wide.run, span: Span(6, 78) } })
}
