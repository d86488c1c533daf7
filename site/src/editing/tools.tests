import ../model/fixtures { cabinet, l_shape, three_rooms }
import ../model/geometry { Side, rect }

fn dragged(house: Plan, tool: Tool, from: (Int, Int), to: (Int, Int)) -> Thing? {
  drawn(
    house,
    tool,
    :base,
    Point { x: from.0, y: from.1 },
    Pointer { point: Point { x: to.0, y: to.1 }, slack: 4 },
  )
}

fn cabinet_at(house: Plan, x: Int, y: Int) -> (Rect, Side) {
  some(:cabinet(placed)) =
    dragged(house, :cabinet, (x, y), (x, y)) else panic("no cabinet was placed")
  (placed.box, placed.back)
}

test "a room snaps to a neighbor's wall, and otherwise to half a foot, whichever way it's dragged" {
  var house = three_rooms()
  house.rooms[0].box.y.to = 125
  expected = Thing.room(Room { id: 13, name: "Room 4", box: rect(0, 125, 102, 73) })
  expect dragged(house, :room, (3, 128), (100, 200)) == expected
  expect dragged(house, :room, (100, 200), (3, 128)) == expected
}

test "a click draws a patch of the usual size" {
  some(:patch(patch)) =
    dragged(three_rooms(), :wet_floor, (60, 60), (60, 60)) else panic("no patch")
  expect patch.wet == :floor(rect(42, 42, 36, 36)) and patch.letter() == "A"
}

test "a shared wall is wetted from the side that's pointed at, as far as its end" {
  some(:patch(patch)) =
    dragged(three_rooms(), :wet_wall, (123, 90), (123, 300)) else panic("no patch")
  expect patch.wet == :wall(WetWall { room: 2, side: :west, span: Span(90, 120), height: 12 })
}

test "a doorway near a corner slides clear of it" {
  some(:opening(opening)) =
    dragged(three_rooms(), :opening, (9, -2), (9, -2)) else panic("no opening")
  expect opening.run == Run { axis: :x, at: 0, span: Span(0, 32) }
}

test "an opening takes the whole of a shared wall, from either end and either side" {
  x = each(166, 168, 170)
  (from, to) = each((72, 144), (144, 72))
  expect dragged(Plan { ..l_shape(), openings: [] }, :opening, (x, from), (x, to))
    == :opening(Opening { id: 3, run: Run { axis: :y, at: 168, span: Span(72, 144) } })
}

test "a cabinet backs onto a near wall and meets its neighbor, or else stands free" {
  house = Plan { ..three_rooms(), cabinets: [cabinet(21, :base, 25)] }
  expect cabinet_at(house, 65, 20) == (rect(49, 0, 24, 24), Side.north)
  expect cabinet_at(house, 110, 90) == (rect(96, 78, 24, 24), Side.east)
  expect cabinet_at(house, 300, 60).0 == rect(288, 48, 24, 24)
  expect cabinet_at(house, 300, 140) == (rect(288, 96, 24, 24), Side.south)
}

test "with no rooms, there's nowhere to put an opening, a cabinet or a wet wall" {
  expect dragged(Plan {}, each(Tool.opening, :cabinet, :wet_wall), (0, 0), (9, 9)) is none
}
