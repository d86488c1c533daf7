import ../model/fixtures { cabinet, carpeted, l_shape, three_rooms }
import ../model/geometry { Rect, Side, rect }
import ../model/houses { drawn_job }
import ../model/sample
import ./picking

fn dragged(house: Plan, tool: Tool, from: (Int, Int), to: (Int, Int)) -> Thing? {
  drawn(
    house,
    tool,
    :base,
    Point { x: from.0, y: from.1 },
    Pointer { point: Point { x: to.0, y: to.1 }, slack: 4 },
  )
}

fn cabinet_at(house: Plan, x: Int, y: Int) -> (Rect, Side) {
  some(:cabinet(placed)) =
    dragged(house, :cabinet, (x, y), (x, y)) else panic("no cabinet was placed")
  (placed.box, placed.back)
}

test "a room snaps to a neighbor's wall, and otherwise to half a foot, whichever way it's dragged" {
  var house = three_rooms()
  house.rooms[0].box.y.to = 125
  expected = Thing.room(Room { id: 13, name: "Room 4", box: rect(0, 125, 102, 73) })
  expect dragged(house, :room, (3, 128), (100, 200)) == expected
  expect dragged(house, :room, (100, 200), (3, 128)) == expected
}

test "a click draws a patch of the usual size" {
  some(:patch(patch)) =
    dragged(three_rooms(), :wet_floor, (60, 60), (60, 60)) else panic("no patch")
  expect patch.wet == :floor(rect(42, 42, 36, 36)) and patch.letter() == "A"
}

test "a shared wall is wetted from the side that's pointed at, as far as its end" {
  some(:patch(patch)) =
    dragged(three_rooms(), :wet_wall, (123, 90), (123, 300)) else panic("no patch")
  expect patch.wet == :wall(WetWall { room: 2, side: :west, span: Span(90, 120), height: 12 })
}

test "a doorway near a corner slides clear of it" {
  some(:opening(opening)) =
    dragged(three_rooms(), :opening, (9, -2), (9, -2)) else panic("no opening")
  expect opening.run == Run { axis: :x, at: 0, span: Span(0, 32) }
}

test "an opening takes the whole of a shared wall, from either end and either side" {
  x = each(166, 168, 170)
  (from, to) = each((72, 144), (144, 72))
  expect dragged(Plan { ..l_shape(), openings: [] }, :opening, (x, from), (x, to))
    == :opening(Opening { id: 3, run: Run { axis: :y, at: 168, span: Span(72, 144) } })
}

test "an opening that's dragged about the length of a shared wall takes just that, to the inch" {
  house = Plan { rooms: [carpeted(1, rect(0, 0, 96, 100)), carpeted(2, rect(96, 41, 96, 120))] }
  (x, miss) = (each(94, 96, 98), each(-3, 0, 3))
  (from, to) = each((41, 100), (100, 41))
  expect dragged(house, :opening, (x, from + miss), (x, to - miss))
    == :opening(Opening { id: 3, run: Run { axis: :y, at: 96, span: Span(41, 100) } })
}

fn wetted(from: (Int, Int), to: (Int, Int)) -> (Int, Side, Span) {
  some(:patch(patch)) = dragged(three_rooms(), :wet_wall, from, to) else panic("no patch")
  :wall(wet) = patch.wet else panic("no wet wall")
  (wet.room, wet.side, wet.span)
}

test "a drag from a corner wets the side that most of it is on, wherever it begins" {
  expect wetted((each(118, 120, 122), 0), (115, 60)) == (1, Side.east, Span(0, 60))
  expect wetted((each(118, 120, 122), 120), (125, 60)) == (2, Side.west, Span(60, 120))
  expect wetted((120, 120), (120, 60)) == (2, Side.west, Span(60, 120))
}

test "a drag's direction counts from a foot long, and up to a foot from a corner" {
  expect wetted((0, 0), (0, 12)) == (1, Side.west, Span(0, 12))
  expect wetted((0, 0), (0, 11)).1 == :north
  expect wetted((12, 0), (12, 60)) == (1, Side.west, Span(0, 60))
  expect wetted((12, 1), (12, 60)).1 == :north
}

test "a drag that heads away from every wall goes on the one nearest its start" {
  expect wetted((3, -1), (3, -60)) == (1, Side.north, Span(0, 36))
}

test "a cabinet backs onto a near wall and meets its neighbor, or else stands free" {
  house = Plan { ..three_rooms(), cabinets: [cabinet(21, :base, 25)] }
  expect cabinet_at(house, 65, 20) == (rect(49, 0, 24, 24), Side.north)
  expect cabinet_at(house, 110, 90) == (rect(96, 78, 24, 24), Side.east)
  expect cabinet_at(house, 300, 60).0 == rect(288, 48, 24, 24)
  expect cabinet_at(house, 300, 140) == (rect(288, 96, 24, 24), Side.south)
}

test "with no rooms, there's nowhere to put an opening, a cabinet or a wet wall" {
  expect dragged(Plan {}, each(Tool.opening, :cabinet, :wet_wall), (0, 0), (9, 9)) is none
}

// Between them, these have one to four rooms at a corner, the least rooms that there can be, and
// walls that are only six inches apart.
fn houses() -> List<Plan> {
  boxes = [
    rect(0, 0, 24, 24), rect(24, 0, 24, 24), rect(0, 24, 24, 24), rect(24, 24, 48, 48),
    rect(78, 12, 48, 48),
  ]
  [sample.house(), l_shape(), Plan { rooms: List.filled_by(5, i => carpeted(i + 1, boxes[i])) }]
}

fn corners_of(house: Plan) -> List<Point> {
  house.rooms.flat_map(
    it => [it.box.x.from, it.box.x.to].flat_map(x => [it.box.y.from, it.box.y.to].map(y => Point {
      x,
      y,
    }))
  )
}

// A drag along a wall, in the wall's own terms. It keeps `inset` inches into the wall's room.
data Stroke { wall: Wall, from: Int, to: Int, inset: Int }

fn Stroke.point(self, along: Int) -> Point {
  @wall.room.box.band(@wall.side, Span(along, along), @inset, @inset).middle()
}

fn Stroke.stretch(self) -> Span { Span(min(@from, @to), max(@from, @to)) }

// The strokes are in whole steps and have little slack, so that no snap moves their ends.
fn Stroke.draw(self, house: Plan, tool: Tool) -> Thing? {
  drawn(house, tool, :base, @point(@from), Pointer { point: @point(@to), slack: 1 })
}

// Drags each way along each wall, from around every corner that's on it. Some run past its end.
fn strokes_from_corners(house: Plan) -> List<Stroke> {
  var strokes = List<Stroke>()
  for wall in house.rooms.flat_map(room => Side.all.map(side => Wall { room, side })) {
    on_wall = Set.of(
      corners_of(house)
        .filter(it => wall.run().widened(1).grown(1).has(it))
        .map(it => it.along(wall.side.axis))
    )
    for corner in on_wall {
      for from in [-9, -3, 0, 3, 9].map(it => corner + it) {
        for to in [-240, -60, -24, -12, 12, 24, 60, 240].map(it => from + it) {
          for inset in [-2, 0, 2, 7] { strokes.push(Stroke { wall, from, to, inset }) }
        }
      }
    }
  }

  strokes.filter(it => it.stretch().shared(it.wall.run().span).length() >= 12)
}

test "an opening that's dragged along any wall, from any corner, is just what was dragged" {
  house = houses()[each(0..3)]
  for stroke in strokes_from_corners(house) {
    some(:opening(opening)) = stroke.draw(house, :opening) else panic("no opening")
    wanted = Run { ..stroke.wall.run(), span: stroke.stretch() }
    expect opening.run.is_in_line_with(wanted) and wanted.contains(opening.run)
    expect house.rooms.any(it => it.has_wall_at(opening.run))
    if stroke.wall.run().contains(wanted) { expect opening.run == wanted }

    // It's then selected, and the wall view has to turn to a wall that it's in.
    faced = picking.wall_for(house, :opening(opening), :north) else panic("no wall")
    expect faced.run().overlaps(opening.run)
  }
}

test "a wall that's wetted from any corner is the one that was dragged along, as far as its end" {
  house = houses()[each(0..3)]
  for stroke in strokes_from_corners(house) {
    some(:patch(patch)) = stroke.draw(house, :wet_wall) else panic("no patch")
    :wall(wet) = patch.wet else panic("no wet wall")
    (wall, wanted) = (stroke.wall, Run { ..stroke.wall.run(), span: stroke.stretch() })
    face = (house.room(wet.room) else panic("no room")).box.edge(wet.side)
    expect face.is_in_line_with(wanted) and wet.span == wanted.span.shared(face.span)

    has_one_face = house.rooms.count(it => it.box.overlaps(wanted.widened(1))) == 1
    if stroke.inset > 0 or has_one_face { expect (wet.room, wet.side) == (wall.room.id, wall.side) }
  }
}

type Reach = Int where -40 <= it <= 40

test "a click, or a drag from over a foot from any corner, goes on the wall nearest its start" (
  place: (Reach, Reach),
  by: (Reach, Reach),
) {
  house = sample.house()
  corners = corners_of(house)
  for corner in corners {
    start = Point { x: corner.x + place.0, y: corner.y + place.1 }
    is_clear = corners.all(it => (it.x - start.x).pow(2) + (it.y - start.y).pow(2) > 144)
    end = if is_clear { (start.x + by.0, start.y + by.1) } else { (start.x, start.y) }
    nearest = nearest_wall(house, start) else panic("no wall")
    expect dragged(house, :opening, (start.x, start.y), end) is some(:opening(opening))
      and nearest.run().contains(opening.run)
    expect dragged(house, :wet_wall, (start.x, start.y), end) is some(:patch(patch))
      and patch.wet is :wall(wet)
      and (wet.room, wet.side) == (nearest.room.id, nearest.side)
  }
}

// How many inches count as near, from the closest zoom to the farthest.
type Slack = Int where 1 <= it <= 24

test "water that's drawn within one room is all in that room, and near where it was drawn" (
  seed: u32,
  slack: Slack,
) {
  house = drawn_job(seed).plan
  for room in house.rooms {
    (x, y) = (room.box.x, room.box.y)
    across = [x.from + 1, x.from + 4, x.middle(), x.to - 2, x.to - 1]
    down = [y.from + 1, y.from + 2, y.to - 4, y.to - 1]
    points = across.flat_map(left => down.map(top => Point { x: left, y: top }))
    for start in points {
      for end in points {
        thing = drawn(house, :wet_floor, :base, start, Pointer { point: end, slack })
        some(:patch(patch)) = thing else panic("water can go anywhere")
        :floor(water) = patch.wet else panic("it's on the floor")
        expect room.box.contains(water)
        expect water.grown(slack + 1).has(start) and water.grown(slack + 1).has(end)
      }
    }
  }
}
