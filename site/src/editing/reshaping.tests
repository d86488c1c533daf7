import ../model/fixtures { cabinet, door, stain, three_rooms }
import ../model/geometry { Side, rect }
import ../model/houses { drawn_job }
import ./grips { Grip }

fn pulled(thing: Thing, grip: Grip, x: Int, y: Int) -> Thing? {
  reshaped(three_rooms(), thing, Pull { grip, by: Point { x, y }, slack: 4 })
}

test "a side that's dragged past the opposite one stops at the least size" {
  first = three_rooms().rooms[0]
  expect pulled(:room(first), Grip { x: :to, y: :neither }, -500, 9)
    == :room(Room { ..first, box: rect(0, 0, 24, 120) })
}

test "a wet wall stops at the corner, whether it's moved or stretched" {
  patch = Thing.patch(stain(1, :north, Span(24, 48), 12))
  expect pulled(patch, whole, 500, 30) == :patch(stain(1, :north, Span(96, 120), 12))
  expect pulled(patch, Grip { x: :to, y: :neither }, 500, 0)
    == :patch(stain(1, :north, Span(24, 120), 12))
}

test "an opening keeps its width on another wall" {
  moved = Opening { id: 11, run: Run { axis: :x, at: 120, span: Span(42, 78) } }
  expect pulled(:opening(door(11, 120)), whole, -60, 50) == :opening(moved)
}

test "a cabinet slides into a corner without turning, and turns when it's taken to another wall" {
  base = cabinet(21, :sink, 48)
  expect pulled(:cabinet(base), whole, 50, 3) == :cabinet(cabinet(21, :sink, 84))
  expect pulled(:cabinet(base), whole, -56, 48)
    == :cabinet(Cabinet { ..base, box: rect(0, 42, 24, 36), back: :west })
}

test "a wide opening keeps its width as it's moved past a small room" {
  var house = three_rooms()
  house.rooms[1].box = rect(120, 0, 120, 48)
  wide = Opening { id: 13, run: Run { axis: :y, at: 120, span: Span(48, 120) } }
  expect reshaped(house, :opening(wide), Pull { grip: whole, by: Point { x: 1, y: -42 }, slack: 4 })
    == :opening(Opening { ..wide, run: Run { ..wide.run, span: Span(6, 78) } })
}

fn measurements(thing: Thing) -> (Int, Int) {
  match thing {
    :room(room) => (room.box.x.length(), room.box.y.length())
    :opening(opening) => (opening.run.span.length(), 0)
    :cabinet(placed) => (placed.width(), placed.depth())
    :patch(patch) => match patch.wet {
      :floor(box) => (box.x.length(), box.y.length())
      :wall(wet) => (wet.span.length(), wet.height)
    }
  }
}

type Distance = Int where -90 <= it <= 90

test "moving a thing changes no measurement on the plan" (seed: u32, x: Distance, y: Distance) {
  house = drawn_job(seed).plan
  for thing in things.all(house) {
    moved = reshaped(house, thing, Pull { grip: whole, by: Point { x, y }, slack: 4 })
      else panic("there's always somewhere to try")
    expect measurements(moved) == measurements(thing)
    after = things.put(house, moved) catch _ { continue }
    expect things.all(after).map(measurements) == things.all(house).map(measurements)
  }
}

fn dragged(house: Plan, opening: Opening, along: Int, off: Int) -> Run {
  by = if opening.run.axis == :x { Point { x: along, y: off } } else { Point { x: off, y: along } }
  some(:opening(moved)) = reshaped(house, :opening(opening), Pull { grip: whole, by, slack: 4 })
    else panic("there's always somewhere to try")
  moved.run
}

fn walls_of(house: Plan) -> List<Run> {
  house.rooms.flat_map(room => Side.all.map(side => room.box.edge(side)))
}

test "within a foot of its line, an opening follows the drag as far as the end of its own wall" (
  seed: u32,
  along: Distance,
) {
  house = drawn_job(seed).plan
  for opening in house.openings {
    own = walls_of(house).filter(it => it.contains(opening.run))
    for off in -12..=12 {
      moved = dragged(house, opening, along, off)
      short_by = opening.run.span.from + along - moved.span.from
      expect own.filter(it => it.contains(moved)).any(wall => {
        short_by.abs() < fine_step
          or (short_by > 0 and moved.span.to == wall.span.to)
          or (short_by < 0 and moved.span.from == wall.span.from)
      })
    }
  }
}

fn steps_to(wall: Run, point: Point) -> Int {
  (along, across) = if wall.axis == :x { (point.x, point.y) } else { (point.y, point.x) }
  (along - along.clamp(wall.span.from, wall.span.to)).abs() + (across - wall.at).abs()
}

test "over a foot off its line, an opening goes on the nearest wall that can hold it" (
  seed: u32,
  along: Distance,
) {
  house = drawn_job(seed).plan
  for opening in house.openings {
    run = opening.run
    walls = walls_of(house).filter(it => it.span.length() >= run.span.length())
    for off in [-40, -13, 13, 40] {
      middle = Run { ..run, at: run.at + off, span: run.span.shifted(along) }.widened(0).middle()
      least = walls.map(it => steps_to(it, middle)).min()
      moved = dragged(house, opening, along, off)
      expect walls.any(it => it.contains(moved) and least == steps_to(it, middle))
    }
  }
}
