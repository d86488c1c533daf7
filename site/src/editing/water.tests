// Drags of water over the floor, however they're made, against what the hand did.
import random { Rng }
import ../model/fixtures { kitchen_far_from_bath, puddle }
import ../model/geometry { rect }
import ../model/houses { drawn_job }
import ./drags { Drag }
import ./grips { End, Grip }

// How many inches count as near, from the closest zoom to the farthest.
type Slack = Int where 1 <= it <= 24

// A drag that would leave water on `dragged`, if nothing were snapped or rounded.
data Gesture { house: Plan, drag: Drag, end: Point, dragged: Rect }

fn Gesture.water(self, slack: Int) -> Rect {
  some(:patch(patch)) =
    @drag.outcome(@house, Pointer { point: @end, slack }) else panic("water can go anywhere")
  :floor(water) = patch.wet else panic("it's on the floor")
  water
}

// One end is within a few inches of an edge of the target, on either side of it.
fn span_near(edit rng: Rng, target: Span) -> Span {
  end = (if rng.chance(0.5) { target.from } else { target.to }) + rng.between(-4, 4)
  length = rng.between(6, 40)
  if rng.chance(0.5) { Span(end, end + length) } else { Span(end - length, end) }
}

// Where a span was, if a pull of `by` on that end has brought it here.
fn before_pull(span: Span, end: End, by: Int) -> Span {
  Span(
    if end is :from | :both { span.from - by } else { span.from },
    if end is :to | :both { span.to - by } else { span.to },
  )
}

// Draws, moves and resizes water around each cabinet and each room.
fn gestures(seed: Int) -> List<Gesture> {
  var rng = random.new(seed), all = List<Gesture>()
  house = Plan { ..drawn_job(seed).plan, patches: [] }
  ends = [End.from, :neither, :to]
  grips = ends.flat_map(x => ends.map(y => Grip { x, y })) + [whole, whole]
  for target in house.cabinets.map(it => it.box) + house.rooms.map(it => it.box) {
    for grip in grips {
      dragged = Rect(span_near(edit rng, target.x), span_near(edit rng, target.y))
      (xs, ys) = (
        rng.sample([dragged.x.from, dragged.x.to], 2),
        rng.sample([dragged.y.from, dragged.y.to], 2),
      )
      drawing = Drag.draw(:wet_floor, :base, Point { x: xs[0], y: ys[0] })
      all.push(Gesture { house, drag: drawing, end: Point { x: xs[1], y: ys[1] }, dragged })

      by = Point { x: rng.between(-14, 14), y: rng.between(-14, 14) }
      was = Rect(before_pull(dragged.x, grip.x, by.x), before_pull(dragged.y, grip.y, by.y))
      if min(was.x.length(), was.y.length()) < 6 { continue }
      all.push(Gesture {
        house: Plan { ..house, patches: [puddle(1, was)] },
        drag: :reshape(101, grip, Point { x: 0, y: 0 }),
        end: by,
        dragged,
      })
    }
  }

  all
}

// The least that a box would have to move to be clear of another. It's 0 if they just touch, and
// less if they're apart.
fn depth_in(box: Rect, other: Rect) -> Int {
  min(
    min(box.x.to - other.x.from, other.x.to - box.x.from),
    min(box.y.to - other.y.from, other.y.to - box.y.from),
  )
}

test "water is under no cabinet that its drag didn't reach, and under each that it went 3 inches under" (
  seed: u32,
  slack: Slack,
) {
  for gesture in gestures(seed) {
    water = gesture.water(slack)
    expect water.x.length() >= 6 and water.y.length() >= 6
    for cabinet in gesture.house.cabinets {
      depth = depth_in(gesture.dragged, cabinet.box)
      if depth <= 0 { expect depth_in(water, cabinet.box) <= 0 }
      if depth >= 3 { expect depth_in(water, cabinet.box) > 0 }
    }
  }
}

test "a room that a drag of water doesn't touch has no say in where it goes" (
  seed: u32,
  slack: Slack,
) {
  for gesture in gestures(seed) {
    var nearby = copy gesture
    nearby.house.rooms.retain(it => depth_in(gesture.dragged, it.box) >= 0)
    expect gesture.water(slack) == nearby.water(slack)
  }
}

test "with no cabinet to stop it, each edge that's drawn near a wall of a room that it touches goes to one" (
  seed: u32,
) {
  for gesture in gestures(seed).filter(it => it.drag is :draw(_, _, _)) {
    (dragged, bare) = (gesture.dragged, Plan { ..gesture.house, cabinets: [] })
    water = Gesture { ..gesture, house: bare }.water(4)
    rooms = bare.rooms.filter(it => depth_in(dragged, it.box) >= 0)
    lines = rooms.flat_map(it => [it.box.x.from, it.box.x.to])
    if dragged.x.length() < 14 { continue }  // Otherwise the least size may hold an edge back.
    for (was, now) in [(dragged.x.from, water.x.from), (dragged.x.to, water.x.to)] {
      if lines.any(it => (it - was).abs() <= 4) {
        expect lines.has(now)
      } else {
        expect now % 3 == 0
      }
    }
  }
}

// The kitchen's west wall is at x = 0, its north wall at y = 0, and its bases' fronts at y = 98.
fn drawn_in_kitchen(from: (Int, Int), to: (Int, Int), slack: Int) -> Rect {
  var house = kitchen_far_from_bath(102)
  house.rooms[0].box.y.to += 2
  for edit base in house.cabinets { base.box.y = base.box.y.shifted(2) }
  (start, end) = (Point { x: from.0, y: from.1 }, Point { x: to.0, y: to.1 })
  drag = Drag.draw(:wet_floor, :base, start)
  Gesture { house, drag, end, dragged: Rect.between(start, end) }.water(slack)
}

test "only the edge that a cabinet stops is left as it was dragged" {
  expect drawn_in_kitchen((2, 2), (47, 98), 4) == rect(0, 0, 48, 98)

  // From far out, the south wall is near too, but it's behind the bases.
  expect drawn_in_kitchen((30, 30), (61, 98), 24) == rect(30, 30, 30, 68)
}

test "a click or a thin drag is made larger even if that reaches a cabinet, but isn't rounded under one" {
  expect drawn_in_kitchen((48, 90), (48, 90), 4) == rect(30, 72, 36, 36)
  expect drawn_in_kitchen((24, 96), (72, 97), 4) == rect(24, 96, 48, 6)
  expect drawn_in_kitchen((48, 80), (48, 80), 4) == rect(30, 62, 36, 36)
  expect drawn_in_kitchen((24, 92), (72, 93), 4) == rect(24, 92, 48, 6)
}

test "a thin drag that goes under a cabinet isn't snapped out through its side" {
  var house = kitchen_far_from_bath(102)
  house.cabinets = [house.cabinets[0]]
  house.cabinets[0].box.x = Span(12, 36)
  drag = Drag.draw(:wet_floor, :base, Point { x: 18, y: 60 })
  thin = Gesture { house, drag, end: Point { x: 19, y: 102 }, dragged: rect(18, 60, 1, 42) }
  expect thin.water(24).overlaps(house.cabinets[0].box)
}
