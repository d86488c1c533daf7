// Drags of water over the floor, however they're made, against what the hand did.
import random { Rng }
import ../model/fixtures { puddle }
import ../model/geometry { Point, Rect, Span }
import ../model/houses { drawn_job }
import ../model/plan { Plan }
import ./drags { Drag }
import ./reshaping { End, Grip, whole }
import ./snapping { Pointer }

// How many inches count as near, from the closest zoom to the farthest.
type Slack = Int where 1 <= it <= 24

// A drag that would leave water on `dragged`, if nothing were snapped or rounded.
data Gesture { house: Plan, drag: Drag, end: Point, dragged: Rect }

fn Gesture.water(self, slack: Int) -> Rect {
  some(:patch(patch)) =
    @drag.outcome(@house, Pointer { point: @end, slack }) else panic("water can go anywhere")
  :floor(water) = patch.wet else panic("it's on the floor")
  water
}

// One end is within a few inches of an edge of the target, on either side of it.
fn span_near(edit rng: Rng, target: Span) -> Span {
  end = (if rng.chance(0.5) { target.from } else { target.to }) + rng.between(-4, 4)
  length = rng.between(6, 40)
  if rng.chance(0.5) { Span(end, end + length) } else { Span(end - length, end) }
}

// Where a span was, if a pull of `by` on that end has brought it here.
fn before_pull(span: Span, end: End, by: Int) -> Span {
  Span(
    if end is :from | :both { span.from - by } else { span.from },
    if end is :to | :both { span.to - by } else { span.to },
  )
}

// Draws, moves and resizes water around each cabinet and each room.
fn gestures(seed: Int) -> List<Gesture> {
  var rng = random.new(seed), all = List<Gesture>()
  house = Plan { ..drawn_job(seed).plan, patches: [] }
  ends = [End.from, :neither, :to]
  grips = ends.flat_map(x => ends.map(y => Grip { x, y })) + [whole, whole]
  for target in house.cabinets.map(it => it.box) + house.rooms.map(it => it.box) {
    for grip in grips {
      dragged = Rect(span_near(edit rng, target.x), span_near(edit rng, target.y))
      (xs, ys) = (
        rng.sample([dragged.x.from, dragged.x.to], 2),
        rng.sample([dragged.y.from, dragged.y.to], 2),
      )
      drawing = Drag.draw(:wet_floor, :base, Point { x: xs[0], y: ys[0] })
      all.push(Gesture { house, drag: drawing, end: Point { x: xs[1], y: ys[1] }, dragged })

      by = Point { x: rng.between(-14, 14), y: rng.between(-14, 14) }
      was = Rect(before_pull(dragged.x, grip.x, by.x), before_pull(dragged.y, grip.y, by.y))
      if min(was.x.length(), was.y.length()) < 6 { continue }
      all.push(Gesture {
        house: Plan { ..house, patches: [puddle(1, was)] },
        drag: :reshape(101, grip, Point { x: 0, y: 0 }),
        end: by,
        dragged,
      })
    }
  }

  all
}

// The least that a box would have to move to be clear of another. It's 0 if they just touch, and
// less if they're apart.
fn depth_in(box: Rect, other: Rect) -> Int {
  min(
    min(box.x.to - other.x.from, other.x.to - box.x.from),
    min(box.y.to - other.y.from, other.y.to - box.y.from),
  )
}

test "water is under no cabinet that its drag didn't reach, and under each that it went 3 inches under" (
  seed: u32,
  slack: Slack,
) {
  for gesture in gestures(seed) {
    water = gesture.water(slack)
    expect water.x.length() >= 6 and water.y.length() >= 6
    for cabinet in gesture.house.cabinets {
      depth = depth_in(gesture.dragged, cabinet.box)
      if depth <= 0 { expect depth_in(water, cabinet.box) <= 0 }
      if depth >= 3 { expect depth_in(water, cabinet.box) > 0 }
    }
  }
}

test "a room that a drag of water doesn't touch has no say in where it goes" (
  seed: u32,
  slack: Slack,
) {
  for gesture in gestures(seed) {
    var nearby = copy gesture
    nearby.house.rooms.retain(it => depth_in(gesture.dragged, it.box) >= 0)
    expect gesture.water(slack) == nearby.water(slack)
  }
}
