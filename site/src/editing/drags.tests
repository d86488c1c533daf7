import json
import ../model/estimate
import ../model/job { Job }
import ../model/policy { Policy, old_claim_rules }
import ../model/sample
import ../model/scope
import ../model/walls { all_walls }
import ./picking

// These cover the sample house and a little beyond it.
type Across = Int where -30 <= it <= 430
type Down = Int where -30 <= it <= 330
data Place { x: Across, y: Down }
data Stroke { tool: Tool, kind: CabinetKind, from: Place, to: Place }

fn Place.pointer(self) -> Pointer { Pointer { point: Point { x: @x, y: @y }, slack: 6 } }

// With Select, a stroke clicks on something and then drags it from the same place.
fn outcome_of(stroke: Stroke, house: Plan) -> Thing? {
  start = stroke.from.pointer()
  if stroke.tool != :select {
    return Drag.draw(stroke.tool, stroke.kind, start.point).outcome(house, stroke.to.pointer())
  }

  (thing, grip) = try picking.grab(house, picking.thing_at(house, start.point), start)
  Drag.reshape(thing.id(), grip, start.point).outcome(house, stroke.to.pointer())
}

test "any few drags leave a claim that can be priced, saved and read back" (strokes: [Stroke; 5]) {
  set_time_limit(120s)
  var house = sample.house()
  for stroke in strokes {
    thing = outcome_of(stroke, house) else continue
    house = things.put(house, thing) catch _ {
      // Other things can collide, but water can go anywhere.
      expect thing is not :patch(_)
      continue
    }
  }

  rules = Policy { ..old_claim_rules, wick_height: 3, opens_far_side: true }
  job = Job { title: "", plan: house, policy: rules }
  expect json.try_decode<Job>(json.encode(job)) == job
  for line in estimate.lines(house, scope.of(house, job.policy)).all {
    expect house.patch(line.heading.cause.patch) is not none
      and house.room(line.heading.room) is not none
    expect line.size > 0 and line.amount(job.policy) >= 0.00
  }
}

// How far a place in the wall view is from a corner of the wall.
type Offset = Int where -30 <= it <= 30

test "a drag in the wall view wets the wall unless both its ends are off the same side of it" (
  from: (Offset, Offset),
  to: (Offset, Offset),
) {
  house = sample.house()
  for wall in all_walls(house) {
    (ends, top) = (wall.run().span, wall.room.ceiling)
    corners = [ends.from, ends.to].flat_map(x => [0, top].map(y => Point { x, y }))
    for start in corners.map(it => Point { x: it.x + from.0, y: it.y + from.1 }) {
      for end in corners.map(it => Point { x: it.x + to.0, y: it.y + to.1 }) {
        both = [start, end]
        is_beside = both.all(it => it.x < ends.from)
          or both.all(it => it.x > ends.to)
          or both.all(it => it.y < 0)
          or both.all(it => it.y > top)
        expect (Drag.soak(wall, start).outcome(house, Pointer { point: end, slack: 6 }) is none)
          == is_beside
      }
    }
  }
}
