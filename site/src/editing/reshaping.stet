// Moves and resizes a thing that's already on the plan.
import ../model/faults { least_room, least_size }
import ../model/geometry { Axis, Point, Rect, Run, Span }
import ../model/plan { Cabinet, Opening, Patch, Plan, Room, Wet, WetWall }
import ../model/walls { all_walls, nearest_of }
import ./cabinet_placing
import ./snapping { Magnet, Pointer, fine_step, foot, inch, room_step }
import ./things { Thing }
import ./water

// Which ends of a span are held.
pub type End = neither | from | to | both
pub data Grip { x: End, y: End }

pub const whole = Grip { x: :both, y: :both }

// A drag of a grip, which has gone `by` so far.
pub data Pull { grip: Grip, by: Point, slack: Int }

fn Pull.apply(
  self,
  span: Span,
  axis: Axis,
  guides: [Rect],
  step: Int = fine_step,
  least: Int = least_size,
) -> Span {
  magnet = Magnet.between(guides, axis, @slack, step)
  distance = @by.along(axis)
  match if axis == :x { @grip.x } else { @grip.y } {
    :neither => span
    :from => Span(min(magnet.snap(span.from + distance), span.to - least), span.to)
    :to => Span(span.from, max(magnet.snap(span.to + distance), span.from + least))
    :both => magnet.slide(span, distance)
  }
}

fn Pull.apply_to_box(self, box: Rect, guides: [Rect], step: Int, least: Int) -> Rect {
  Rect(
    @apply(box.x, :x, guides, step: step, least: least),
    @apply(box.y, :y, guides, step: step, least: least),
  )
}

// Something on a wall stops at the wall's ends.
pub fn Pull.apply_within(self, span: Span, axis: Axis, bounds: Rect) -> Span {
  (pulled, ends) = (@apply(span, axis, [bounds]), bounds.along(axis))
  if @grip == whole { pulled.slid_into(ends) } else { pulled.shared(ends) }
}

// Each edge that's held goes just as far as the pointer has.
spec fn sweep_of(box: Rect, pull: Pull) -> water.Sweep {
  water.Sweep {
    west: box.x.from + if pull.grip.x is :from | :both { pull.by.x } else { 0 },
    east: box.x.to + if pull.grip.x is :to | :both { pull.by.x } else { 0 },
    north: box.y.from + if pull.grip.y is :from | :both { pull.by.y } else { 0 },
    south: box.y.to + if pull.grip.y is :to | :both { pull.by.y } else { 0 },
  }
}

pub fn reshaped(plan: Plan, thing: Thing, pull: Pull) -> Thing? {
  claim if thing is :patch(held) and held.wet is :floor(was) {
    result is some(:patch(moved))
      and moved.wet is :floor(now)
      and water.keeps_to(now, sweep_of(was, pull), plan)
  }

  match thing {
    :room(room) => {
      others = plan.rooms.filter(it => it.id != room.id).map(it => it.box)
      :room(Room { ..room, box: pull.apply_to_box(room.box, others, room_step, least_room) })
    }
    :opening(opening) => :opening(try reshaped_opening(plan, opening, pull))
    :cabinet(cabinet) => :cabinet(try reshaped_cabinet(plan, cabinet, pull))
    :patch(patch) => {
      wet: Wet = match patch.wet {
        :floor(box) => :floor(reshaped_water(plan, box, pull))
        :wall(on_wall) => {
          room = try plan.room(on_wall.room)
          :wall(WetWall {
            ..on_wall,
            span: pull.apply_within(on_wall.span, on_wall.side.axis, room.box),
          })
        }
      }

      :patch(Patch { ..patch, wet })
    }
  }
}

fn reshaped_water(plan: Plan, box: Rect, pull: Pull) -> Rect {
  dragged = pull.apply_to_box(box, [], inch, least_size)
  snapped = pull.apply_to_box(box, water.guides(plan, dragged), fine_step, least_size)
  water.settled(plan, dragged, dragged, snapped, keeps_size: pull.grip == whole)
}

fn reshaped_opening(plan: Plan, opening: Opening, pull: Pull) -> Opening? {
  run = opening.run
  if pull.grip != whole {
    span = pull.apply(run.span, run.axis, plan.rooms.map(it => it.box))
    return Opening { ..opening, run: Run { ..run, span } }
  }

  // An opening keeps to its wall, until it's dragged clear and onto another that's long enough.
  middle = run.widened(0).shifted(pull.by).middle()
  is_clear = (if run.axis == :x { pull.by.y } else { pull.by.x }).abs() > foot
  walls = all_walls(plan).filter(it => {
    if is_clear { it.run().span.length() >= run.span.length() } else { it.run().contains(run) }
  })

  wall = try nearest_of(walls, middle)
  from = snapping.rounded(middle.along(wall.side.axis) - run.span.length() / 2, fine_step)
  span = Span(from, from + run.span.length()).slid_into(wall.run().span)
  Opening { ..opening, run: Run { ..wall.run(), span } }
}

fn reshaped_cabinet(plan: Plan, cabinet: Cabinet, pull: Pull) -> Cabinet? {
  if pull.grip == whole {
    return cabinet_placing.stand(plan, cabinet, Pointer {
      point: cabinet.box.shifted(pull.by).middle(),
      slack: pull.slack,
    })
  }

  room = try plan.room(cabinet.room)
  guides = plan.cabinets_in(room).filter(it => it.id != cabinet.id).map(it => it.box) + [room.box]
  Cabinet {
    ..cabinet,
    box: pull.apply_to_box(cabinet.box, guides, fine_step, least_size).shared(room.box),
  }
}

// Moves a thing exactly, as the arrow keys do. What's on a wall only moves along it.
pub fn nudged(take thing: Thing, by: Point) -> Thing {
  match edit thing {
    :room(room) => room.box = room.box.shifted(by)
    :opening(opening) => opening.run.span = opening.run.span.shifted(by.along(opening.run.axis))
    :cabinet(cabinet) => cabinet.box = cabinet.box.shifted(by)
    :patch(patch) => match edit patch.wet {
      :floor(box) => box = box.shifted(by)
      :wall(wet) => wet.span = wet.span.shifted(by.along(wet.side.axis))
    }
  }

  thing
}
