// Moves and resizes a thing that's already on the plan.
import ../model/faults { least_room, least_size }
import ../model/geometry { Point, Rect, Run, Span }
import ../model/plan { Cabinet, Opening, Patch, Plan, Room, Wet, WetWall }
import ../model/walls { all_walls, nearest_of }
import ./cabinet_placing
import ./grips { Pull, whole }
import ./snapping { Grid, Pointer, fine_step, foot, room_step }
import ./things { Thing }
import ./water

// Each edge that's held goes just as far as the pointer has.
spec fn sweep_of(box: Rect, pull: Pull) -> water.Sweep {
  water.Sweep {
    west: box.x.from + if pull.grip.x is :from | :both { pull.by.x } else { 0 },
    east: box.x.to + if pull.grip.x is :to | :both { pull.by.x } else { 0 },
    north: box.y.from + if pull.grip.y is :from | :both { pull.by.y } else { 0 },
    south: box.y.to + if pull.grip.y is :to | :both { pull.by.y } else { 0 },
  }
}

pub fn reshaped(plan: Plan, thing: Thing, pull: Pull) -> Thing? {
  claim if thing is :patch(held) and held.wet is :floor(was) {
    result is some(:patch(moved))
      and moved.wet is :floor(now)
      and water.keeps_to(now, sweep_of(was, pull), plan)
  }

  match thing {
    :room(room) => {
      others = plan.rooms.filter(it => it.id != room.id).map(it => it.box)
      grid = Grid { guides: others, step: room_step }
      :room(Room { ..room, box: pull.apply_to_box(room.box, grid, least_room) })
    }
    :opening(opening) => :opening(try reshaped_opening(plan, opening, pull))
    :cabinet(cabinet) => :cabinet(try reshaped_cabinet(plan, cabinet, pull))
    :patch(patch) => {
      wet: Wet = match patch.wet {
        :floor(box) => :floor(water.reshaped(plan, box, pull))
        :wall(on_wall) => {
          room = try plan.room(on_wall.room)
          :wall(WetWall {
            ..on_wall,
            span: pull.apply_within(on_wall.span, on_wall.side.axis, room.box),
          })
        }
      }

      :patch(Patch { ..patch, wet })
    }
  }
}

fn reshaped_opening(plan: Plan, opening: Opening, pull: Pull) -> Opening? {
  run = opening.run
  if pull.grip != whole {
    grid = Grid { guides: plan.rooms.map(it => it.box), step: fine_step }
    span = pull.apply(run.span, run.axis, grid, least_size)
    return Opening { ..opening, run: Run { ..run, span } }
  }

  // An opening keeps to its wall, until it's dragged clear and onto another that's long enough.
  middle = run.widened(0).shifted(pull.by).middle()
  is_clear = (if run.axis == :x { pull.by.y } else { pull.by.x }).abs() > foot
  walls = all_walls(plan).filter(it => {
    if is_clear { it.run().span.length() >= run.span.length() } else { it.run().contains(run) }
  })

  wall = try nearest_of(walls, middle)
  from = snapping.rounded(middle.along(wall.side.axis) - run.span.length() / 2, fine_step)
  span = Span(from, from + run.span.length()).slid_into(wall.run().span)
  Opening { ..opening, run: Run { ..wall.run(), span } }
}

fn reshaped_cabinet(plan: Plan, cabinet: Cabinet, pull: Pull) -> Cabinet? {
  if pull.grip == whole {
    return cabinet_placing.stand(plan, cabinet, Pointer {
      point: cabinet.box.shifted(pull.by).middle(),
      slack: pull.slack,
    })
  }

  room = try plan.room(cabinet.room)
  guides = plan.cabinets_in(room).filter(it => it.id != cabinet.id).map(it => it.box) + [room.box]
  box = pull.apply_to_box(cabinet.box, Grid { guides, step: fine_step }, least_size)
  Cabinet { ..cabinet, box: box.shared(room.box) }
}

// Moves a thing exactly, as the arrow keys do. What's on a wall only moves along it.
pub fn nudged(take thing: Thing, by: Point) -> Thing {
  match edit thing {
    :room(room) => room.box = room.box.shifted(by)
    :opening(opening) => opening.run.span = opening.run.span.shifted(by.along(opening.run.axis))
    :cabinet(cabinet) => cabinet.box = cabinet.box.shifted(by)
    :patch(patch) => match edit patch.wet {
      :floor(box) => box = box.shifted(by)
      :wall(wet) => wet.span = wet.span.shifted(by.along(wet.side.axis))
    }
  }

  thing
}
