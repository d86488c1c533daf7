// What each tool draws, given where the pointer went down and where it is now.
import ../model/faults { least_room, least_size }
import ../model/geometry { Point, Run, Span }
import ../model/plan { Cabinet, CabinetKind, Opening, Patch, Plan, Room, Wet, WetWall }
import ../model/walls { Wall, nearest_wall }
import ./cabinet_placing
import ./snapping { Grid, Magnet, Pointer, fine_step, room_step }
import ./things { Thing }
import ./wall_drags
import ./water

pub type Tool = select | wet_floor | wet_wall | room | opening | cabinet

// What a click with no drag draws.
const usual_room = 120
pub const usual_patch = 36
const usual_door = 32
const usual_water_line = 12

pub fn drawn(plan: Plan, tool: Tool, kind: CabinetKind, start: Point, pointer: Pointer) -> Thing? {
  spec end = pointer.point
  spec drag = water.Sweep {
    west: min(start.x, end.x),
    east: max(start.x, end.x),
    north: min(start.y, end.y),
    south: max(start.y, end.y),
  }

  claim if tool == :wet_floor {
    result is some(:patch(patch)) and patch.wet is :floor(box) and water.keeps_to(box, drag, plan)
  }

  id = things.next_id(plan)
  match tool {
    :select => none
    :wet_floor => :patch(new_patch(plan, :floor(water.drawn(plan, start, pointer, usual_patch))))
    :wet_wall => {
      wall = try wall_drags.dragged_wall(plan, start, pointer.point, one_face: true)
      span = stretch_of(wall, start, pointer, usual_patch)
      :patch(new_patch(plan, :wall(WetWall {
        room: wall.room.id,
        side: wall.side,
        span,
        height: usual_water_line,
      })))
    }
    :room => {
      grid = Grid { guides: plan.rooms.map(it => it.box), step: room_step }
      box = grid.box_between(start, pointer, least_room, usual_room)
      :room(Room { id, name: unused_name("Room", plan.rooms.map(it => it.name)), box })
    }
    :opening => {
      wall = try wall_drags.dragged_wall(plan, start, pointer.point)

      // From a corner, it also snaps to the next room's, so that it can take just a shared wall.
      corners = if wall_drags.leaves_a_corner(plan, start, pointer.point) {
        wall_drags.corners_on(plan, wall)
      } else {
        []
      }

      span = stretch_of(wall, start, pointer, usual_door, guides: corners)
      :opening(Opening { id, run: Run { ..wall.run(), span } })
    }
    :cabinet => {
      wall = try nearest_wall(plan, pointer.point)
      box = wall.room.box.band(wall.side, Span(0, kind.width), 0, kind.depth)
      :cabinet(
        cabinet_placing.stand(
          plan,
          Cabinet { id, room: wall.room.id, kind, box, back: wall.side },
          pointer,
        )
      )
    }
  }
}

pub fn new_patch(plan: Plan, wet: Wet) -> Patch {
  Patch {
    id: things.next_id(plan),
    number: (plan.patches.map(it => it.number).max() else 0) + 1,
    name: if wet is :floor(_) { "Wet floor" } else { "Wet wall" },
    wet,
  }
}

fn unused_name(word: Str, taken: [Text]) -> Text {
  var number = taken.size + 1
  while taken.has("{word} {number}") { number += 1 }
  "{word} {number}"
}

fn stretch_of(wall: Wall, start: Point, pointer: Pointer, usual: Int, guides: [Int] = []) -> Span {
  axis = wall.side.axis
  stretch_within(
    wall.run().span,
    start.along(axis),
    pointer.point.along(axis),
    pointer.slack,
    usual,
    guides: guides,
  )
}

// A drag stops at a wall's ends, and a click slides clear of them.
pub fn stretch_within(
  ends: Span,
  start: Int,
  end: Int,
  slack: Int,
  usual: Int,
  guides: [Int] = [],
) -> Span {
  Magnet { guides: [ends.from, ends.to] + guides, slack, step: fine_step }.stretch(
    start.clamp(ends.from, ends.to),
    end.clamp(ends.from, ends.to),
    least_size,
    usual,
  ).slid_into(ends)
}
