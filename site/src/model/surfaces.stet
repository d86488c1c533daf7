// What it means for material to be on the plan. Each rule is proved to ask for nothing else.
import ./geometry { Point, Rect, Side, Span }
import ./ledger { Part, Spot }
import ./plan { Cabinet, Plan, Room }

// A part lies wholly on something that's drawn, and is listed under that thing's room.
pub spec fn is_on_plan(plan: Plan, part: Part) -> Bool {
  (any room in plan.rooms { is_on_room(room, part) })
    or (any cabinet in plan.cabinets { is_on_cabinet(cabinet, part) })
}

pub spec fn is_on_room(room: Room, part: Part) -> Bool {
  part.room == room.id and match part.surface {
    :floor => room.box.contains(part.area)
    :wallboard(id, side) | :wall_paint(id, side) =>
      id == room.id and elevation(room.box, side, room.ceiling).contains(part.area)
    :baseboard(id, side) | :baseboard_paint(id, side) =>
      id == room.id and elevation(room.box, side, 1).contains(part.area)
    :cabinet(_) | :countertop(_) => false
  }
}

pub spec fn is_on_cabinet(cabinet: Cabinet, part: Part) -> Bool {
  part.room == cabinet.room and match part.surface {
    :cabinet(id) => id == cabinet.id and Rect(Span(0, 1), Span(0, 1)).contains(part.area)
    :countertop(id) => id == cabinet.id
      and cabinet.kind.is_under_counter
      and elevation(cabinet.box, cabinet.back, 1).contains(part.area)
    :floor | :wallboard(_, _) | :baseboard(_, _) | :wall_paint(_, _) | :baseboard_paint(_, _) =>
      false
  }
}

// The one square that stands for a cabinet, whether it's replaced or reset.
pub spec fn cabinet_spot(id: Int) -> Spot {
  Spot { surface: :cabinet(id), point: Point { x: 0, y: 0 } }
}

// One side of a box, as it's seen from the front.
pub spec fn elevation(box: Rect, side: Side, height: Int) -> Rect {
  Rect(if side is :north | :south { box.x } else { box.y }, Span(0, height))
}
