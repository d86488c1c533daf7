// Rules B1 to B3 say which baseboard a patch takes.
import ./flooring
import ./geometry { Point, Rect, Side, Span }
import ./ledger { Part, Spot }
import ./plan { Patch, Plan, Room, WetWall }
import ./policy { Policy }
import ./surfaces { is_on_plan, is_on_room }
import ./wallboard

// Whether there's baseboard on a wall above this square inch of floor.
pub spec fn is_trimmed(plan: Plan, room: Room, side: Side, foot: Point) -> Bool {
  wallboard.is_at_foot(room, side, foot)
    and not (any opening in plan.openings {
      wallboard.opens(opening, room, side, foot.along(side.axis))
    })
    and not (any cabinet in plan.cabinets {
      cabinet.room == room.id
        and cabinet.box.has(foot)
        and cabinet.kind is :base | :sink | :vanity | :pantry | :dishwasher
    })
}

pub spec fn spot_above(room: Room, side: Side, foot: Point) -> Spot {
  Spot { surface: :baseboard(room.id, side), point: Point { x: foot.along(side.axis), y: 0 } }
}

// B1 takes wet baseboard and a margin, or all of that wall's if the company doesn't splice it.
pub fn wet_baseboard(plan: Plan, policy: Policy, patch: Patch) -> List<Part> {
  claim every part in result { part.surface is :baseboard(_, _) and is_on_plan(plan, part) }
  claim every room in plan.rooms {
    every side in Side.all {
      every foot: Point {
        if plan.room(room.id) == room
            and is_trimmed(plan, room, side, foot)
            and wallboard.wets_foot(patch, room, side, foot) {
          result.any(it => it.covers(spot_above(room, side, foot)))
        }
      }
    }
  }

  wallboard.wet_faces(plan, patch, 0).flat_map(wet => spliced(plan, policy, wet))
}

fn spliced(plan: Plan, policy: Policy, wet: WetWall) -> List<Part> {
  claim every part in result { part.surface is :baseboard(_, _) and is_on_plan(plan, part) }
  claim if plan.room(wet.room) is some(its_room) {
    every foot: Point {
      if is_trimmed(plan, its_room, wet.side, foot) and wet.span.has(foot.along(wet.side.axis)) {
        result.any(it => it.covers(spot_above(its_room, wet.side, foot)))
      }
    }
  }

  room = plan.room(wet.room) else return []
  baseboard_in(plan, room, wet.side, wet.span).flat_map(soaked => {
    span = if policy.replaces_whole_baseboard {
      room.box.edge(wet.side).span
    } else {
      soaked.area.x.grown(policy.wall_margin)
    }

    baseboard_in(plan, room, wet.side, span)
  })
}

// B2 takes the baseboard that's in the way of a cut.
pub fn under_cut(plan: Plan, policy: Policy, patch: Patch) -> List<Part> {
  claim every part in result { part.surface is :baseboard(_, _) and is_on_plan(plan, part) }

  wallboard.cuts(plan, policy, patch).flat_map(cut => {
    :wallboard(id, side) = cut.surface else return []
    room = plan.room(id) else return []
    baseboard_in(plan, room, side, cut.area.x)
  })
}

// B3 takes the baseboard along new flooring, for the finishes that are laid under it.
pub fn along_new_floor(plan: Plan, policy: Policy, patch: Patch) -> List<Part> {
  claim every part in result { part.surface is :baseboard(_, _) and is_on_plan(plan, part) }

  flooring.new_flooring(plan, policy, patch).flat_map(floor => {
    room = plan.room(floor.room) else return []
    if not policy.terms(room.finish).takes_baseboard { return [] }
    Side.all.flat_map(side => {
      baseboard_in(plan, room, side, wallboard.contact(room, side, floor.area) else return [])
    })
  })
}

pub fn new_baseboard(plan: Plan, policy: Policy, patch: Patch) -> List<Part> {
  wet_baseboard(plan, policy, patch)
    + under_cut(plan, policy, patch)
    + along_new_floor(plan, policy, patch)
}

// The baseboard along a stretch of a wall. There's none across an opening, behind a built-in or
// under a countertop.
pub fn baseboard_in(plan: Plan, room: Room, side: Side, span: Span) -> List<Part> {
  claim every part in result {
    part.surface == :baseboard(room.id, side) and is_on_room(room, part)
  }

  claim every foot: Point {
    if is_trimmed(plan, room, side, foot) and span.has(foot.along(side.axis)) {
      result.any(it => it.covers(spot_above(room, side, foot)))
    }
  }

  fitted = plan.cabinets_in(room)
    .filter(it => it.kind.is_fitted())
    .filter_map(it => wallboard.contact(room, side, it.box))
  holes = wallboard.gaps(plan, room, side) + fitted.map(strip)
  pieces = strip(room.box.edge(side).span.shared(span)).without(holes)
  prove every foot: Point {
    if is_trimmed(plan, room, side, foot) { not fitted.any(it => it.has(foot.along(side.axis))) }
  }

  prove every foot: Point {
    if is_trimmed(plan, room, side, foot) {
      not holes.any(it => it.has(spot_above(room, side, foot).point))
    }
  }

  prove every foot: Point {
    if is_trimmed(plan, room, side, foot) and span.has(foot.along(side.axis)) {
      pieces.count(it => it.has(spot_above(room, side, foot).point)) == 1
    }
  }

  pieces.map(area => Part { room: room.id, surface: :baseboard(room.id, side), area })
}

pub fn strip(span: Span) -> Rect { Rect(span, Span(0, 1)) }
