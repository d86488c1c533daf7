// Rules B1 to B3 say which baseboard a patch takes.
import ./flooring
import ./geometry { Rect, Side, Span }
import ./ledger { Part }
import ./plan { Patch, Plan, Room }
import ./policy { Policy }
import ./wallboard

// B1 takes wet baseboard and a margin, or all of that wall's if the company doesn't splice it.
pub fn wet_baseboard(plan: Plan, policy: Policy, patch: Patch) -> List<Part> {
  claim every part in result { part.surface is :baseboard(_, _) }

  wallboard.wet_faces(plan, patch, 0).flat_map(wet => {
    room = plan.room(wet.room) else return []
    baseboard_in(plan, room, wet.side, wet.span).flat_map(soaked => {
      span = if policy.replaces_whole_baseboard {
        room.box.edge(wet.side).span
      } else {
        soaked.area.x.grown(policy.wall_margin)
      }

      baseboard_in(plan, room, wet.side, span)
    })
  })
}

// B2 takes the baseboard that's in the way of a cut.
pub fn under_cut(plan: Plan, policy: Policy, patch: Patch) -> List<Part> {
  claim every part in result { part.surface is :baseboard(_, _) }

  wallboard.cuts(plan, policy, patch).flat_map(cut => {
    :wallboard(id, side) = cut.surface else return []
    room = plan.room(id) else return []
    baseboard_in(plan, room, side, cut.area.x)
  })
}

// B3 takes the baseboard along new flooring, for the finishes that are laid under it.
pub fn along_new_floor(plan: Plan, policy: Policy, patch: Patch) -> List<Part> {
  claim every part in result { part.surface is :baseboard(_, _) }

  flooring.new_flooring(plan, policy, patch).flat_map(floor => {
    room = plan.room(floor.room) else return []
    if not policy.terms(room.finish).takes_baseboard { return [] }
    Side.all.flat_map(side => {
      baseboard_in(plan, room, side, wallboard.contact(room, side, floor.area) else return [])
    })
  })
}

pub fn new_baseboard(plan: Plan, policy: Policy, patch: Patch) -> List<Part> {
  wet_baseboard(plan, policy, patch)
    + under_cut(plan, policy, patch)
    + along_new_floor(plan, policy, patch)
}

// The baseboard along a stretch of a wall. There's none across an opening, behind a built-in or
// under a countertop.
pub fn baseboard_in(plan: Plan, room: Room, side: Side, span: Span) -> List<Part> {
  fitted = plan.cabinets_in(room)
    .filter(it => it.kind.mount == :built_in or it.kind.is_under_counter)
    .filter_map(it => wallboard.contact(room, side, it.box))
  holes = wallboard.gaps(plan, room, side) + fitted.map(strip)
  strip(room.box.edge(side).span.shared(span)).without(holes).map(area => {
    Part { room: room.id, surface: :baseboard(room.id, side), area }
  })
}

pub fn strip(span: Span) -> Rect { Rect(span, Span(0, 1)) }
