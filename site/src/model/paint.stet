// Rule P1 says what's painted.
import ./baseboard
import ./cabinets
import ./geometry { Rect, Side }
import ./ledger { Part }
import ./plan { Patch, Plan, Room }
import ./policy { Policy }
import ./wallboard

// P1 paints the new wallboard that shows, and all the new baseboard.
pub fn new_work(plan: Plan, policy: Policy, patch: Patch) -> List<Part> {
  if policy.painting == :off { return [] }
  on_new_board(plan, policy, patch) + on_new_baseboard(plan, policy, patch)
}

fn on_new_board(plan: Plan, policy: Policy, patch: Patch) -> List<Part> {
  wallboard.cuts(plan, policy, patch).flat_map(cut => {
    :wallboard(id, side) = cut.surface else return []
    room = plan.room(id) else return []
    showing_in(plan, room, side, cut.area)
  })
}

fn on_new_baseboard(plan: Plan, policy: Policy, patch: Patch) -> List<Part> {
  baseboard.new_baseboard(plan, policy, patch).filter_map(part => {
    :baseboard(id, side) = part.surface else return none
    Part { ..part, surface: :baseboard_paint(id, side) }
  })
}

// Paint for the wallboard within an area of a face, less what a cabinet or a dishwasher hides.
fn showing_in(plan: Plan, room: Room, side: Side, area: Rect) -> List<Part> {
  hidden = plan.cabinets_in(room)
    .filter(it => it.kind.is_fitted() or it.kind.mount == :hung)
    .filter(it => cabinets.is_near_wall(it, room, side, 0))
    .map(it => cabinets.silhouette(it, side))
  wallboard.board_in(plan, room, side, area)
    .flat_map(board => board.without(hidden))
    .map(piece => Part { room: room.id, surface: :wall_paint(room.id, side), area: piece })
}
