// One wall from inside its room, with its repair. The cut and the water are drawn over the
// cabinets, as if those were glass. This only draws, and wall_view.stet handles the pointer.
import ../editing/elevation { drawn_area }
import ../model/baseboard
import ../model/cabinets
import ../model/geometry { Rect, Span }
import ../model/ledger { Ledger, Part }
import ../model/lengths
import ../model/plan { Cabinet, Plan }
import ../model/policy { Policy }
import ../model/wallboard
import ../model/walls { Wall }
import ./shapes { Areas, Box, CabinetBox, CabinetLabel, LetterTag }

// The ledger only knows a baseboard's length.
const baseboard_heights = Span(0, 4)

pub view WallDrawing(plan: Plan, policy: Policy, ledger: Ledger, wall: Wall) {
  (room, side) = (wall.room, wall.side)
  whole_face = wallboard.face(room, side)
  near =
    plan.cabinets_in(room).filter(it => cabinets.is_near_wall(it, room, side, policy.working_room))

  <Areas
    class="board"
    areas={wallboard.board_in(plan, room, side, whole_face).map(it => drawn_area(wall, it))}
  />
  <Areas
    class="painted-board"
    areas={shown_on(plan, wall, parts_where(ledger, it => it.surface is :wall_paint(_, _)))}
  />
  <Areas class="gap" areas={wallboard.gaps(plan, room, side).map(it => drawn_area(wall, it))}/>
  <Areas
    class="old-baseboard"
    areas={shown_on(plan, wall, baseboard.baseboard_in(plan, room, side, whole_face.x))}
  />
  for cabinet in near {
    <CabinetFront wall={wall} cabinet={cabinet} ledger={ledger}/>
  }
  <Areas
    class="cut-board"
    areas={shown_on(plan, wall, parts_where(ledger, it => it.surface is :wallboard(_, _)))}
  />
  <Areas
    class="new-baseboard"
    areas={shown_on(plan, wall, parts_where(ledger, it => it.surface is :baseboard(_, _)))}
  />
  <Areas
    class="lifted-top"
    areas={shown_on(plan, wall, parts_where(ledger, it => it.surface is :countertop(_)))}
  />
  <Areas class="wet-wall" areas={puddles_at(plan, policy, wall)}/>
  for (patch, wet) in elevation.patches_on(plan, wall) key patch.id {
    area = drawn_area(wall, wet.area())
    <Areas
      class="water-line"
      areas={wallboard.board_in(plan, room, side, wet.area()).map(it => drawn_area(wall, it))}
    />
    <Box class="water-edge" area={area}/>
    <LetterTag
      letter={patch.letter()}
      x={area.x.from + min(12, area.x.length() / 2)}
      y={area.y.middle()}
      radius={4.5}
    />
  }
  <Box class="wall-edge" area={drawn_area(wall, whole_face)}/>
}

fn parts_where(ledger: Ledger, is_wanted: fn(Part) -> Bool) -> List<Part> {
  ledger.entries.map(it => it.part).filter(is_wanted)
}

// Where these parts show on a wall, for those that do.
pub fn shown_on(plan: Plan, wall: Wall, parts: [Part]) -> List<Rect> {
  parts
    .filter(it => it.room == wall.room.id)
    .filter_map(it => area_on(plan, wall, it))
    .map(it => drawn_area(wall, it))
}

fn area_on(plan: Plan, wall: Wall, part: Part) -> Rect? {
  match part.surface {
    :wallboard(_, side) | :wall_paint(_, side) if side == wall.side => part.area
    :baseboard(_, side) | :baseboard_paint(_, side) if side == wall.side =>
      Rect(part.area.x, baseboard_heights)
    :cabinet(id) => front_of(plan, wall, id)
    :countertop(id) => {
      front = try front_of(plan, wall, id)
      Rect(front.x, Span(front.y.to - 2, front.y.to))
    }
    else => none
  }
}

fn front_of(plan: Plan, wall: Wall, id: Int) -> Rect? {
  cabinet = try plan.cabinet(id)
  if not cabinets.is_near_wall(cabinet, wall.room, wall.side, 0) { return none }
  cabinets.silhouette(cabinet, wall.side)
}

// Water on the floor shows where it meets the wall, as high as it's taken to climb.
fn puddles_at(plan: Plan, policy: Policy, wall: Wall) -> List<Rect> {
  plan.patches
    .flat_map(patch => wallboard.walls_reached(plan, patch, max(2, policy.wick_height)))
    .filter(wet => wet.room == wall.room.id and wet.side == wall.side)
    .map(wet => drawn_area(wall, wet.area()))
}

view CabinetFront(wall: Wall, cabinet: Cabinet, ledger: Ledger) {
  area = drawn_area(wall, cabinets.silhouette(cabinet, wall.side))

  <CabinetBox cabinet={cabinet} ledger={ledger} area={area}/>
  if cabinet.back == wall.side { <Box class="door-panel" rx="1" area={area.grown(-2)}/> }
  <CabinetLabel
    cabinet={cabinet}
    ledger={ledger}
    transform="translate({area.x.middle()} {area.y.from + 7})"
  />
}

// The company's standard heights, the ceiling and the wall's length.
pub view WallScale(policy: Policy, wall: Wall) {
  (length, ceiling) = (wall.run().span.length(), wall.room.ceiling)

  <g class="wall-scale">
    for i, height in policy.cut_heights.filter(it => it < ceiling) + [ceiling] key i {
      <path d="M-2 {ceiling - height}H{length}"/>
      <text class="height" x="-4" y={ceiling - height + 2}>{lengths.text(height)}</text>
    }
    <text x={length / 2} y={ceiling + 10}>
      "{wall.room.name}, {wall.side.name} wall, {lengths.text(length)} long"
    </text>
  </g>
}
