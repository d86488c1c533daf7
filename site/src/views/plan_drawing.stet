// The house from above, with its repair. This only draws, and plan_view.stet handles the pointer.
import ../editing/picking
import ../model/arrows
import ../model/geometry { Rect, Side }
import ../model/ledger { Ledger, Part }
import ../model/lengths
import ../model/plan { Cabinet, Opening, Patch, Plan, Room, WetWall }
import ../model/policy { Policy }
import ../model/wallboard
import ./shapes { Areas, ArrowSign, Box, CabinetBox, CabinetLabel, LetterTag }

const half_wall = 2

pub view PlanDrawing(plan: Plan, policy: Policy, ledger: Ledger) {
  for room in plan.rooms {
    <Box class="floor" data-finish={room.finish} area={room.box}/>
  }
  for room in plan.rooms {
    replaced = ledger.areas_on(:floor).filter(it => room.box.contains(it))
    if not replaced.is_empty() { <Areas class="new-floor" areas={replaced}/> }
  }
  for patch in plan.patches {
    if patch.wet is :floor(box) { <Box class="water" rx="7" area={box}/> }
  }
  for cabinet in plan.cabinets.sorted_by(it => it.kind.bottom) {
    <CabinetBox cabinet={cabinet} ledger={ledger} area={cabinet.box}/>
  }
  <Areas
    class="painted-wall"
    areas={footprints(plan, ledger, it => it.surface is :wall_paint(_, _))}
  />
  for cabinet in plan.cabinets.filter(it => it.kind.mount != :hung) {
    <CabinetName cabinet={cabinet} ledger={ledger}/>
  }
  <Areas
    class="new-baseboard"
    areas={footprints(plan, ledger, it => it.surface is :baseboard(_, _))}
  />
  <Areas class="lifted-top" areas={footprints(plan, ledger, it => it.surface is :countertop(_))}/>
  <Areas class="walls" areas={plan.rooms.flat_map(room => walls_of(plan, room))}/>
  <Areas class="cut-wall" areas={footprints(plan, ledger, it => it.surface is :wallboard(_, _))}/>
  for opening in plan.openings { <Gap opening={opening}/> }
  for arrow in arrows.of(plan, policy) key arrow.opening.id {
    <Arrow arrow={arrow}/>
  }
  for room in plan.rooms { <RoomName room={room}/> }
  for patch in plan.patches { <PatchTag plan={plan} patch={patch}/> }
}

// Where a part shows from above.
pub fn footprint(plan: Plan, part: Part) -> Rect? {
  room = try plan.room(part.room)
  match part.surface {
    :floor => part.area
    :wallboard(_, side) => room.box.band(side, part.area.x, -half_wall, half_wall)
    :baseboard(_, side) | :baseboard_paint(_, side) =>
      room.box.band(side, part.area.x, half_wall, half_wall + 2)
    :cabinet(id) => (try plan.cabinet(id)).box
    :countertop(id) => front_edge(try plan.cabinet(id))
    // Paint is drawn in from the wall, so that it hides no cut, baseboard or water.
    :wall_paint(_, side) => room.box.band(side, part.area.x, half_wall + 3, half_wall + 5)
  }
}

fn footprints(plan: Plan, ledger: Ledger, is_wanted: fn(Part) -> Bool) -> List<Rect> {
  ledger.entries.filter(it => is_wanted(it.part)).filter_map(it => footprint(plan, it.part))
}

fn front_edge(cabinet: Cabinet) -> Rect {
  front = geometry.opposite(cabinet.back)
  cabinet.box.band(front, cabinet.box.edge(front).span, -1, 1)
}

fn walls_of(plan: Plan, room: Room) -> List<Rect> {
  Side.all.flat_map(side => {
    run = room.box.edge(side)
    gaps = plan.openings.filter(it => it.run.overlaps(run)).map(it => it.run.widened(half_wall))
    room.box.band(side, run.span.grown(half_wall), -half_wall, half_wall).without(gaps)
  })
}

// The name is toward the front, clear of any wall cabinet.
view CabinetName(cabinet: Cabinet, ledger: Ledger) {
  front = geometry.opposite(cabinet.back)
  place = cabinet.box.band(front, cabinet.box.edge(front).span, 0, 14)

  <CabinetLabel
    cabinet={cabinet}
    ledger={ledger}
    transform="translate({place.x.middle()} {place.y.middle()}) rotate({if front.axis == :x { 0 } else { -90 }})"
  />
}

view Gap(opening: Opening) {
  if opening.has_threshold {
    <Box class="threshold" rx="1" area={opening.run.widened(half_wall)}/>
  } else if opening.kind == :doorway {
    <Box class="header" area={opening.run.widened(half_wall)}/>
  }
}

view Arrow(arrow: arrows.Arrow) {
  gap = arrow.opening.run.widened(0)

  <g
    class="arrow"
    data-heading={arrow.heading}
    transform="translate({gap.x.middle()} {gap.y.middle()}) rotate({Int(arrow.heading) * 90})"
  >
    <ArrowSign/>
  </g>
}

view RoomName(room: Room) {
  // The letters shrink to fit a small room.
  scale = min(1.0, F64(room.box.x.length()) / F64(max(15, room.name.char_count()) * 5 + 8))

  <g
    class="room-name"
    transform="translate({room.box.x.middle()} {room.box.y.from + room.box.y.length() * 3 / 5}) scale({scale})"
  >
    <text y="-3">{room.name}</text>
    <text class="detail" y="6">"{lengths.size_text(room.box)} · {room.finish.label}"</text>
  </g>
}

fn wet_stretches(plan: Plan, wet: WetWall) -> List<Rect> {
  room = plan.room(wet.room) else return []
  wallboard.board_in(plan, room, wet.side, wet.area())
    .map(it => room.box.band(wet.side, it.x, half_wall, 5))
}

view PatchTag(plan: Plan, patch: Patch) {
  place = picking.bounds(plan, :patch(patch)) else return

  if patch.wet is :wall(wet) { <Areas class="wet-wall" areas={wet_stretches(plan, wet)}/> }
  <LetterTag letter={patch.letter()} x={place.x.middle()} y={place.y.middle()}/>
}
