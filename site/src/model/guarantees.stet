// What's true of the whole repair, for every plan and whatever the company's settings are.
import ./baseboard
import ./buildable
import ./cabinets
import ./flooring
import ./geometry { Point, Rect, Side }
import ./ledger { Entry, Part, Spot }
import ./plan { Cabinet, Patch, Plan, Room, WetWall }
import ./policy { Policy }
import ./replacement
import ./rule { Rule }
import ./scope
import ./wallboard

// The claims about flooring rest on this meaning of a wet room.
pub proof fn wets_just_what_it_covers(patch: Patch, room: Room) {
  claim patch.wets(room.box)
    == (any point: Point { flooring.is_wet(patch, point) and room.box.has(point) })

  :floor(water) = patch.wet else return
  spec corner = Point {
    x: max(water.x.from, room.box.x.from),
    y: max(water.y.from, room.box.y.from),
  }

  prove if patch.wets(room.box) { flooring.is_wet(patch, corner) and room.box.has(corner) }
}

// The claims about an entry's patch and rule rest on this meaning of one part containing another.
pub proof fn a_part_covers_what_it_contains(outer: Part, inner: Part, spot: Spot) {
  claim if outer.contains(inner) and inner.covers(spot) {
    outer.room == inner.room and outer.covers(spot)
  }
}

pub proof fn no_wet_flooring_is_left(
  plan: Plan,
  policy: Policy,
  patch: Patch,
  room: Room,
  point: Point,
) {
  require plan.patches.has(patch) and plan.rooms.has(room)
  require patch.wet is :floor(water) and water.has(point) and room.box.has(point)
  claim scope.of(plan, policy).includes(Spot { surface: :floor, point })

  prove scope.asked_by(plan, policy, patch, :wet_floor)
    .any(it => it.covers(Spot { surface: :floor, point }))
}

// Whether a floor that's replaced in the whole of one room has to go on into the other. It does
// where they're parts of one room, and through a doorway too if it goes to the next threshold.
spec fn has_to_run_on(plan: Plan, policy: Policy, from: Room, to: Room) -> Bool {
  from.finish == to.finish
    and (any opening in plan.openings {
      opening.joins(from, to)
        and not opening.has_threshold
        and (opening.kind == :open or policy.terms(from.finish).reach == :to_threshold)
    })
}

// New flooring never ends in open floor. From a wet room whose finish can't be patched, it covers
// a row of any length, apart from where a built-in stands.
pub proof fn no_part_of_a_room_is_left(
  plan: Plan,
  policy: Policy,
  patch: Patch,
  row: [Room],
  point: Point,
) {
  require plan.patches.has(patch) and row.size > 0 and row.all(it => plan.rooms.has(it))
  require patch.wets(row[0].box) and policy.terms(row[0].finish).reach != :wet_area
  require every i in 1..row.size { has_to_run_on(plan, policy, row[i - 1], row[i]) }
  require row[row.size - 1].box.has(point) and flooring.can_be_floored(plan, policy, point)

  spec spot = Spot { surface: :floor, point }
  claim scope.of(plan, policy).includes(spot)

  is_reached(plan, policy, patch, row, row.size - 1)
  spec rule = if policy.terms(row[0].finish).reach == :to_threshold {
    Rule.continuous
  } else {
    Rule.rest_of_room
  }

  is_covered(plan, policy, patch, rule, spot)
}

pub proof fn is_covered(plan: Plan, policy: Policy, patch: Patch, rule: Rule, spot: Spot) {
  require plan.patches.has(patch)
  require if scope.asked_by(plan, policy, patch, rule) returns parts {
    parts.any(it => it.covers(spot))
  }

  claim if scope.of(plan, policy) returns ledger { ledger.includes(spot) }

  prove Rule.all.has(rule)
}

proof fn is_reached(plan: Plan, policy: Policy, patch: Patch, row: [Room], at: Int) {
  require 0 <= at < row.size and row.all(it => plan.rooms.has(it))
  require patch.wets(row[0].box) and policy.terms(row[0].finish).reach != :wet_area
  require every i in 1..row.size { has_to_run_on(plan, policy, row[i - 1], row[i]) }
  claim row[at].finish == row[0].finish
  claim if policy.terms(row[0].finish).reach == :to_threshold {
    flooring.f3_rooms(plan, policy, patch).has(row[at])
  } else {
    flooring.f2_rooms(plan, policy, patch).has(row[at])
  }

  if at > 0 { is_reached(plan, policy, patch, row, at - 1) }
}

pub proof fn no_wet_wallboard_is_left(
  plan: Plan,
  policy: Policy,
  patch: Patch,
  wet: WetWall,
  room: Room,
  point: Point,
) {
  require plan.patches.has(patch) and patch.wet == :wall(wet) and plan.room(wet.room) == room
  require wet.area().has(point) and wallboard.is_board(plan, room, wet.side, point)

  spec spot = Spot { surface: :wallboard(room.id, wet.side), point }
  claim scope.of(plan, policy).includes(spot)

  prove scope.asked_by(plan, policy, patch, :flood_cut).any(it => it.covers(spot))
}

pub proof fn no_wet_baseboard_is_left(
  plan: Plan,
  policy: Policy,
  patch: Patch,
  room: Room,
  side: Side,
  foot: Point,
) {
  require plan.patches.has(patch) and plan.rooms.has(room) and plan.room(room.id) == room
  require baseboard.is_trimmed(plan, room, side, foot)
    and wallboard.wets_foot(patch, room, side, foot)

  spec spot = baseboard.spot_above(room, side, foot)
  claim scope.of(plan, policy).includes(spot)

  prove Side.all.has(side) and Rule.all.has(:wet_baseboard)
  prove scope.asked_by(plan, policy, patch, :wet_baseboard).any(it => it.covers(spot))
}

// That goes for an appliance too, but not for a cabinet that hangs over the water.
pub proof fn no_cabinet_is_left_in_the_water(
  plan: Plan,
  policy: Policy,
  patch: Patch,
  cabinet: Cabinet,
  point: Point,
) {
  require plan.patches.has(patch) and plan.cabinets.has(cabinet) and cabinet.kind != :upper
  require flooring.is_wet(patch, point) and cabinet.box.has(point)

  spec spot = Spot { surface: :cabinet(cabinet.id), point: Point { x: 0, y: 0 } }
  claim scope.of(plan, policy).includes(spot)

  is_entered(plan, policy, patch, :wet_beneath, cabinets.removal(cabinet), spot)
}

// A cabinet hides the floor that it stands on, and the wall behind it if it leaves no room to work.
spec fn hides(plan: Plan, policy: Policy, cabinet: Cabinet, spot: Spot) -> Bool {
  (box, point) = (cabinet.box, spot.point)
  match spot.surface {
    :floor => cabinet.kind != :upper and box.has(point)
    :wallboard(id, side) | :baseboard(id, side) => cabinet.room == id
      and plan.room(id) is some(room)
      and 0 <= gap_to_wall(box, room.box, side) <= policy.working_room
      and (if side is :north | :south { box.x } else { box.y }).has(point.x)
      and cabinet.kind.bottom <= point.y < cabinet.kind.top
    :cabinet(_) | :countertop(_) | :wall_paint(_, _) | :baseboard_paint(_, _) => false
  }
}

spec fn gap_to_wall(box: Rect, room: Rect, side: Side) -> Int {
  match side {
    :north => box.y.from - room.y.from
    :east => room.x.to - box.x.to
    :south => room.y.to - box.y.to
    :west => box.x.from - room.x.from
  }
}

// This is the next claim again, without the code's own idea of what's in the way.
pub proof fn no_new_material_is_hidden(plan: Plan, policy: Policy, cabinet: Cabinet, spot: Spot) {
  require plan.cabinets.has(cabinet) and hides(plan, policy, cabinet, spot)
  require scope.of(plan, policy).includes(spot)
  claim scope.of(plan, policy)
    .includes(Spot { surface: :cabinet(cabinet.id), point: Point { x: 0, y: 0 } })

  entry = scope.of(plan, policy).entries.first_where(it => it.part.covers(spot)) else return
  no_cabinet_is_left_in_the_way(plan, policy, entry, cabinet)
}

pub proof fn no_cabinet_is_left_in_the_way(
  plan: Plan,
  policy: Policy,
  entry: Entry,
  cabinet: Cabinet,
) {
  require scope.of(plan, policy).entries.has(entry) and plan.cabinets.has(cabinet)
  require cabinets.is_in_the_way(plan, policy, cabinet, entry.part)

  spec spot = Spot { surface: :cabinet(cabinet.id), point: Point { x: 0, y: 0 } }
  claim scope.of(plan, policy).includes(spot)

  // The patch that asked for the entry also asks for the cabinet, under C2 or C3.
  spec rule = entry.cause.rule
  patch = plan.patches.first_where(
    it => scope.asked_by(plan, policy, it, rule).any(part => part.contains(entry.part))
  ) else return
  part =
    scope.asked_by(plan, policy, patch, rule).first_where(it => it.contains(entry.part)) else return
  prove cabinets.is_in_the_way(plan, policy, cabinet, part)
  pulled_for(plan, policy, patch, rule, part, cabinet)
  spec pulling = if part.surface == :floor { Rule.on_new_floor } else { Rule.blocks_wall }
  prove Rule.all.has(pulling)
  is_entered(plan, policy, patch, pulling, cabinets.removal(cabinet), spot)
}

pub proof fn is_entered(
  plan: Plan,
  policy: Policy,
  patch: Patch,
  rule: Rule,
  part: Part,
  spot: Spot,
) {
  require plan.patches.has(patch) and Rule.all.has(rule) and part.covers(spot)
  require if scope.asked_by(plan, policy, patch, rule) returns parts { parts.has(part) }
  claim if scope.of(plan, policy) returns ledger { ledger.includes(spot) }
}

proof fn pulled_for(
  plan: Plan,
  policy: Policy,
  patch: Patch,
  rule: Rule,
  part: Part,
  cabinet: Cabinet,
) {
  require scope.asked_by(plan, policy, patch, rule).has(part) and plan.cabinets.has(cabinet)
  require cabinets.is_in_the_way(plan, policy, cabinet, part)

  spec pulling = if part.surface == :floor { Rule.on_new_floor } else { Rule.blocks_wall }
  claim if scope.asked_by(plan, policy, patch, pulling) returns pulled {
    pulled.has(cabinets.removal(cabinet))
  } by {
    prove if part.surface == :floor { rule is :wet_floor | :rest_of_room | :continuous | :closets }
    prove if part.surface == :floor { flooring.new_flooring(plan, policy, patch).has(part) }
    cases rule
  }
}

// This holds whichever rule pulled the cabinet, and so for any number of them in turn.
pub proof fn no_cabinet_is_left_boxed_in(
  plan: Plan,
  policy: Policy,
  entry: Entry,
  cabinet: Cabinet,
  other: Cabinet,
) {
  require buildable.is_numbering(buildable.ids_on(plan))
  require scope.of(plan, policy).entries.has(entry) and entry.part.surface == :cabinet(cabinet.id)
  require plan.cabinets.has(cabinet) and plan.cabinets.has(other)
  require cabinets.is_boxed_in(policy, cabinet, other)

  spec spot = Spot { surface: :cabinet(other.id), point: Point { x: 0, y: 0 } }
  claim scope.of(plan, policy).includes(spot)

  // The patch that asked for the entry pulls the cabinet, and so the other one too.
  buildable.ids_find_their_own(plan)
  spec rule = entry.cause.rule
  patch = plan.patch(entry.cause.patch) else return
  part =
    scope.asked_by(plan, policy, patch, rule).first_where(it => it.contains(entry.part)) else return
  asked_is_pulled(plan, policy, patch, rule, part)
  pulled_is_entered(plan, policy, patch, other, spot)
}

proof fn asked_is_pulled(plan: Plan, policy: Policy, patch: Patch, rule: Rule, part: Part) {
  require scope.asked_by(plan, policy, patch, rule).has(part) and part.surface is :cabinet(_)
  claim cabinets.all_pulled(plan, policy, patch).any(it => part.surface == :cabinet(it.id))

  prove rule is :ruined | :matching | :wet_beneath | :on_new_floor | :blocks_wall | :blocks_cabinet

  pulled = match rule {
    :ruined => replacement.ruined(plan, policy, patch)
    :matching => replacement.matching(plan, policy, replacement.ruined(plan, policy, patch))
    :wet_beneath => cabinets.wet_beneath(plan, patch)
    :on_new_floor => cabinets.on_new_floor(plan, policy, patch)
    :blocks_wall => cabinets.blocking_walls(plan, policy, patch)
    else => cabinets.blocking_cabinets(plan, policy, patch)
  }

  prove pulled.any(it => part.surface == :cabinet(it.id))
  cabinet = pulled.first_where(it => part.surface == :cabinet(it.id)) else return
  prove cabinets.all_pulled(plan, policy, patch).has(cabinet)
}

proof fn pulled_is_entered(plan: Plan, policy: Policy, patch: Patch, cabinet: Cabinet, spot: Spot) {
  require plan.patches.has(patch) and cabinets.removal(cabinet).covers(spot)
  require if cabinets.all_pulled(plan, policy, patch) returns pulled { pulled.has(cabinet) }
  claim if scope.of(plan, policy) returns ledger { ledger.includes(spot) }

  part = cabinets.removal(cabinet)
  if cabinets.wet_beneath(plan, patch).has(cabinet) {
    is_entered(plan, policy, patch, :wet_beneath, part, spot)
  } else if cabinets.on_new_floor(plan, policy, patch).has(cabinet) {
    is_entered(plan, policy, patch, :on_new_floor, part, spot)
  } else if cabinets.blocking_walls(plan, policy, patch).has(cabinet) {
    is_entered(plan, policy, patch, :blocks_wall, part, spot)
  } else if replacement.matching(plan, policy, replacement.ruined(plan, policy, patch))
      .has(cabinet) {
    is_entered(plan, policy, patch, :matching, part, spot)
  } else {
    prove cabinets.blocking_cabinets(plan, policy, patch).has(cabinet)
    is_entered(plan, policy, patch, :blocks_cabinet, part, spot)
  }
}
