// What's true of the flooring, wallboard and baseboard, for every plan and all the company's
// settings.
import ./baseboard
import ./flooring
import ./geometry { Point, Side }
import ./ledger { Part, Spot }
import ./lemmas/entries { is_entered }
import ./lemmas/floors
import ./plan { Patch, Plan, Room, WetWall }
import ./policy { Policy }
import ./rule { Rule }
import ./scope
import ./wallboard

// The claims about flooring rest on this meaning of a wet room.
pub proof fn wets_just_what_it_covers(patch: Patch, room: Room) {
  claim patch.wets(room.box)
    == (any point: Point { flooring.is_wet(patch, point) and room.box.has(point) })

  :floor(water) = patch.wet else return
  spec corner = Point {
    x: max(water.x.from, room.box.x.from),
    y: max(water.y.from, room.box.y.from),
  }

  prove if patch.wets(room.box) { flooring.is_wet(patch, corner) and room.box.has(corner) }
}

// The claims about an entry's patch and rule rest on this meaning of one part containing another.
pub proof fn a_part_covers_what_it_contains(outer: Part, inner: Part, spot: Spot) {
  claim if outer.contains(inner) and inner.covers(spot) {
    outer.room == inner.room and outer.covers(spot)
  }
}

pub proof fn no_wet_flooring_is_left(
  plan: Plan,
  policy: Policy,
  patch: Patch,
  room: Room,
  point: Point,
) {
  require plan.patches.has(patch) and plan.rooms.has(room)
  require patch.wet is :floor(water) and water.has(point) and room.box.has(point)
  claim scope.of(plan, policy).includes(Spot { surface: :floor, point })

  prove scope.asked_by(plan, policy, patch, :wet_floor)
    .any(it => it.covers(Spot { surface: :floor, point }))
}

// Whether a floor that's replaced in the whole of one room has to go on into the other. It does
// where they're parts of one room, and through a doorway too if it goes to the next threshold.
pub spec fn has_to_run_on(plan: Plan, policy: Policy, from: Room, to: Room) -> Bool {
  from.finish == to.finish
    and (any opening in plan.openings {
      opening.joins(from, to)
        and not opening.has_threshold
        and (opening.kind == :open or policy.terms(from.finish).reach == :to_threshold)
    })
}

// New flooring never ends in open floor. From a wet room whose finish can't be patched, it covers
// a row of any length, apart from where a built-in stands.
pub proof fn no_part_of_a_room_is_left(
  plan: Plan,
  policy: Policy,
  patch: Patch,
  row: [Room],
  point: Point,
) {
  require plan.patches.has(patch) and row.size > 0 and row.all(it => plan.rooms.has(it))
  require patch.wets(row[0].box) and policy.terms(row[0].finish).reach != :wet_area
  require every i in 1..row.size { has_to_run_on(plan, policy, row[i - 1], row[i]) }
  require row[row.size - 1].box.has(point) and flooring.can_be_floored(plan, policy, point)

  spec spot = Spot { surface: :floor, point }
  claim scope.of(plan, policy).includes(spot)

  floors.is_reached(plan, policy, patch, row, row.size - 1)
  spec rule = if policy.terms(row[0].finish).reach == :to_threshold {
    Rule.continuous
  } else {
    Rule.rest_of_room
  }

  is_entered(plan, policy, patch, rule, spot)
}

pub proof fn no_wet_wallboard_is_left(
  plan: Plan,
  policy: Policy,
  patch: Patch,
  wet: WetWall,
  room: Room,
  point: Point,
) {
  require plan.patches.has(patch) and patch.wet == :wall(wet) and plan.room(wet.room) == room
  require wet.area().has(point) and wallboard.is_board(plan, room, wet.side, point)

  spec spot = Spot { surface: :wallboard(room.id, wet.side), point }
  claim scope.of(plan, policy).includes(spot)

  prove scope.asked_by(plan, policy, patch, :flood_cut).any(it => it.covers(spot))
}

pub proof fn no_wet_baseboard_is_left(
  plan: Plan,
  policy: Policy,
  patch: Patch,
  room: Room,
  side: Side,
  foot: Point,
) {
  require plan.patches.has(patch) and plan.rooms.has(room) and plan.room(room.id) == room
  require baseboard.is_trimmed(plan, room, side, foot)
    and wallboard.wets_foot(patch, room, side, foot)

  spec spot = baseboard.spot_above(room, side, foot)
  claim scope.of(plan, policy).includes(spot)

  prove Side.all.has(side) and Rule.all.has(:wet_baseboard)
  prove scope.asked_by(plan, policy, patch, :wet_baseboard).any(it => it.covers(spot))
}
