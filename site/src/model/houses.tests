// Draws a small, crowded house and a company's rules from a seed. Lengths are mostly multiples of
// six inches, so that things often meet exactly, and otherwise an inch off, so that they just miss.
import random { Rng }
import ./faults
import ./geometry { Rect, Run, Side, Span, opposite, rect }
import ./job { Job }
import ./plan {
  Cabinet, CabinetKind, Condition, Finish, Opening, OpeningKind, Patch, Plan, Room, WetWall,
}
import ./policy { FloorTerms, Inches, Matching, Painting, Policy, Price, Reach, Usd }

pub fn drawn_job(seed: Int) -> Job {
  var rng = random.new(seed)
  var house = drawn_plan(edit rng)
  settings = drawn_policy(edit rng)
  add_closets(edit rng, edit house, settings)
  Job { title: "", plan: house, policy: settings }
}

// F4 only has lines where a floor stops at a doorway, which is rare by chance. So a wet room with
// such a floor has a closet built on.
fn add_closets(edit rng: Rng, edit house: Plan, settings: Policy) {
  for edit room in house.rooms { room.is_closet = rng.chance(0.4) }
  wet = house.rooms.filter(room => {
    settings.terms(room.finish).reach == :whole_room and house.patches.any(it => it.wets(room.box))
  })

  var from = rng.choice(wet) else return

  // Room 8 is beyond that closet, or is another part of it.
  for id in 7..=8 {
    for side in rng.sample(Side.all, 4) {
      wall = from.box.edge(side)
      span = stretch_of(edit rng, wall.span, 36)
      closet = Room {
        ..from,
        id,
        name: "Room {id}",
        box: from.box.band(side, span.resized(30), -24, 0),
        is_closet: id == 7 or rng.chance(0.5),
      }

      kind = if id == 7 or rng.chance(0.5) { OpeningKind.doorway } else { OpeningKind.open }
      way_in = Opening {
        id: id + 20,
        run: Run { ..wall, span },
        kind,
        has_threshold: rng.chance(0.1),
      }

      add_if_it_fits(edit house, it => {
        it.rooms.push(closet)
        it.openings.push(way_in)
      })
    }

    from = house.room(id) else return
  }
}

fn drawn_plan(edit rng: Rng) -> Plan {
  var house = Plan {}
  usual = one_of(edit rng, Finish.all)
  for id in 1..=6 {
    room = Room {
      id,
      name: "Room {id}",
      box: room_box(edit rng, house),
      finish: if rng.chance(0.7) { usual } else { one_of(edit rng, Finish.all) },
      ceiling: one_of(edit rng, [84, 96, 96, 120]),
    }

    add_if_it_fits(edit house, it => it.rooms.push(room))
  }

  for id in 11..=20 {
    opening = drawn_opening(edit rng, house, id)
    add_if_it_fits(edit house, it => it.openings.push(opening))
  }

  for i, opening in copy house.openings {
    if rng.chance(0.7) { continue }
    pair = pair_across(edit rng, house, opening, 51 + 2 * i)
    add_if_it_fits(edit house, it => it.cabinets.extend(pair))
  }

  for id in 31..=50 {
    cabinet = drawn_cabinet(edit rng, house, id)
    add_if_it_fits(edit house, it => it.cabinets.push(cabinet))
  }

  for number in 1..=rng.between(1, 4) {
    patch = drawn_patch(edit rng, house, number)
    add_if_it_fits(edit house, it => it.patches.push(patch))
  }

  for edit cabinet in house.cabinets {
    if rng.chance(0.4) { cabinet.condition = one_of(edit rng, Condition.all) }
  }

  // Ids say nothing about the order that things are in.
  rng.shuffle(edit house.rooms)
  rng.shuffle(edit house.patches)
  house
}

fn add_if_it_fits(edit house: Plan, add: fn(edit Plan)) {
  var changed = copy house
  add(edit changed)
  if faults.first_fault(changed) is none { house = changed }
}

fn one_of<T: Copy>(edit rng: Rng, choices: [T]) -> T {
  rng.choice(choices) else panic("there's always a choice")
}

fn inches(edit rng: Rng, least: Int, most: Int) -> Int {
  rng.between(least / 6, most / 6) * 6 + one_of(edit rng, [0, 0, 0, 0, 0, 0, 1, -1])
}

fn stretch_of(edit rng: Rng, wall: Span, longest: Int) -> Span {
  from = wall.from + inches(edit rng, -6, wall.length())
  Span(from, from + inches(edit rng, 6, longest)).slid_into(wall)
}

// Each room after the first is outside some wall of another.
fn room_box(edit rng: Rng, house: Plan) -> Rect {
  (length, depth) = (inches(edit rng, 30, 66), inches(edit rng, 30, 66))
  neighbor = rng.choice(house.rooms) else return rect(-24, -18, length, depth)
  side = one_of(edit rng, Side.all)
  from = neighbor.box.edge(side).span.from + inches(edit rng, -24, 24)
  gap = if rng.chance(0.1) { 1 } else { 0 }
  neighbor.box.band(side, Span(from, from + length), -gap - depth, -gap)
}

// A side of a room, which more often than not has another room behind some of it.
fn drawn_wall(edit rng: Rng, house: Plan) -> (Room, Side) {
  room = one_of(edit rng, house.rooms)
  shared = Side.all.filter(
    side => house.rooms.any(it => it.box.edge(opposite(side)).overlaps(room.box.edge(side)))
  )
  if rng.chance(0.6) and rng.choice(shared) is some(side) { return (room, side) }
  (room, one_of(edit rng, Side.all))
}

fn drawn_opening(edit rng: Rng, house: Plan, id: Int) -> Opening {
  (room, side) = drawn_wall(edit rng, house)
  wall = room.box.edge(side)
  Opening {
    id,
    run: Run { ..wall, span: stretch_of(edit rng, wall.span, 36) },
    kind: if rng.chance(0.6) { :doorway } else { :open },
    has_threshold: rng.chance(0.25),
  }
}

// Two cabinets that touch, in an opening or just clear of its end, if there's a room on each side.
fn pair_across(edit rng: Rng, house: Plan, opening: Opening, first_id: Int) -> List<Cabinet> {
  run = opening.run
  from = one_of(edit rng, [run.span.from, run.span.from, run.span.to - 1, run.span.to])
  back = if run.axis == :x { Side.west } else { Side.north }
  halves =
    [run.at - 6, run.at + 6].map(at => Run { ..run, at, span: Span(from, from + 6) }.widened(6))
  var pair = List<Cabinet>()
  for i, box in halves {
    room = house.rooms.first_where(it => it.box.contains(box)) else return []
    kind = one_of(edit rng, [CabinetKind.base, :sink, :dishwasher, :pantry])
    pair.push(Cabinet { id: first_id + i, room: room.id, kind, box, back })
  }

  pair
}

// Most cabinets touch the last one, in a row or back to back, and often through a wall.
fn drawn_cabinet(edit rng: Rng, house: Plan, id: Int) -> Cabinet {
  kind = one_of(edit rng, CabinetKind.all)
  if house.cabinets.last() is some(last) and rng.chance(0.6) {
    along = if last.back.axis == :x { Side.east } else { Side.south }
    beside = if rng.chance(0.7) { along } else { last.back }
    box = last.box.band(beside, last.box.edge(beside).span, -inches(edit rng, 6, 18), 0)
    around = house.rooms.first_where(it => it.box.contains(box))
    return Cabinet {
      id,
      room: around?.id else last.room,
      kind,
      box,
      back: if beside == along { last.back } else { opposite(last.back) },
    }
  }

  (room, back) = (one_of(edit rng, house.rooms), one_of(edit rng, Side.all))
  span = stretch_of(edit rng, room.box.edge(back).span, 24)
  gap = one_of(edit rng, [0, 0, 0, 0, 1, 6, 7])
  box = room.box.band(back, span, gap, gap + inches(edit rng, 6, 18))
  Cabinet { id, room: room.id, kind, box, back }
}

fn drawn_patch(edit rng: Rng, house: Plan, number: Int) -> Patch {
  (room, side) = drawn_wall(edit rng, house)
  span = stretch_of(edit rng, room.box.edge(side).span, 36)
  near = inches(edit rng, -12, 12)
  height = one_of(edit rng, [1, 6, 12, 13, 24, 36, 37, 54, 80, 81, room.ceiling])
  Patch {
    id: 100 + number,
    number,
    name: "Patch {number}",
    wet: if rng.chance(0.6) {
      :floor(
        room.box.band(
          side,
          span.grown(inches(edit rng, 0, 6)),
          near,
          near + inches(edit rng, 6, 36),
        )
      )
    } else {
      :wall(WetWall { room: room.id, side, span, height })
    },
  }
}

fn drawn_policy(edit rng: Rng) -> Policy {
  heights: List<Inches> = [0, 16, 24, 48, 54, 55, 80, 81, 100, 360]
  Policy {
    hardwood: drawn_terms(edit rng),
    laminate: drawn_terms(edit rng),
    vinyl: drawn_terms(edit rng),
    carpet: drawn_terms(edit rng),
    tile: drawn_terms(edit rng),
    floor_margin: drawn_margin(edit rng),
    floors_under_built_ins: rng.chance(0.3),
    cut_heights: rng.sample(heights, rng.between(0, 4)),
    cut_clearance: drawn_margin(edit rng),
    wall_margin: drawn_margin(edit rng),
    wick_height: one_of(edit rng, [0, 0, 0, 1, 12, 81, 360]),
    opens_far_side: rng.chance(0.5),
    replaces_whole_baseboard: rng.chance(0.3),
    working_room: drawn_margin(edit rng),
    lifts_whole_countertop: rng.chance(0.6),
    replaces_wet_cabinets: rng.chance(0.6),
    matching: one_of(edit rng, Matching.all),
    painting: one_of(edit rng, Painting.all),
    wallboard_price: drawn_price(edit rng),
    baseboard_price: drawn_price(edit rng),
    cabinet_price: drawn_price(edit rng),
    appliance_price: drawn_price(edit rng),
    countertop_price: drawn_price(edit rng),
    new_base_price: drawn_price(edit rng),
    new_pantry_price: drawn_price(edit rng),
    new_upper_price: drawn_price(edit rng),
    wall_paint_price: drawn_price(edit rng),
    baseboard_paint_price: drawn_price(edit rng),
  }
}

fn drawn_terms(edit rng: Rng) -> FloorTerms {
  FloorTerms {
    reach: one_of(edit rng, [Reach.wet_area, :whole_room, :to_threshold, :to_threshold]),
    takes_baseboard: rng.chance(0.5),
    price: drawn_price(edit rng),
  }
}

fn drawn_margin(edit rng: Rng) -> Inches { one_of(edit rng, [0, 1, 5, 6, 6, 12, 12]) }

fn drawn_price(edit rng: Rng) -> Price { Usd.units(rng.between(0, 20_000)) }
