// Every change to a plan either puts one thing on it or removes one.
import ../model/buildable { is_buildable }
import ../model/faults { Fault }
import ../model/geometry { Point, Rect, Side, Span }
import ../model/plan { Cabinet, Opening, Patch, Plan, Room }

pub type Thing = room(Room) | opening(Opening) | cabinet(Cabinet) | patch(Patch)

pub fn Thing.id(self) -> Int {
  match self {
    :room(it) => it.id
    :opening(it) => it.id
    :cabinet(it) => it.id
    :patch(it) => it.id
  }
}

pub fn all(plan: Plan) -> List<Thing> {
  plan.patches.map(it => Thing.patch(it))
    + plan.rooms.map(it => Thing.room(it))
    + plan.openings.map(it => Thing.opening(it))
    + plan.cabinets.map(it => Thing.cabinet(it))
}

pub fn find(plan: Plan, id: Int) -> Thing? { all(plan).first_where(it => it.id() == id) }

pub fn next_id(plan: Plan) -> Int { (plan.ids().max() else 0) + 1 }

// Adds a thing, or replaces the one that has its id.
pub fn put(take plan: Plan, thing: Thing) -> Plan fails Fault {
  claim if succeeds { faults.first_fault(result) is none and is_buildable(result) }
  claim if succeeds and thing is :room(room) and is_resized(old plan, room) {
    nothing_slides(old plan, result, room)
  }

  plan = placed(plan, thing)
  if faults.first_fault(plan) is some(fault) { fail fault }
  plan
}

spec fn is_resized(plan: Plan, room: Room) -> Bool {
  plan.room(room.id) is some(was)
    and (was.box.x.to - was.box.x.from != room.box.x.to - room.box.x.from
      or was.box.y.to - was.box.y.from != room.box.y.to - room.box.y.from)
}

// Each opening and each wet wall keeps its place along its wall.
spec fn nothing_slides(before: Plan, after: Plan, room: Room) -> Bool {
  after.openings.size == before.openings.size
    and after.patches.size == before.patches.size
    and (every i, opening in before.openings {
      (was, now) = (opening.run, after.openings[i].run)
      now.axis == was.axis and keeps_its_place(was.span, now.span, room.box.along(was.axis))
    })
    and (every i, patch in before.patches {
      if patch.wet is :wall(was) {
        after.patches[i].wet is :wall(now)
          and (now.room, now.side) == (was.room, was.side)
          and keeps_its_place(was.span, now.span, room.box.along(was.side.axis))
      }
    })
}

// It gains no inch, and loses none that the wall still has.
spec fn keeps_its_place(was: Span, now: Span, wall: Span) -> Bool {
  every inch: Int {
    if wall.has(inch) { now.has(inch) == was.has(inch) } else { was.has(inch) or not now.has(inch) }
  }
}

// What `put` would leave, whether or not it could be built.
pub fn placed(take plan: Plan, thing: Thing) -> Plan {
  match thing {
    :room(room) => {
      if plan.room(room.id) is some(before) { bring_contents(edit plan, copy before, room) }
      put_in(edit plan.rooms, room, it => it.id == room.id)
    }
    :opening(opening) => put_in(edit plan.openings, opening, it => it.id == opening.id)
    :cabinet(cabinet) => put_in(edit plan.cabinets, cabinet, it => it.id == cabinet.id)
    :patch(patch) => put_in(edit plan.patches, patch, it => it.id == patch.id)
  }

  plan
}

fn put_in<T>(edit items: List<T>, take item: T, is_same: fn(T) -> Bool) {
  if items.find_where(is_same) is some(at) { items[at] = item } else { items.push(item) }
}

// A room takes with it whatever can't stay without it.
pub fn remove(take plan: Plan, id: Int) -> Plan {
  claim if is_buildable(old plan) { is_buildable(result) }

  spec before = plan
  gone = plan.room(id)
  plan.rooms.retain(it => it.id != id)
  plan.openings.retain(it => it.id != id and plan.rooms.any(room => room.has_wall_at(it.run)))
  plan.cabinets.retain(it => it.id != id and it.room != id)
  plan.patches.retain(it => it.id != id and not (gone is some(room) and belongs_to(it, room)))

  // What's left still has the rooms that it needs, is still apart, and has no id twice.
  prove if is_buildable(before) { plan.openings.all(it => buildable.is_on_a_wall(plan, it)) }
  prove if is_buildable(before) { plan.patches.all(it => buildable.is_sound_patch(plan, it)) }
  prove if is_buildable(before) { buildable.are_cabinets_apart(plan.cabinets) }
  prove if is_buildable(before) { buildable.is_numbering(plan.patches.map(it => it.number)) }
  prove every n: Int { buildable.uses_of(plan, n) <= buildable.uses_of(before, n) }
  prove if is_buildable(before) { buildable.is_numbering(buildable.ids_on(plan)) } by {
    buildable.fewer_ids_are_numbered(before, plan)
  }

  plan
}

fn belongs_to(patch: Patch, room: Room) -> Bool {
  match patch.wet {
    :floor(box) => room.box.contains(box)
    :wall(wet) => wet.room == room.id
  }
}

// What's in a room moves with it. If it's resized, only what's on a wall follows that wall.
fn bring_contents(edit plan: Plan, before: Room, after: Room) {
  corner = Point {
    x: after.box.x.from - before.box.x.from,
    y: after.box.y.from - before.box.y.from,
  }

  shift = if before.box.shifted(corner) == after.box { corner } else { Point { x: 0, y: 0 } }

  for edit cabinet in plan.cabinets {
    if cabinet.room == before.id {
      cabinet.box = followed(cabinet, before.box, after.box, shift)
    }
  }

  // An opening in a shared wall stays with the neighbor.
  for edit opening in plan.openings {
    if plan.rooms.any(it => it.id != before.id and it.has_wall_at(opening.run)) { continue }
    side = Side.all.first_where(it => before.box.edge(it).contains(opening.run)) else continue
    opening.run.span = along_wall(opening.run.span, after.box, side, shift)
    opening.run.at = after.box.edge(side).at
  }

  for edit patch in plan.patches {
    if not belongs_to(patch, before) { continue }
    match edit patch.wet {
      :floor(box) => box = box.shifted(shift)
      :wall(wet) => {
        wet.span = along_wall(wet.span, after.box, wet.side, shift)
        wet.height = min(wet.height, after.ceiling)
      }
    }
  }
}

// What's past the wall's new end is cut off. If that leaves too little, it's a fault.
fn along_wall(span: Span, room: Rect, side: Side, shift: Point) -> Span {
  span.shifted(shift.along(side.axis)).shared(room.edge(side).span)
}

// A cabinet is never trimmed, so one that no longer fits is a fault.
fn followed(cabinet: Cabinet, before: Rect, after: Rect, shift: Point) -> Rect {
  back = cabinet.box.edge(cabinet.back)
  if back.at != before.edge(cabinet.back).at { return cabinet.box.shifted(shift) }
  after.band(cabinet.back, back.span.shifted(shift.along(back.axis)), 0, cabinet.depth())
}
