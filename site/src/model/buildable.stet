// What it means for a plan to have no fault. faults.stet is proved to accept just these plans. This
// has its own numbers and its own geometry, so that a slip in the code can't change it too.
import ./geometry { Point, Rect, Run, Side, Span }
import ./plan { Cabinet, Opening, Patch, Plan, Room }

pub spec fn is_buildable(plan: Plan) -> Bool {
  is_numbering(ids_on(plan))
    and is_numbering(plan.patches.map(it => it.number))
    and (every room in plan.rooms { is_sound_room(room) })
    and (every opening in plan.openings { is_on_a_wall(plan, opening) })
    and (every cabinet in plan.cabinets { is_in_its_room(plan, cabinet) })
    and (every patch in plan.patches { is_sound_patch(plan, patch) })
    and are_rooms_apart(plan.rooms)
    and are_openings_apart(plan.openings)
    and are_cabinets_apart(plan.cabinets)
}

pub spec fn ids_on(plan: Plan) -> [Int] {
  plan.rooms.map(it => it.id)
    + plan.openings.map(it => it.id)
    + plan.cabinets.map(it => it.id)
    + plan.patches.map(it => it.id)
}

pub spec fn is_numbering(numbers: [Int]) -> Bool {
  numbers.all_distinct(it => it) and numbers.all(it => 1 <= it <= 1_000_000_000)
}

// A span lies within 1,000 feet of the plan's origin, and is at least this long.
pub spec fn measures(span: Span, least: Int) -> Bool {
  -12_000 <= span.from and span.from + least <= span.to and span.to <= 12_000
}

pub spec fn is_within(inner: Span, outer: Span) -> Bool {
  outer.from <= inner.from and inner.to <= outer.to
}

pub spec fn is_sound_room(room: Room) -> Bool {
  measures(room.box.x, 24) and measures(room.box.y, 24) and 84 <= room.ceiling <= 360
}

pub spec fn is_on_a_wall(plan: Plan, opening: Opening) -> Bool {
  measures(opening.run.span, 6) and (any room in plan.rooms { borders(opening.run, room.box) })
}

pub spec fn borders(run: Run, box: Rect) -> Bool {
  (along, across) = if run.axis == :x { (box.x, box.y) } else { (box.y, box.x) }
  is_within(run.span, along) and (run.at == across.from or run.at == across.to)
}

pub spec fn is_in_its_room(plan: Plan, cabinet: Cabinet) -> Bool {
  measures(cabinet.box.x, 6)
    and measures(cabinet.box.y, 6)
    and plan.room(cabinet.room) is some(room)
    and is_within(cabinet.box.x, room.box.x)
    and is_within(cabinet.box.y, room.box.y)
}

pub spec fn is_sound_patch(plan: Plan, patch: Patch) -> Bool {
  match patch.wet {
    :floor(box) => measures(box.x, 6) and measures(box.y, 6)
    :wall(wet) => measures(wet.span, 6)
      and plan.room(wet.room) is some(room)
      and is_within(wet.span, if wet.side is :north | :south { room.box.x } else { room.box.y })
      and 1 <= wet.height <= room.ceiling
  }
}

// One ends before the other begins.
pub spec fn are_apart(a: Span, b: Span) -> Bool { a.to <= b.from or b.to <= a.from }

pub spec fn are_rooms_apart(rooms: [Room]) -> Bool {
  every j, b in rooms {
    every i in 0..j {
      are_apart(rooms[i].box.x, b.box.x) or are_apart(rooms[i].box.y, b.box.y)
    }
  }
}

pub spec fn are_openings_apart(openings: [Opening]) -> Bool {
  every j, b in openings {
    every i in 0..j {
      a = openings[i].run
      a.axis != b.run.axis or a.at != b.run.at or are_apart(a.span, b.run.span)
    }
  }
}

// A wall cabinet may hang over a lower one.
pub spec fn are_cabinets_apart(cabinets: [Cabinet]) -> Bool {
  every j, b in cabinets {
    every i in 0..j {
      a = cabinets[i]
      are_apart(a.box.x, b.box.x)
        or are_apart(a.box.y, b.box.y)
        or a.kind.top <= b.kind.bottom
        or b.kind.top <= a.kind.bottom
    }
  }
}

pub proof fn ids_find_their_own(plan: Plan) {
  require is_numbering(ids_on(plan))
  claim every room in plan.rooms { plan.room(room.id) == room }
  claim every cabinet in plan.cabinets { plan.cabinet(cabinet.id) == cabinet }
  claim every patch in plan.patches { plan.patch(patch.id) == patch }
}

pub spec fn uses_of(plan: Plan, id: Int) -> Int {
  plan.rooms.count(it => it.id == id)
    + plan.openings.count(it => it.id == id)
    + plan.cabinets.count(it => it.id == id)
    + plan.patches.count(it => it.id == id)
}

pub proof fn fewer_ids_are_numbered(plan: Plan, smaller: Plan) {
  require is_numbering(ids_on(plan))
    and (every id: Int { uses_of(smaller, id) <= uses_of(plan, id) })
  claim is_numbering(ids_on(smaller))

  prove every id: Int {
    ids_on(smaller).count(it => it == id) <= ids_on(plan).count(it => it == id)
  } by {
    ids_has_each_use(plan, id)

    // The same goes for both plans.
    ids_has_each_use(smaller, id)
  }

  spec (numbers, fewer) = (ids_on(plan), ids_on(smaller))
  prove every n in fewer { numbers.has(n) } by { prove fewer.count(it => it == n) >= 1 }
  prove every n in fewer { fewer.count(it => it == n) <= 1 } by {
    prove numbers.count(it => it == n) <= 1
  }
}

proof fn ids_has_each_use(plan: Plan, id: Int) {
  claim ids_on(plan).count(it => it == id) == uses_of(plan, id)
}

// The same rules again, in terms of the harm that they prevent.

pub proof fn no_floor_is_in_two_rooms(plan: Plan, point: Point) {
  require is_buildable(plan)
  claim every i, a in plan.rooms {
    every j, b in plan.rooms {
      if a.box.has(point) and b.box.has(point) { i == j }
    }
  }
}

pub proof fn no_space_is_in_two_cabinets(plan: Plan, point: Point, height: Int) {
  require is_buildable(plan)
  claim every i, a in plan.cabinets {
    every j, b in plan.cabinets {
      if fills(a, point, height) and fills(b, point, height) { i == j }
    }
  }
}

spec fn fills(cabinet: Cabinet, point: Point, height: Int) -> Bool {
  cabinet.box.has(point) and cabinet.kind.bottom <= height < cabinet.kind.top
}

// Each inch of an opening is a step into or out of some room, and is in no other opening.
pub proof fn no_opening_is_in_open_floor(plan: Plan, opening: Opening, inch: Int) {
  require is_buildable(plan) and plan.openings.has(opening) and opening.run.span.has(inch)

  spec run = opening.run
  claim any room in plan.rooms {
    (along, across) = if run.axis == :x {
      (room.box.x, room.box.y)
    } else {
      (room.box.y, room.box.x)
    }

    along.has(inch) and (across.from <= run.at - 1 < across.to) != across.has(run.at)
  }

  claim every other in plan.openings {
    if other.run.axis == run.axis and other.run.at == run.at and other.run.span.has(inch) {
      other == opening
    }
  }
}
