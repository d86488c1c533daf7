// No ledger can hold more material than fits on the plan, so adding one up can't overflow. Rooms
// don't overlap, each has only so much wall for its floor, and nothing is counted twice.
import ./buildable
import ./geometry { Point, Rect, Side, Span, square_inches }
import ./ledger { Entry, Ledger, Spot, Surface }
import ./packing
import ./plan { Cabinet, Plan, Room }
import ./surfaces { cabinet_spot, elevation, is_on_cabinet, is_on_plan, is_on_room }

// In square inches. It's 122 times the site's area for rooms, and twice more for cabinets.
pub const most_material = 124 * 24_000 * 24_000

const site = Rect(Span(-12_000, 12_000), Span(-12_000, 12_000))
const nowhere = Rect(Span(0, 0), Span(0, 0))

pub spec fn size_of(entry: Entry) -> Int { square_inches(entry.part.area) }

// What an entry adds to its line, which for a new cabinet is its width.
pub spec fn priced_size(plan: Plan, entry: Entry) -> Int {
  if entry.cause.rule.replaces_cabinets()
      and entry.part.surface is :cabinet(id)
      and plan.cabinet(id) is some(cabinet) {
    width_of(cabinet)
  } else {
    size_of(entry)
  }
}

spec fn width_of(cabinet: Cabinet) -> Int {
  front = if cabinet.back is :north | :south { cabinet.box.x } else { cabinet.box.y }
  front.to - front.from
}

pub proof fn is_limited(plan: Plan, ledger: Ledger) {
  require buildable.is_buildable(plan) and ledger.entries.all(it => is_on_plan(plan, it.part))
  claim ledger.entries.sum(it => priced_size(plan, it)) <= most_material

  all_is_on_something(plan, ledger.entries)
  rooms_hold_so_much(plan.rooms, ledger)
  cabinets_hold_so_much(plan.cabinets, ledger)
}

spec fn on_room(room: Room, entry: Entry) -> Int {
  if is_on_room(room, entry.part) { size_of(entry) } else { 0 }
}

spec fn on_cabinet(cabinet: Cabinet, entry: Entry) -> Int {
  if not is_on_cabinet(cabinet, entry.part) { return 0 }
  if entry.part.surface is :cabinet(_) { max(1, width_of(cabinet)) } else { size_of(entry) }
}

spec fn room_total(room: Room, entries: [Entry]) -> Int { entries.sum(it => on_room(room, it)) }

spec fn cabinet_total(cabinet: Cabinet, entries: [Entry]) -> Int {
  entries.sum(it => on_cabinet(cabinet, it))
}

proof fn all_is_on_something(plan: Plan, entries: [Entry]) {
  require entries.all(it => is_on_plan(plan, it.part))
  require every cabinet in plan.cabinets { plan.cabinet(cabinet.id) == cabinet }
  claim entries.sum(it => priced_size(plan, it))
    <= plan.rooms.sum(it => room_total(it, entries))
      + plan.cabinets.sum(it => cabinet_total(it, entries))

  sum_by_rows_or_columns(
    plan.rooms,
    entries,
    on_room,
    it => room_total(it, entries),
    entry => plan.rooms.sum(it => on_room(it, entry)),
  )
  sum_by_rows_or_columns(
    plan.cabinets,
    entries,
    on_cabinet,
    it => cabinet_total(it, entries),
    entry => plan.cabinets.sum(it => on_cabinet(it, entry)),
  )
  prove every entry in entries {
    priced_size(plan, entry)
      <= plan.rooms.sum(it => on_room(it, entry)) + plan.cabinets.sum(it => on_cabinet(it, entry))
  }
}

proof fn rooms_hold_so_much(rooms: [Room], ledger: Ledger) {
  require rooms.all(buildable.is_sound_room) and buildable.are_rooms_apart(rooms)
  claim rooms.sum(it => room_total(it, ledger.entries)) <= 122 * 24_000 * 24_000

  spec boxes = rooms.map(it => it.box)
  prove every point: Point { boxes.count(it => it.has(point)) <= 1 } by {
    packing.apart_are_counted_once(boxes, point)
  }

  packing.fit_inside(boxes, site)
  prove every room in rooms {
    room_total(room, ledger.entries) <= 122 * square_inches(room.box)
  } by {
    room_holds_so_much(room, ledger)
  }

  sum_le(rooms, it => room_total(it, ledger.entries), it => 122 * square_inches(it.box))
}

proof fn room_holds_so_much(room: Room, ledger: Ledger) {
  require buildable.is_sound_room(room)
  claim room_total(room, ledger.entries) <= 122 * square_inches(room.box)

  spec entries = ledger.entries
  prove room_total(room, entries)
    <= within(entries, :floor, room.box)
      + wall_total(room, :north, entries)
      + wall_total(room, :east, entries)
      + wall_total(room, :south, entries)
      + wall_total(room, :west, entries)

  surface_holds_so_much(ledger, :floor, room.box)
  wall_holds_so_much(room, :north, ledger)
  wall_holds_so_much(room, :east, ledger)
  wall_holds_so_much(room, :south, ledger)
  wall_holds_so_much(room, :west, ledger)
}

spec fn wall_total(room: Room, side: Side, entries: [Entry]) -> Int {
  within(entries, :wallboard(room.id, side), elevation(room.box, side, room.ceiling))
    + within(entries, :baseboard(room.id, side), elevation(room.box, side, 1))
    + within(entries, :wall_paint(room.id, side), elevation(room.box, side, room.ceiling))
    + within(entries, :baseboard_paint(room.id, side), elevation(room.box, side, 1))
}

// A wall has at most 360 inches of board and one of baseboard, as much again of paint, and at least
// 24 of floor before it.
proof fn wall_holds_so_much(room: Room, side: Side, ledger: Ledger) {
  require buildable.is_sound_room(room)
  claim 24 * wall_total(room, side, ledger.entries) <= 722 * square_inches(room.box)

  // The wallboard, the baseboard and their paint are each a surface of their own.
  surface_holds_so_much(ledger, :wallboard(room.id, side), elevation(room.box, side, room.ceiling))
  surface_holds_so_much(ledger, :baseboard(room.id, side), elevation(room.box, side, 1))
  surface_holds_so_much(ledger, :wall_paint(room.id, side), elevation(room.box, side, room.ceiling))
  surface_holds_so_much(ledger, :baseboard_paint(room.id, side), elevation(room.box, side, 1))
}

proof fn cabinets_hold_so_much(cabinets: [Cabinet], ledger: Ledger) {
  require cabinets.all(it => buildable.measures(it.box.x, 6) and buildable.measures(it.box.y, 6))
  require buildable.are_cabinets_apart(cabinets)
  claim cabinets.sum(it => cabinet_total(it, ledger.entries)) <= 2 * 24_000 * 24_000

  layer_fits(cabinets, true)
  layer_fits(cabinets, false)
  prove every cabinet in cabinets {
    cabinet_total(cabinet, ledger.entries)
      <= square_inches(in_layer(cabinet, true)) + square_inches(in_layer(cabinet, false))
  } by {
    cabinet_holds_so_much(cabinet, ledger)
  }

  sum_le(
    cabinets,
    it => cabinet_total(it, ledger.entries),
    it => square_inches(in_layer(it, true)) + square_inches(in_layer(it, false)),
  )
}

// Cabinets are in two layers, since wall cabinets may hang over the others.
spec fn in_layer(cabinet: Cabinet, is_hung: Bool) -> Rect {
  if (cabinet.kind.mount == :hung) == is_hung { cabinet.box } else { nowhere }
}

proof fn layer_fits(cabinets: [Cabinet], is_hung: Bool) {
  require cabinets.all(it => buildable.measures(it.box.x, 6) and buildable.measures(it.box.y, 6))
  require buildable.are_cabinets_apart(cabinets)
  claim cabinets.sum(it => square_inches(in_layer(it, is_hung))) <= 24_000 * 24_000

  spec boxes = cabinets.map(it => in_layer(it, is_hung))
  prove every point: Point { boxes.count(it => it.has(point)) <= 1 } by {
    packing.apart_are_counted_once(boxes, point)
  }

  packing.fit_inside(boxes, site)
}

proof fn cabinet_holds_so_much(cabinet: Cabinet, ledger: Ledger) {
  require buildable.measures(cabinet.box.x, 6) and buildable.measures(cabinet.box.y, 6)
  claim cabinet_total(cabinet, ledger.entries) <= square_inches(cabinet.box)

  spec square = cabinet_spot(cabinet.id)
  spec width = width_of(cabinet)
  spec top = elevation(cabinet.box, cabinet.back, 1)
  prove cabinet_total(cabinet, ledger.entries)
    <= ledger.entries.sum(it => if it.part.covers(square) { width } else { 0 })
      + within(ledger.entries, :countertop(cabinet.id), top)
  prove ledger.entries.sum(it => if it.part.covers(square) { width } else { 0 }) <= width
  surface_holds_so_much(ledger, :countertop(cabinet.id), top)
}

spec fn is_within(entry: Entry, surface: Surface, bounds: Rect) -> Bool {
  entry.part.surface == surface and bounds.contains(entry.part.area)
}

spec fn within(entries: [Entry], surface: Surface, bounds: Rect) -> Int {
  entries.sum(it => if is_within(it, surface, bounds) { size_of(it) } else { 0 })
}

proof fn surface_holds_so_much(ledger: Ledger, surface: Surface, bounds: Rect) {
  require not bounds.is_empty()
  claim within(ledger.entries, surface, bounds) <= square_inches(bounds)

  spec boxes = areas_within(ledger, surface, bounds)
  prove every point: Point { boxes.count(it => it.has(point)) <= 1 } by {
    is_counted_once(ledger, Spot { surface, point }, bounds)
  }

  packing.fit_inside(boxes, bounds)
}

spec fn areas_within(ledger: Ledger, surface: Surface, bounds: Rect) -> [Rect] {
  ledger.entries.filter(it => is_within(it, surface, bounds)).map(it => it.part.area)
}

proof fn is_counted_once(ledger: Ledger, spot: Spot, bounds: Rect) {
  claim areas_within(ledger, spot.surface, bounds).count(it => it.has(spot.point)) <= 1
}
