// The ledger holds all the material that a repair takes, and never holds any of it twice.
import ./geometry { Point, Rect, Side }
import ./rule { Rule }

// Each kind of work is measured on a flat surface of its own. The whole plan has one floor. A
// baseboard or a countertop is a strip one inch high, and a cabinet is a single square, whether
// it's replaced or reset, so that it can't be both.
pub type Surface =
  | floor
  | wallboard(room: Int, side: Side)
  | baseboard(room: Int, side: Side)
  | cabinet(id: Int)
  | countertop(cabinet: Int)
  | wall_paint(room: Int, side: Side)
  | baseboard_paint(room: Int, side: Side)

// Some material, and the id of the room that it's listed under.
pub data Part { room: Int, surface: Surface, area: Rect }
pub data Cause { patch: Int, rule: Rule }
pub data Entry { part: Part, cause: Cause }

// One square inch of a surface.
pub data Spot { surface: Surface, point: Point }

pub fn Part.covers(self, spot: Spot) -> Bool { @surface == spot.surface and @area.has(spot.point) }

pub fn Part.contains(self, other: Part) -> Bool {
  @room == other.room and @surface == other.surface and @area.contains(other.area)
}

pub type Ledger { pub readonly entries: List<Entry> }
  // No material is counted twice.
  claim every spot: Spot { @entries.count(it => it.part.covers(spot)) <= 1 }
  claim every entry in @entries { not entry.part.area.is_empty() }

pub spec fn Ledger.includes(self, spot: Spot) -> Bool { @entries.any(it => it.part.covers(spot)) }

// Enters each need in turn, less whatever an earlier one has already taken.
pub fn Ledger.of(needs: [Entry]) -> Ledger {
  // What's needed is counted, and nothing else is.
  claim every spot: Spot {
    result.includes(spot) == needs.any(it => it.part.covers(spot))
  }

  // Each entry is charged to a cause that needs all of it.
  claim every entry in result.entries {
    needs.any(need => need.cause == entry.cause and need.part.contains(entry.part))
  }

  var entries = List<Entry>()
  for need in needs { entries.append(not_yet_in(entries, need)) }
  Ledger { entries }
}

fn not_yet_in(entries: [Entry], need: Entry) -> List<Entry> {
  claim every spot: Spot {
    is_new = need.part.covers(spot) and not entries.any(it => it.part.covers(spot))
    result.count(it => it.part.covers(spot)) == if is_new { 1 } else { 0 }
  }

  claim every entry in result {
    entry.cause == need.cause and need.part.contains(entry.part) and not entry.part.area.is_empty()
  }

  taken = entries
    .filter(it => it.part.area.overlaps(need.part.area) and it.part.surface == need.part.surface)
    .map(it => it.part.area)
  need.part.area.without(taken).map(area => Entry { ..need, part: Part { ..need.part, area } })
}

pub fn Ledger.areas_on(self, surface: Surface) -> List<Rect> {
  @entries.filter(it => it.part.surface == surface).map(it => it.part.area)
}

// Why a cabinet comes out, if it does.
pub fn Ledger.cause_for(self, cabinet: Int) -> Cause? {
  @entries.first_where(it => it.part.surface == :cabinet(cabinet))?.cause
}

pub fn Ledger.replaces(self, cabinet: Int) -> Bool {
  @cause_for(cabinet) is some(cause) and cause.rule.replaces_cabinets()
}
