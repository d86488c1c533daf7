// What an adjuster draws. Rooms are measured inside their walls, and walls have no thickness.
import json { Json }
import ./geometry { Point, Rect, Run, Side, Span }

pub table Finish | label: Str {
  hardwood       | "Hardwood"
  laminate       | "Laminate"
  vinyl          | "Vinyl plank"
  carpet         | "Carpet"
  tile           | "Tile"
}

pub data Room {
  key id: Int,
  name: Text,
  box: Rect,
  finish: Finish = :hardwood,
  ceiling: Int = 96,
  is_closet: Bool = false,
}

pub const door_height = 80
const least_join = 12

// A doorway has wall above it, and an open side has none.
pub table OpeningKind | label: Str {
  doorway             | "Doorway"
  open                | "No wall"
}

// An opening belongs to no room. It's a gap in whichever walls it lies on.
pub data Opening {
  key id: Int,
  run: Run,
  kind: OpeningKind = :doorway,
  has_threshold: Bool = false,
}

// A built-in is fixed to the house, and an appliance stands on the flooring and rolls out.
pub type Mount = built_in | appliance | hung

pub table CabinetKind | label: Str | short: Str | mount: Mount | is_under_counter: Bool | width: Int
    | depth: Int | bottom: Int | top: Int {
  base       | "Base cabinet" | "Base"   | :built_in  | true  | 24 | 24 | 0  | 36
  sink       | "Sink base"    | "Sink"   | :built_in  | true  | 36 | 24 | 0  | 36
  vanity     | "Vanity"       | "Vanity" | :built_in  | true  | 36 | 21 | 0  | 34
  pantry     | "Pantry"       | "Pantry" | :built_in  | false | 24 | 24 | 0  | 84
  upper      | "Wall cabinet" | "Upper"  | :hung      | false | 30 | 12 | 54 | 84
  dishwasher | "Dishwasher"   | "DW"     | :appliance | true  | 24 | 24 | 0  | 36
  range      | "Range"        | "Range"  | :appliance | false | 30 | 26 | 0  | 36
  fridge     | "Refrigerator" | "Fridge" | :appliance | false | 36 | 30 | 0  | 70
  washer     | "Washer"       | "Washer" | :appliance | false | 27 | 30 | 0  | 40
}

// A built-in or a dishwasher is part of a row, with no baseboard behind it.
pub fn CabinetKind.is_fitted(self) -> Bool { @mount == :built_in or @is_under_counter }

// What the adjuster found a cabinet to be. It means nothing on an appliance.
pub table Condition | label: Str {
  by_the_rules      | "By the rules"
  dries_out         | "Dries out"
  ruined            | "Ruined"
}

pub data Cabinet {
  key id: Int,
  room: Int,
  kind: CabinetKind,
  box: Rect,
  back: Side,
  condition: Condition = :by_the_rules,
}

// Water on one face of a wall, from the floor up to `height`.
pub data WetWall { room: Int, side: Side, span: Span, height: Int }
pub type Wet = floor(Rect) | wall(WetWall)

// A patch keeps its `number`, and so its letter, when others are deleted.
pub data Patch { key id: Int, number: Int, name: Text, wet: Wet }

// No two things on a plan have the same id.
pub data Plan {
  rooms: List<Room> = [],
  openings: List<Opening> = [],
  cabinets: List<Cabinet> = [],
  patches: List<Patch> = [],
}

pub Plan is Json

pub fn Plan.room(self, id: Int) -> Room? { @rooms.first_where(it => it.id == id) }

pub fn Plan.room_at(self, point: Point) -> Room? { @rooms.first_where(it => it.box.has(point)) }

pub fn Plan.cabinet(self, id: Int) -> Cabinet? { @cabinets.first_where(it => it.id == id) }

pub fn Plan.patch(self, id: Int) -> Patch? { @patches.first_where(it => it.id == id) }

pub fn Plan.cabinets_in(self, room: Room) -> List<Cabinet> {
  @cabinets.filter(it => it.room == room.id)
}

pub fn Plan.ids(self) -> List<Int> {
  @rooms.map(it => it.id)
    + @openings.map(it => it.id)
    + @cabinets.map(it => it.id)
    + @patches.map(it => it.id)
}

pub fn Room.has_wall_at(self, run: Run) -> Bool {
  Side.all.any(side => @box.edge(side).contains(run))
}

// Whether a foot of the opening, or else all of it, lies in a wall that the two rooms share.
pub fn Opening.joins(self, a: Room, b: Room) -> Bool {
  claim if not a.box.is_empty() and not b.box.is_empty() and not a.box.overlaps(b.box) {
    result == (is_a_way_through(@run, a.box, b.box) or is_a_way_through(@run, b.box, a.box))
  }

  shared = @run.span.shared(a.box.along(@run.axis)).shared(b.box.along(@run.axis))
  if shared.is_empty() { return false }
  (shared == @run.span or shared.to.saturating_sub(shared.from) >= least_join)
    and @run.is_between(a.box, b.box)
}

// For a foot of the gap, or for all of it, the square inch before it is in one room and the next is
// in the other.
spec fn is_a_way_through(gap: Run, from: Rect, to: Rect) -> Bool {
  (from_along, from_across) = if gap.axis == :x { (from.x, from.y) } else { (from.y, from.x) }
  (to_along, to_across) = if gap.axis == :x { (to.x, to.y) } else { (to.y, to.x) }
  width = min(12, gap.span.to - gap.span.from)
  from_across.from < gap.at <= from_across.to
    and to_across.has(gap.at)
    and (any inch in gap.span.from..gap.span.to {
      from_along.has(inch)
        and to_along.has(inch)
        and inch + width <= min(gap.span.to, min(from_along.to, to_along.to))
    })
}

pub fn Cabinet.heights(self) -> Span { Span(@kind.bottom, @kind.top) }

pub fn Cabinet.width(self) -> Int { @box.edge(@back).span.length() }

pub fn Cabinet.depth(self) -> Int {
  (if @back.axis == :x { @box.y } else { @box.x }).length()
}

pub fn WetWall.area(self) -> Rect { Rect(@span, Span(0, @height)) }

pub fn Patch.wets(self, box: Rect) -> Bool { @wet is :floor(water) and water.overlaps(box) }

// Patches are lettered as a spreadsheet's columns are: A to Z, then AA.
pub fn Patch.letter(self) -> Text {
  var letters = "", left = @number
  while left > 0 {
    letters = "{Char(u8(65 + (left - 1) % 26))}{letters}"
    left = (left - 1) / 26
  }

  letters
}
