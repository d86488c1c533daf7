// Adds the ledger up into lines, one for each item that a patch needs in a room under a rule.
import ./buildable { is_buildable }
import ./capacity { most_material }
import ./ledger { Cause, Entry, Ledger }
import ./plan { CabinetKind, Finish, Plan }
import ./policy { Policy, Usd }
import ./surfaces { is_on_plan }

pub type Item =
  | flooring(Finish)
  | wallboard
  | baseboard
  | new_cabinet(CabinetKind)
  | cabinet(CabinetKind)
  | countertop
  | wall_paint
  | baseboard_paint

// `size` is how many of the ledger's square inches make one of the unit.
pub table Unit | label: Str | size: Int {
  square_feet  | "SF"       | 144
  linear_feet  | "LF"       | 12
  each         | "EA"       | 1
}

pub table Trade   | label: Str        | unit: Unit {
  flooring        | "Flooring"        | :square_feet
  wallboard       | "Wallboard"       | :square_feet
  baseboard       | "Baseboard"       | :linear_feet
  cabinets        | "Cabinets out"    | :each
  new_cabinets    | "New cabinets"    | :linear_feet
  countertops     | "Countertop"      | :linear_feet
  wall_paint      | "Wall paint"      | :square_feet
  baseboard_paint | "Baseboard paint" | :linear_feet
}

pub type Quantity = Decimal(2)

pub data Heading { room: Int, item: Item, cause: Cause }

// `size` is in the ledger's square inches, or for new cabinets in inches of width. `before` is how
// many of the same item the room's earlier lines have.
pub type Line { pub readonly heading: Heading, pub readonly size: Int, pub readonly before: Int }
  claim @size > 0 and @before >= 0 and @before + @size <= most_material

// All of an estimate's lines, or some of them. There are never too many to add up.
pub type Lines { pub readonly all: List<Line> }
  claim @all.sum(it => it.size) <= most_material

data Piece { heading: Heading, size: Int }

pub table trade_of(item: Item) -> Trade {
  :flooring(_)     => :flooring
  :wallboard       => :wallboard
  :baseboard       => :baseboard
  :new_cabinet(_)  => :new_cabinets
  :cabinet(_)      => :cabinets
  :countertop      => :countertops
  :wall_paint      => :wall_paint
  :baseboard_paint => :baseboard_paint
}

pub fn Item.label(self) -> Text {
  match self {
    :flooring(finish) => "Replace {finish.label.lower_ascii()}"
    :wallboard => "Replace wallboard"
    :baseboard => "Replace baseboard"
    :new_cabinet(kind) => "Replace {kind.label.lower_ascii()}"
    :cabinet(kind) => "Pull and reset {kind.label.lower_ascii()}"
    :countertop => "Lift and reset countertop"
    :wall_paint => "Paint wall"
    :baseboard_paint => "Paint baseboard"
  }
}

// The price that Company rules shows for an item.
spec fn listed_price(item: Item, policy: Policy) -> Usd {
  match item {
    :flooring(:hardwood) => policy.hardwood.price
    :flooring(:laminate) => policy.laminate.price
    :flooring(:vinyl) => policy.vinyl.price
    :flooring(:carpet) => policy.carpet.price
    :flooring(:tile) => policy.tile.price
    :wallboard => policy.wallboard_price
    :baseboard => policy.baseboard_price
    :new_cabinet(:pantry) => policy.new_pantry_price
    :new_cabinet(:upper) => policy.new_upper_price
    :new_cabinet(_) => policy.new_base_price
    :cabinet(:base | :sink | :vanity | :pantry | :upper) => policy.cabinet_price
    :cabinet(:dishwasher | :range | :fridge | :washer) => policy.appliance_price
    :countertop => policy.countertop_price
    :wall_paint => policy.wall_paint_price
    :baseboard_paint => policy.baseboard_paint_price
  }
}

pub fn Item.price(self, policy: Policy) -> Usd {
  claim result == listed_price(self, policy)

  match self {
    :flooring(finish) => policy.terms(finish).price
    :wallboard => policy.wallboard_price
    :baseboard => policy.baseboard_price
    :new_cabinet(kind) => match kind {
      :pantry => policy.new_pantry_price
      :upper => policy.new_upper_price
      else => policy.new_base_price
    }
    :cabinet(kind) => if kind.mount == :appliance {
      policy.appliance_price
    } else {
      policy.cabinet_price
    }
    :countertop => policy.countertop_price
    :wall_paint => policy.wall_paint_price
    :baseboard_paint => policy.baseboard_paint_price
  }
}

// Whether a heading has an entry's room, its cause, and the material that's really there.
pub spec fn Heading.describes(self, plan: Plan, entry: Entry) -> Bool {
  @room == entry.part.room and @cause == entry.cause and match entry.part.surface {
    :floor => plan.room(@room) is some(room) and @item == :flooring(room.finish)
    :wallboard(_, _) => @item == :wallboard
    :baseboard(_, _) => @item == :baseboard
    :cabinet(id) => plan.cabinet(id) is some(cabinet)
      and @item
        == if @cause.rule is :ruined | :matching {
          :new_cabinet(cabinet.kind)
        } else {
          :cabinet(cabinet.kind)
        }
    :countertop(_) => @item == :countertop
    :wall_paint(_, _) => @item == :wall_paint
    :baseboard_paint(_, _) => @item == :baseboard_paint
  }
}

pub fn heading_of(plan: Plan, entry: Entry) -> Heading {
  proved require is_on_plan(plan, entry.part)
  claim result.describes(plan, entry)
  claim never panics

  item: Item = match entry.part.surface {
    :floor => :flooring((plan.room(entry.part.room) else panic("flooring is in a room")).finish)
    :wallboard(_, _) => :wallboard
    :baseboard(_, _) => :baseboard
    :cabinet(id) => {
      kind = (plan.cabinet(id) else panic("a pulled cabinet is on the plan")).kind
      if entry.cause.rule.replaces_cabinets() { :new_cabinet(kind) } else { :cabinet(kind) }
    }
    :countertop(_) => :countertop
    :wall_paint(_, _) => :wall_paint
    :baseboard_paint(_, _) => :baseboard_paint
  }

  Heading { room: entry.part.room, item, cause: entry.cause }
}

pub fn lines(plan: Plan, ledger: Ledger) -> Lines {
  proved require is_buildable(plan) and ledger.entries.all(it => is_on_plan(plan, it.part))

  // Each line has the room, the item, the patch and the rule of some entry in the ledger.
  claim every line in result.all { ledger.entries.any(it => line.heading.describes(plan, it)) }

  // Each entry is in just one line, and a line's size is that of its entries.
  claim every entry in ledger.entries {
    result.all.count(it => it.heading.describes(plan, entry)) == 1
  }

  claim every line in result.all {
    line.size == ledger.entries.sum(it => if line.heading.describes(plan, it) {
      capacity.priced_size(plan, it)
    } else {
      0
    })
  }

  // A line carries on from the room's earlier lines of the same item.
  claim every i, line in result.all {
    line.before
      == result.all[..i].sum(it => if is_alike(it.heading, line.heading) { it.size } else { 0 })
  }

  claim never panics

  proof capacity.is_limited(plan, ledger)
  Lines { all: running_on(add_up(pieces_of(plan, ledger))) }
}

spec fn is_alike(a: Heading, b: Heading) -> Bool { a.room == b.room and a.item == b.item }

spec fn can_be_added(pieces: [Piece]) -> Bool {
  pieces.all(it => it.size > 0) and pieces.sum(it => it.size) <= most_material
}

fn pieces_of(plan: Plan, ledger: Ledger) -> List<Piece> {
  proved require ledger.entries.all(it => is_on_plan(plan, it.part))
  proved require plan.cabinets.all(it => buildable.is_in_its_room(plan, it))
  proved require ledger.entries.sum(it => capacity.priced_size(plan, it)) <= most_material
  claim result.size == ledger.entries.size and can_be_added(result)
  claim every i, entry in ledger.entries {
    result[i].heading.describes(plan, entry) and result[i].size == capacity.priced_size(plan, entry)
  }

  claim never panics

  prove every entry in ledger.entries { capacity.priced_size(plan, entry) > 0 }
  prove every entry in ledger.entries { capacity.priced_size(plan, entry) <= most_material }
  ledger.entries.map(it => Piece { heading: heading_of(plan, it), size: size_of(plan, it) })
}

// A new cabinet is priced by its width.
fn size_of(plan: Plan, entry: Entry) -> Int {
  proved require is_on_plan(plan, entry.part) and not entry.part.area.is_empty()
  proved require 0 < capacity.priced_size(plan, entry) <= most_material
  claim result == capacity.priced_size(plan, entry)
  claim never panics

  if entry.cause.rule.replaces_cabinets() and entry.part.surface is :cabinet(id) {
    return (plan.cabinet(id) else panic("a replaced cabinet is on the plan")).width()
  }

  entry.part.area.area()
}

spec fn size_under(pieces: [Piece], heading: Heading) -> Int {
  pieces.sum(it => if it.heading == heading { it.size } else { 0 })
}

fn add_up(pieces: [Piece]) -> List<Piece> {
  proved require can_be_added(pieces)

  // Each piece goes into just one sum, and a sum holds nothing else.
  claim every piece in pieces { result.count(it => it.heading == piece.heading) == 1 }
  claim every sum in result {
    pieces.any(it => it.heading == sum.heading) and sum.size == size_under(pieces, sum.heading)
  }

  claim can_be_added(result)
  claim never panics

  var sizes = Map<Heading, Int>()
  for at, piece in pieces {
    invariant every heading: Heading {
      sizes.has(heading) == pieces[..at].any(it => it.heading == heading)
        and (sizes.get(heading) else 0) == size_under(pieces[..at], heading)
    }

    invariant every _, size in sizes { size > 0 }
    invariant sizes.values().sum() == pieces[..at].sum(it => it.size)

    prove pieces[..at + 1].sum(it => it.size) <= most_material
    prove size_under(pieces[..at], piece.heading) <= pieces[..at].sum(it => it.size)
    sizes.get_or_insert(piece.heading, 0) += piece.size
  }

  sizes.map((heading, size) => Piece { heading, size })
}

fn running_on(sums: [Piece]) -> List<Line> {
  proved require can_be_added(sums)
  claim result.size == sums.size and result.sum(it => it.size) == sums.sum(it => it.size)
  claim every i, line in result {
    line.heading == sums[i].heading and line.size == sums[i].size
  }

  claim every i, line in result {
    line.before
      == result[..i].sum(it => if is_alike(it.heading, line.heading) { it.size } else { 0 })
  }

  claim never panics

  List.filled_by(sums.size, i => {
    Piece { heading, size } = sums[i]
    alike =
      sums[..i].filter(it => it.heading.room == heading.room and it.heading.item == heading.item)
    prove 0 <= alike.sum(it => it.size) <= sums[..i].sum(it => it.size)
    prove sums[..i].sum(it => it.size) + size <= most_material
    Line { heading, size, before: alike.sum(it => it.size) }
  })
}

pub fn Line.trade(self) -> Trade { trade_of(@heading.item) }

// It's the room's running total of an item that's rounded, and not each line. Otherwise a patch
// that only split a line in two could add a hundredth of a foot, and a few cents.
pub fn Line.quantity(self) -> Quantity {
  // It's less than a hundredth of a unit from the exact quantity.
  spec unit = inches_per_unit(@heading.item)
  claim -unit < result.units * unit - @size * 100 < unit
  claim 0 <= result.units <= @size * 100
  claim never panics

  @in_units(@before + @size) - @in_units(@before)
}

spec fn inches_per_unit(item: Item) -> Int {
  match item {
    :flooring(_) | :wallboard | :wall_paint => 144
    :baseboard | :new_cabinet(_) | :countertop | :baseboard_paint => 12
    :cabinet(_) => 1
  }
}

pub fn Line.amount(self, policy: Policy) -> Usd {
  // It's less than a cent from the quantity times the item's price.
  claim -100
    < result.units * 100 - @quantity().units * listed_price(@heading.item, policy).units
    < 100

  // It's never negative, and never more than the highest price for each square inch.
  claim 0 <= result.units <= @size * 10_000_000
  claim never panics

  @cost(@before + @size, policy) - @cost(@before, policy)
}

fn Line.in_units(self, size: Int) -> Quantity {
  Quantity.from_ratio(size, @trade().unit.size, :half_up) else panic("a plan's size is limited")
}

fn Line.cost(self, size: Int, policy: Policy) -> Usd {
  @heading.item.price(policy).mul(@in_units(size), :half_up) else panic("a price is limited")
}

pub fn Lines.filter(self, is_wanted: pure fn(Line) -> Bool) -> Lines {
  claim result.all == @all.filter(is_wanted)
  claim never panics

  Lines { all: @all.filter(is_wanted) }
}

pub fn Lines.total(self, policy: Policy) -> Usd {
  claim result == @all.sum(it => it.amount(policy))
  claim never panics

  var total: Usd = 0
  for at, line in @all {
    invariant 0 <= total.units <= @all[..at].sum(it => it.size) * 10_000_000

    total += line.amount(policy)
  }

  total
}

pub fn Lines.quantity_of(self, trade: Trade) -> Quantity {
  claim result.units == @all.sum(it => if it.trade() == trade { it.quantity().units } else { 0 })
  claim never panics

  var total: Quantity = 0
  for at, line in @all {
    invariant 0 <= total.units <= @all[..at].sum(it => it.size) * 100

    if line.trade() == trade { total += line.quantity() }
  }

  total
}
