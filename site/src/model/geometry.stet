// Everything is measured in whole inches, so quantities are exact. On the plan, x runs east and y
// runs south. On a wall, x runs along it and y runs up from the floor.
import json { Json }

pub data Point { x: Int, y: Int }

// The inches from `from` up to, but not including, `to`.
pub data Span { from: Int, to: Int }
pub data Rect { x: Span, y: Span }

// A stretch of a line on the plan. One that runs along x lies at y = `at`, and the other way round.
pub data Run { axis: Axis, at: Int, span: Span }
pub type Axis = x | y

pub table Side | label: Str | axis: Axis {
  north        | "North"    | :x
  east         | "East"     | :y
  south        | "South"    | :x
  west         | "West"     | :y
}

pub Span is Json
pub Rect is Json
pub Run is Json
pub Side is Json

pub fn Point.along(self, axis: Axis) -> Int {
  if axis == :x { @x } else { @y }
}

pub fn Span.new(from: Int, to: Int) -> Span { Span { from, to } }

pub fn Span.is_empty(self) -> Bool { @to <= @from }

pub fn Span.length(self) -> Int {
  if @is_empty() { 0 } else { @to - @from }
}

pub fn Span.has(self, inch: Int) -> Bool { @from <= inch < @to }

pub fn Span.contains(self, other: Span) -> Bool { @from <= other.from and other.to <= @to }

pub fn Span.shared(self, other: Span) -> Span { Span(max(@from, other.from), min(@to, other.to)) }

pub fn Span.overlaps(self, other: Span) -> Bool { max(@from, other.from) < min(@to, other.to) }

pub fn Span.middle(self) -> Int { (@from + @to) / 2 }

// A span can't grow past the ends of Int, where there's no room for it to reach anyway.
pub fn Span.grown(self, by: Int) -> Span { Span(@from.saturating_sub(by), @to.saturating_add(by)) }

pub fn Span.resized(self, length: Int) -> Span { Span(@from, @from + length) }

pub fn Span.shifted(self, by: Int) -> Span { Span(@from + by, @to + by) }

// Moves a span as little as it takes to be inside another, and trims it if it's too long.
pub fn Span.slid_into(self, bounds: Span) -> Span {
  length = min(@length(), bounds.length())
  from = max(bounds.from, min(@from, bounds.to - length))
  Span(from, from + length)
}

pub table opposite(side: Side) -> Side {
  :north => :south
  :east  => :west
  :south => :north
  :west  => :east
}

pub fn Run.is_in_line_with(self, other: Run) -> Bool { @axis == other.axis and @at == other.at }

pub fn Run.overlaps(self, other: Run) -> Bool {
  @is_in_line_with(other) and @span.overlaps(other.span)
}

pub fn Run.contains(self, other: Run) -> Bool {
  @is_in_line_with(other) and @span.contains(other.span)
}

// Whether some of a run lies where two rectangles meet.
pub fn Run.is_between(self, a: Rect, b: Rect) -> Bool {
  Side.all.any(side => {
    (near, far) = (a.edge(side), b.edge(opposite(side)))
    @is_in_line_with(near) and @is_in_line_with(far) and @span.overlaps(near.span.shared(far.span))
  })
}

pub fn Rect.new(x: Span, y: Span) -> Rect { Rect { x, y } }

// The rectangle that has these two points as opposite corners.
pub fn Rect.between(a: Point, b: Point) -> Rect {
  Rect(Span(min(a.x, b.x), max(a.x, b.x)), Span(min(a.y, b.y), max(a.y, b.y)))
}

pub fn rect(left: Int, top: Int, width: Int, height: Int) -> Rect {
  Rect(Span(left, left + width), Span(top, top + height))
}

pub fn Rect.is_empty(self) -> Bool { @x.is_empty() or @y.is_empty() }

pub fn Rect.area(self) -> Int { @x.length() * @y.length() }

pub spec fn square_inches(box: Rect) -> Int {
  max(0, box.x.to - box.x.from) * max(0, box.y.to - box.y.from)
}

// A point stands for the square inch that starts at it.
pub fn Rect.has(self, point: Point) -> Bool { @x.has(point.x) and @y.has(point.y) }

pub fn Rect.contains(self, other: Rect) -> Bool { @x.contains(other.x) and @y.contains(other.y) }

pub fn Rect.shared(self, other: Rect) -> Rect { Rect(@x.shared(other.x), @y.shared(other.y)) }

pub fn Rect.overlaps(self, other: Rect) -> Bool { @x.overlaps(other.x) and @y.overlaps(other.y) }

// Whether they overlap, or meet at an edge or a corner. Either may be just a line or a point.
pub fn Rect.touches(self, other: Rect) -> Bool {
  @x.from <= other.x.to
    and other.x.from <= @x.to
    and @y.from <= other.y.to
    and other.y.from <= @y.to
}

pub fn Rect.grown(self, by: Int) -> Rect { Rect(@x.grown(by), @y.grown(by)) }

pub fn Rect.shifted(self, by: Point) -> Rect { Rect(@x.shifted(by.x), @y.shifted(by.y)) }

pub fn Rect.along(self, axis: Axis) -> Span {
  if axis == :x { @x } else { @y }
}

pub fn Rect.middle(self) -> Point { Point { x: @x.middle(), y: @y.middle() } }

pub fn Rect.edge(self, side: Side) -> Run {
  match side {
    :north => Run { axis: :x, at: @y.from, span: @x }
    :east => Run { axis: :y, at: @x.to, span: @y }
    :south => Run { axis: :x, at: @y.to, span: @x }
    :west => Run { axis: :y, at: @x.from, span: @y }
  }
}

pub fn Rect.abuts(self, other: Rect) -> Bool {
  ((@x.to == other.x.from or @x.from == other.x.to) and @y.overlaps(other.y))
    or ((@y.to == other.y.from or @y.from == other.y.to) and @x.overlaps(other.x))
}

// The floor along one side, from `near` to `far` inches in from it.
pub fn Rect.band(self, side: Side, along: Span, near: Int, far: Int) -> Rect {
  match side {
    :north => Rect(along, Span(@y.from + near, @y.from + far))
    :east => Rect(Span(@x.to - far, @x.to - near), along)
    :south => Rect(along, Span(@y.to - far, @y.to - near))
    :west => Rect(Span(@x.from + near, @x.from + far), along)
  }
}

// The floor within `reach` of a run, on both sides of it.
pub fn Run.widened(self, reach: Int) -> Rect {
  across = Span(@at - reach, @at + reach)
  if @axis == :x { Rect(@span, across) } else { Rect(across, @span) }
}

// Cuts a hole out, and returns what's left as up to four rectangles.
fn Rect.around(self, hole: Rect) -> List<Rect> {
  claim every piece in result { not piece.is_empty() and @contains(piece) }
  claim every point: Point {
    result.count(it => it.has(point)) == if @has(point) and not hole.has(point) { 1 } else { 0 }
  }

  if @is_empty() { return [] }
  if not @overlaps(hole) { return [self] }
  cut = @shared(hole)
  var pieces = List<Rect>()
  if @y.from < cut.y.from { pieces.push(Rect(@x, Span(@y.from, cut.y.from))) }
  if @x.from < cut.x.from { pieces.push(Rect(Span(@x.from, cut.x.from), cut.y)) }
  if cut.x.to < @x.to { pieces.push(Rect(Span(cut.x.to, @x.to), cut.y)) }
  if cut.y.to < @y.to { pieces.push(Rect(@x, Span(cut.y.to, @y.to))) }
  pieces
}

fn cut_from_each(pieces: [Rect], hole: Rect) -> List<Rect> {
  claim every piece in result {
    not piece.is_empty() and pieces.any(it => it.contains(piece))
  }

  claim every point: Point {
    result.count(it => it.has(point))
      == if hole.has(point) { 0 } else { pieces.count(it => it.has(point)) }
  }

  var left = List<Rect>()
  for piece in pieces { left.append(piece.around(hole)) }
  left
}

// Each square inch that's outside all the holes is in just one piece, and no other is in any.
pub fn Rect.without(self, holes: [Rect]) -> List<Rect> {
  claim every piece in result { not piece.is_empty() and @contains(piece) }
  claim every point: Point {
    result.count(it => it.has(point))
      == if @has(point) and not holes.any(it => it.has(point)) { 1 } else { 0 }
  }

  if @is_empty() { return [] }
  var pieces: List<Rect> = [self]
  for hole in holes {
    if @overlaps(hole) { pieces = cut_from_each(pieces, hole) }
  }

  pieces
}
