// Turns where the pointer is into where the adjuster means.
import ../model/geometry { Axis, Point, Rect, Span }

pub const room_step = 6
pub const fine_step = 3
pub const foot = 12

// `slack` is how many inches count as near, at the present zoom.
pub data Pointer { point: Point, slack: Int }

// What a drag snaps to: the edges of these boxes, or else whole steps.
pub data Grid { guides: List<Rect>, step: Int }

// The plan is in whole inches, so with no guides and steps of one, no edge is moved at all.
pub const no_snapping = Grid { guides: [], step: 1 }

pub fn Grid.magnet(self, axis: Axis, slack: Int) -> Magnet {
  edges = @guides.flat_map(it => [it.along(axis).from, it.along(axis).to])
  Magnet { guides: edges, slack, step: @step }
}

// The box that a drag draws, which is at least `least` each way. A click draws the usual size.
pub fn Grid.box_between(self, start: Point, pointer: Pointer, least: Int, usual: Int) -> Rect {
  length = if start == pointer.point { usual } else { least }
  Rect(
    @magnet(:x, pointer.slack).stretch(start.x, pointer.point.x, least, length),
    @magnet(:y, pointer.slack).stretch(start.y, pointer.point.y, least, length),
  )
}

// Pulls a position to a guide that's within the slack, or else to a whole step.
pub data Magnet { guides: List<Int>, slack: Int, step: Int }

pub fn rounded(inches: Int, step: Int) -> Int { (inches + step / 2).floor_div(step) * step }

// The least nudge that puts one of these edges on a guide, if any is near enough.
fn Magnet.pull(self, edges: [Int]) -> Int? {
  @guides
    .flat_map(guide => edges.map(edge => guide - edge))
    .filter(it => it.abs() <= @slack)
    .min_by(it => it.abs())
}

pub fn Magnet.snap(self, position: Int) -> Int {
  position + (@pull([position]) else return rounded(position, @step))
}

// Moves a span by about `distance`. It goes in whole steps, so a measured position isn't lost.
pub fn Magnet.slide(self, span: Span, distance: Int) -> Span {
  moved = span.shifted(distance)
  moved.shifted(@pull([moved.from, moved.to]) else return span.shifted(rounded(distance, @step)))
}

// The span between two positions. If they're together, as in a click, it has the usual length.
pub fn Magnet.stretch(self, start: Int, end: Int, least: Int, usual: Int) -> Span {
  if start == end {
    from = rounded(start - usual / 2, @step)
    return @slide(Span(from, from + usual), 0)
  }

  (from, to) = (@snap(start), @snap(end))
  if end > start { Span(from, max(to, from + least)) } else { Span(min(to, from - least), from) }
}
