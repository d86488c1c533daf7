// What a drag holds of a thing, and where that takes its edges.
import ../model/faults { least_size }
import ../model/geometry { Axis, Point, Rect, Span }
import ./snapping { Grid, fine_step }

// Which ends of a span are held.
pub type End = neither | from | to | both
pub data Grip { x: End, y: End }

pub const whole = Grip { x: :both, y: :both }

// A drag of a grip, which has gone `by` so far.
pub data Pull { grip: Grip, by: Point, slack: Int }

pub fn Pull.apply(self, span: Span, axis: Axis, grid: Grid, least: Int) -> Span {
  magnet = grid.magnet(axis, @slack)
  distance = @by.along(axis)
  match if axis == :x { @grip.x } else { @grip.y } {
    :neither => span
    :from => Span(min(magnet.snap(span.from + distance), span.to - least), span.to)
    :to => Span(span.from, max(magnet.snap(span.to + distance), span.from + least))
    :both => magnet.slide(span, distance)
  }
}

pub fn Pull.apply_to_box(self, box: Rect, grid: Grid, least: Int) -> Rect {
  Rect(@apply(box.x, :x, grid, least), @apply(box.y, :y, grid, least))
}

// Something on a wall stops at the wall's ends.
pub fn Pull.apply_within(self, span: Span, axis: Axis, bounds: Rect) -> Span {
  pulled = @apply(span, axis, Grid { guides: [bounds], step: fine_step }, least_size)
  ends = bounds.along(axis)
  if @grip == whole { pulled.slid_into(ends) } else { pulled.shared(ends) }
}
