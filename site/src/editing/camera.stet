// The part of the plan that's in view.
import extra/gestures { Motion }
import ../model/faults { site }
import ../model/geometry { Point, Rect, Span, rect }
import ../model/plan { Plan }
import ./snapping { Pointer }

const margin = 16
const near_pixels = 9.0
pub const least_width = 60.0
const most_width = 4800.0
const empty_site = rect(0, 0, 396, 300)

// This is the drawing's viewBox, which the browser centers in its frame and fits to it.
pub data Camera { x: F64, y: F64, width: F64, height: F64 }

// The size of a drawing on the screen, in pixels.
pub data Frame { width: F64, height: F64 }

pub fn Frame.of(event: PointerEvent) -> Frame {
  Frame { width: max(event.width, 1.0), height: max(event.height, 1.0) }
}

pub fn Camera.on(area: Rect) -> Camera {
  Camera {
    x: F64(area.x.from),
    y: F64(area.y.from),
    width: F64(area.x.length()),
    height: F64(area.y.length()),
  }
}

pub fn Camera.fitting(plan: Plan) -> Camera {
  first = plan.rooms.first() else return Camera.on(empty_site.grown(margin))
  var bounds = first.box
  for room in plan.rooms {
    bounds = Rect(around(bounds.x, room.box.x), around(bounds.y, room.box.y))
  }

  Camera.on(bounds.grown(margin))
}

fn around(a: Span, b: Span) -> Span { Span(min(a.from, b.from), max(a.to, b.to)) }

pub fn Camera.view_box(self) -> Text { "{@x} {@y} {@width} {@height}" }

fn Camera.inches_per_pixel(self, frame: Frame) -> F64 {
  max(@width / frame.width, @height / frame.height)
}

fn Camera.under(self, frame: Frame, x: F64, y: F64) -> (F64, F64) {
  scale = @inches_per_pixel(frame)
  (
    @x + @width / 2.0 + (x - frame.width / 2.0) * scale,
    @y + @height / 2.0 + (y - frame.height / 2.0) * scale,
  )
}

pub fn Camera.pointer(self, event: PointerEvent) -> Pointer {
  frame = Frame.of(event)
  (x, y) = @under(frame, event.x, event.y)
  Pointer {
    point: on_site(x, y),
    slack: (near_pixels * @inches_per_pixel(frame)).round().to_int_clamped(1, 24),
  }
}

pub fn Camera.middle(self) -> Pointer {
  Pointer { point: on_site(@x + @width / 2.0, @y + @height / 2.0), slack: 6 }
}

fn on_site(x: F64, y: F64) -> Point {
  Point {
    x: x.round().to_int_clamped(site.x.from, site.x.to),
    y: y.round().to_int_clamped(site.y.from, site.y.to),
  }
}

// Pans and zooms, so that what was under the gesture stays under it.
pub fn Camera.follow(edit self, motion: Motion, frame: Frame) {
  held = @under(frame, motion.x - motion.dx, motion.y - motion.dy)
  @zoom(motion.scale)
  now = @under(frame, motion.x, motion.y)
  @x += held.0 - now.0
  @y += held.1 - now.1
}

pub fn Camera.shift(edit self, by: Point) {
  @x += F64(by.x)
  @y += F64(by.y)
}

// Zooms about the middle. A factor above 1 comes closer.
pub fn Camera.zoom(edit self, factor: F64) {
  width = (@width / factor).clamp(min(least_width, @width), max(most_width, @width))
  height = @height * width / @width
  self = Camera { x: @x + (@width - width) / 2.0, y: @y + (@height - height) / 2.0, width, height }
}
