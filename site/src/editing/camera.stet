// The part of the plan that's in view.
import ../model/geometry { Rect, Span, rect }
import ../model/plan { Plan }

const margin = 20
const empty_site = rect(0, 0, 396, 300)

// This is the drawing's viewBox, which the browser centers in its frame and fits to it.
pub data Camera { x: F64, y: F64, width: F64, height: F64 }

pub fn Camera.on(area: Rect) -> Camera {
  Camera {
    x: F64(area.x.from),
    y: F64(area.y.from),
    width: F64(area.x.length()),
    height: F64(area.y.length()),
  }
}

pub fn Camera.fitting(plan: Plan) -> Camera {
  first = plan.rooms.first() else return Camera.on(empty_site.grown(margin))
  var bounds = first.box
  for room in plan.rooms {
    bounds = Rect(around(bounds.x, room.box.x), around(bounds.y, room.box.y))
  }

  Camera.on(bounds.grown(margin))
}

fn around(a: Span, b: Span) -> Span { Span(min(a.from, b.from), max(a.to, b.to)) }

pub fn Camera.view_box(self) -> Text { "{@x} {@y} {@width} {@height}" }
