// Rectangles that don't overlap can't add up to more than the one that they're all in. The proof
// sweeps across that one a column at a time, and down each column a square inch at a time.
import ./geometry { Point, Rect, Span, square_inches }

pub spec fn are_packed(boxes: [Rect], bounds: Rect) -> Bool {
  boxes.all(it => bounds.contains(it))
    and (every point: Point { boxes.count(it => it.has(point)) <= 1 })
}

pub proof fn fit_inside(boxes: [Rect], bounds: Rect) {
  require are_packed(boxes, bounds) and not bounds.is_empty()
  claim boxes.sum(square_inches) <= square_inches(bounds)

  columns_fit(boxes, bounds, bounds.x.to)
}

spec fn inches_before(span: Span, end: Int) -> Int { max(0, min(span.to, end) - span.from) }

// How much of a box is west of a line.
spec fn west_of(box: Rect, x: Int) -> Int {
  inches_before(box.x, x) * max(0, box.y.to - box.y.from)
}

// How much of a box is in a column, north of a line.
spec fn north_of(box: Rect, x: Int, y: Int) -> Int {
  if box.x.from <= x < box.x.to { inches_before(box.y, y) } else { 0 }
}

proof fn columns_fit(boxes: [Rect], bounds: Rect, x: Int) {
  require are_packed(boxes, bounds) and not bounds.is_empty() and bounds.x.from <= x <= bounds.x.to
  decreases x - bounds.x.from
  claim boxes.sum(it => west_of(it, x)) <= (x - bounds.x.from) * (bounds.y.to - bounds.y.from)

  if x > bounds.x.from {
    columns_fit(boxes, bounds, x - 1)
    column_fits(boxes, bounds, x - 1, bounds.y.to)
    one_more_column(boxes, x, bounds.y.to)
  }
}

proof fn one_more_column(boxes: [Rect], x: Int, bottom: Int) {
  require boxes.all(it => it.y.to <= bottom)
  claim boxes.sum(it => west_of(it, x))
    == boxes.sum(it => west_of(it, x - 1)) + boxes.sum(it => north_of(it, x - 1, bottom))
}

proof fn column_fits(boxes: [Rect], bounds: Rect, x: Int, y: Int) {
  require are_packed(boxes, bounds)
    and bounds.x.from <= x < bounds.x.to
    and bounds.y.from <= y <= bounds.y.to
  decreases y - bounds.y.from
  claim boxes.sum(it => north_of(it, x, y)) <= y - bounds.y.from

  if y > bounds.y.from {
    column_fits(boxes, bounds, x, y - 1)
    one_more_square(boxes, Point { x, y: y - 1 })
  }
}

proof fn one_more_square(boxes: [Rect], point: Point) {
  claim boxes.sum(it => north_of(it, point.x, point.y + 1))
    == boxes.sum(it => north_of(it, point.x, point.y)) + boxes.count(it => it.has(point))
}

pub proof fn apart_are_counted_once(boxes: [Rect], point: Point) {
  require every j, box in boxes {
    every i in 0..j { not (boxes[i].has(point) and box.has(point)) }
  }

  claim boxes.count(it => it.has(point)) <= 1

  if boxes.size > 0 { apart_are_counted_once(boxes[..boxes.size - 1], point) }
}
