// Where things are on the plan, and which of them the pointer is on.
import ../model/geometry { Axis, Point, Rect, Side, Span }
import ../model/plan { Plan }
import ../model/walls { Wall, all_walls, nearest_of }
import ./grips { End, Grip, whole }
import ./snapping { Pointer }
import ./things { Thing }

const tag_reach = 6

// The floor that a thing takes up. What's on a wall gets a few inches, so that it can be picked.
pub fn bounds(plan: Plan, thing: Thing) -> Rect? {
  match thing {
    :room(room) => room.box
    :opening(opening) => opening.run.widened(4)
    :cabinet(cabinet) => cabinet.box
    :patch(patch) => match patch.wet {
      :floor(box) => box
      :wall(wet) => (try plan.room(wet.room)).box.band(wet.side, wet.span, 0, 5)
    }
  }
}

// The narrowest thing wins, and then the smallest, so that nothing is out of reach under something
// larger, and a long wall cabinet isn't lost over a row of bases. A patch can also be picked by its
// tag.
pub fn thing_at(plan: Plan, point: Point) -> Thing? {
  things.all(plan)
    .filter_map(thing => (thing, try bounds(plan, thing)))
    .filter(((thing, area)) => area.has(point) or is_on_tag(thing, area, point))
    .min_by(
      ((thing, area)) => (
        not is_on_tag(thing, area, point),
        thing is :room(_),
        min(area.x.length(), area.y.length()),
        area.area(),
      )
    )
    .map(it => it.0)
}

fn is_on_tag(thing: Thing, area: Rect, point: Point) -> Bool {
  thing is :patch(_) and steps_between(area.middle(), point) <= tag_reach
}

fn steps_between(a: Point, b: Point) -> Int { max((a.x - b.x).abs(), (a.y - b.y).abs()) }

pub data Handle { grip: Grip, point: Point }

// A room or a wet floor has a handle at each corner and side. The rest have one at each end.
pub fn handles(plan: Plan, thing: Thing) -> List<Handle> {
  area = bounds(plan, thing) else return []
  ends = [End.from, :neither, :to]
  grips = ends.flat_map(x => ends.map(y => Grip { x, y })).filter(grip => match only_axis(thing) {
    none => grip.x != :neither or grip.y != :neither
    some(:x) => grip.x != :neither and grip.y == :neither
    some(:y) => grip.x == :neither and grip.y != :neither
  })

  grips.map(grip => handle_on(area, grip))
}

fn only_axis(thing: Thing) -> Axis? {
  match thing {
    :room(_) => none
    :opening(opening) => opening.run.axis
    :cabinet(cabinet) => cabinet.back.axis
    :patch(patch) => if patch.wet is :wall(wet) { wet.side.axis } else { none }
  }
}

pub fn handle_on(area: Rect, grip: Grip) -> Handle {
  Handle { grip, point: Point { x: position_of(area.x, grip.x), y: position_of(area.y, grip.y) } }
}

fn position_of(span: Span, end: End) -> Int {
  match end {
    :from => span.from
    :to => span.to
    :neither | :both => span.middle()
  }
}

// On something small, the middle is as near as the handles, and it still has to move the whole.
pub fn grip_near(handles: [Handle], area: Rect, pointer: Pointer) -> Grip? {
  nearest =
    try (handles + [handle_on(area, whole)]).min_by(it => steps_between(it.point, pointer.point))
  if steps_between(nearest.point, pointer.point) > pointer.slack { return none }
  nearest.grip
}

// What a drag from here would hold. A room has to be selected first, since most drags that start
// on its floor are meant to pan.
pub fn grab(plan: Plan, selected: Thing?, pointer: Pointer) -> (Thing, Grip)? {
  if selected is some(held) and bounds(plan, held) is some(area) {
    if grip_near(handles(plan, held), area, pointer) is some(grip) { return (held, grip) }
    if held is not :room(_) and area.has(pointer.point) { return (held, whole) }
  }

  thing = try thing_at(plan, pointer.point)
  if thing is :room(_) and selected != thing { return none }
  (thing, whole)
}

// The wall to show beside a thing. If no wall is its own, the view goes on `facing` the same way.
pub fn wall_for(plan: Plan, thing: Thing, facing: Side) -> Wall? {
  match thing {
    :room(room) => Wall { room, side: facing }
    :opening(opening) => nearest_of(
      all_walls(plan).filter(it => it.run().overlaps(opening.run)),
      opening.run.widened(0).middle(),
    )
    :cabinet(cabinet) => Wall { room: try plan.room(cabinet.room), side: cabinet.back }
    :patch(patch) => match patch.wet {
      :floor(box) => Wall { room: try plan.room_at(box.middle()), side: facing }
      :wall(wet) => Wall { room: try plan.room(wet.room), side: wet.side }
    }
  }
}
