// What makes a plan impossible to build. Every edit, and every file that's opened, is checked here.
import ./buildable
import ./geometry { Rect, Span }
import ./plan { Cabinet, Opening, Patch, Plan, Room }

// These limits are far beyond any house, and keep the arithmetic on a file's numbers in range.
const farthest = 12_000
pub const site = Rect(Span(-farthest, farthest), Span(-farthest, farthest))
const highest_id = 1_000_000_000

pub const least_room = 24
pub const least_size = 6
const lowest_ceiling = 84
const highest_ceiling = 360

pub table Fault    | message: Str {
  bad_ids          | "The plan's parts aren't numbered properly."
  too_far          | "That's off the edge of the plan."
  room_too_small   | "A room has to be at least 2 feet each way."
  too_small        | "That has to be at least 6 inches across."
  odd_ceiling      | "A ceiling has to be from 7 to 30 feet high."
  rooms_overlap    | "Rooms can't overlap."
  off_the_wall     | "That has to fit on a wall."
  openings_overlap | "Openings can't overlap."
  outside_room     | "A cabinet has to fit inside a room."
  cabinets_overlap | "Cabinets can't overlap."
  odd_height       | "The water line has to be between the floor and the ceiling."
}

pub fn first_fault(plan: Plan) -> Fault? {
  claim (result is none) == buildable.is_buildable(plan)

  // A file may hold any numbers at all.
  claim never panics

  if not are_distinct(plan.ids()) or not are_distinct(plan.patches.map(it => it.number)) {
    return :bad_ids
  }

  faults = plan.rooms.filter_map(room_fault)
    + plan.openings.filter_map(it => opening_fault(plan, it))
    + plan.cabinets.filter_map(it => cabinet_fault(plan, it))
    + plan.patches.filter_map(it => patch_fault(plan, it))
  if faults.first() is some(fault) { return fault }
  if any_two(plan.rooms, (a, b) => a.box.overlaps(b.box)) { return :rooms_overlap }
  if any_two(plan.openings, (a, b) => a.run.overlaps(b.run)) { return :openings_overlap }
  if any_two(plan.cabinets, collide) { return :cabinets_overlap }
  none
}

fn any_two<T>(items: [T], clash: fn(T, T) -> Bool) -> Bool {
  claim result == (any j in 0..items.size {
    any i in 0..j { clash(items[i], items[j]) }
  })

  for later in 0..items.size {
    if items[..later].any(earlier => clash(earlier, items[later])) { return true }
  }

  false
}

fn are_distinct(numbers: [Int]) -> Bool {
  claim result == buildable.is_numbering(numbers)

  numbers.all(it => 1 <= it <= highest_id) and Set.of(numbers).size == numbers.size
}

fn collide(a: Cabinet, b: Cabinet) -> Bool {
  a.box.overlaps(b.box) and a.heights().overlaps(b.heights())
}

fn span_fault(span: Span) -> Fault? {
  if not (-farthest <= span.from <= farthest and -farthest <= span.to <= farthest) {
    return :too_far
  }

  if span.length() < least_size { return :too_small }
  none
}

fn box_fault(box: Rect) -> Fault? {
  if span_fault(box.x) is some(fault) { return fault }
  span_fault(box.y)
}

fn room_fault(room: Room) -> Fault? {
  claim (result is none) == buildable.is_sound_room(room)

  if span_fault(room.box.x) == :too_far or span_fault(room.box.y) == :too_far { return :too_far }
  if min(room.box.x.length(), room.box.y.length()) < least_room { return :room_too_small }
  if not (lowest_ceiling <= room.ceiling <= highest_ceiling) { return :odd_ceiling }
  none
}

fn opening_fault(plan: Plan, opening: Opening) -> Fault? {
  claim (result is none) == buildable.is_on_a_wall(plan, opening)

  if not plan.rooms.any(it => it.has_wall_at(opening.run)) { return :off_the_wall }
  span_fault(opening.run.span)
}

fn cabinet_fault(plan: Plan, cabinet: Cabinet) -> Fault? {
  claim (result is none) == buildable.is_in_its_room(plan, cabinet)

  room = plan.room(cabinet.room) else return :outside_room
  if not room.box.contains(cabinet.box) { return :outside_room }
  box_fault(cabinet.box)
}

fn patch_fault(plan: Plan, patch: Patch) -> Fault? {
  claim (result is none) == buildable.is_sound_patch(plan, patch)

  match patch.wet {
    :floor(box) => box_fault(box)
    :wall(wet) => {
      room = plan.room(wet.room) else return :off_the_wall
      if not room.box.edge(wet.side).span.contains(wet.span) { return :off_the_wall }
      if not (1 <= wet.height <= room.ceiling) { return :odd_height }
      span_fault(wet.span)
    }
  }
}
