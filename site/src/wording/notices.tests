import ../model/fixtures { cabinet, door, puddle, stain, three_rooms }
import ../model/geometry { Point, Rect, Run, Span, rect }
import ../model/houses { drawn_job }

test "one notice names all that's trimmed, and nothing that still fits" {
  var house = three_rooms()
  house.openings.push(Opening { id: 13, run: Run { axis: :y, at: 0, span: Span(0, 36) } })
  house.patches = [
    stain(1, :east, Span(0, 48), 90), stain(2, :west, Span(6, 30), 12),
    stain(3, :north, Span(0, 120), 96),
  ]
  room = Room { ..house.rooms[0], box: rect(0, 0, 120, 30), ceiling: 84 }
  expect of_room(house, things.put(house, :room(room)), room)
    == `Room 1 no longer opens into Room 2. To fit Room 1, patch A went from 4' to 2' 6"; patch A's water line went from 7' 6" to 7'; patch C's water line went from 8' to 7'; the opening in the west wall went from 3' to 2' 6". Undo brings them back.`
}

fn refusal_of(house: Plan, box: Rect) -> Text? {
  thing = Thing.room(Room { ..house.rooms[0], box })
  _ = things.put(house, thing) catch fault { return refusal(house, thing, fault) }
  none
}

test "a size that's refused names all that's in the way, but not an opening that a neighbor keeps" {
  var house = three_rooms()
  house.openings.push(door(13, 0))
  house.patches = [stain(1, :east, Span(0, 48), 90), stain(2, :west, Span(96, 120), 12)]
  expect refusal_of(house, rect(0, 0, 120, 102)) is none
  expect refusal_of(house, rect(0, 0, 120, 101)) == `That size would leave less than 6" of patch B.`
  expect refusal_of(house, rect(0, 43, 120, 77)) == `That size would leave less than 6" of patch A.`
  expect refusal_of(house, rect(0, 0, 120, 30))
    == `That size would leave less than 6" of patch B and of the opening in the west wall.`
  expect refusal_of(house, rect(0, 0, 121, 120)) == "Rooms can't overlap."
  house.cabinets = [cabinet(21, :base, 96)]
  expect refusal_of(house, rect(0, 0, 100, 100))
    == `A cabinet has to fit inside a room. That size would leave less than 6" of patch B.`
}

// The openings and wet walls that only this room holds up.
fn own_runs(house: Plan, room: Room) -> List<Run> {
  openings = house.openings
    .map(it => it.run)
    .filter(run => { house.rooms.filter(it => it.has_wall_at(run)) == [room] })

  openings + house.patches.filter_map(patch => {
    :wall(wet) = patch.wet else return none
    if wet.room == room.id { Run { ..room.box.edge(wet.side), span: wet.span } } else { none }
  })
}

type Cut = Int where 0 <= it <= 30

test "a smaller size is refused for just what it would leave less than 6 inches of" (
  seed: u32,
  cuts: [Cut; 4],
) {
  var house = Plan { ..drawn_job(seed).plan, cabinets: [] }
  for at in 0..house.rooms.size {
    house.rooms.swap(0, at)
    (x, y) = (house.rooms[0].box.x, house.rooms[0].box.y)
    box = Rect(
      Span(x.from + cuts[0] / 2, x.to - cuts[1]),
      Span(y.from + cuts[2], y.to - cuts[3] / 2),
    )
    if min(box.x.length(), box.y.length()) < 24 { continue }
    lost = own_runs(house, house.rooms[0]).count(run => {
      inches = List.filled_by(run.span.length(), i => run.span.from + i)
      inches.count(it => box.along(run.axis).has(it)) < 6
    })

    said = refusal_of(house, box) else ""
    expect said.split_text(" of ").list().size - 1 == lost
    expect said.is_empty() == (lost == 0)
  }
}

// Every measure on a plan, apart from the rooms' own.
fn measures(house: Plan) -> List<Int> {
  areas = house.cabinets.map(it => it.box)
    + house.openings.map(it => it.run.widened(0))
    + house.patches.map(patch => match patch.wet {
      :floor(box) => box
      :wall(wet) => wet.area()
    })

  areas.flat_map(it => [it.x.length(), it.y.length()])
}

test "every measure that a room's new size changes is in the notice, and no other is" (seed: u32) {
  house = drawn_job(seed).plan
  for was in house.rooms {
    slightly_smaller = (was.box.x.length() - 3, was.box.y.length() - 5, 84)
    sizes = [(24, 24, 84), (24, 66, 96), (30, 25, 120), (66, 30, 84), slightly_smaller]
    for (width, depth, ceiling) in sizes {
      room = Room { ..was, box: Rect(was.box.x.resized(width), was.box.y.resized(depth)), ceiling }
      after = things.put(house, :room(room)) catch _ { continue }
      (from, to, text) = (measures(house), measures(after), of_room(house, after, room))
      changed = List.filled_by(from.size, i => (from[i], to[i])).filter(it => it.0 != it.1)
      said = text else ""
      expect said.contains("To fit") != changed.is_empty()
      expect said.split_text(" went ").list().size - 1 == changed.size
      expect changed.all(it => said.contains("from {lengths.text(it.0)} to {lengths.text(it.1)}"))
    }
  }
}

data Edit { before: Plan, after: Plan, room: Room, said: Text }

type Shift = Int where -30 <= it <= 30

// Each room is moved, or has one end moved, by an inch and by `far`, in each direction.
fn edits(seed: Int, far: Int) -> List<Edit> {
  before = drawn_job(seed).plan
  var all = List<Edit>()
  for was in before.rooms {
    (x, y) = (was.box.x, was.box.y)
    for (from, to) in [-1, 1, far].flat_map(by => [(by, by), (by, 0), (0, by)]) {
      for box in [
        Rect(Span(x.from + from, x.to + to), y),
        Rect(x, Span(y.from + from, y.to + to)),
      ] {
        room = Room { ..was, box }
        after = things.put(before, :room(room)) catch _ { continue }
        all.push(Edit { before, after, room, said: of_room(before, after, room) else "" })
      }
    }
  }

  all
}

// Whether a foot of an opening, or all of it, is a step from one of these rooms into the other.
fn leads_between(house: Plan, opening: Int, ids: [Int]) -> Bool {
  run = house.openings[opening].run
  inches = List.filled_by(run.span.length(), i => run.span.from + i)
  steps = inches.count(along => [run.at - 1, run.at].all(across => {
    point = if run.axis == :x {
      Point { x: along, y: across }
    } else {
      Point { x: across, y: along }
    }

    house.rooms.any(it => ids.has(it.id) and it.box.has(point))
  }))

  steps >= min(12, inches.size)
}

test "a room's edit names each room that an opening has stopped joining it to, and no other" (
  seed: u32,
  far: Shift,
) {
  for Edit { before, after, room, said } in edits(seed, far) {
    for other in before.rooms.filter(it => it.id != room.id) {
      ids = [room.id, other.id]
      ways = List.filled_by(
        before.openings.size,
        i => (leads_between(before, i, ids), leads_between(after, i, ids)),
      )
      is_parted = ways.has((true, false))
      expect said.contains(other.name) == is_parted
      if is_parted { expect said.contains(room.name) }
      expect said.contains("{room.name} no longer opens into {other.name}.")
        == (is_parted and not ways.any(it => it.1))
    }
  }
}

test "a room says when it loses one of two ways into the next, but not while a foot of each is left" {
  var house = three_rooms()
  house.openings.push(Opening { id: 13, run: Run { axis: :y, at: 120, span: Span(0, 30) } })
  (depth, said) = each(
    (60, none),
    (59, some("Room 1 has lost 1 opening into Room 2, though another joins them.")),
  )
  room = Room { ..house.rooms[0], box: rect(0, 0, 120, depth) }
  expect of_room(house, things.put(house, :room(room)), room) == said
}

// The room, and then each cabinet in it that stands on the floor, with whether this patch wets it.
// A name loses its y, so that it's found in its plural too.
fn wetness(house: Plan, room: Int, patch: Int) -> List<(Text, Bool)> {
  :floor(water) = house.patches[patch].wet else return []
  standing = house.cabinets.filter(it => it.room == room and it.kind != :upper)
  floors = house.rooms.filter(it => it.id == room).map(it => (it.name, it.box))
    + standing.map(it => (it.kind.label.lower_ascii().replace("y", ""), it.box))
  floors.map(((name, box)) => (name, box.shared(water).area() > 0))
}

// How many things a list such as "Den, the range and 2 vanities" names.
fn count_in(names: Str) -> Int {
  names.replace(" and ", ",").split(',').list().sum(it => it.trim().cut(' ').0.to_int() else 1)
}

test "a room's edit names each patch that has started or stopped wetting it or its cabinets, and no other" (
  seed: u32,
  far: Shift,
) {
  for Edit { before, after, room, said } in edits(seed, far) {
    for at, patch in before.patches {
      (was, now) = (wetness(before, room.id, at), wetness(after, room.id, at))
      for (words, is_wet) in [("no longer wets", false), ("now wets", true)] {
        var changed = List<Text>()
        for i, (name, state) in now {
          if state == is_wet and was[i].1 != is_wet { changed.push(name) }
        }

        names = said.cut_text("Patch {patch.letter()} {words} ").1?.cut('.').0
        expect (names is none) == changed.is_empty()
        named = names else continue
        expect changed.all(it => named.contains(it)) and count_in(named) == changed.size
      }
    }
  }
}

test "one notice has all that an edit has done, and an edit that does none of it has none" {
  var house = three_rooms()
  house.cabinets = [
    cabinet(21, :pantry, 0), cabinet(22, :pantry, 24), cabinet(23, :upper, 48),
    cabinet(24, :sink, 48),
  ]
  house.patches = [
    puddle(1, rect(0, 0, 60, 12)), puddle(2, rect(12, 78, 6, 6)), stain(3, :west, Span(66, 102), 6),
  ]
  room = Room { ..house.rooms[0], box: rect(0, 78, 120, 42) }
  expect of_room(house, things.put(house, :room(room)), room)
    == `Room 1 no longer opens into Room 2. Patch A no longer wets Room 1, the sink base and 2 pantries. Patch B now wets 1 pantry. To fit Room 1, patch C went from 3' to 2'. Undo brings it back.`

  retiled = Room { ..house.rooms[0], name: "Den", finish: :tile, box: rect(0, 0, 120, 144) }
  expect of_room(house, things.put(house, :room(retiled)), retiled) is none
}
