import ../model/fixtures { door, stain, three_rooms }
import ../model/geometry { Rect, Span, rect }
import ../model/houses { drawn_job }
import ./things

test "one notice names all that's trimmed, and nothing that only slides" {
  var house = three_rooms()
  house.openings.push(door(13, 0))
  house.patches = [
    stain(1, :east, Span(0, 48), 90), stain(2, :west, Span(96, 120), 12),
    stain(3, :north, Span(0, 120), 96),
  ]
  room = Room { ..house.rooms[0], box: rect(0, 0, 120, 30), ceiling: 84 }
  expect notice(house, things.put(house, :room(room)), room)
    == `To fit Room 1, patch A went from 4' to 2' 6"; patch A's water line went from 7' 6" to 7'; patch C's water line went from 8' to 7'; the opening in the west wall went from 3' to 2' 6". Undo brings them back.`
}

// Every measure on a plan, apart from the rooms' own.
fn measures(house: Plan) -> List<Int> {
  areas = house.cabinets.map(it => it.box)
    + house.openings.map(it => it.run.widened(0))
    + house.patches.map(patch => match patch.wet {
      :floor(box) => box
      :wall(wet) => wet.area()
    })

  areas.flat_map(it => [it.x.length(), it.y.length()])
}

test "every measure that a room's new size changes is in the notice, and no other is" (seed: u32) {
  house = drawn_job(seed).plan
  for was in house.rooms {
    for (width, depth, ceiling) in [(24, 24, 84), (24, 66, 96), (30, 25, 120), (66, 30, 84)] {
      room = Room { ..was, box: Rect(was.box.x.resized(width), was.box.y.resized(depth)), ceiling }
      after = things.put(house, :room(room)) catch _ { continue }
      (from, to, text) = (measures(house), measures(after), notice(house, after, room))
      changed = List.filled_by(from.size, i => (from[i], to[i])).filter(it => it.0 != it.1)
      expect (text is none) == changed.is_empty()
      said = text else continue
      expect said.split_text(" went ").list().size - 1 == changed.size
      expect changed.all(it => said.contains("from {lengths.text(it.0)} to {lengths.text(it.1)}"))
    }
  }
}
