import ../model/fixtures { cabinet, three_rooms }
import ../model/geometry { rect }
import ../model/plan { Cabinet, CabinetKind }
import ../model/sample

test "a click on the sample's wide wall cabinet picks it, and not what's under it" {
  expect thing_at(sample.house(), Point { x: each(184, 210, 226), y: 10 })?.id() == 28
}

fn pickable(house: Plan, area: Rect) -> Set<Int> {
  var ids = Set<Int>()
  for x in area.x.from..area.x.to by 2 {
    for y in area.y.from..area.y.to by 2 {
      if thing_at(house, Point { x, y }) is some(thing) { ids.add(thing.id()) }
    }
  }

  ids
}

test "everything in a row of cabinets can be clicked, however wide the one that hangs over it" {
  kind = each(CabinetKind.all.filter(it => it != :upper))
  upper = Cabinet { ..cabinet(20, :upper, 0), box: rect(0, 0, each(12, 30, 48, 72, 96), 12) }
  row = List.filled_by(3, i => cabinet(21 + i, kind, i * kind.width))
  house = Plan { ..three_rooms(), cabinets: row + [upper] }
  expect pickable(house, rect(0, 0, 120, 36)) == Set.of([1, 20, 21, 22, 23])
}

test "everything in the sample can be clicked" {
  house = sample.house()
  for thing in things.all(house) {
    area = bounds(house, thing) else panic("each thing is somewhere")
    expect pickable(house, area.shared(rect(area.x.from, area.y.from, 48, 48))).has(thing.id())
  }
}
