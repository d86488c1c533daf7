// A wall is one side of one room, so there are two where rooms meet.
import ./geometry { Point, Run, Side }
import ./plan { Plan, Room }

pub data Wall { room: Room, side: Side }

pub fn Wall.run(self) -> Run { @room.box.edge(@side) }

pub fn Wall.distance(self, point: Point) -> Int {
  line = @run().widened(0)
  max(0, max(line.x.from - point.x, point.x - line.x.to))
    + max(0, max(line.y.from - point.y, point.y - line.y.to))
}

// How far a point is in front of a wall's line. It's negative behind the wall.
pub fn Wall.inset(self, point: Point) -> Int {
  offset = (if @side.axis == :x { point.y } else { point.x }) - @run().at
  if @side is :north | :west { offset } else { -offset }
}

pub fn all_walls(plan: Plan) -> List<Wall> {
  plan.rooms.flat_map(room => Side.all.map(side => Wall { room, side }))
}

pub fn nearest_wall(plan: Plan, point: Point) -> Wall? { nearest_of(all_walls(plan), point) }

// A wall between two rooms is taken from the side that the point is on.
pub fn nearest_of(walls: [Wall], point: Point) -> Wall? {
  walls.min_by(it => (it.distance(point), not it.room.box.has(point)))
}
