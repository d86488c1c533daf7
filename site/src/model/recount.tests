// A slow recount of the whole estimate, an inch at a time, from the rules as the page words them.
// It calls none of the model's functions, not even its geometry, so that a slip can't be in both.
import ./estimate { Heading, Item }
import ./geometry { Point, Rect, Side }
import ./houses { drawn_job }
import ./ledger { Cause }
import ./plan { Cabinet, Opening, Patch, Plan, Room }
import ./policy { Policy }
import ./rule { Rule }
import ./scope

// One inch along a wall, with the square inch of floor on each side of it. Its wallboard runs from
// `sill`, which is the top of any opening, up to the ceiling.
data Post {
  room: Room,
  side: Side,
  along: Int,
  inside: Point,
  outside: Point,
  opening: Opening? = none,
  sill: Int = 0,
  has_baseboard: Bool = false,
}

data Site { house: Plan, settings: Policy, posts: List<Post> }

fn is_in(box: Rect, point: Point, margin: Int = 0) -> Bool {
  box.x.from - margin <= point.x < box.x.to + margin
    and box.y.from - margin <= point.y < box.y.to + margin
}

fn squares_of(box: Rect) -> List<Point> {
  var squares = List<Point>()
  for x in box.x.from..box.x.to {
    for y in box.y.from..box.y.to { squares.push(Point { x, y }) }
  }

  squares
}

table step_toward(side: Side) -> (Int, Int) {
  :north => (0, -1)
  :east  => (1, 0)
  :south => (0, 1)
  :west  => (-1, 0)
}

fn walked(from: Point, side: Side, steps: Int) -> Point {
  (east, south) = step_toward(side)
  Point { x: from.x + east * steps, y: from.y + south * steps }
}

// A wall is wherever a step leaves a room.
fn posts_of(house: Plan, room: Room) -> List<Post> {
  squares = squares_of(room.box)
  Side.all.flat_map(side => {
    squares
      .filter(it => not is_in(room.box, walked(it, side, 1)))
      .map(it => post_at(house, room, side, it))
  })
}

fn post_at(house: Plan, room: Room, side: Side, inside: Point) -> Post {
  outside = walked(inside, side, 1)
  runs_east = inside.x == outside.x
  (along, at) = if runs_east {
    (inside.x, max(inside.y, outside.y))
  } else {
    (inside.y, max(inside.x, outside.x))
  }

  opening = house.openings.first_where(it => {
    (it.run.axis == :x) == runs_east
      and it.run.at == at
      and it.run.span.from <= along < it.run.span.to
  })

  sill = match opening?.kind {
    none => 0
    some(:doorway) => 80
    some(:open) => room.ceiling
  }

  is_fitted = house.cabinets.any(it => {
    is_in(it.box, inside) and it.kind is :base | :sink | :vanity | :pantry | :dishwasher
  })

  Post {
    room,
    side,
    along,
    inside,
    outside,
    opening,
    sill,
    has_baseboard: sill == 0 and not is_fitted,
  }
}

fn is_built_in(cabinet: Cabinet) -> Bool { cabinet.kind is :base | :sink | :vanity | :pantry }

fn is_cabinet(cabinet: Cabinet) -> Bool { is_built_in(cabinet) or cabinet.kind == :upper }

fn has_top(cabinet: Cabinet) -> Bool { cabinet.kind is :base | :sink | :vanity | :dishwasher }

fn is_wet(patch: Patch, point: Point, margin: Int = 0) -> Bool {
  patch.wet is :floor(water) and is_in(water, point, margin: margin)
}

fn is_any_wet(patch: Patch, box: Rect) -> Bool { squares_of(box).any(it => is_wet(patch, it)) }

fn terms_in(settings: Policy, room: Room) -> policy.FloorTerms {
  match room.finish {
    :hardwood => settings.hardwood
    :laminate => settings.laminate
    :vinyl => settings.vinyl
    :carpet => settings.carpet
    :tile => settings.tile
  }
}

// The rooms that a rule on flooring gets to.
fn Site.rooms_under(self, patch: Patch, rule: Rule) -> List<Room> {
  if rule == :closets {
    return @closets_off(@rooms_under(patch, :rest_of_room) + @rooms_under(patch, :continuous))
  }

  rooms = @house.rooms.filter(room => {
    reach = terms_in(@settings, room).reach
    is_any_wet(patch, room.box)
      and (rule == :wet_floor
        or reach == :to_threshold
        or (rule == :rest_of_room and reach == :whole_room))
  })

  if rule == :wet_floor { rooms } else { @spread(rooms, rule == :continuous) }
}

fn Site.spread(self, take rooms: List<Room>, passes_doorways: Bool) -> List<Room> {
  for _ in @house.rooms {
    for post in @posts {
      opening = post.opening else continue
      if opening.has_threshold or (opening.kind == :doorway and not passes_doorways) { continue }
      next = @house.rooms.first_where(it => is_in(it.box, post.outside)) else continue
      if not rooms.has(post.room) or next.finish != post.room.finish or rooms.has(next) { continue }
      if @is_wide_enough(opening, post.room, next) { rooms.push(next) }
    }
  }

  rooms
}

// Takes one step out of each doorway, and then goes only where there's no wall.
fn Site.closets_off(self, rooms: [Room]) -> List<Room> {
  var entered = List<Room>()
  for post in @posts {
    opening = post.opening else continue
    if opening.kind != :doorway or opening.has_threshold or not rooms.has(post.room) { continue }
    next = @house.rooms.first_where(it => is_in(it.box, post.outside)) else continue
    if not next.is_closet or next.finish != post.room.finish or entered.has(next) { continue }
    if @is_wide_enough(opening, post.room, next) { entered.push(next) }
  }

  @spread(entered, false)
}

fn Site.is_wide_enough(self, opening: Opening, from: Room, to: Room) -> Bool {
  width = @posts.count(
    it => it.opening == opening and it.room.id == from.id and is_in(to.box, it.outside)
  )
  width >= 12 or width == opening.run.span.to - opening.run.span.from
}

// The ids of these rooms, and of all that are one with them for R2 and P2.
fn Site.open_to(self, take ids: Set<Int>) -> Set<Int> {
  for _ in @house.rooms {
    for post in @posts {
      opening = post.opening else continue
      if opening.kind != :open or not ids.has(post.room.id) { continue }
      next = @house.rooms.first_where(it => is_in(it.box, post.outside)) else continue
      if not ids.has(next.id) and @is_wide_enough(opening, post.room, next) { ids.add(next.id) }
    }
  }

  ids
}

// Each square inch of floor that a rule asks for, with its room's position in the plan.
fn Site.floor_under(self, patch: Patch, rule: Rule) -> Map<Point, Int> {
  staying = @house.cabinets.filter(it => {
    is_built_in(it) and not @settings.floors_under_built_ins and not is_any_wet(patch, it.box)
  })

  var found = Map<Point, Int>()
  rooms = @rooms_under(patch, rule)
  for at, room in @house.rooms {
    if not rooms.has(room) { continue }
    for square in squares_of(room.box) {
      if rule == :wet_floor and not is_wet(patch, square, margin: @settings.floor_margin) {
        continue
      }

      if not staying.any(it => is_in(it.box, square)) { found[square] = at }
    }
  }

  found
}

fn drawn_height(patch: Patch, post: Post) -> Int {
  :wall(wet) = patch.wet else return 0
  is_here = wet.room == post.room.id and wet.side == post.side
  if is_here and wet.span.from <= post.along < wet.span.to { wet.height } else { 0 }
}

// How high a rule on wallboard takes the water to be at a post.
fn Site.water_at(self, patch: Patch, rule: Rule, post: Post) -> Int {
  if rule == :flood_cut { return drawn_height(patch, post) }
  if rule == :wicking {
    return if is_wet(patch, post.inside) { @settings.wick_height } else { 0 }
  }

  if not @settings.opens_far_side { return 0 }
  if not @house.rooms.any(it => is_in(it.box, post.outside)) { return 0 }
  back = @posts.first_where(it => it.inside == post.outside and it.outside == post.inside)
    else panic("a room is behind this post")
  @water_at(patch, :flood_cut, back) + @water_at(patch, :wicking, back)
}

fn is_near(a: Post, b: Post, margin: Int) -> Bool {
  a.room.id == b.room.id and a.side == b.side and (a.along - b.along).abs() <= margin
}

// How high a rule cuts each post's wallboard, or 0 where it leaves it.
fn Site.cuts_under(self, patch: Patch, rule: Rule) -> List<Int> {
  var heights = List.filled(@posts.size, 0)
  for wet in @posts {
    water = @water_at(patch, rule, wet)
    if min(water, wet.room.ceiling) <= wet.sill { continue }
    var height = water + @settings.cut_clearance
    while height < wet.room.ceiling and not @settings.cut_heights.any(it => it == height) {
      height += 1
    }

    for at, post in @posts {
      if is_near(post, wet, @settings.wall_margin) { heights[at] = min(height, post.room.ceiling) }
    }
  }

  heights
}

// What one patch asks for under each rule. A wall's material is given post by post.
data Asked {
  floor: Map<Rule, Map<Point, Int>> = Map(),
  cuts: Map<Rule, List<Int>> = Map(),
  baseboard: Map<Rule, List<Bool>> = Map(),
  cabinets: Map<Rule, List<Cabinet>> = Map(),
  paint: Map<Rule, List<Int>> = Map(),
}

fn Asked.floors(self, point: Point) -> Bool { @floor.any((_, squares) => squares.has(point)) }

fn Asked.highest_cut(self, at: Int) -> Int { @cuts.map((_, heights) => heights[at]).max() else 0 }

fn Site.asked_by(self, patch: Patch) -> Asked {
  var asked = Asked {}
  for rule in [Rule.wet_floor, :rest_of_room, :continuous, :closets] {
    asked.floor[rule] = @floor_under(patch, rule)
  }

  for rule in [Rule.flood_cut, :wicking, :far_side] { asked.cuts[rule] = @cuts_under(patch, rule) }

  soaked = @posts.filter(it => {
    it.has_baseboard and (is_wet(patch, it.inside) or drawn_height(patch, it) > 0)
  })

  margin = if @settings.replaces_whole_baseboard { Int.max_value() } else { @settings.wall_margin }
  asked.baseboard[:wet_baseboard] = @posts.map(post => soaked.any(it => is_near(it, post, margin)))
  asked.baseboard[:under_cut] = List.filled_by(@posts.size, at => asked.highest_cut(at) > 0)
  asked.baseboard[:along_new_floor] =
    @posts.map(it => terms_in(@settings, it.room).takes_baseboard and asked.floors(it.inside))

  standing = @house.cabinets.filter(it => it.kind != :upper)
  asked.cabinets[:wet_beneath] = standing.filter(it => is_any_wet(patch, it.box))
  asked.cabinets[:on_new_floor] =
    standing.filter(cabinet => squares_of(cabinet.box).any(it => asked.floors(it)))
  asked.cabinets[:blocks_wall] = @blocking(asked)
  asked.cabinets[:ruined] = @ruined(asked)
  asked.cabinets[:matching] = @matching(asked.cabinets.get(:ruined) else [])
  asked.cabinets[:blocks_cabinet] = @boxing_in(asked.cabinets.values().flat_map(it => it))
  asked.cabinets[:countertop] = @tops_lifted(asked.cabinets.values().flat_map(it => it))
  if @settings.painting != :off {
    asked.paint[:new_paint] = List.filled_by(@posts.size, at => asked.highest_cut(at))
  }

  if @settings.painting is :same_wall | :whole_room { asked.paint[:blending] = @blended(asked) }
  asked
}

// How high P2 paints each post, which is to the ceiling or not at all.
fn Site.blended(self, asked: Asked) -> List<Int> {
  var found = List<Post>(), next = 0
  for at, post in @posts {
    if not @showing(post, asked.highest_cut(at)).is_empty() { found.push(post) }
  }

  rooms = @open_to(Set.of(found.map(it => it.room.id)))
  if @settings.painting == :whole_room {
    return @posts.map(it => if rooms.has(it.room.id) { it.room.ceiling } else { 0 })
  }

  // Walks along the foot of the wall, both ways, for as long as it's there and nothing is in the
  // way.
  var reached = Set.of(found.map(it => (it.inside, it.side)))
  while next < found.size {
    from = copy found[next]
    for way in if from.side is :north | :south {
      [Side.east, :west]
    } else {
      [Side.north, :south]
    } {
      if @posts.any(
        it => it.inside == from.inside and it.side == way and it.opening?.kind != :open
      ) {
        continue
      }

      ahead = walked(from.inside, way, 1)
      post = @posts.first_where(it => it.inside == ahead and it.side == from.side) else continue
      if post.opening?.kind != :open and reached.add((ahead, post.side)) { found.push(post) }
    }

    next += 1
  }

  @posts.map(it => if reached.has((it.inside, it.side)) { it.room.ceiling } else { 0 })
}

// The heights below `top` at which a post's wallboard shows.
fn Site.showing(self, post: Post, top: Int) -> List<Int> {
  against = @house.cabinets.filter(it => {
    (is_cabinet(it) or it.kind == :dishwasher) and is_in(it.box, post.inside)
  })

  var heights = List<Int>()
  for height in post.sill..top {
    if not against.any(it => it.kind.bottom <= height < it.kind.top) { heights.push(height) }
  }

  heights
}

fn Site.ruined(self, asked: Asked) -> List<Cabinet> {
  wet = asked.cabinets.get(:wet_beneath) else []
  pulled = asked.cabinets.values().flat_map(it => it)
  @house.cabinets.filter(is_cabinet).filter(it => {
    (it.condition == :ruined and pulled.has(it))
      or (it.condition != :dries_out and @settings.replaces_wet_cabinets and wet.has(it))
  })
}

fn Site.matching(self, ruined: [Cabinet]) -> List<Cabinet> {
  if @settings.matching == :off { return [] }
  var run = @house.cabinets.filter(it => ruined.has(it)), next = 0
  while next < run.size {
    from = copy run[next]
    beside = @steps_from(from.box)
    for other in @house.cabinets {
      if other.kind is :range | :fridge | :washer or run.has(other) { continue }
      if (other.kind == :upper) != (from.kind == :upper) { continue }
      if beside.any(it => is_in(other.box, it)) { run.push(other) }
    }

    next += 1
  }

  rooms = @open_to(Set.of(ruined.map(it => it.room)))
  @house.cabinets.filter(is_cabinet).filter(it => {
    run.has(it) or (@settings.matching == :whole_room and rooms.has(it.room))
  })
}

// Walks out from each post that's worked on, for as far as the work needs room.
fn Site.blocking(self, asked: Asked) -> List<Cabinet> {
  var found = List<Cabinet>()
  for at, post in @posts {
    cut = asked.highest_cut(at)
    has_new_baseboard = post.has_baseboard and asked.baseboard.any((_, posts) => posts[at])
    for cabinet in @house.cabinets {
      if cabinet.room != post.room.id or found.has(cabinet) { continue }
      hides_board = max(post.sill, cabinet.kind.bottom) < min(cut, cabinet.kind.top)
      if not hides_board and not (has_new_baseboard and cabinet.kind != :upper) { continue }
      for steps in 0..=@settings.working_room {
        if is_in(cabinet.box, walked(post.inside, post.side, -steps)) and not found.has(cabinet) {
          found.push(cabinet)
        }
      }
    }
  }

  found
}

// Slides each cabinet forward, an inch past the room to work, and does the same to all that it
// hits.
fn Site.boxing_in(self, pulled: [Cabinet]) -> List<Cabinet> {
  var hit = List<Cabinet>(), waiting = @house.cabinets.filter(it => pulled.has(it))
  while waiting.pop() is some(cabinet) {
    front =
      squares_of(cabinet.box).filter(it => not is_in(cabinet.box, walked(it, cabinet.back, -1)))
    for other in @house.cabinets {
      if other.room != cabinet.room { continue }
      if other.kind.top <= cabinet.kind.bottom or cabinet.kind.top <= other.kind.bottom { continue }
      for steps in 1..=@settings.working_room + 1 {
        if not hit.has(other)
            and front.any(it => is_in(other.box, walked(it, cabinet.back, -steps))) {
          hit.push(other)
          waiting.push(other)
        }
      }
    }
  }

  hit
}

// Each square inch that's a step from one of these, with no wall or doorway between.
fn Site.steps_from(self, box: Rect) -> List<Point> {
  walled = @posts.filter(it => is_in(box, it.inside) and it.opening?.kind != :open)
  squares_of(box)
    .flat_map(square => Side.all.map(side => walked(square, side, 1)))
    .filter(next => not walled.any(it => it.outside == next))
}

fn Site.tops_lifted(self, pulled: [Cabinet]) -> List<Cabinet> {
  var lifted = @house.cabinets.filter(it => pulled.has(it) and is_built_in(it) and has_top(it))
  var next = 0
  while @settings.lifts_whole_countertop and next < lifted.size {
    from = copy lifted[next]
    beside = @steps_from(from.box)
    for other in @house.cabinets {
      if not has_top(other) or lifted.has(other) { continue }
      if beside.any(it => is_in(other.box, it)) { lifted.push(other) }
    }

    next += 1
  }

  lifted
}

// Charges each piece of material to the first rule that asks for it, and then the earliest patch.
fn recount(house: Plan, settings: Policy) -> Map<Heading, Int> {
  site = Site { house, settings, posts: house.rooms.flat_map(it => posts_of(house, it)) }
  asks = house.patches.map(it => site.asked_by(it))
  var sizes = Map<Heading, Int>()
  var floored = Set<Point>(), trimmed = Set<Int>(), done = Set<(Int, Bool)>()
  var painted = Set<(Int, Int)>(), painted_trim = Set<Int>()
  var board_from = site.posts.map(it => it.sill)
  var pulled_by = house.patches.map(_ => List<Cabinet>())
  for rule in Rule.all {
    for index, asked in asks {
      cause = Cause { patch: house.patches[index].id, rule }
      for square, at in asked.floor.get(rule) else Map() {
        room = house.rooms[at]
        if floored.add(square) {
          charge(edit sizes, room.id, :flooring(room.finish), cause, 1)
        }
      }

      for at, height in asked.cuts.get(rule) else [] {
        if height <= board_from[at] { continue }
        charge(edit sizes, site.posts[at].room.id, :wallboard, cause, height - board_from[at])
        board_from[at] = height
      }

      for at, is_asked in asked.baseboard.get(rule) else [] {
        if is_asked and site.posts[at].has_baseboard and trimmed.add(at) {
          charge(edit sizes, site.posts[at].room.id, :baseboard, cause, 1)
        }
      }

      for at, top in asked.paint.get(rule) else [] {
        post = site.posts[at]
        for height in site.showing(post, top) {
          if painted.add((at, height)) { charge(edit sizes, post.room.id, :wall_paint, cause, 1) }
        }

        is_new = post.has_baseboard and asked.baseboard.any((_, posts) => posts[at])
        if rule == :new_paint and is_new and painted_trim.add(at) {
          charge(edit sizes, post.room.id, :baseboard_paint, cause, 1)
        }
      }

      // C5 names the patch that was charged with the first cabinet.
      wanted = if rule == :blocks_cabinet {
        site.boxing_in(pulled_by[index])
      } else {
        asked.cabinets.get(rule) else []
      }

      for cabinet in wanted {
        if not done.add((cabinet.id, rule == :countertop)) { continue }
        front = if cabinet.back is :north | :south { cabinet.box.x } else { cabinet.box.y }
        if rule == :countertop {
          charge(edit sizes, cabinet.room, :countertop, cause, front.to - front.from)
          continue
        }

        pulled_by[index].push(cabinet)
        if rule is :ruined | :matching {
          charge(edit sizes, cabinet.room, :new_cabinet(cabinet.kind), cause, front.to - front.from)
        } else {
          charge(edit sizes, cabinet.room, :cabinet(cabinet.kind), cause, 1)
        }
      }
    }
  }

  sizes
}

fn charge(edit sizes: Map<Heading, Int>, room: Int, item: Item, cause: Cause, size: Int) {
  sizes.get_or_insert(Heading { room, item, cause }, 0) += size
}

test "each line's room, item, patch, rule and size agree with a recount" (seed: u32) {
  set_time_limit(120s)
  job = drawn_job(seed)
  lines = estimate.lines(job.plan, scope.of(job.plan, job.policy)).all
  counted = recount(job.plan, job.policy)
  for line in lines { expect counted.get(line.heading) == line.size }
  expect lines.size == counted.size
}

test "the drawn houses put every rule to work" {
  var houses = Map<Rule, Int>()
  for seed in 0..100 {
    job = drawn_job(seed)
    entries = scope.of(job.plan, job.policy).entries
    for rule in Set.of(entries.map(it => it.cause.rule)) { houses.get_or_insert(rule, 0) += 1 }
  }

  for rule in Rule.all { expect (houses.get(rule) else 0) >= 10 }
}
