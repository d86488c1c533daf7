// Says what a change to a room has done to the rest of the plan, or why it was refused.
import ../editing/things { Thing }
import ../model/cabinets { stands_in }
import ../model/faults { Fault, least_size }
import ../model/geometry { Side }
import ../model/lengths
import ../model/plan { CabinetKind, Opening, Patch, Plan, Room }
import ./phrases { listed }

// One edit gives one notice, with all that it has to say.
pub fn of_room(before: Plan, after: Plan, room: Room) -> Text? {
  was = try before.room(room.id)
  sentences = after.rooms
      .filter(it => it.id != room.id)
      .filter_map(it => parted(before, after, was, room, it))
    + water_only_in(before, after, room.id, "no longer wets")
    + water_only_in(after, before, room.id, "now wets")
    + trimmed(before, after, room)
  if sentences.is_empty() { none } else { sentences.join(" ") }
}

fn parted(before: Plan, after: Plan, was: Room, room: Room, other: Room) -> Text? {
  joining = after.openings.filter(it => it.joins(room, other)).map(it => it.id)
  lost = before.openings.count(it => it.joins(was, other) and not joining.has(it.id))
  if lost == 0 { return none }
  if joining.is_empty() { return "{room.name} no longer opens into {other.name}." }
  "{room.name} has lost {lost.with_noun("opening", "openings")} into {other.name}, though another joins them."
}

// For each patch, what it wets of a room and its cabinets on one plan, but not on the other.
fn water_only_in(plan: Plan, other: Plan, id: Int, verb: Str) -> List<Text> {
  (some(room), some(other_room)) = (plan.room(id), other.room(id)) else return []
  standing = plan.cabinets_in(room)
  plan.patches.filter_map(patch => {
    other_patch = try other.patch(patch.id)
    wet = standing.filter(cabinet => {
      stands_in(cabinet, patch)
        and other.cabinet(cabinet.id) is some(same)
        and not stands_in(same, other_patch)
    })

    var names = CabinetKind.all.filter_map(kind => {
      counted(kind, wet.count(it => it.kind == kind), standing.count(it => it.kind == kind))
    })

    if patch.wets(room.box) and not other_patch.wets(other_room.box) { names.insert(0, room.name) }
    if names.is_empty() { return none }
    "Patch {patch.letter()} {verb} {listed(names, "and")}."
  })
}

fn counted(kind: CabinetKind, count: Int, in_room: Int) -> Text? {
  if count == 0 { return none }
  name = kind.label.lower_ascii()
  if in_room == 1 { return "the {name}" }
  count.with_noun(name, if name.strip_suffix("y") is some(stem) { "{stem}ies" } else { "{name}s" })
}

fn trimmed(before: Plan, after: Plan, room: Room) -> List<Text> {
  trims = after.patches.flat_map(it => of_patch(before, it))
    + after.openings.flat_map(it => of_opening(before, it, room))
  if trims.is_empty() { return [] }
  them = if trims.size == 1 { "it" } else { "them" }
  ["To fit {room.name}, {trims.join("; ")}. Undo brings {them} back."]
}

fn of_patch(before: Plan, patch: Patch) -> List<Text> {
  (some(:wall(was)), :wall(now)) = (before.patch(patch.id)?.wet, patch.wet) else return []
  shortened("patch {patch.letter()}", was.span.length(), now.span.length())
    + shortened("patch {patch.letter()}'s water line", was.height, now.height)
}

fn of_opening(before: Plan, opening: Opening, room: Room) -> List<Text> {
  was = before.openings.first_where(it => it.id == opening.id) else return []
  name = opening_by_wall(opening, room) else return []
  shortened(name, was.run.span.length(), opening.run.span.length())
}

// As in "the opening in the south wall".
fn opening_by_wall(opening: Opening, room: Room) -> Text? {
  side = try Side.all.first_where(it => room.box.edge(it).is_in_line_with(opening.run))
  "the opening in the {side.name} wall"
}

fn shortened(name: Str, from: Int, to: Int) -> List<Text> {
  if to < from {
    ["{name} went from {lengths.text(from)} to {lengths.text(to)}"]
  } else {
    []
  }
}

// Says why the plan can't take a thing. For a room's size, it names all that's in the way.
pub fn refusal(plan: Plan, thing: Thing, fault: Fault) -> Text {
  :room(room) = thing else return fault.message
  after = things.placed(plan, thing)
  patches = after.patches.filter(it => it.wet is :wall(wet) and wet.span.length() < least_size)
  openings = after.openings.filter(it => it.run.span.length() < least_size)
  names =
    patches.map(it => "patch {it.letter()}") + openings.filter_map(it => opening_by_wall(it, room))
  if names.is_empty() { return fault.message }
  in_the_way = "That size would leave less than {least_size}\" of {names.join(" and of ")}."
  if fault == :too_small { in_the_way } else { "{fault.message} {in_the_way}" }
}
