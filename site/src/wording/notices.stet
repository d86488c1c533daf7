// Says what a change to a room has done to the rest of the plan, or why it was refused.
import ../editing/things { Thing }
import ../editing/wetting { Change, Contents }
import ../model/faults { Fault, least_size }
import ../model/geometry { Side }
import ../model/lengths
import ../model/plan { Cabinet, CabinetKind, Opening, Patch, Plan, Room }
import ./phrases { listed }

// One edit gives one notice, with all that it has to say.
pub fn of_room(before: Plan, after: Plan, room: Room) -> Text? {
  was = try before.room(room.id)
  sentences = after.rooms
      .filter(it => it.id != room.id)
      .filter_map(it => parted(before, after, was, room, it))
    + about_water(wetting.changes(before, after, was, room), after.cabinets_in(room))
    + trimmed(before, after, room)
  if sentences.is_empty() { none } else { sentences.join(" ") }
}

fn parted(before: Plan, after: Plan, was: Room, room: Room, other: Room) -> Text? {
  joining = after.openings.filter(it => it.joins(room, other)).map(it => it.id)
  lost = before.openings.count(it => it.joins(was, other) and not joining.has(it.id))
  if lost == 0 { return none }
  if joining.is_empty() { return "{room.name} no longer opens into {other.name}." }
  "{room.name} has lost {lost.with_noun("opening", "openings")} into {other.name}, though another joins them."
}

// All that has dried comes before all that has been wetted.
fn about_water(changes: [Change], in_room: [Cabinet]) -> List<Text> {
  dried = changes.filter_map(
    it => "Patch {it.patch.letter()} no longer wets {try named(it.dried, in_room)}."
  )
  wetted =
    changes.filter_map(it => "Patch {it.patch.letter()} now wets {try named(it.wetted, in_room)}.")
  dried + wetted
}

// As in "Den, the range and 2 vanities".
fn named(contents: Contents, in_room: [Cabinet]) -> Text? {
  var names = CabinetKind.all.filter_map(kind => counted(kind, contents.cabinets, in_room))
  if contents.floor_of is some(room) { names.insert(0, room.name) }
  if names.is_empty() { none } else { listed(names, "and") }
}

fn counted(kind: CabinetKind, cabinets: [Cabinet], in_room: [Cabinet]) -> Text? {
  count = cabinets.count(it => it.kind == kind)
  if count == 0 { return none }
  name = kind.label.lower_ascii()
  if in_room.count(it => it.kind == kind) == 1 { return "the {name}" }
  count.with_noun(name, if name.strip_suffix("y") is some(stem) { "{stem}ies" } else { "{name}s" })
}

fn trimmed(before: Plan, after: Plan, room: Room) -> List<Text> {
  trims = after.patches.flat_map(it => of_patch(before, it))
    + after.openings.flat_map(it => of_opening(before, it, room))
  if trims.is_empty() { return [] }
  them = if trims.size == 1 { "it" } else { "them" }
  ["To fit {room.name}, {trims.join("; ")}. Undo brings {them} back."]
}

fn of_patch(before: Plan, patch: Patch) -> List<Text> {
  (some(:wall(was)), :wall(now)) = (before.patch(patch.id)?.wet, patch.wet) else return []
  shortened("patch {patch.letter()}", was.span.length(), now.span.length())
    + shortened("patch {patch.letter()}'s water line", was.height, now.height)
}

fn of_opening(before: Plan, opening: Opening, room: Room) -> List<Text> {
  was = before.openings.first_where(it => it.id == opening.id) else return []
  name = opening_by_wall(opening, room) else return []
  shortened(name, was.run.span.length(), opening.run.span.length())
}

// As in "the opening in the south wall".
fn opening_by_wall(opening: Opening, room: Room) -> Text? {
  side = try Side.all.first_where(it => room.box.edge(it).is_in_line_with(opening.run))
  "the opening in the {side.name} wall"
}

fn shortened(name: Str, from: Int, to: Int) -> List<Text> {
  if to < from {
    ["{name} went from {lengths.text(from)} to {lengths.text(to)}"]
  } else {
    []
  }
}

// Says why the plan can't take a thing. For a room's size, it names all that's in the way.
pub fn refusal(plan: Plan, thing: Thing, fault: Fault) -> Text {
  :room(room) = thing else return fault.message
  after = things.placed(plan, thing)
  patches = after.patches.filter(it => it.wet is :wall(wet) and wet.span.length() < least_size)
  openings = after.openings.filter(it => it.run.span.length() < least_size)
  names =
    patches.map(it => "patch {it.letter()}") + openings.filter_map(it => opening_by_wall(it, room))
  if names.is_empty() { return fault.message }
  in_the_way = "That size would leave less than {least_size}\" of {names.join(" and of ")}."
  if fault == :too_small { in_the_way } else { "{fault.message} {in_the_way}" }
}
