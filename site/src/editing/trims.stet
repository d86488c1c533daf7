// Says what a change to a room has cut down to fit it.
import ../model/geometry { Side }
import ../model/lengths
import ../model/plan { Opening, Patch, Plan, Room }

pub fn notice(before: Plan, after: Plan, room: Room) -> Text? {
  trims = after.patches.flat_map(it => of_patch(before, it))
    + after.openings.flat_map(it => of_opening(before, it, room))
  if trims.is_empty() { return none }
  them = if trims.size == 1 { "it" } else { "them" }
  "To fit {room.name}, {trims.join("; ")}. Undo brings {them} back."
}

fn of_patch(before: Plan, patch: Patch) -> List<Text> {
  (some(:wall(was)), :wall(now)) = (before.patch(patch.id)?.wet, patch.wet) else return []
  shortened("patch {patch.letter()}", was.span.length(), now.span.length())
    + shortened("patch {patch.letter()}'s water line", was.height, now.height)
}

fn of_opening(before: Plan, opening: Opening, room: Room) -> List<Text> {
  was = before.openings.first_where(it => it.id == opening.id) else return []
  side = Side.all.first_where(it => room.box.edge(it).contains(opening.run)) else return []
  shortened("the opening in the {side.name} wall", was.run.span.length(), opening.run.span.length())
}

fn shortened(name: Str, from: Int, to: Int) -> List<Text> {
  if to < from {
    ["{name} went from {lengths.text(from)} to {lengths.text(to)}"]
  } else {
    []
  }
}
