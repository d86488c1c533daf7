// Says what replaces a closet's floor, or why it stays.
import ../model/flooring
import ../model/joins
import ../model/ledger { Cause }
import ../model/plan { Opening, Plan, Room }
import ../model/repair { Repair }
import ./phrases { charged_to }

// A doorway into one part of a closet.
data Entrance { doorway: Opening, from: Room, to: Room }

// This is none unless the room, or another part of it, is marked as a closet.
pub fn describe(repair: Repair, room: Room) -> Text? {
  parts = joins.open_floor(repair.plan, [room])
  if not parts.any(it => it.is_closet) { return none }
  causes = floor_causes(repair, room)
  if causes.is_empty() {
    return "Its floor stays. {why_it_stays(repair, room, parts)}"
  }

  reasons = causes
    .map(it => charged_to(repair.plan.patch(it.patch) else panic("lines name patches"), it.rule))
    .join(", and ")
  if patching(repair, room) is some(setting) {
    return "Only its wet floor and the margin are replaced, {reasons}. {setting}"
  }

  "Its floor is replaced {reasons}."
}

fn floor_causes(repair: Repair, room: Room) -> List<Cause> {
  repair.lines.all
    .filter(it => it.heading.room == room.id and it.trade() == :flooring)
    .map(it => it.heading.cause)
}

fn patching(repair: Repair, room: Room) -> Text? {
  if repair.policy.terms(room.finish).reach != :wet_area { return none }
  "{room.finish.label} is set to Wet area only."
}

fn why_it_stays(repair: Repair, room: Room, parts: [Room]) -> Text {
  finished = flooring.f2_and_f3_rooms(repair.plan, repair.policy)
  closets = flooring.closets_off(repair.plan, finished)
  if finished.has(room) or closets.has(room) { return "All of it is under built-ins." }

  // Of several doorways, this explains the one that new flooring comes nearest to passing.
  nearest = entrances(repair.plan, parts).min_by(
    it => (
      not finished.has(it.from),
      floor_causes(repair, it.from).is_empty(),
      not it.doorway.joins(it.from, it.to),
      not it.to.is_closet,
    )
  )
  Entrance { doorway, from, to } = nearest else return "No doorway leads to it from another room."

  if not doorway.joins(from, to) {
    return "Less than a foot of the doorway is between {from.name} and {to.name}."
  }

  if from.finish != to.finish {
    return "The floor breaks at the doorway from {from.name}, between {from.finish.label.lower_ascii()} and {to.finish.label.lower_ascii()}."
  }

  if doorway.has_threshold {
    return "A threshold breaks the floor at the doorway from {from.name}."
  }

  if patching(repair, room) is some(setting) { return setting }
  if not to.is_closet {
    return "The doorway from {from.name} is in {to.name}, which isn't marked as a closet."
  }

  if closets.has(from) {
    return "F4 takes {from.name}, but goes only one doorway deep."
  }

  "It opens off {from.name}, whose floor stays too."
}

fn entrances(plan: Plan, parts: [Room]) -> List<Entrance> {
  parts.flat_map(to => {
    plan.rooms.filter(it => it.box.abuts(to.box) and not parts.has(it)).flat_map(from => {
      plan.openings
        .filter(it => it.kind == :doorway and it.run.is_between(from.box, to.box))
        .map(doorway => Entrance { doorway, from, to })
    })
  })
}
