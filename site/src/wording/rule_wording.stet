// Says each rule in a sentence or two, as the company has it set.
import ../model/lengths
import ../model/plan { Finish }
import ../model/policy { FloorTerms, Policy }
import ../model/rule { Rule }
import ./phrases { listed }

pub fn describe(rule: Rule, policy: Policy) -> Text {
  match rule {
    :wet_floor => "Replace wet flooring and {policy.floor_margin}\" around it, up to the walls."
    :rest_of_room => for_finishes(
      policy,
      terms => terms.reach != :wet_area,
      "replace the rest of a wet room's floor. Rooms count as one where a No wall opening joins them, with no threshold and the same finish on both sides",
    )
    :continuous => for_finishes(
      policy,
      terms => terms.reach == :to_threshold,
      "follow the same floor through openings, up to the next threshold",
    )
    :closets => for_finishes(
      policy,
      terms => terms.reach != :wet_area,
      "where F2 or F3 takes a room's whole floor, replace that of each closet that opens off it by a doorway, with no threshold and the same finish on both sides",
    )
    :flood_cut => "Cut wallboard at least {policy.cut_clearance}\" above the water and {policy.wall_margin}\" past each end, up to {cut_heights(policy)}."
    :wicking => if policy.wick_height == 0 {
      off("Water on the floor isn't taken to climb the walls.")
    } else {
      "Where water on the floor reaches a wall, take it to be wet {policy.wick_height}\" up, and cut it as in W1."
    }
    :far_side => if policy.opens_far_side {
      "Cut a wet wall from the room behind it too."
    } else {
      off("A wall is cut only on its wet side.")
    }
    :wet_baseboard => if policy.replaces_whole_baseboard {
      "Replace wet baseboard from corner to corner."
    } else {
      "Replace wet baseboard and {policy.wall_margin}\" past each end."
    }
    :under_cut => "Replace the baseboard below any cut."
    :along_new_floor => for_finishes(
      policy,
      terms => terms.takes_baseboard,
      "replace the baseboard along new flooring",
    )
    :ruined => if policy.replaces_wet_cabinets {
      "Replace a cabinet that stands in a wet patch, unless it's marked Dries out. Replace one that's marked Ruined if C1, C2 or C3 would pull it."
    } else {
      "Replace a cabinet only if it's marked Ruined, and C1, C2 or C3 would pull it."
    }
    :matching => match policy.matching {
      :off => off("No cabinet is replaced just to match another.")
      :same_run => "Replace the rest of the run of a cabinet that R1 replaces. A run passes through a dishwasher and ends at any other appliance, and wall cabinets make their own."
      :whole_room => "Replace every cabinet, high or low, in a room where R1 replaces one. Rooms count as one where a No wall opening joins them."
    }
    :wet_beneath => "Pull any cabinet or appliance that stands in a wet patch."
    :on_new_floor => if policy.floors_under_built_ins {
      "Pull every cabinet and appliance that stands on flooring that's replaced."
    } else {
      "Move appliances off flooring that's replaced. Dry built-ins stay, and the new floor is cut around them."
    }
    :blocks_wall => "Pull whatever is within {policy.working_room}\" in front of wallboard or baseboard that's replaced."
    :countertop => if policy.lifts_whole_countertop {
      "When a built-in comes out, lift the countertop off its whole run."
    } else {
      "When a built-in comes out, lift only the countertop that's over it."
    }
    :blocks_cabinet => "Pull whatever is within {policy.working_room}\" in front of a cabinet or appliance that comes out, and so on in turn."
    :new_paint => if policy.painting == :off {
      off("Nothing is painted.")
    } else {
      "Paint all new baseboard, and all new wallboard that isn't hidden by a cabinet or a dishwasher right against it."
    }
    :blending => match policy.painting {
      :off | :new_work => off("No old wallboard is painted.")
      :same_wall => "Where new wallboard shows, paint all that shows of the same wall, up to a corner or a No wall gap."
      :whole_room => "Where new wallboard shows, paint all that shows of the room's walls. Rooms count as one where a No wall opening joins them."
    }
  }
}

fn off(consequence: Str) -> Text { "Off. {consequence}" }

fn for_finishes(policy: Policy, applies: fn(FloorTerms) -> Bool, work: Str) -> Text {
  finishes = Finish.all.filter(it => applies(policy.terms(it)))
  if finishes.is_empty() { return off("No kind of floor is set to use it.") }
  names = listed(finishes.map(it => it.label.lower_ascii()), "or")
  "With {names}, {work}."
}

fn cut_heights(policy: Policy) -> Text {
  listed(policy.cut_heights.sorted().map(it => lengths.text(it)) + ["the ceiling"], "or")
}
