// The report prints these words as its grounds for each line, so each has to match its setting.
import ../model/policy { example_rules, old_claim_rules }

fn every_rule(settings: Policy) -> List<Text> {
  Rule.all.map(it => "{it.code} {it.title}. {describe(it, settings)}")
}

test "an old claim's rules are worded as they're set" {
  expect every_rule(old_claim_rules) == [
    `F1 Wet flooring. Replace wet flooring and 12" around it, up to the walls.`,
    "F2 Finish the room. With hardwood, laminate, vinyl plank or carpet, replace the rest of a wet room's floor. Rooms count as one where a No wall opening joins them, with no threshold and the same finish on both sides.",
    "F3 Continuous floor. With hardwood or laminate, follow the same floor through openings, up to the next threshold.",
    "F4 Closets. With hardwood, laminate, vinyl plank or carpet, where F2 or F3 takes a room's whole floor, replace that of each closet that opens off it by a doorway, with no threshold and the same finish on both sides.",
    `W1 Flood cut. Cut wallboard at least 12" above the water and 12" past each end, up to 2', 4' or the ceiling.`,
    "W2 Wicking. Off. Water on the floor isn't taken to climb the walls.",
    "W3 Far side of the wall. Off. A wall is cut only on its wet side.",
    `B1 Wet baseboard. Replace wet baseboard and 12" past each end.`,
    "B2 Below a cut. Replace the baseboard below any cut.",
    "B3 Along new flooring. With hardwood or laminate, replace the baseboard along new flooring.",
    "R1 Ruined cabinet. Replace a cabinet only if it's marked Ruined, and C1, C2 or C3 would pull it.",
    "R2 Match the cabinets. Off. No cabinet is replaced just to match another.",
    "C1 Wet underneath. Pull any cabinet or appliance that stands in a wet patch.",
    "C2 On new flooring. Move appliances off flooring that's replaced. Dry built-ins stay, and the new floor is cut around them.",
    `C3 Blocks the wall. Pull whatever is within 6" in front of wallboard or baseboard that's replaced.`,
    "C4 One-piece top. When a built-in comes out, lift the countertop off its whole run.",
    `C5 Blocks a cabinet. Pull whatever is within 6" in front of a cabinet or appliance that comes out, and so on in turn.`,
    "P1 Paint new work. Off. Nothing is painted.",
    "P2 Blend the paint. Off. No old wallboard is painted.",
  ]
}

// The rules whose words differ from an old claim's.
fn reworded(settings: Policy) -> List<Text> {
  every_rule(settings).filter(it => not every_rule(old_claim_rules).has(it))
}

test reworded {
  Policy { ..old_claim_rules, floor_margin: 1 }                   => [`F1 Wet flooring. Replace wet flooring and 1" around it, up to the walls.`]
  Policy { ..old_claim_rules, cut_clearance: 2, cut_heights: [] } => [`W1 Flood cut. Cut wallboard at least 2" above the water and 12" past each end, up to the ceiling.`]
  Policy { ..old_claim_rules, wall_margin: 3 }                    => [
    `W1 Flood cut. Cut wallboard at least 12" above the water and 3" past each end, up to 2', 4' or the ceiling.`,
    `B1 Wet baseboard. Replace wet baseboard and 3" past each end.`,
  ]
  Policy { ..old_claim_rules, wick_height: 4 }                    => [`W2 Wicking. Where water on the floor reaches a wall, take it to be wet 4" up, and cut it as in W1.`]
  Policy { ..old_claim_rules, opens_far_side: true }              => ["W3 Far side of the wall. Cut a wet wall from the room behind it too."]
  Policy { ..old_claim_rules, replaces_whole_baseboard: true }    => ["B1 Wet baseboard. Replace wet baseboard from corner to corner."]
  Policy { ..old_claim_rules, replaces_wet_cabinets: true }       => ["R1 Ruined cabinet. Replace a cabinet that stands in a wet patch, unless it's marked Dries out. Replace one that's marked Ruined if C1, C2 or C3 would pull it."]
  Policy { ..old_claim_rules, matching: :same_run }               => ["R2 Match the cabinets. Replace the rest of the run of a cabinet that R1 replaces. A run passes through a dishwasher and ends at any other appliance, and wall cabinets make their own."]
  Policy { ..old_claim_rules, matching: :whole_room }             => ["R2 Match the cabinets. Replace every cabinet, high or low, in a room where R1 replaces one. Rooms count as one where a No wall opening joins them."]
  Policy { ..old_claim_rules, painting: :new_work }               => ["P1 Paint new work. Paint all new baseboard, and all new wallboard that isn't hidden by a cabinet or a dishwasher right against it."]
  Policy { ..old_claim_rules, floors_under_built_ins: true }      => ["C2 On new flooring. Pull every cabinet and appliance that stands on flooring that's replaced."]
  Policy { ..old_claim_rules, working_room: 5 }                   => [
    `C3 Blocks the wall. Pull whatever is within 5" in front of wallboard or baseboard that's replaced.`,
    `C5 Blocks a cabinet. Pull whatever is within 5" in front of a cabinet or appliance that comes out, and so on in turn.`,
  ]
  Policy { ..old_claim_rules, lifts_whole_countertop: false }     => ["C4 One-piece top. When a built-in comes out, lift only the countertop that's over it."]
}

test "a new page's rules differ from an old claim's in just R1, R2 and paint" {
  expect reworded(example_rules).map(it => it.first_bytes(2)).join(" ") == "R1 R2 P1 P2"
}

test "a rule names just the finishes that use it, or else is off" {
  var settings = old_claim_rules
  settings.hardwood = FloorTerms { ..settings.hardwood, reach: :whole_room, takes_baseboard: false }
  settings.laminate.reach = :whole_room
  expect reworded(settings) == [
    "F3 Continuous floor. Off. No kind of floor is set to use it.",
    "B3 Along new flooring. With laminate, replace the baseboard along new flooring.",
  ]
}

fn blending(painting: policy.Painting) -> Text {
  describe(:blending, Policy { ..old_claim_rules, painting })
}

test blending {
  :same_wall  => "Where new wallboard shows, paint all that shows of the same wall, up to a corner or a No wall gap."
  :whole_room => "Where new wallboard shows, paint all that shows of the room's walls. Rooms count as one where a No wall opening joins them."
}
