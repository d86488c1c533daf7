import ./estimate
import ./fixtures { cabinet, corner_kitchen, l_shape, puddle, stain, three_rooms }
import ./geometry { Span, rect }
import ./plan { CabinetKind, Condition }
import ./policy { Matching, old_claim_rules }
import ./readings { pulls, repair_of }

// What becomes of one cabinet, with R1's switch on and then off.
fn fate(kind: CabinetKind, condition: Condition, patch: Patch) -> (Text, Text) {
  one = Cabinet { ..cabinet(21, kind, 24), condition }
  house = Plan { ..three_rooms(), cabinets: [one], patches: [patch] }
  (
    pulls(house, Policy { ..old_claim_rules, replaces_wet_cabinets: true }).join(", "),
    pulls(house, old_claim_rules).join(", "),
  )
}

const under = puddle(1, rect(30, 6, 6, 6))
const behind = stain(1, :north, Span(30, 36), 60)
const away = puddle(1, rect(72, 72, 6, 6))

test fate {
  :base, :by_the_rules, under       => ("21 A R1", "21 A C1")
  :base, :by_the_rules, behind      => ("21 A C3", "21 A C3")
  :base, :dries_out, under          => ("21 A C1", "21 A C1")
  :base, :ruined, under             => ("21 A R1", "21 A R1")
  :base, :ruined, behind            => ("21 A R1", "21 A R1")
  :base, :ruined, away              => ("", "")
  :upper, :by_the_rules, under      => ("", "")
  :upper, :ruined, under            => ("", "")
  :upper, :ruined, behind           => ("21 A R1", "21 A R1")
  :dishwasher, :by_the_rules, under => ("21 A C1", "21 A C1")
  :fridge, :ruined, under           => ("21 A C1", "21 A C1")
}

test "a Ruined cabinet is replaced if flooring is laid under it, but not if it only blocks another" {
  ruined_base = Cabinet { ..cabinet(21, :base, 24), condition: :ruined }
  floored = Plan { ..three_rooms(), cabinets: [ruined_base], patches: [away] }
  expect pulls(floored, Policy { ..old_claim_rules, floors_under_built_ins: true }) == ["21 A R1"]

  var corner = corner_kitchen(6)
  corner.cabinets[2].condition = :ruined
  expect pulls(corner, old_claim_rules) == ["21 A C3", "23 A C5"]
}

test "each kind is priced by its width, once, however many patches reach it" {
  (kind, expected) = each(
    (CabinetKind.base, "Replace base cabinet 2.00 520.00"),
    (CabinetKind.sink, "Replace sink base 3.00 780.00"),
    (CabinetKind.vanity, "Replace vanity 3.00 780.00"),
    (CabinetKind.pantry, "Replace pantry 2.00 840.00"),
    (CabinetKind.upper, "Replace wall cabinet 2.50 475.00"),
  )
  house = Plan {
    ..three_rooms(),
    cabinets: [Cabinet { ..cabinet(21, kind, 24), condition: :ruined }],
    patches: [behind, puddle(2, rect(30, 6, 6, 6)), puddle(3, rect(24, 0, 24, 24))],
  }

  repair = repair_of(house, old_claim_rules)
  lines = repair.lines.all.filter(it => it.trade() is :cabinets | :new_cabinets)
  expect lines.map(it => "{it.heading.item.label()} {it.quantity()} {it.amount(old_claim_rules)}")
    == [expected]
  expect repair.quantity_of(:cabinets, [1]) == 1 and repair.quantity_of(:cabinets, [2, 3]) == 0
}

fn matched_by(setting: Matching) -> Policy {
  Policy { ..old_claim_rules, replaces_wet_cabinets: true, matching: setting }
}

// A tile room, with a wet sink base at the west end of this row.
fn row_after_sink(kinds: [CabinetKind]) -> Plan {
  var house = Plan { ..three_rooms(), patches: [puddle(1, rect(6, 6, 6, 6))] }
  house.rooms[0].finish = :tile
  for i, kind in [CabinetKind.sink] + kinds {
    house.cabinets.push(Cabinet { ..cabinet(21 + i, kind, 0), box: rect(24 * i, 0, 24, 24) })
  }

  house
}

fn run_of(kinds: [CabinetKind]) -> List<Text> {
  pulls(row_after_sink(kinds), matched_by(:same_run))
}

test run_of {
  [:base, :pantry, :vanity]           => ["21 A R1", "22 A R2", "23 A R2", "24 A R2"]
  [:dishwasher, :dishwasher, :pantry] => ["21 A R1", "24 A R2"]
  [:range, :base]                     => ["21 A R1"]
  [:fridge, :base]                    => ["21 A R1"]
  [:washer, :base]                    => ["21 A R1"]
  [:pantry, :upper, :base]            => ["21 A R1", "22 A R2"]
}

test "a run of wall cabinets ends at a pantry, and Whole room takes all but the appliances" {
  var house = row_after_sink([:upper, :upper, :pantry, :range])
  house.cabinets[1].condition = :ruined
  house.cabinets[2].condition = :dries_out
  house.patches = [stain(1, :north, Span(30, 36), 60)]
  settings = Policy { ..old_claim_rules, wall_margin: 0 }
  expect pulls(house, settings) == ["22 A R1"]
  expect pulls(house, Policy { ..settings, matching: :same_run }) == ["22 A R1", "23 A R2"]
  expect pulls(house, Policy { ..settings, matching: :whole_room })
    == ["22 A R1", "21 A R2", "23 A R2", "24 A R2"]
}

test "a match goes through No wall, whatever the floor does there, but not through a doorway" {
  var house = Plan { ..l_shape(), patches: [puddle(1, rect(138, 126, 6, 6))] }
  house.rooms[1].finish = :tile
  house.openings[0].has_threshold = true
  house.cabinets = [
    Cabinet { id: 21, room: 1, kind: :sink, box: rect(132, 120, 36, 24), back: :south },
    Cabinet { id: 22, room: 2, kind: :base, box: rect(168, 120, 24, 24), back: :south },
    Cabinet { id: 23, room: 2, kind: :base, box: rect(193, 120, 24, 24), back: :south },
  ]
  expect pulls(house, matched_by(:same_run)) == ["21 A R1", "22 A R2"]
  expect pulls(house, matched_by(:whole_room)) == ["21 A R1", "22 A R2", "23 A R2"]
  expect repair_of(house, matched_by(:whole_room)).quantity_of(:new_cabinets, [2]) == 4
  house.openings[0].kind = :doorway
  expect pulls(house, matched_by(:whole_room)) == ["21 A R1"]
}

test "under a foot of No wall carries a run into the next room, but doesn't make the two one" {
  var house = fixtures.wet_hall(Span(91, 121))
  house.openings[0].kind = :open
  house.patches = [puddle(1, rect(126, 30, 6, 6))]
  house.cabinets = [
    Cabinet { id: 21, room: 1, kind: :base, box: rect(120, 24, 24, 24), back: :south },
    Cabinet { id: 22, room: 3, kind: :base, box: rect(120, 48, 24, 24), back: :north },
    Cabinet { id: 23, room: 3, kind: :base, box: rect(180, 48, 24, 24), back: :north },
  ]
  expect pulls(house, matched_by(each(Matching.same_run, Matching.whole_room)))
    == ["21 A R1", "22 A R2"]
}

test "what boxes in a matched cabinet is reset, and neither brings flooring or baseboard" {
  var house = row_after_sink([:base, :base])
  house.cabinets.push(Cabinet {
    id: 24,
    room: 1,
    kind: :base,
    box: rect(48, 30, 24, 24),
    back: :west,
  })

  expect pulls(house, matched_by(:same_run)) == ["21 A R1", "22 A R2", "23 A R2", "24 A C5"]
  (matched, plain) = (repair_of(house, matched_by(:same_run)), repair_of(house, old_claim_rules))
  expect matched.quantity_of(:countertops, [1]) == 8
  for trade in [estimate.Trade.flooring, :baseboard] {
    expect matched.quantity_of(trade, [1]) == plain.quantity_of(trade, [1])
  }
}
