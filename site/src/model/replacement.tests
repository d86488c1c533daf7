import ./fixtures { cabinet, corner_kitchen, puddle, stain, three_rooms }
import ./geometry { Span, rect }
import ./job { Job }
import ./plan { CabinetKind, Condition }
import ./repair { Repair }

fn repair_of(house: Plan, settings: Policy) -> Repair {
  Repair.of(Job { title: "", plan: house, policy: settings })
}

// Each cabinet that comes out, with the rule that it's charged to.
fn pulls(house: Plan, settings: Policy) -> List<Text> {
  repair_of(house, settings).ledger.entries.filter_map(entry => {
    :cabinet(id) = entry.part.surface else return none
    "{id} {entry.cause.rule.code}"
  })
}

// What becomes of one cabinet, with R1's switch on and then off.
fn fate(kind: CabinetKind, condition: Condition, patch: Patch) -> (Text, Text) {
  one = Cabinet { ..cabinet(21, kind, 24), condition }
  house = Plan { ..three_rooms(), cabinets: [one], patches: [patch] }
  (
    pulls(house, Policy { replaces_wet_cabinets: true }).join(", "),
    pulls(house, Policy {}).join(", "),
  )
}

const under = puddle(1, rect(30, 6, 6, 6))
const behind = stain(1, :north, Span(30, 36), 60)
const away = puddle(1, rect(72, 72, 6, 6))

test fate {
  :base, :by_the_rules, under       => ("21 R1", "21 C1")
  :base, :by_the_rules, behind      => ("21 C3", "21 C3")
  :base, :dries_out, under          => ("21 C1", "21 C1")
  :base, :ruined, under             => ("21 R1", "21 R1")
  :base, :ruined, behind            => ("21 R1", "21 R1")
  :base, :ruined, away              => ("", "")
  :upper, :by_the_rules, under      => ("", "")
  :upper, :ruined, under            => ("", "")
  :upper, :ruined, behind           => ("21 R1", "21 R1")
  :dishwasher, :by_the_rules, under => ("21 C1", "21 C1")
  :fridge, :ruined, under           => ("21 C1", "21 C1")
}

test "a Ruined cabinet is replaced if flooring is laid under it, but not if it only blocks another" {
  ruined_base = Cabinet { ..cabinet(21, :base, 24), condition: :ruined }
  floored = Plan { ..three_rooms(), cabinets: [ruined_base], patches: [away] }
  expect pulls(floored, Policy { floors_under_built_ins: true }) == ["21 R1"]

  var corner = corner_kitchen(6)
  corner.cabinets[2].condition = :ruined
  expect pulls(corner, Policy {}) == ["21 C3", "23 C5"]
}

test "each kind is priced by its width, once, however many patches reach it" {
  (kind, expected) = each(
    (CabinetKind.base, "Replace base cabinet 2.00 520.00"),
    (CabinetKind.sink, "Replace sink base 3.00 780.00"),
    (CabinetKind.vanity, "Replace vanity 3.00 780.00"),
    (CabinetKind.pantry, "Replace pantry 2.00 840.00"),
    (CabinetKind.upper, "Replace wall cabinet 2.50 475.00"),
  )
  house = Plan {
    ..three_rooms(),
    cabinets: [Cabinet { ..cabinet(21, kind, 24), condition: :ruined }],
    patches: [behind, puddle(2, rect(30, 6, 6, 6)), puddle(3, rect(24, 0, 24, 24))],
  }

  repair = repair_of(house, Policy {})
  lines = repair.lines.all.filter(it => it.trade() is :cabinets | :new_cabinets)
  expect lines.map(it => "{it.heading.item.label()} {it.quantity()} {it.amount(Policy {})}")
    == [expected]
  expect repair.quantity_of(:cabinets, [1]) == 1 and repair.quantity_of(:cabinets, [2, 3]) == 0
}
