import ./fixtures { cabinet, puddle, stain, wet_den }
import ./geometry { Span, rect }
import ./job { Job }
import ./plan { Cabinet, CabinetKind }
import ./policy { Painting }
import ./repair { Repair }

// Each line of paint, with its room, patch and rule, and then the whole estimate's total.
fn painted(house: Plan, painting: Painting) -> List<Text> {
  settings = Policy { painting }
  lines = Repair.of(Job { title: "", plan: house, policy: settings }).lines
  lines.all.filter(it => it.trade() is :wall_paint | :baseboard_paint).map(line => {
    (room, item, cause) = (line.heading.room, line.heading.item, line.heading.cause)
    patch = house.patch(cause.patch) else panic("no patch")
    "{room} {patch.letter()} {cause.rule.code} {item.label()} {line.quantity()}"
  }) + ["{lines.total(settings)}"]
}

const new_board = "1 A P1 Paint wall 10.00"
const new_trim = "1 A P1 Paint baseboard 5.00"

test "the den's new wallboard and baseboard are painted, unless paint is off" {
  expect painted(wet_den(), :new_work) == [new_board, new_trim, "83.50"]
  expect painted(wet_den(), :off) == ["65.00"]
}

// The square feet of the den's cut that show, with a 2-foot cabinet this far in front of them.
fn showing_behind(kind: CabinetKind, gap: Int, back: Side) -> Int {
  one = Cabinet { id: 21, room: 1, kind, box: rect(24, gap, 24, 24), back }
  house = Plan { ..wet_den(), cabinets: [one] }
  on_new_board(house, Policy {}, house.patches[0]).sum(it => it.area.area()) / 144
}

test showing_behind {
  :base, 0, :north       => 6
  :base, 0, :west        => 6
  :base, 1, :north       => 10
  :pantry, 0, :north     => 6
  :dishwasher, 0, :north => 6
  :upper, 0, :north      => 10
  :range, 0, :north      => 10
  :fridge, 0, :north     => 10
  :washer, 0, :north     => 10
}

test "new baseboard is painted where no wall is cut, and once where two patches need it" {
  var house = wet_den()
  house.patches = [puddle(1, rect(24, 0, 12, 12)), puddle(2, rect(36, 0, 12, 12))]
  expect painted(house, :new_work)[..2]
    == ["1 A P1 Paint baseboard 3.00", "1 B P1 Paint baseboard 1.00"]
}
