// What the rules' tests read back from a plan, as short lines of text.
import ./arrows
import ./estimate { Heading, Line }
import ./job { Job }
import ./ledger { Cause }
import ./plan { Plan }
import ./policy { Policy }
import ./repair { Repair }

pub fn repair_of(house: Plan, rules: Policy) -> Repair {
  Repair.of(Job { title: "", plan: house, policy: rules })
}

// Each line's room, patch, rule, work, quantity and amount, and then the total.
pub fn summary(house: Plan, rules: Policy) -> List<Text> { summary_where(house, rules, _ => true) }

// The total is still that of the whole estimate.
pub fn summary_where(house: Plan, rules: Policy, is_wanted: fn(Line) -> Bool) -> List<Text> {
  lines = repair_of(house, rules).lines
  lines.all.filter(is_wanted).map(line => {
    Heading { room, item, cause } = line.heading
    "{room} {patch_and_rule(house, cause)} {item.label()} {line.quantity()} {line.amount(rules)}"
  }) + ["{lines.total(rules)}"]
}

// Each cabinet that comes out, with the patch and the rule that it's charged to.
pub fn pulls(house: Plan, rules: Policy) -> List<Text> {
  repair_of(house, rules).ledger.entries.filter_map(entry => {
    :cabinet(id) = entry.part.surface else return none
    "{id} {patch_and_rule(house, entry.cause)}"
  })
}

fn patch_and_rule(house: Plan, cause: Cause) -> Text {
  patch = house.patch(cause.patch) else panic("no patch")
  "{patch.letter()} {cause.rule.code}"
}

// Each arrow's opening, and the way that it points.
pub fn arrows_on(house: Plan, rules: Policy) -> List<Text> {
  arrows.of(house, rules).map(it => "{it.opening.id} {it.heading.name}")
}
