// What the rules' tests read back from a plan, as short lines of text.
import ./arrows
import ./plan { Plan }
import ./policy { Policy }

// Each arrow's opening, and the way that it points.
pub fn arrows_on(house: Plan, rules: Policy) -> List<Text> {
  arrows.of(house, rules).map(it => "{it.opening.id} {it.heading.name}")
}
