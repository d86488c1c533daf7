// Pieces that several sentences share.
import ../model/plan { Patch }
import ../model/rule { Rule }

// As in "for patch A, under F1: wet flooring".
pub fn charged_to(patch: Patch, rule: Rule) -> Text {
  "for patch {patch.letter()}, under {rule.code}: {rule.title.lower_ascii()}"
}

// As in "tile, carpet or laminate", where the conjunction is "or".
pub fn listed(items: [Text], conjunction: Str) -> Text {
  last = items.last() else return ""
  if items.size == 1 { last } else { "{items[..items.size - 1].join(", ")} {conjunction} {last}" }
}
