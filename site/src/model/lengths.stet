// Lengths as an adjuster writes them, in feet and inches.
import ./geometry { Rect }

pub fn text(inches: Int) -> Text {
  (feet, rest) = (inches / 12, inches % 12)
  if feet == 0 { "{rest}\"" } else if rest == 0 { "{feet}'" } else { "{feet}' {rest}\"" }
}

pub fn size_text(box: Rect) -> Text { "{text(box.x.length())} × {text(box.y.length())}" }

expect [0, 7, 12, 150].map(text) == [`0"`, `7"`, `1'`, `12' 6"`]
