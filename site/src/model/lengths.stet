// Lengths as an adjuster writes them, in feet and inches.
import ./geometry { Rect }

// This is longer than any plan, which has its own limits.
const longest = 1_000_000.0

pub fn text(inches: Int) -> Text {
  (feet, rest) = (inches / 12, inches % 12)
  if feet == 0 { "{rest}\"" } else if rest == 0 { "{feet}'" } else { "{feet}' {rest}\"" }
}

pub fn size_text(box: Rect) -> Text { "{text(box.x.length())} × {text(box.y.length())}" }

// Reads 12' 6", 12ft 6in, 12 6, 150" or 12.5', to the nearest inch. A number by itself counts in
// the field's own unit, which is `bare_unit` inches. 24 48 is refused, since it's two lengths.
pub fn read(typed: Str, bare_unit: Int) -> Int? {
  var marked = typed.lower_ascii()
  for (spelling, mark) in spellings { marked = marked.replace(spelling, mark) }
  match marked.words().list() {
    [number] => inches_in(number, bare_unit)
    [number, "\""] => inches_in(number, 1)
    [feet, "'"] => inches_in(feet, 12)
    [feet, inches] | [feet, "'", inches] | [feet, "'", inches, "\""] =>
      (try inches_in(feet, 12)) + (try inches_in(inches, 1, below: 12.0))
    else => none
  }
}

// A phone's keyboard curls the marks as they're typed.
const spellings: List<(Text, Text)> = [
  ("feet", "'"), ("ft", "'"), ("\u{2019}", "'"), ("\u{2032}", "'"),
  ("inches", "\""), ("in", "\""), ("\u{201d}", "\""), ("\u{2033}", "\""), ("''", "\""),
  ("'-", "'"), ("'", " ' "), ("\"", " \" "),
]

fn inches_in(number: [u8], unit: Int, below: F64 = longest) -> Int? {
  inches = (try (try number.utf8()).to_float()) * F64(unit)
  if not (0.0 <= inches < below) { return none }
  inches.round().to_int()
}
