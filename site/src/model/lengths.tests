expect [0, 7, 12, 150].map(text) == [`0"`, `7"`, `1'`, `12' 6"`]

test "twelve and a half feet can be written in many ways" {
  typed = each(
    `12' 6"`,
    `12'6`,
    `12'-6"`,
    "12 6",
    "12ft 6in",
    "12.5",
    `150"`,
    "150 inches",
    " 12.5 FEET ",
    "12\u{2019} 6\u{201d}",
  )
  expect read(typed, 12) == 150
}

test "a bare number is in the field's own unit" {
  expect read("30", 1) == 30 and read("3'", 1) == 36
}

test "anything else is refused" {
  expect read(each("", "wide", "-3", "3' -2", "1e99", "nan", `6" 12'`, "1 2 3"), 12) is none
}

test "what's shown reads back" (inches: u16) { expect read(text(inches), 12) == Int(inches) }

test "two numbers are one length only if the second is less than a foot" (feet: u8, inches: u8) {
  typed = each("{feet} {inches}", "{feet}' {inches}", "{feet}'-{inches}\"", "{feet}ft {inches}in")
  expect read(typed, each(1, 12)) == if inches < 12 { some(Int(feet) * 12 + inches) } else { none }
}

expect read(`5' 11.75"`, 12) == 72 and read(`5' 12"`, 12) is none
