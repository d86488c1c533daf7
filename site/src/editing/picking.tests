import ../model/sample

test "a click on the sample's wide wall cabinet picks it, and not what's under it" {
  expect thing_at(sample.house(), Point { x: each(184, 210, 226), y: 10 })?.id() == 28
}
