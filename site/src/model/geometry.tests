test "a hole in the middle leaves a frame" {
  pieces = rect(0, 0, 10, 10).without([rect(2, 3, 4, 5)])
  expect pieces == [rect(0, 0, 10, 3), rect(0, 3, 2, 5), rect(6, 3, 4, 5), rect(0, 8, 10, 2)]
  expect pieces.sum(it => it.area()) == 80
}

test "holes that overlap are taken out once" {
  pieces = rect(0, 0, 10, 10).without([rect(-5, -5, 10, 10), rect(3, 3, 4, 4)])
  expect pieces.sum(it => it.area()) == 100 - 25 - 16 + 4
}

test "rectangles that only touch don't overlap" {
  expect not rect(0, 0, 10, 10).overlaps(rect(10, 0, 10, 10))
  expect rect(0, 0, 10, 10).without([rect(10, 0, 10, 10)]) == [rect(0, 0, 10, 10)]
}
