import ./fixtures { puddle, stain, three_rooms }
import ./geometry { rect }
import ./policy { example_rules }

fn cut(room: Int, side: Side, area: Rect) -> Part {
  Part { room, surface: :wallboard(room, side), area }
}

test "a cut goes to the next standard height that's a foot above the water" {
  heights = [1, 12, 13, 36, 37, 96].map(water => cut_height(example_rules, water, 96))
  expect heights == [24, 24, 48, 48, 96, 96]
}

test "standard heights may be unsorted, missing or above the ceiling" {
  expect cut_height(Policy { ..example_rules, cut_heights: [48, 16, 24] }, 4, 96) == 16
  expect cut_height(Policy { ..example_rules, cut_heights: [] }, 4, 96) == 96
  expect cut_height(Policy { ..example_rules, cut_heights: [120] }, 4, 96) == 96
}

test "a cut runs a foot past the water, but not round a corner" {
  parts = cuts(three_rooms(), example_rules, stain(1, :north, Span(6, 30), 14))
  expect parts == [cut(1, :north, rect(0, 0, 42, 48))]
}

test "a doorway is left out of a cut, but the wall above it isn't" {
  parts = cuts(three_rooms(), example_rules, stain(1, :east, Span(30, 48), 90))
  expect parts == [cut(1, :east, rect(18, 0, 30, 80)), cut(1, :east, rect(18, 80, 42, 16))]
}

test "water on the floor climbs only the walls that it reaches, and only if the company says" {
  at_wall = puddle(1, rect(36, 0, 24, 24))
  wicks = Policy { ..example_rules, wick_height: 6 }
  expect cuts(three_rooms(), example_rules, at_wall) == []
  expect cuts(three_rooms(), wicks, at_wall) == [cut(1, :north, rect(24, 0, 48, 24))]
  expect cuts(three_rooms(), wicks, puddle(1, rect(36, 1, 24, 24))) == []
}

test "water that passes through a doorway wets no wall" {
  wicks = Policy { ..example_rules, wick_height: 6 }
  expect cuts(three_rooms(), wicks, puddle(1, rect(100, 48, 40, 36))) == []
}

test "the far side of a wall is cut only where there's a room behind it" {
  both = Policy { ..example_rules, opens_far_side: true }
  shared_wall = stain(1, :east, Span(12, 24), 6)
  expect far_side(three_rooms(), both, shared_wall) == [cut(2, :west, rect(0, 0, 36, 24))]
  expect far_side(three_rooms(), example_rules, shared_wall) == []
  expect far_side(three_rooms(), both, stain(1, :west, Span(12, 24), 6)) == []
}
