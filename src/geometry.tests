fn block(left: Length, right: Length, front: Length, rear: Length) -> Block {
  Block {
    width: Span { start: left, end: right },
    depth: Span { start: front, end: rear },
    height: Span { start: 0, end: 3 },
  }
}

test "a split lays its pieces out from the left or the front" {
  expect block(2, 12, 0, 5).split(:width, [3, 7]) == [block(2, 5, 0, 5), block(5, 12, 0, 5)]
  expect block(2, 12, 0, 5).split(:depth, [1, 4]) == [block(2, 12, 0, 1), block(2, 12, 1, 5)]
}

test "sizes that leave a gap or spill over are refused" {
  expect block(2, 12, 0, 5).split(:width, [3, each(6, 8)]) is none
}

test "a corner goes to the strip that's trimmed first" {
  strips = [Strip { side: :rear, size: 2 }, Strip { side: :left, size: 1 }]
  expect block(0, 10, 0, 8).trim(strips)
    == [block(0, 10, 6, 8), block(0, 1, 0, 6), block(1, 10, 0, 6)]
}

test "a trim has to leave something" {
  strips = [Strip { side: :front, size: 5 }, Strip { side: :rear, size: 3 }]
  expect block(0, 10, 0, 8).trim(strips) is none
  expect block(0, 10, 0, 9).trim(strips)?.last() == block(0, 10, 5, 6)
}
