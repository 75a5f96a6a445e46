fn region(
  left: Length,
  right: Length,
  front: Length,
  rear: Length,
  fill: Fill,
  key: Str,
) -> Region {
  width = Span { start: left, end: right }
  Region { width, depth: Span { start: front, end: rear }, fill, key, label: "hall" }
}

test "a plan has walls, fills, keys and roads" {
  plot = plots.parse("plot a width 10 depth 6 road front 9 road left 4 far 1")[0]
  regions = [
    region(0, 10_000, 0, 2000, :dots, "1"),
    region(0, 5000, 2000, 6000, :blank, "2"),
    region(5000, 7500, 2000, 4000, :queries, "?3"),
  ]
  expect draw(plot, regions, 20) == """
    ░░ ┌─────────┬─────────┐
    ░░ │         │·········│
    ░░ │ 2 hall  ├────┐····│
    ░░ │         │ ?3 │····│
    ░░ ├─────────┴────┴────┤
    ░░ │····· 1 hall ······│
    ░░ └───────────────────┘
    ░░░░░░░ road 9 m ░░░░░░░

    """
}

test "roads at the rear and the right are drawn there" {
  plot = plots.parse("plot a width 10 depth 3 road rear 7.5 road right 4 far 1")[0]
  expect draw(plot, [region(0, 10_000, 0, 3000, :crosses, "x1")], 14) == """
    ░░░ road 7.5 m ░░░
    ┌─────────────┐ ░░
    │xx x1 hall xx│ ░░
    └─────────────┘ ░░

    """
}

test "a region of one millimetre still shows its key" {
  plot = plots.parse("plot a width 1000 depth 100 far 1")[0]
  expect draw(plot, [region(0, 1, 99_999, 100_000, :queries, "?12")], 10) == """
    ┌───┬─────┐
    │?12│·····│
    ├───┘·····│
    └─────────┘

    """
}

test "equal parts are drawn equal, wherever the walls of another row fall" {
  plot = plots.parse("plot a width 12 depth 4 far 1")[0]
  thirds = List.filled_by(3, at => region(4000 * at, 4000 * (at + 1), 0, 2000, :blank, "1{at}"))
  quarters =
    List.filled_by(4, at => region(3000 * at, 3000 * (at + 1), 2000, 4000, :blank, "2{at}"))
  expect draw(plot, thirds + quarters, 24) == """
    ┌─────┬─────┬─────┬─────┐
    │ 20  │ 21  │ 22  │ 23  │
    ├─────┴─┬───┴───┬─┴─────┤
    │10 hall│11 hall│12 hall│
    └───────┴───────┴───────┘

    """
}
