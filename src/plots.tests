fn problem(text: Str) -> Text {
  _ = parse(text) catch e { return "{e.line}:{e.column} {e.message}" }
  "none"
}

test "plots are read in order, with their roads" {
  plots = parse("""
    \u{feff}# Ward 4
    plot corner
      width 12 depth 18.5
      road front 9  # मुख्य सड़क
      road left 4.5
      far 1.5
    plot 7B width 6 depth 10 allowance 90.25
    """)
  roads = Map<Side, Dimension>.of_pairs([(:front, 9000), (:left, 4500)])
  expect plots == [
    Plot { name: "corner", width: 12_000, depth: 18_500, roads, allowance: 333_000_000 },
    Plot { name: "7B", width: 6000, depth: 10_000, roads: Map(), allowance: 90_250_000 },
  ]
}

test "a floor area ratio is never rounded up" {
  expect parse("plot a width 0.001 depth 0.001 far 1.999999")[0].allowance == 1
}

test "a size has to be whole millimetres, and in range" {
  size = each("0", "0.0005", "1000000.001", "1.2.3", "99999999999999999999")
  expect problem("plot a width {size} depth 1 far 1")
    == "1:14 expected metres from 0.001 to 1000000, with up to 3 decimals, but found `{size}`"
}

test "mistakes are reported where they are" {
  plot = "plot a width 5 depth 5"
  expect problem("") == "1:1 expected `plot`"
  expect problem(plot) == "1:23 expected `road`, `allowance` or `far`"
  expect problem("{plot} far 1\n{plot} far 2") == "2:1 two plots are named a"
  expect problem("{plot}\nroad left 3 road left 4") == "2:18 the left already has a road"
  expect problem("{plot}\nroad north 3")
    == "2:6 expected front, rear, left or right, but found `north`"
  expect problem("{plot}\nfar 999999999999").starts_with("2:5 expected a ratio")
  expect problem("{plot}\nallowance -1").starts_with("2:11 expected square metres")
}
