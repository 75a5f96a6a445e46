import ./measure { metres }

const corner_plot = "plot a width 10 depth 20 road front 9 road left 6 far 1"

fn run(draft: Str, plot: Str = corner_plot) -> Derivation {
  derive(plots.parse(plot)[0], rules.parse(draft), max_boxes: 1000)
}

// Describes each part, with the rules behind it.
fn Derivation.parts(self) -> List<Text> {
  var lines = List<Text>()
  for id, shape in @layout.shapes {
    if not shape.is_part() { continue }
    size = "{metres(shape.block.width.size())}x{metres(shape.block.depth.size())}"
    lines.push("{shape.label} {size} {shape.fate}: {@layout.chain(id).join(" ")}")
  }

  lines
}

test "rules replace boxes, and each part remembers its chain" {
  expect run("""
    rule setbacks: plot -> trim front 3 as yard, rest as envelope
    rule wings: envelope -> split width into 4 as wing, rest as yard
    rule bays: wing -> repeat depth every 8 as bay
    rule yards: yard -> open
    """)
      .parts()
    == [
      "yard 10x3 open: setbacks yards",
      "yard 6x17 open: setbacks wings yards",
      "bay 4x8.5 unresolved: setbacks wings bays",
      "bay 4x8.5 unresolved: setbacks wings bays",
    ]
}

test "the first rule that fits is used, and the misses are kept" {
  derivation = run("""
    rule wide_road: plot when road.front > 9 -> open
    rule too_deep: plot -> trim front 20 as yard, rest as house
    rule fits: plot -> relabel as house
    rule later: plot -> open
    """)
  expect derivation.parts() == ["house 10x20 unresolved: fits"]
  expect derivation.misses.get(0) == [
    Miss { rule: "wide_road", reason: :condition_false },
    Miss { rule: "too_deep", reason: :nothing_left },
  ]
}

test "conditions see the box, the plot and its roads" {
  condition = each(
    "width = 5 and depth = 17 and area = 85",
    "plot.width = 10 and plot.depth = 20 and plot.area = 200",
    "road.front = 9 and road.left = 6 and road.rear = 0 and road.right = 0",
    "setback.front = 1 and setback.rear = 2 and setback.left = 4.5 and setback.right = 0.5",
  )
  expect run("""
    rule a: plot -> trim front 1 as y, rear 2 as y, left 4.5 as y, right 0.5 as y, rest as core
    rule b: core when {condition} -> open
    """)
      .parts()
      .last()
    == "core 5x17 open: a b"
}

test "rules that go round in a circle leave the box unresolved" {
  derivation = run("rule a: plot -> relabel as x  rule b: x -> trim left 0 as y, rest as plot")
  expect derivation.parts() == ["plot 10x20 unresolved: a b"]
  expect derivation.misses.get(2) == [Miss { rule: "a", reason: :already_used }]
}

test "a rule can be used again on a smaller box" {
  expect run("rule peel: plot -> trim front 8 as strip, rest as plot").parts().last()
    == "plot 10x4 unresolved: peel peel"
}

test "a draft that runs away or divides by zero is stopped" {
  action = each("repeat width every 0.001 as x", "split depth into rest as plot, rest as plot")
  expect run("rule a: plot -> {action}") fails Stopped {
    rule: "a",
    line: 1,
    cause: :too_many_boxes,
  }

  expect run("\nrule a: plot when 1 / road.rear > 0 -> open") fails Stopped {
    rule: "a",
    line: 2,
    cause: :division_by_zero,
  }
}
