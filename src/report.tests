import ./rules

fn run(plot: Str, draft: Str) -> Derivation {
  derive.derive(plots.parse(plot)[0], rules.parse(draft), max_boxes: 1000)
}

// Gives each sheet's title, and then the key, label and state of its parts.
fn outline(derivation: Derivation) -> List<Text> {
  sheets(derivation.layout).map(sheet => {
    "{sheet.title()}: {sheet.rows.map(row => row[..3].join(" ")).join(", ")}"
  })
}

test "a tall floor and an unresolved box show on the plans that cut them" {
  derivation = run(
    "plot a width 9 depth 9 far 9",
    """
      rule a: plot -> split width into rest as low, rest as tall, 0.001 as odd
      rule b: low -> stack 2 floors of 3 as flat, rest as attic
      rule c: tall -> stack 1 floor of 5 as hall
      rule d: flat, hall -> built
      """,
  )
  expect outline(derivation) == [
    "Ground plan: 1 flat built, 2 hall built, ?3 odd UNRESOLVED",
    "Plan at 3 m: 1 flat built, 2 hall built from below, ?3 odd UNRESOLVED from below",
    "Plan at 6 m: ?1 attic UNRESOLVED, ?2 odd UNRESOLVED from below",
  ]
}

test "a refused floor is marked beside the ones that were added" {
  derivation = run(
    "plot a width 10 depth 10 allowance 150",
    """
      rule a: plot -> split width into rest as wing, rest as wing
      rule b: wing -> stack floors of 3 as flat
      rule c: flat -> built
      """,
  )
  expect outline(derivation)
    == ["Ground plan: 1 flat built, 2 flat built", "Plan at 3 m: 1 flat built, x2 wing refused"]
}

test "a rule that's used again and again is named once" {
  derivation = run(
    "plot a width 9 depth 9 far 1",
    """
      rule peel: plot -> trim front 2 as strip, rest as plot
      rule air: plot, strip -> open
      """,
  )
  expect chain(derivation.layout, derivation.layout.shapes.size - 1) == "peel ×4 > air"
}
