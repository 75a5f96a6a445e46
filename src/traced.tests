import ./samples { run }

test "a rule that's used again and again is named once" {
  derivation = run(
    "plot a width 9 depth 9 far 1",
    """
      rule peel: plot -> trim front 2 as strip, rest as plot
      rule air: plot, strip -> open
      """,
  )
  expect Traced.of(derivation).chain(derivation.layout.shapes.size - 1) == "peel ×4 > air"
}
