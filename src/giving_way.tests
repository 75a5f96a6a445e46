import ./report
import ./samples { run }

test "falling back on a laxer rule is pointed out, unless a condition asked for it" {
  derivation = run(
    "plot a width 9 depth 5 far 1",
    """
      rule a: plot -> repeat width every 3 as bay
      rule wide: bay when width > 3 -> open
      rule strict: bay -> trim front 5 as yard, rest as house
      rule lax: bay -> open
      """,
  )
  expect report_lines(Traced.of(derivation)) == [
    "bay, 3 × 5 m, at (0, 0), on the ground",
    "  Rules: a > lax",
    "  Rule strict doesn't fit: its strips would leave nothing of the box.",
    "  Nor did it fit 2 other boxes.",
  ]
}

test "a laxer rule is pointed out in the report, even after a box that's unresolved" {
  derivation = run(
    "plot a width 9 depth 5 far 1",
    """
      rule a: plot -> split width into 3 as odd, rest as bay
      rule strict: odd, bay -> trim front 5 as yard, rest as house
      rule lax: bay -> open
      """,
  )
  expect report.describe(derivation, 9).ends_with("""
    Rules that didn't fit, where a later one was used
      bay, 6 × 5 m, at (3, 0), on the ground
        Rules: a > lax
        Rule strict doesn't fit: its strips would leave nothing of the box.

    """)
}
