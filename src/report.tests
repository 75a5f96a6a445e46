import ./samples { run }

test "a rule that's used again and again is named once" {
  derivation = run(
    "plot a width 9 depth 9 far 1",
    """
      rule peel: plot -> trim front 2 as strip, rest as plot
      rule air: plot, strip -> open
      """,
  )
  expect Traced.of(derivation).chain(derivation.layout.shapes.size - 1) == "peel ×4 > air"
}

test "an unresolved box is reported with why each rule didn't fit" {
  derivation = run(
    "plot a width 9 depth 5 far 1",
    """
      rule a: plot -> split width into 4 as house, rest as shed
      rule b: house when width > 4 -> open
      rule c: house -> repeat depth every 6 as bay
      """,
  )
  expect unresolved(Traced.of(derivation)) == [
    "house, 4 × 5 m, at (0, 0), on the ground",
    "  Rules: a",
    "  Rule b doesn't fit: its condition is false.",
    "  Rule c doesn't fit: it needs more than the box's depth of 5 m.",
    "shed, 5 × 5 m, at (4, 0), on the ground",
    "  Rules: a",
    "  There is no rule for the label shed.",
  ]
  expect giving_way.report_lines(Traced.of(derivation)).is_empty()
}

table Reason | draft: Str                                | words: Str {
  circle     | "plot -> relabel as plot"                 | "it has already been used on this very box, and would go round in a circle"
  negative   | "plot -> trim left 1 - 2 as x, rest as x" | "one of its sizes is negative"
  gap        | "plot -> split width into 8 as x"         | "its pieces don't fill the box's width of 9 m"
  tiny       | "plot -> repeat depth every 0 as x"       | "its size is less than a millimetre"
  low        | "plot -> stack 0.5 floors of 3 as x"      | "it comes to less than one floor"
  outdoors   | "plot -> built"                           | "the box isn't part of a floor, since nothing has been stacked there"
}

test "each reason for not fitting is put in words" {
  reason = each(Reason.all)
  derivation = run("plot a width 9 depth 5 far 1", "rule a: {reason.draft}")
  expect unresolved(Traced.of(derivation)).last() == "  Rule a doesn't fit: {reason.words}."
}

test "ground that's refused or unresolved isn't counted as open" {
  derivation = run(
    "plot a width 10 depth 10 allowance 15",
    """
      rule a: plot -> split width into 1 as wing, 2 as wing, 3 as odd, 4 as yard
      rule b: wing -> stack 1 floor of 3 as flat
      rule c: yard -> open
      """,
  )
  expect figures(derivation) == """
    Floor area: 10 m² of 15 m² allowed, FAR 0.10
    Height: 3 m, in 1 floor
    Ground: 10 m² covered, 40 m² open, 20 m² refused, 30 m² unresolved

    """
}

test "every exemption has a line, in the order written, with its cap however large or small" {
  huge = "9".repeat(40)
  derivation = run(
    "plot a width 10 depth 10 allowance 100",
    """
      exempt stairs, lift up to {huge}.5
      exempt spare
      exempt duct up to 1 / 30000
      exempt bin up to 1 - 2
      rule a: plot -> stack floors of 3 as storey
      rule b: storey -> split width into 1 as lift, 2 as stairs, 1 as duct, 1 as bin, rest as flat
      rule c: lift, stairs, duct, bin, flat -> built
      rule d: spare -> relabel as spare
      """,
  )
  expect floor_area(derivation) == [
    "Floor area: 100 m² built, 69.999967 m² counted of 100 m² allowed, FAR 0.69",
    "Exempt stairs, lift: 30 m² of 30 m², up to {huge}.5 m²",
    "Exempt spare: 0 m² of 0 m²",
    "Exempt duct: 0.000033 m² of 10 m², up to 0.000033 m²",
    "Exempt bin: 0 m² of 10 m², up to 0 m²",
  ]
  expect refusals(Traced.of(derivation)).last()
    == "  Another 70 m² would make 139.999967 m², and 100 m² is allowed."
}
