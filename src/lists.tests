import ./giving_way
import ./samples { run }

test "an unresolved box is reported with why each rule didn't fit" {
  derivation = run(
    "plot a width 9 depth 5 far 1",
    """
      rule a: plot -> split width into 4 as house, rest as shed
      rule b: house when width > 4 -> open
      rule c: house -> repeat depth every 6 as bay
      """,
  )
  expect unresolved(Traced.of(derivation)) == [
    "house, 4 × 5 m, at (0, 0), on the ground",
    "  Rules: a",
    "  Rule b doesn't fit: its condition is false.",
    "  Rule c doesn't fit: it needs more than the box's depth of 5 m.",
    "shed, 5 × 5 m, at (4, 0), on the ground",
    "  Rules: a",
    "  There is no rule for the label shed.",
  ]
  expect giving_way.report_lines(Traced.of(derivation)).is_empty()
}

table Reason | draft: Str                                | words: Str {
  circle     | "plot -> relabel as plot"                 | "it has already been used on this very box, and would go round in a circle"
  negative   | "plot -> trim left 1 - 2 as x, rest as x" | "one of its sizes is negative"
  gap        | "plot -> split width into 8 as x"         | "its pieces don't fill the box's width of 9 m"
  tiny       | "plot -> repeat depth every 0 as x"       | "its size is less than a millimetre"
  low        | "plot -> stack 0.5 floors of 3 as x"      | "it comes to less than one floor"
  outdoors   | "plot -> built"                           | "the box isn't part of a floor, since nothing has been stacked there"
}

test "each reason for not fitting is put in words" {
  reason = each(Reason.all)
  derivation = run("plot a width 9 depth 5 far 1", "rule a: {reason.draft}")
  expect unresolved(Traced.of(derivation)).last() == "  Rule a doesn't fit: {reason.words}."
}
