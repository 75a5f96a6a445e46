import ./lists
import ./samples { run }
import ./traced { Traced }

test "ground that's refused or unresolved isn't counted as open" {
  derivation = run(
    "plot a width 10 depth 10 allowance 15",
    """
      rule a: plot -> split width into 1 as wing, 2 as wing, 3 as odd, 4 as yard
      rule b: wing -> stack 1 floor of 3 as flat
      rule c: yard -> open
      """,
  )
  expect of(derivation) == """
    Floor area: 10 m² of 15 m² allowed, FAR 0.10
    Height: 3 m, in 1 floor
    Ground: 10 m² covered, 40 m² open, 20 m² refused, 30 m² unresolved

    """
}

test "every exemption has a line, in the order written, with its cap however large or small" {
  huge = "9".repeat(40)
  derivation = run(
    "plot a width 10 depth 10 allowance 100",
    """
      exempt stairs, lift up to {huge}.5
      exempt spare
      exempt duct up to 1 / 30000
      exempt bin up to 1 - 2
      rule a: plot -> stack floors of 3 as storey
      rule b: storey -> split width into 1 as lift, 2 as stairs, 1 as duct, 1 as bin, rest as flat
      rule c: lift, stairs, duct, bin, flat -> built
      rule d: spare -> relabel as spare
      """,
  )
  expect floor_area(derivation) == [
    "Floor area: 100 m² built, 69.999967 m² counted of 100 m² allowed, FAR 0.69",
    "Exempt stairs, lift: 30 m² of 30 m², up to {huge}.5 m²",
    "Exempt spare: 0 m² of 0 m²",
    "Exempt duct: 0.000033 m² of 10 m², up to 0.000033 m²",
    "Exempt bin: 0 m² of 10 m², up to 0 m²",
  ]
  expect lists.refusals(Traced.of(derivation)).last()
    == "  Another 70 m² would make 139.999967 m², and 100 m² is allowed."
}
