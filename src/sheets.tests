import big { Integer }
import ./derive { Derivation }
import ./report
import ./samples { run }

// Gives each sheet's title, and then the key, label and state of its parts.
fn outline(derivation: Derivation, floor: Int? = none) -> List<Text> {
  of(Traced.of(derivation), floor.map(number => Integer.from_int(number))).map(sheet => {
    "{sheet.title()}: {sheet.rows.map(row => row[..3].join(" ")).join(", ")}"
  })
}

test "a tall floor and an unresolved box show on the plans that cut them" {
  derivation = run(
    "plot a width 9 depth 9 far 9",
    """
      rule a: plot -> split width into rest as low, rest as tall, 0.001 as odd
      rule b: low -> stack 2 floors of 3 as flat, rest as attic
      rule c: tall -> stack 1 floor of 5 as hall
      rule d: flat, hall -> built
      """,
  )
  expect outline(derivation) == [
    "Ground plan: 1 flat built, 2 hall built, ?3 odd UNRESOLVED",
    "Plan at 3 m: 1 flat built, 2 hall built from below, ?3 odd UNRESOLVED from below",
    "Plan at 6 m: ?1 attic UNRESOLVED, ?2 odd UNRESOLVED from below",
  ]
}

test "a refused floor is marked beside the ones that were added" {
  derivation = run(
    "plot a width 10 depth 10 allowance 150",
    """
      rule a: plot -> split width into rest as wing, rest as wing
      rule b: wing -> stack floors of 3 as flat
      rule c: flat -> built
      """,
  )
  expect outline(derivation)
    == ["Ground plan: 1 flat built, 2 flat built", "Plan at 3 m: 1 flat built, x2 wing refused"]
}

test "a floor that's unresolved inside is a floor, but a box that's refused or in the open isn't" {
  derivation = run(
    "plot a width 15 depth 10 allowance 200",
    """
      rule a: plot -> split width into rest as low, rest as tall, rest as late
      rule b: low -> stack 1 floor of 2 as flat, rest as attic
      rule c: tall -> stack floors of 3 as odd
      rule d: late -> stack floors of 4 as flat
      rule e: flat -> built
      """,
  )
  expect outline(derivation, floor: 1) == [
    "Ground plan: 1 flat built, ?2 odd UNRESOLVED, 3 flat built",
    "Plan at 2 m: ?1 attic UNRESOLVED, ?2 odd UNRESOLVED from below, 3 flat built from below",
    "Plan at 3 m: ?1 attic UNRESOLVED from below, ?2 odd UNRESOLVED, 3 flat built from below",
  ]
  expect outline(derivation, floor: 2) == outline(derivation, floor: 1)
  expect not report.describe(derivation, 9, Integer.from_int(1)).contains("has no floor")
  expect report.describe(derivation, 9, Integer.from_int(2))
    .contains("has no floor 2.\n\nGround plan\n")
}

test "one floor's plans aren't merged, however many are alike" {
  // The wings begin their floor 3 at 3, 4, 5 and 6 m, and from 4 m up the plans are alike.
  derivation = run(
    "plot a width 4 depth 1 far 99",
    """
      rule a: plot -> repeat width every 1 as wing
      rule b: wing -> stack 1 floor of 1 + setback.left as flat, rest as upper
      rule c: upper -> stack 7 - elevation floors of 1 as flat
      rule d: flat -> built
      """,
  )
  expect of(Traced.of(derivation), none).last()?.title() == "Plan at 4, 5, 6 m"
  expect of(Traced.of(derivation), Integer.from_int(3)).map(sheet => sheet.title())
    == ["Plan at 3 m", "Plan at 4 m", "Plan at 5 m", "Plan at 6 m"]
}
