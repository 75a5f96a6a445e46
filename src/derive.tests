import ./chains { Chains }
import ./measure { metres, square_metres }
import ./samples { run }

const corner_plot = "plot a width 10 depth 20 road front 9 road left 6 far 1"

// Describes each part, with the rules behind it.
fn Derivation.parts(self) -> List<Text> {
  var lines = List<Text>()
  chains = Chains.of(@layout)
  for id, shape in @layout.shapes {
    if not shape.is_part() { continue }
    size = "{metres(shape.block.width.size())}x{metres(shape.block.depth.size())}"
    chain = chains.behind(id).flat_map(each => List.filled(each.times, each.rule))
    lines.push("{shape.label} {size} {shape.fate}: {chain.join(" ")}")
  }

  lines
}

test "rules replace boxes, and each part remembers its chain" {
  expect run(corner_plot, """
    rule setbacks: plot -> trim front 3 as yard, rest as envelope
    rule wings: envelope -> split width into 4 as wing, rest as yard
    rule bays: wing -> repeat depth every 8 as bay
    rule yards: yard -> open
    """)
      .parts()
    == [
      "yard 10x3 open: setbacks yards",
      "yard 6x17 open: setbacks wings yards",
      "bay 4x8.5 unresolved: setbacks wings bays",
      "bay 4x8.5 unresolved: setbacks wings bays",
    ]
}

test "the first rule that fits is used, and the misses are kept" {
  derivation = run(corner_plot, """
    rule wide_road: plot when road.front > 9 -> open
    rule too_deep: plot -> trim front 20 as yard, rest as house
    rule fits: plot -> relabel as house
    rule later: plot -> open
    """)
  expect derivation.parts() == ["house 10x20 unresolved: fits"]
  expect derivation.misses.get(0) == [
    Miss { rule: "wide_road", reason: :condition_false },
    Miss { rule: "too_deep", reason: :nothing_left },
  ]
}

test "conditions see the box, the plot and its roads" {
  condition = each(
    "width = 5 and depth = 17 and area = 85",
    "plot.width = 10 and plot.depth = 20 and plot.area = 200",
    "road.front = 9 and road.left = 6 and road.rear = 0 and road.right = 0",
    "setback.front = 1 and setback.rear = 2 and setback.left = 4.5 and setback.right = 0.5",
  )
  expect run(corner_plot, """
    rule a: plot -> trim front 1 as y, rear 2 as y, left 4.5 as y, right 0.5 as y, rest as core
    rule b: core when {condition} -> open
    """)
      .parts()
      .last()
    == "core 5x17 open: a b"
}

test "rules that go round in a circle leave the box unresolved" {
  derivation =
    run(corner_plot, "rule a: plot -> relabel as x  rule b: x -> trim left 0 as y, rest as plot")
  expect derivation.parts() == ["plot 10x20 unresolved: a b"]
  expect derivation.misses.get(2) == [Miss { rule: "a", reason: :already_used }]
}

test "a rule can be used again on a smaller box" {
  expect run(corner_plot, "rule peel: plot -> trim front 8 as strip, rest as plot").parts().last()
    == "plot 10x4 unresolved: peel peel"
}

test "a draft that runs away or divides by zero is stopped" {
  action = each("repeat width every 0.001 as x", "split depth into rest as plot, rest as plot")
  expect run(corner_plot, "rule a: plot -> {action}") fails Stopped {
    rule: "a",
    line: 1,
    cause: :too_many_boxes,
  }

  expect run(corner_plot, "\nrule a: plot when 1 / road.rear > 0 -> open") fails Stopped {
    rule: "a",
    line: 2,
    cause: :division_by_zero,
  }
}

// Describes each part by the height that it starts at.
fn Derivation.elevations(self) -> List<Text> {
  parts = @layout.shapes.filter(shape => shape.is_part())
  parts.map(part => "{part.label}@{metres(part.block.height.start)} {part.fate}")
}

test "a stack adds floors, and leaves a roof" {
  derivation = run(
    "plot a width 10 depth 20 far 9",
    """
      rule up: plot -> stack 2.9 floors of 3 as storey
      rule use: storey -> built
      """,
  )
  expect derivation.elevations() == ["storey@0 built", "storey@3 built", "roof@6 open"]
  expect derivation.parts()[1] == "storey 10x20 built: up use"
  expect derivation.layout.built == 400_000_000 and derivation.layout.covered == 200_000_000
}

test "a floor may use the last of the allowance, and not a square millimetre more" {
  (allowance, floors) = each(("400", 2), ("399.999999", 1), ("599.999999", 2), ("0", 0))
  plot = "plot a width 10 depth 20 allowance {allowance}"
  result = run(plot, "rule up: plot -> stack floors of 3 as storey").layout
  expect result.built == floors * 200_000_000
  expect result.shapes.last()?.fate == :refused(floors * 200_000_000, 200_000_000)
}

test "wings rise together, and a small one can use what a large one can't" {
  derivation = run(
    "plot a width 10 depth 10 allowance 220",
    """
      rule wings: plot -> split width into 8 as large, 2 as small
      rule up: large, small -> stack 3 floors of 3 as storey
      rule use: storey -> built
      """,
  )
  expect derivation.elevations() == [
    "storey@0 built",
    "storey@0 built",
    "storey@3 built",
    "large@6 refused(200000000, 80000000)",
    "storey@3 built",
    "storey@6 built",
    "roof@9 open",
  ]
}

test "what's above a stack can step back, and consult the area built so far" {
  derivation = run(
    "plot a width 10 depth 20 allowance 250",
    """
      rule base: plot -> stack 1 floor of 4 as shop, rest as upper
      rule step: upper when level = 1 and elevation = 4 and built = 200 and covered = 200 ->
        trim front depth - (allowance - built) / width as terrace, rest as tower
      rule top: tower -> stack 1 floor of 3 as flat
      rule use: shop, flat -> built
      rule air: terrace -> open
      """,
  )
  expect derivation.parts() == [
    "shop 10x20 built: base use",
    "terrace 10x15 open: base step air",
    "flat 10x5 built: base step top use",
    "roof 10x5 open: base step top",
  ]
}

test "`covered` is the ground floors alone, however many are above them" {
  derivation = run(
    "plot a width 10 depth 10 far 9",
    """
      rule wings: plot -> split width into 4 as wing, 2 as yard, 4 as wing
      rule base: wing -> stack 2 floors of 3 as storey, rest as upper
      rule coverage: upper when covered = 80 and built = 160 -> open
      """,
  )
  expect derivation.elevations().count(part => part == "upper@6 open") == 2
}

test "the pieces of an upper floor, or of the air above one, keep its level" {
  action = each(
    "split width into rest as piece, rest as piece",
    "trim front 1 as piece, rest as piece",
    "repeat depth every 10 as piece",
  )
  derivation = run(
    "plot a width 10 depth 20 far 9",
    """
      rule base: plot -> stack 2 floors of 3 as storey, rest as upper
      rule cut: storey, upper -> {action}
      rule check: piece when level = elevation / 3 -> relabel as found
      """,
  )
  found = derivation.layout.shapes.filter(shape => shape.label == "found")
  expect found.map(shape => shape.level) == [0, 0, 1, 1, 2, 2]
}

test "a floor's height is rounded to the nearest millimetre, and a half goes up" {
  (height, millimetres) =
    each(("8 / 3", 2667), ("10 / 3", 3333), ("3.0005", 3001), ("3.00049", 3000), ("0.001", 1))
  derivation =
    run("plot a width 1 depth 1 far 9", "rule up: plot -> stack 2 floors of {height} as storey")
  floors = derivation.layout.shapes.filter(shape => shape.is_indoors)
  expect floors.map(floor => floor.block.height.end) == [millimetres, 2 * millimetres]
}

test "only a floor can be built, and a floor can't be opened or stacked on from inside" {
  derivation = run(corner_plot, """
    rule a: plot -> built
    rule b: plot -> stack 0.9 floors of 3 as storey
    rule c: plot -> stack 1 floor of 0 as storey
    rule d: plot -> stack 1 floor of 3 as storey
    rule e: storey -> open
    rule f: storey -> stack 1 floor of 1 as loft
    """)
  expect derivation.misses.values().flat_map(misses => misses.map(miss => miss.reason))
    == [:not_indoors, :no_floors, :step_too_small, :indoors, :indoors]
  expect derivation.elevations() == ["storey@0 unresolved", "roof@3 open"]
}

test "a stack that runs away is stopped" {
  plot = "plot a width 1 depth 1 far 100000"
  expect run(plot, "rule a: plot -> stack floors of 3 as x") fails Stopped {
    cause: :too_many_boxes,
    ..,
  }

  expect run(
    plot,
    "rule a: plot -> stack floors of {each("500000", "9".repeat(30))} as x",
  ) fails Stopped { cause: :too_high, .. }

  expect run(plot, "rule a: plot -> stack {"9".repeat(30)} floors of 3 as x") fails Stopped {
    cause: :too_many_boxes,
    ..,
  }
}

test "the allowance ends a stack, however many floors it asks for" {
  count = each("9223372036854775807", "9223372036854775808", "9".repeat(30))
  expect run(corner_plot, "rule up: plot -> stack {count} floors of 3 as storey").elevations()
    == ["storey@0 unresolved", "plot@3 refused(200000000, 200000000)"]
}

fn Derivation.labelled(self, label: Str) -> List<Text> {
  shapes = @layout.shapes.filter(shape => shape.label == label)
  shapes.map(shape => "{metres(shape.block.width.start)},{metres(shape.block.depth.start)}")
}

// The plot is two cells wide and two deep, and the front left one is a court.
table Touch    | condition: Str                                  | cells: Str {
  any_side     | "touches court"                                 | "5,0 0,10"
  one_side     | "touches court at left"                         | "5,0"
  wrong_side   | "touches court at right"                        | ""
  at_front     | "touches court at front"                        | "0,10"
  divided      | "touches row at rear"                           | "5,0"
  own_ancestor | "touches half at left or touches half at right" | ""
  any_road     | "touches road"                                  | "5,0 0,10"
  one_road     | "touches road at left"                          | "0,10"
  no_road      | "touches road at rear"                          | ""
}

test "a box touches what shares its wall, and not its corner" {
  touch = each(Touch.all)
  derivation = run(corner_plot, """
    rule a: plot -> split depth into rest as half, rest as row
    rule b: half -> split width into rest as court, rest as cell
    rule c: row -> repeat width every 5 as cell
    rule d: cell when {touch.condition} -> relabel as found
    """)
  expect derivation.labelled("found").join(" ") == touch.cells
}

test "an upper floor sees what it's over, and the open space beside it" {
  derivation = run(
    "plot a width 10 depth 20 far 9",
    """
      rule a: plot -> trim rear 5 as yard, rest as house
      rule b: house -> stack 1 floor of 3 as ground, rest as upper
      rule c: ground -> split width into rest as shop, rest as hall
      rule d: upper -> stack 2 floors of 3 as storey
      rule e: storey -> repeat width every 5 as flat
      rule f: flat when over shop and touches yard at rear -> relabel as found
      """,
  )
  expect derivation.labelled("found") == ["0,0"]
}

// A bay in a row either asks whether it touches a court, or gets a label after some other rules.
type Bay = asks(Delay) | court(Delay) | hall(Delay)
type Delay = Int where 0 <= it <= 3
type Bays = List<Bay> where 2 <= it.size <= 8

// Each of these is true just beside a court.
table Question | condition: Str {
  plain        | "touches court"
  by_side      | "touches court at left or touches court at right or touches court at front or touches court at rear"
  negated      | "not not touches court"
  nested       | "width < 0 or (width > 0 and (touches court))"
}

table Place | action: Str {
  ground    | "relabel as row"
  indoors   | "stack 1 floor of 3 as row"
  on_a_roof | "stack 1 floor of 3 as base, rest as row"
}

test "a box sees each label that its neighbours get without waiting, whichever side they're on" (
  bays: Bays,
  question: Question,
  place: Place,
  is_across: Bool,
) {
  parts = bays.map(bay => match bay {
    :asks(delay) => "rest as asks{delay}"
    :court(delay) => "rest as court{delay}"
    :hall(delay) => "rest as hall{delay}"
  })

  var draft = """
    rule place: plot -> {place.action}
    rule bays: row -> split {if is_across { "width" } else { "depth" }} into {parts.join(", ")}
    rule yes: asks when {question.condition} -> relabel as yes
    rule no: asks -> relabel as no

    """
  for label in ["asks", "court", "hall"] {
    // Neither `touches road`, `over` nor a rule that a box doesn't come to makes it wait.
    draft.add("""
      rule {label}3: {label}3 when touches road or not touches road -> relabel as {label}2
      rule {label}2: {label}2 when not over court -> relabel as {label}1
      rule {label}1: {label}1 -> relabel as {label}0
      rule {label}0: {label}0 -> relabel as {label}
      rule {label}_unused: {label}0 when touches court -> relabel as {label}3

      """)
  }

  var expected = List<Text>()
  for at, bay in bays {
    if bay is not :asks(_) { continue }
    is_by_court = [at - 1, at + 1].any(beside => bays.get(beside) is some(:court(_)))
    expected.push(if is_by_court { "yes" } else { "no" })
  }

  answers = run(corner_plot, draft).layout.shapes.filter(shape => shape.label is "yes" | "no")
  in_order = answers.sorted_by(shape => (shape.block.width.start, shape.block.depth.start))
  expect in_order.map(shape => shape.label) == expected
}

// Gives the exempt area and the area built for each exemption.
fn Derivation.exempt_areas(self) -> List<Text> {
  @layout.tallies.map(each => "{square_metres(each.exempt())} of {square_metres(each.built)}")
}

test "an exemption covers what ends as built with its labels, and nothing else" {
  derivation = run(
    "plot a width 10 depth 20 far 9",
    """
      exempt stairs, lift
      exempt storey, store, yard
      rule a: plot -> trim front 10 as yard, rest as house
      rule b: house -> stack 2 floors of 3 as storey
      rule c: storey -> split depth into 1 as stairs, 2 as core, 3 as store, 4 as flat
      rule d: core -> relabel as lift
      rule e: stairs, lift, flat -> built
      rule f: yard -> open
      """,
  )
  expect derivation.exempt_areas() == ["60 of 60", "0 of 0"]
  expect derivation.layout.built == 200_000_000 and derivation.layout.counted == 140_000_000
}

test "labels share a cap, which is rounded down and is never negative" {
  (cap, exempt) = each(
    ("150", "150"),
    ("plot.area * 2 / 3", "133.333333"),
    ("200 - 0.0000001", "199.999999"),
    ("allowance", "200"),
    ("9".repeat(50), "200"),
    ("road.left - road.front", "0"),
    ("0 - {"9".repeat(50)}", "0"),
  )
  expect run(corner_plot, """
    exempt stairs, lift up to {cap}
    rule a: plot -> stack 1 floor of 3 as storey
    rule b: storey -> split width into rest as stairs, rest as lift
    rule c: stairs, lift -> built
    """)
      .exempt_areas()
    == ["{exempt} of 200"]
}

test "`counted` leaves out what's exempt, and the other measures don't" {
  (exemption, counted) = each(("", 200), ("exempt parking", 0), ("exempt parking up to 50", 150))
  expect run(corner_plot, """
    {exemption}
    rule a: plot -> stack 1 floor of 3 as parking, rest as upper
    rule b: parking -> built
    rule c: upper when counted = {counted} and built = 200 and covered = 200 and level = 1 -> open
    """)
      .elevations()
    == ["parking@0 built", "upper@3 open"]
}

test "exempt floors can add up to more than any allowance, until they're too many boxes or too high" {
  plot = "plot vast width 1000000 depth 1000000 far 1"
  draft = """
    exempt deck
    rule a: plot -> stack ? floors of 3 as deck, rest as upper
    rule b: deck -> built
    rule c: upper when built = 20 * plot.area and counted = 0 -> open
    """
  expect run(plot, draft.replace("?", "20")).elevations().last() == "upper@60 open"
  expect run(plot, draft.replace("?", "")) fails Stopped { cause: :too_many_boxes, .. }
  expect run(plot, draft.replace("? floors of 3", "floors of 30000")) fails Stopped {
    cause: :too_high,
    ..,
  }
}

const flats_and_stairs = """
  rule up: plot -> stack floors of 3 as storey
  rule core: storey -> split depth into rest as flat, 2 as stairs
  rule use: flat, stairs -> built
  """

test "a floor fits when there's room for what it counts, and not a square millimetre less" {
  (cap, allowance, floors) = each(
    ("", "160", 2),
    ("", "159.999999", 1),
    ("", "79.999999", 0),
    ("up to 30", "170", 2),
    ("up to 30", "169.999999", 1),
  )
  plot = "plot a width 10 depth 10 allowance {allowance}"
  expect run(plot, "exempt stairs {cap} {flats_and_stairs}").layout.built == floors * 100_000_000
}

test "a floor is carved before any other box, and its pieces see it as added" {
  expect run(
    "plot a width 10 depth 10 allowance 40",
    """
      exempt stairs
      rule wings: plot -> split width into rest as wing, rest as later
      rule up: wing -> stack 1 floor of 3 as storey
      rule core: storey when built = 50 and covered = 50 and counted = 50 ->
        split depth into 2 as stairs, rest as flat
      rule first: stairs when counted > allowance -> built
      rule second: flat when counted = 40 -> built
      rule last: later when counted = 40 -> open
      """,
  ).parts()
    == [
      "later 5x10 open: wings last",
      "roof 5x10 open: wings up",
      "stairs 5x2 built: wings up core first",
      "flat 5x8 built: wings up core second",
    ]
}

test "a piece has just one first try, whether it waits or no rule fits it" {
  // By the time that the shop is added, a rule would fit either piece.
  derivation = run(corner_plot, """
    exempt stairs
    rule wings: plot -> split width into rest as wing, rest as annexe
    rule up: wing -> stack 1 floor of 3 as storey
    rule core: storey -> split depth into 2 as stairs, rest as store
    rule delay: annexe -> relabel as site
    rule shop: site -> stack 1 floor of 3 as shop
    rule late: store when built = 200 -> built
    rule serve: stairs when touches shop -> built
    rule use: shop -> built
    """)
  expect derivation.elevations().filter(part => part.starts_with("st"))
    == ["stairs@0 built", "store@0 unresolved"]
}

test "a piece that waits during carving goes after the younger boxes that don't wait" {
  derivation = run(corner_plot, """
    exempt stairs
    rule wings: plot -> split width into 4 as wing, 4 as annexe, 2 as gap
    rule up: wing -> stack 1 floor of 3 as stairs
    rule shop: annexe -> stack 1 floor of 3 as shop
    rule late: stairs when built = 160 -> built
    rule serve: stairs when touches shop -> built
    rule delay: gap -> relabel as garden
    rule air: garden when counted = 160 -> open
    rule use: shop -> built
    """)
  expect not derivation.has_unresolved() and derivation.layout.counted == 80_000_000
}

test "a refused floor's carving leaves no trace" {
  derivation = run(
    "plot a width 20 depth 10 allowance 40",
    """
      exempt stairs up to 30
      rule parts: plot -> split width into 15 as big, rest as small
      rule hall: big -> stack 1 floor of 3 as hall
      rule tight: hall -> trim left 15 as shop, rest as shop
      rule foyer: hall -> split width into 1 as odd, rest as shop, 1 as lobby, 3 as stairs
      rule lobby: lobby when touches shop -> built
      rule buffer: small when touches stairs or touches hall or covered > 0 or built > 0 -> open
      rule house: small -> stack 1 floor of 3 as storey
      rule core: storey -> split depth into rest as flat, 2 as stairs
      rule use: shop, flat, stairs -> built
      """,
  )
  expect derivation.parts() == [
    "big 15x10 refused(0, 120000000): parts hall",
    "roof 5x10 open: parts house",
    "flat 5x8 built: parts house core use",
    "stairs 5x2 built: parts house core use",
  ]
  expect derivation.misses.values() == [[Miss { rule: "buffer", reason: :condition_false }]]
  expect derivation.exempt_areas() == ["10 of 10"]
}

test "a fault in carving stops the draft, even if the floor would have been refused" {
  plot = "plot a width 10 depth 10 allowance 0"
  (action, cause) = each(
    ("trim front 1 / road.front as x, rest as x", Cause.division_by_zero),
    ("repeat width every 0.001 as x", Cause.too_many_boxes),
    ("split width into rest as x, rest as x", Cause.too_many_boxes),
  )
  draft = "rule up: plot -> stack floors of 3 as x\nrule cut: x -> {action}"
  expect run(plot, "{draft} exempt x") fails Stopped { rule: "cut", line: 2, cause: found }
    and found == cause
  expect run(plot, draft).elevations() == ["plot@0 refused(0, 100000000)"]
}

test "the boxes of a refused floor count towards the limit only while it's carved" {
  // There's the plot and 100 bays, and then a floor, its air and its rooms.
  draft = """
    exempt storey
    rule bays: plot -> repeat width every 1 as bay
    rule up: bay -> stack floors of 3 as storey
    rule rooms: storey -> repeat depth every 1 as room
    """
  expect run("plot a width 100 depth 897 allowance 0", draft).layout.shapes.size == 101
  expect run("plot a width 100 depth 898 allowance 0", draft) fails Stopped {
    cause: :too_many_boxes,
    ..,
  }
}

test "a floor and its air are too many boxes, even if no rule fits it and it would be refused" {
  draft = """
    exempt storey
    rule bays: plot -> repeat width every 1 as bay
    rule up: bay -> stack floors of 3 as storey
    """
  expect run("plot a width 997 depth 1 allowance 0", draft).layout.shapes.size == 998
  expect run("plot a width 998 depth 1 allowance 0", draft) fails Stopped {
    rule: "up",
    cause: :too_many_boxes,
    ..,
  }
}
