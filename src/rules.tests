fn problem(text: Str) -> Text {
  _ = parse(text) catch e { return "{e.line}:{e.column} {e.message}" }
  "none"
}

test "each kind of rule is read" {
  [setbacks, wings, bays, yards] = parse("""
    # A draft
    rule setbacks: plot when road.front >= 9 - 1->
      trim front 3 as yard, left 10% * width as lane, rest as envelope
    rule wings: envelope -> split width into 4 as wing, 2 shares as court, rest as wing
    rule bays: wing -> repeat depth every 3 as bay, rest as yard
    rule yards: yard, lane -> open
    """)
    else panic("there are four rules")

  expect setbacks.name == "setbacks" and setbacks.line == 2 and setbacks.condition is not none
  expect setbacks.action is :trim(edges, "envelope")
    and edges.map(edge => "{edge.side} {edge.label}") == ["front yard", "left lane"]
  expect wings.action is :split(:width, parts)
    and parts.map(part => part.is_share) == [false, true, true]
  expect bays.action is :repeat(:depth, _, "bay", some("yard"))
  expect yards.labels == ["yard", "lane"] and yards.condition is none and yards.action is :open
}

test "a draft may have no rules yet" { expect parse("# To do\n").is_empty() }

test "mistakes are reported where they are" {
  expect problem("rule a plot") == "1:8 expected `:`"
  expect problem("rule : plot -> open") == "1:6 expected the rule's name"
  expect problem("rule a: plot -> relabel as") == "1:27 expected a label"
  expect problem("rule a: plot -> open\nrule a: x -> open") == "2:1 two rules are named a"
  expect problem("rule a: plot ->\n  carve").starts_with("2:3 expected trim, split")
  expect problem("rule a: plot -> trim front 3 as yard")
    == "1:37 expected `,` since a trim ends with `rest as`"
  expect problem("rule a: plot -> split height into 1 as x")
    == "1:23 expected width or depth, but found `height`"
  expect problem("rule a: plot when " + "(".repeat(1000)).ends_with("this is nested too deeply")
}

test "a condition can't look for a label that no box could have" {
  test_for_court = each(
    "touches cuort",
    "not over cuort",
    "1 = 2 or (touches cuort at left)",
    "touches court and touches cuort",
  )
  expect problem("rule a: plot -> relabel as court\nrule b: x when {test_for_court} -> open")
    == "2:1 rule b looks for `cuort`, but no rule gives a box that label"
  expect problem("rule a: plot -> relabel as road").starts_with("1:28 `road` means")
}

test "a condition can look for any label that some action gives" {
  (action, label) = each(
    ("trim front 1 as a, rest as b", "a"),
    ("trim front 1 as a, rest as b", "b"),
    ("split width into 1 as a, rest as b", "b"),
    ("repeat width every 1 as a, rest as b", "a"),
    ("repeat width every 1 as a, rest as b", "b"),
    ("stack floors of 3 as a", "a"),
    ("stack 1 floor of 3 as a", "roof"),
    ("stack 1 floor of 3 as a, rest as b", "b"),
  )
  expect problem("rule x: y when touches {label} -> open  rule z: plot -> {action}") == "none"
}
