fn problem(text: Str) -> Text {
  _ = parse(text) catch e { return "{e.line}:{e.column} {e.message}" }
  "none"
}

test "each kind of rule is read" {
  [setbacks, wings, bays, yards] = parse("""
    # A draft
    rule setbacks: plot when road.front >= 9 - 1->
      trim front 3 as yard, left 10% * width as lane, rest as envelope
    rule wings: envelope -> split width into 4 as wing, 2 shares as court, rest as wing
    rule bays: wing -> repeat depth every 3 as bay, rest as yard
    rule yards: yard, lane -> open
    """).rules
    else panic("there are four rules")

  expect setbacks.name == "setbacks" and setbacks.line == 2 and setbacks.condition is not none
  expect setbacks.action is :trim(edges, "envelope")
    and edges.map(edge => "{edge.side} {edge.label}") == ["front yard", "left lane"]
  expect wings.action is :split(:width, parts)
    and parts.map(part => part.is_share) == [false, true, true]
  expect bays.action is :repeat(:depth, _, "bay", some("yard"))
  expect yards.labels == ["yard", "lane"] and yards.condition is none and yards.action is :open
}

test "a draft may have no rules yet" { expect parse("# To do\n").rules.is_empty() }

test "mistakes are reported where they are" {
  expect problem("rule a plot") == "1:8 expected `:`"
  expect problem("rule : plot -> open") == "1:6 expected the rule's name"
  expect problem("rule a: plot -> relabel as") == "1:27 expected a label"
  expect problem("rule a: plot -> open\nrule a: x -> open") == "2:1 two rules are named a"
  expect problem("rule a: plot ->\n  carve").starts_with("2:3 expected trim, split")
  expect problem("rule a: plot -> trim front 3 as yard")
    == "1:37 expected `,` since a trim ends with `rest as`"
  expect problem("rule a: plot -> split height into 1 as x")
    == "1:23 expected width or depth, but found `height`"
  expect problem("rule a: plot when " + "(".repeat(1000)).ends_with("this is nested too deeply")
}

test "a condition can't look for a label that no box could have" {
  test_for_court = each(
    "touches cuort",
    "not over cuort",
    "1 = 2 or (touches cuort at left)",
    "touches court and touches cuort",
  )
  expect problem("rule a: plot -> relabel as court\nrule b: x when {test_for_court} -> open")
    == "2:1 rule b looks for `cuort`, but no rule gives a box that label"
  expect problem("rule a: plot -> relabel as road").starts_with("1:28 `road` means")
}

test "a condition can look for any label that some action gives" {
  (action, label) = each(
    ("trim front 1 as a, rest as b", "a"),
    ("trim front 1 as a, rest as b", "b"),
    ("split width into 1 as a, rest as b", "b"),
    ("repeat width every 1 as a, rest as b", "a"),
    ("repeat width every 1 as a, rest as b", "b"),
    ("stack floors of 3 as a", "a"),
    ("stack 1 floor of 3 as a", "roof"),
    ("stack 1 floor of 3 as a, rest as b", "b"),
  )
  expect problem("rule x: plot when touches {label} -> open  rule z: plot -> {action}") == "none"
}

// An action, with the labels that it gives.
table Giver | action: Str                            | gives: Str {
  trim      | "trim front 1 as a, rest as b"         | "a b"
  split     | "split width into 1 as b, rest as c"   | "b c"
  repeat    | "repeat depth every 1 as c"            | "c"
  left_over | "repeat depth every 1 as a, rest as c" | "a c"
  stack     | "stack floors of 3 as a"               | "a roof"
  upper     | "stack 1 floor of 3 as c, rest as b"   | "c b"
  relabel   | "relabel as b"                         | "b"
  open      | "open"                                 | ""
  built     | "built"                                | ""
}

type Label = plot | a | b | c | roof
type Labels = List<Label> where 1 <= it.size <= 3
data Outline { labels: Labels, giver: Giver }
type Outlines = List<Outline> where it.size <= 5

test "a draft is refused just when a rule is for a label, other than plot, that no rule gives" (
  outlines: Outlines,
) {
  var draft = "", mistakes = List<Text>()
  for at, outline in outlines {
    labels = outline.labels.map(label => "{label}")
    draft.add("rule r{at}: {labels.join(", ")} -> {outline.giver.action}\n")
    for label in labels {
      if label == "plot" or outlines.any(other => other.giver.gives.words().has(label)) { continue }
      mistakes.push("{at + 1}:1 rule r{at} is for `{label}`, but no rule gives a box that label")
    }
  }

  expect problem(draft) == (mistakes.first() else "none")
}

// A formula is drawn from the inside out, as a term and then each thing that's put around it.
table Term   | written: Str {
  number     | "3"
  percentage | "10%"
  spaced     | "12.5 %"
  length     | "depth"
  area       | "plot.area"
  count      | "level"
}

table Joint | opening: Str | between: Str | closing: Str | scales: Bool {
  plus      | ""           | " + "        | ""           | false
  minus     | "("          | " - "        | ")"          | false
  least     | "min("       | ", "         | ")"          | false
  most      | "max(2, "    | ", "         | ")"          | false
  times     | "("          | ") * ("      | ")"          | true
  divided   | "("          | ") / ("      | ")"          | true
}

data Layer { joint: Joint, term: Term, is_term_first: Bool }
type Layers = List<Layer> where it.size <= 3
data Drawn { core: Term, layers: Layers }

fn Drawn.written(self) -> Text {
  var text: Text = @core.written
  for Layer { joint, term, is_term_first } in @layers {
    pair: List<Text> = if is_term_first { [term.written, text] } else { [text, term.written] }
    text = "{joint.opening}{pair.join(joint.between)}{joint.closing}"
  }

  text
}

// The terms that are inside no multiplication or division.
fn Drawn.bare(self) -> List<Term> {
  last = @layers.find_last_where(layer => layer.joint.scales)
    else return [@core] + @layers.map(layer => layer.term)
  @layers[last + 1..].map(layer => layer.term)
}

fn has_percentage(terms: [Term]) -> Bool { terms.any(term => term is :percentage | :spaced) }

// The draft is one line, and a refusal has to point at a percentage in it.
fn expect_verdict(draft: Str, is_refused: Bool) {
  _ = parse(draft) catch e {
    expect is_refused and e.message.contains("percentage") and e.line == 1
    expect Term.all.any(
      term => has_percentage([term]) and draft[e.column - 1..].starts_with(term.written)
    )
    return
  }

  expect not is_refused
}

// Every place in an action that takes a formula, which goes where the ? is.
table Slot    | action: Str                                 | is_in_metres: Bool {
  first_strip | "trim front ? as a, rest as b"              | true
  later_strip | "trim front 1 as a, left ? as a, rest as b" | true
  first_part  | "split width into ? as a, rest as b"        | true
  later_part  | "split depth into 2 shares as a, ? as b"    | true
  step        | "repeat width every ? as a"                 | true
  height      | "stack 2 floors of ? as a"                  | true
  only_height | "stack floors of ? as a"                    | true
  share       | "split width into ? share as a, 1 as b"     | false
  shares      | "split width into 1 as a, ? shares as b"    | false
  count       | "stack ? floors of 3 as a"                  | false
}

test "a formula is refused just where a bare percentage would be metres" (formula: Drawn) {
  for slot in Slot.all {
    draft = "rule never_used: plot -> {slot.action.replace("?", formula.written())}"
    expect_verdict(draft, slot.is_in_metres and has_percentage(formula.bare()))
  }
}

type Chain = List<Drawn> where 2 <= it.size <= 4

test "a comparison is refused just when it has a bare percentage and a bare measure" (
  chain: Chain,
) {
  var is_refused = false
  for at in 1..chain.size {
    terms = chain[at - 1].bare() + chain[at].bare()
    if has_percentage(terms) and terms.any(term => term is :length | :area | :count) {
      is_refused = true
    }
  }

  comparisons = chain.map(formula => formula.written()).join(" <= ")
  for condition in ["?", "not (?)", "10% < 1 and width > 1 or ((?) and touches road)"] {
    expect_verdict("rule a: plot when {condition.replace("?", comparisons)} -> open", is_refused)
  }
}

test "in a chain, only neighbours are compared" {
  expect problem("rule a: plot when 10% < covered / plot.area < level -> open") == "none"
  expect problem("rule a: x when 10% < 1 < level < 200% -> open").starts_with("1:34 say what")
}

table Before | written: Str | ends_in_number: Bool {
  whole      | "1"          | true
  decimal    | "2.5"        | true
  lakhs      | "1,00"       | true
  product    | "width * 12" | true
  spaced     | "1 "         | false
  percentage | "area * 10%" | false
  bracketed  | "(1)"        | false
  measure    | "width"      | false
}

table After | written: Str | is_three_digits: Bool {
  one       | "5"          | false
  two       | "50"         | false
  three     | "500"        | true
  zeros     | "000"        | true
  four      | "5000"       | false
  short     | "3.5"        | false
  decimal   | "500.25"     | true
  product   | "500*2"      | true
  spaced    | " 500"       | false
  next_line | "\n500"      | false
  measure   | "width"      | false
}

// The two arguments go where the ? is.
const lists = [
  "min(?)",
  "max(width, ?, 2)",
  "2 * max(1, min(?))",
  "(width - 2) * min(?)",
  "((1) + max(?))",
]

test "a comma is refused just when it could be inside a number, wherever min or max is" {
  (before, after) = (each(Before.all), each(After.all))
  actions = Slot.all.map(slot => "-> {slot.action}")
  for rule in actions + ["when ? > 1 -> open", "when not (1 < ?) -> open", "when (? > 1) -> open"] {
    for list in lists {
      (head, some(tail)) =
        "rule never_used: plot {rule.replace("?", list)}".cut('?') else panic("it has a ?")
      outcome = problem("{head}{before.written},{after.written}{tail}")
      if before.ends_in_number and after.is_three_digits {
        expect outcome.starts_with("1:{head.size + before.written.size + 1} this comma")
      } else {
        expect outcome == "none"
      }
    }
  }
}

test "a comma in a number is named inside min's brackets too, but not outside min and max" {
  expect problem("rule a: x when min((1,500), 2) > 1 -> open").starts_with("1:22 this comma")
  expect problem("rule a: x -> trim front 1,500 as a, rest as b") == "1:26 expected `as`"
  expect problem("rule a: 1,500 when min(1, 2 # 1,500\n) > 1 -> trim left 1 as 1, rest as 500")
    == "none"
}

const gives_labels = "rule z: plot -> split width into 1 as stairs, 1 as lift, rest as parking"

test "exemptions may stand before, between or after the rules" {
  draft = parse("""
    exempt parking
    {gives_labels}
    exempt stairs,
      lift up to 15% * allowance rule exempt: exempt, up ->
      trim front 1 as exempt, rest as up
    exempt up up to 10
    """)
  expect draft.rules.map(rule => rule.name) == ["z", "exempt"]
  expect draft.exemptions.map(each => (each.line, each.labels.join(" "), each.cap is not none))
    == [(1, "parking", false), (3, "stairs lift", true), (6, "up", true)]
}

table BadExemption | written: Str                               | message: Str {
  twice            | "exempt lift\nexempt stairs, lift up to 5" | "2:16 `lift` is exempted twice"
  twice_in_one     | "exempt lift, lift"                        | "1:14 `lift` is exempted twice"
  misspelt         | "exempt parking, stiars"                   | "1:17 `stiars` is exempted, but no rule gives"
  only_ruled       | "exempt plot"                              | "1:8 `plot` is exempted, but no rule gives"
  road             | "exempt road"                              | "1:8 `road` means"
  no_label         | "exempt lift, ;"                           | "1:14 expected a label"
  no_comma         | "exempt lift stairs"                       | "1:13 expected `rule` or `exempt`"
  no_to            | "exempt lift up 5"                         | "1:16 expected `to`"
  no_cap           | "exempt lift up to"                        | "2:1 expected a number or a measure"
  thousands        | "exempt lift up to 1,500"                  | "1:20 a comma can't follow a cap"
  late_label       | "exempt lift up to 5, stairs"              | "1:20 a comma can't follow a cap"
  in_min           | "exempt lift up to min(1,500, allowance)"  | "1:24 this comma could be"
}

test "a mistake in an exemption is reported where it is" {
  mistake = each(BadExemption.all)
  expect problem("{mistake.written}\n{gives_labels}").starts_with(mistake.message)
}

test "a cap that's nested too deeply is refused" {
  expect problem("exempt lift up to " + "(".repeat(1000)).ends_with("this is nested too deeply")
}

test "a cap may consult the plot, and nothing else" {
  allowed = "allowance plot.width plot.depth plot.area road.front road.rear road.left road.right"
  refused = "width depth area level elevation built counted covered setback.front setback.right"
  cap = each("?", "2 * (1 + ?)", "max(1, 2, 0 * ?) - 3")
  for measure in "{allowed} {refused}".words() {
    expect problem("exempt lift up to {cap.replace("?", measure)} {gives_labels}")
      == if allowed.words().has(measure) {
        "none"
      } else {
        "1:19 a cap's only measures are allowance, plot.… and road.…"
      }
  }
}

test "a cap is refused just when it has a bare percentage" (formula: Drawn) {
  cap = formula.written().replace("depth", "plot.depth").replace("level", "allowance")
  expect_verdict("exempt lift up to {cap} {gives_labels}", has_percentage(formula.bare()))
}
