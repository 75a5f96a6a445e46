// Draft rules, and the file that holds them.
import scan { Scanner }
import ./conditions { Condition }
import ./formulas { Formula }
import ./fraction { Fraction }
import ./geometry { Axis, Side }
import ./plots
import ./syntax

// The label of the box that each plot starts as.
pub const plot_label = "plot"

// The label of what's above a stack, if its rule gives none.
pub const roof_label = "roof"

pub type Draft { pub readonly rules: List<Rule>, pub readonly exemptions: List<Exemption> }
  claim share_no_label(@exemptions)

  // No rule is for a label that no box could have, where a later rule would take its place unseen.
  claim are_for_given_labels(@rules)

spec fn are_for_given_labels(rules: [Rule]) -> Bool {
  every rule in rules {
    every label in rule.labels { label == plot_label or is_given(rules, label) }
  }
}

spec fn is_given(rules: [Rule], label: Text) -> Bool {
  any rule in rules { rule.action.labels().has(label) }
}

spec fn share_no_label(exemptions: [Exemption]) -> Bool {
  every i in 0..exemptions.size {
    every j in 0..exemptions.size {
      i == j or every label in exemptions[i].labels { not exemptions[j].labels.has(label) }
    }
  }
}

// What's built with these labels doesn't count against the allowance, up to the cap.
pub data Exemption { line: Int, labels: List<Text>, cap: Formula? }

pub data Rule {
  name: Text,
  line: Int,
  offset: Size,        // where it begins in the file
  labels: List<Text>,  // the boxes that it's for
  condition: Condition?,
  action: Action,
}

// A box that comes to such a rule waits for the other boxes at its height.
pub fn Rule.looks_beside(self) -> Bool {
  @condition is some(condition) and condition.looks_beside()
}

pub type Action =
  | trim(List<Edge>, rest: Text)
  | split(Axis, List<Part>)
  | repeat(Axis, size: Formula, label: Text, rest: Text?)
  | stack(Stack)
  | relabel(Text)
  | open
  | built

pub data Edge { side: Side, size: Formula, label: Text }

// The amount is in metres, or else in shares of what the other parts leave.
pub data Part { amount: Formula, is_share: Bool, label: Text }

// With no count, it goes on until the allowance stops it.
pub data Stack { count: Formula?, height: Formula, label: Text, rest: Text? }

// Returns the labels that it can give to boxes.
fn Action.labels(self) -> List<Text> {
  match self {
    :trim(edges, rest) => edges.map(edge => edge.label) + [rest]
    :split(_, parts) => parts.map(part => part.label)
    :repeat(_, _, label, rest) => [label, rest else label]
    :stack(stack) => [stack.label, stack.rest else roof_label]
    :relabel(label) => [label]
    :open | :built => []
  }
}

const comma_advice = "this comma could be inside a number or between two, so leave it out, "
  + "with any others in the number, or put a space after it"

pub fn parse(text: Str) -> Draft {
  var input = syntax.scanner(text)
  Unchecked { rules, exemptions, exempted } = parse_unchecked(edit input)
  refuse_labels_not_given(input, rules, exempted)
  Draft { rules, exemptions }
}

// A draft that has been read to its end. Only then is it known which labels its rules give.
data Unchecked {
  rules: List<Rule>,
  exemptions: List<Exemption>,
  exempted: Map<Text, Size>,  // each label that's exempt, with its place in the file
}

// A misspelt label would match no box, with nothing to show for it.
fn refuse_labels_not_given(input: Scanner, rules: [Rule], exempted: Map<Text, Size>) {
  claim if succeeds { are_for_given_labels(rules) }

  given = Set.of(rules.flat_map(rule => rule.action.labels()))
  for mention in mentions(rules, exempted) {
    if given.has(mention.label) { continue }
    fail input.error_at(mention.offset, "{mention.words()}, but no rule gives a box that label")
  }
}

// A place where a draft names a label that some rule has to give.
data Mention { label: Str, offset: Size, role: Role }
type Role = in_condition(rule: Str) | in_exemption | before_arrow(rule: Str)

fn Mention.words(self) -> Text {
  match @role {
    :in_condition(rule) => "rule {rule} looks for `{@label}`"
    :in_exemption => "`{@label}` is exempted"
    :before_arrow(rule) => "rule {rule} is for `{@label}`"
  }
}

// Only the first mistake is reported, so this order decides the message for a draft with several.
// It goes by role, and only then by place in the file.
fn mentions(rules: [Rule], exempted: Map<Text, Size>) -> List<Mention> {
  claim every rule in rules {
    every label in rule.labels {
      label == plot_label or any each in result { each.label == label }
    }
  }

  var all = List<Mention>()
  for rule in rules {
    for label in rule.condition?.labels() else [] {
      all.push(Mention { label, offset: rule.offset, role: :in_condition(rule.name) })
    }
  }

  for label, offset in exempted { all.push(Mention { label, offset, role: :in_exemption }) }
  for rule in rules {
    for label in rule.labels {
      if label == plot_label { continue }
      all.push(Mention { label, offset: rule.offset, role: :before_arrow(rule.name) })
    }
  }

  all
}

// Stops at the first mistake that shows in what has been read so far.
fn parse_unchecked(edit input: Scanner) -> Unchecked {
  claim if succeeds { share_no_label(result.exemptions) }

  var rules = List<Rule>(), names = Set<Text>()
  var exemptions = List<Exemption>(), exempted = Map<Text, Size>()
  lines = scan.LineIndex.new(input.text)
  while input.skip_to_token() is not none {
    invariant every exemption in exemptions {
      every label in exemption.labels { exempted.has(label) }
    }

    line = lines.line_at(input.offset())
    rule = {
      if syntax.eat_keyword(edit input, "exempt") {
        exemptions.push(parse_exemption(edit input, line, edit exempted))
        continue
      }

      parse_rule(edit input, line)
    } catch e {
      fail match e {
        scan.ParseError(mistake) => mistake
        TooDeep(_) => input.error("this is nested too deeply")
        formulas.AmbiguousComma(comma) => input.error_at(comma.offset, comma_advice)
      }
    }

    if names.has(rule.name) {
      fail input.error_at(rule.offset, "two rules are named {rule.name}")
    }

    names.add(rule.name)
    rules.push(rule)
  }

  Unchecked { rules, exemptions, exempted }
}

// exempt stairs, lift up to 15% * allowance
//
// `exempted` has each label that's exempt so far, with its place in the file.
fn parse_exemption(edit input: Scanner, line: Int, edit exempted: Map<Text, Size>) -> Exemption {
  claim every label, _ in old exempted { exempted.has(label) }
  claim if succeeds {
    every label in result.labels { exempted.has(label) and not (old exempted).has(label) }
  }

  var labels = List<Text>()
  while labels.is_empty() or input.eat_token(",") {
    invariant every label, _ in old exempted { exempted.has(label) }

    start = syntax.next_offset(edit input)
    label = parse_label(edit input)
    if exempted.has(label) { fail input.error_at(start, "`{label}` is exempted twice") }
    exempted[label] = start
    labels.push(label)
  }

  cap = if syntax.eat_keyword(edit input, "up") { some(parse_cap(edit input)) } else { none }
  Exemption { line, labels, cap }
}

fn parse_cap(edit input: Scanner) -> Formula {
  syntax.expect_keyword(edit input, "to")
  start = syntax.next_offset(edit input)
  cap = formulas.parse(edit input)
  cap.refuse_bare_percentage(input)
  if not cap.quantities().all(quantity => quantity is :of_plot(_)) {
    fail input.error_at(start, "a cap's only measures are allowance, plot.… and road.…")
  }

  if input.skip_to_token() == ',' {
    fail input.error("a comma can't follow a cap, so write numbers without one, and labels first")
  }

  cap
}

fn parse_rule(edit input: Scanner, line: Int) -> Rule {
  offset = syntax.next_offset(edit input)
  if not syntax.eat_keyword(edit input, "rule") { fail input.error("expected `rule` or `exempt`") }
  name = syntax.read_name(edit input, "the rule's name")
  input.expect_token(":")
  var labels: List<Text> = [parse_label(edit input)]
  while input.eat_token(",") { labels.push_unique(parse_label(edit input)) }
  condition = if syntax.eat_keyword(edit input, "when") {
    some(conditions.parse(edit input))
  } else {
    none
  }

  input.expect_token("->")
  Rule { name, line, offset, labels, condition, action: parse_action(edit input) }
}

fn parse_action(edit input: Scanner) -> Action {
  if syntax.eat_keyword(edit input, "trim") { return parse_trim(edit input) }
  if syntax.eat_keyword(edit input, "split") { return parse_split(edit input) }
  if syntax.eat_keyword(edit input, "repeat") { return parse_repeat(edit input) }
  if syntax.eat_keyword(edit input, "stack") { return parse_stack(edit input) }
  if syntax.eat_keyword(edit input, "relabel") { return :relabel(parse_as_label(edit input)) }
  if syntax.eat_keyword(edit input, "open") { return :open }
  if syntax.eat_keyword(edit input, "built") { return :built }
  fail input.error("expected trim, split, repeat, stack, relabel, open or built")
}

// trim front 3 as yard, rear 2 as yard, rest as envelope
fn parse_trim(edit input: Scanner) -> Action {
  var edges = List<Edge>()
  while not syntax.eat_keyword(edit input, "rest") {
    side = plots.parse_side(edit input)
    size = parse_length(edit input)
    edges.push(Edge { side, size, label: parse_as_label(edit input) })
    if not input.eat_token(",") {
      fail input.error("expected `,` since a trim ends with `rest as`")
    }
  }

  :trim(edges, parse_as_label(edit input))
}

// split width into 6 as wing, 2 shares as court, 1 share as wing
fn parse_split(edit input: Scanner) -> Action {
  axis = parse_axis(edit input)
  syntax.expect_keyword(edit input, "into")
  var parts: List<Part> = [parse_part(edit input)]
  while input.eat_token(",") { parts.push(parse_part(edit input)) }
  :split(axis, parts)
}

fn parse_part(edit input: Scanner) -> Part {
  if syntax.eat_keyword(edit input, "rest") {
    return Part {
      amount: :number(Fraction.of(1)),
      is_share: true,
      label: parse_as_label(edit input),
    }
  }

  amount = formulas.parse(edit input)
  is_share = syntax.eat_keyword(edit input, "share") or syntax.eat_keyword(edit input, "shares")
  if not is_share { amount.refuse_bare_percentage(input) }
  Part { amount, is_share, label: parse_as_label(edit input) }
}

// repeat depth every 4 as flat, rest as store
fn parse_repeat(edit input: Scanner) -> Action {
  axis = parse_axis(edit input)
  syntax.expect_keyword(edit input, "every")
  size = parse_length(edit input)
  label = parse_as_label(edit input)
  :repeat(axis, size, label, parse_rest(edit input))
}

// stack 4 floors of 3 as storey, rest as upper
fn parse_stack(edit input: Scanner) -> Action {
  var count: Formula? = none
  if not syntax.eat_keyword(edit input, "floors") {
    count = formulas.parse(edit input)
    if not syntax.eat_keyword(edit input, "floor") { syntax.expect_keyword(edit input, "floors") }
  }

  syntax.expect_keyword(edit input, "of")
  height = parse_length(edit input)
  label = parse_as_label(edit input)
  :stack(Stack { count, height, label, rest: parse_rest(edit input) })
}

fn parse_length(edit input: Scanner) -> Formula {
  length = formulas.parse(edit input)
  length.refuse_bare_percentage(input)
  length
}

fn parse_rest(edit input: Scanner) -> Text? {
  if not input.eat_token(",") { return none }
  syntax.expect_keyword(edit input, "rest")
  parse_as_label(edit input)
}

fn parse_axis(edit input: Scanner) -> Axis {
  syntax.read_word(edit input, "width or depth", word => {
    if word == "height" { none } else { Axis.from_name(word) }
  })
}

fn parse_as_label(edit input: Scanner) -> Text {
  syntax.expect_keyword(edit input, "as")
  parse_label(edit input)
}

fn parse_label(edit input: Scanner) -> Text {
  start = syntax.next_offset(edit input)
  label = syntax.read_name(edit input, "a label")
  if label == "road" {
    fail input.error_at(start, "`road` means the plot's roads, so it can't be a label")
  }

  label
}
