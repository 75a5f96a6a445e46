// A rule gives way when its condition holds for a box but its action doesn't fit, and a later rule
// is used. So a strict rule can let a laxer one in, which its author may not expect. This finds
// those rules, for both a plot's report and the summary.
import ./derive { Derivation, Miss }
import ./layout { Id }
import ./rules { Draft }
import ./traced { Traced }

// Returns each rule that gave way, with the boxes where it did.
fn cases_by_rule(derivation: Derivation) -> Map<Text, List<(Id, Miss)>> {
  claim every rule: Text { result.has(rule) == has_given_way(derivation, rule) }
  claim every rule, found in result { found.size > 0 and found[0].1.rule == rule }

  var cases = Map<Text, List<(Id, Miss)>>()
  for id, misses in derivation.misses {
    if derivation.layout.shapes[id].fate is :unresolved { continue }
    spec before = cases
    for at, miss in misses {
      invariant every rule, _ in before { cases.has(rule) }
      invariant every done in misses[..at] {
        done.reason is :condition_false or cases.has(done.rule)
      }

      if miss.reason is not :condition_false { cases.get_or_insert(miss.rule, []).push((id, miss)) }
    }
  }

  cases
}

// The rule's condition held for a box that it didn't fit, and that box didn't stay unresolved.
spec fn has_given_way(derivation: Derivation, rule: Str) -> Bool {
  any id, misses in derivation.misses {
    derivation.layout.shapes[id].fate is not :unresolved
      and any miss in misses { miss.rule == rule and miss.reason is not :condition_false }
  }
}

// Returns the list for a plot's report, which has each rule's first case and counts the others.
pub fn report_lines(traced: Traced) -> List<Text> {
  // It names each rule that gave way, and no other.
  claim every rule: Text {
    has_given_way(traced.derivation, rule)
      == any Miss.explanation(miss) returned _ { miss.rule == rule }
  }

  var lines = List<Text>()
  for _, of_one_rule in cases_by_rule(traced.derivation) {
    (id, miss) = of_one_rule[0]
    lines.extend(traced.identify(id))
    lines.push("  {miss.explanation()}")
    others = of_one_rule.size - 1
    if others > 0 {
      lines.push("  Nor did it fit {others.with_noun("other box", "other boxes")}.")
    }
  }

  lines
}

// Returns the lines under the summary's table, in the draft's order.
pub fn summary_lines(derivations: [Derivation], draft: Draft) -> Text {
  // It names a rule with each plot on which it gave way, and with no other.
  claim every rule in draft.rules { has_named_its_plots(rule.name, derivations) }
  claim before summary_line(rule, names) {
    every name in names {
      any derivation in derivations {
        derivation.plot.name == name and has_given_way(derivation, rule)
      }
    }
  }

  found = derivations.map(derivation => cases_by_rule(derivation))
  var text = ""
  for position, rule in draft.rules {
    invariant every done in draft.rules[..position] { has_named_its_plots(done.name, derivations) }

    var names = List<Text>()
    for at, derivation in derivations {
      invariant every done in 0..at {
        if found[done].has(rule.name) { names.has(derivations[done].plot.name) }
      }

      if found[at].has(rule.name) { names.push(derivation.plot.name) }
    }

    if not names.is_empty() { text.add(summary_line(rule.name, names)) }
  }

  text
}

spec fn has_named_its_plots(rule: Str, derivations: [Derivation]) -> Bool {
  every derivation in derivations {
    if has_given_way(derivation, rule) {
      any summary_line(named, names) returned _ {
        named == rule and names.has(derivation.plot.name)
      }
    }
  }
}

fn summary_line(rule: Str, plot_names: [Text]) -> Text {
  "Rule {rule} didn't fit, and a later one was used, on: {plot_names.join(", ")}\n"
}
