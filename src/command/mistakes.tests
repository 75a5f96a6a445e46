// Files that are refused, and drafts that are stopped.
import server/scenarios { run_command }
import ../main { plotrules, refusal, two_plots, with_files }

table Mistake | arguments: Str               | draft: Str             | message: Str {
  no_file     | "plots x"                    | ""                     | "x: no such file or folder"
  swapped     | "rules plots"                | "rule a: plot -> open" | "rules:1:1: expected `plot`"
  bad_rule    | "plots rules"                | "\nrule a plot"        | "rules:2:8: expected `:`"
  no_plot     | "plots rules --plot c"       | ""                     | "plots has no plot named c"
  zero        | "plots rules"                | "rule a: plot when 1 / road.front > 0 -> open" | "rules:1: on plot b, rule a divides by zero"
  zero_cap    | "plots rules"                | "rule a: plot -> relabel as x\nexempt x\n  up to 1 / road.front" | "rules:2: on plot b, this exemption's cap divides by zero"
  runaway     | "plots rules --max-boxes 10" | "rule a: plot -> repeat width every 1 as x" | "rules:1: on plot a, rule a goes past 10 boxes (see --max-boxes)"
  too_high    | "plots rules"                | "rule a: plot -> stack floors of 1000000 as x" | "rules:1: on plot a, rule a stacks floors to 1,000 km or more"
}

test "a mistake is reported with its place, and no results are printed" with scenarios {
  mistake = each(Mistake.all)
  with_files(two_plots, mistake.draft, () => {
    expect run_command(mistake.arguments) == refusal(mistake.message)
  })
}

test "a size that divides by zero on a later plot leaves no results for the first" with scenarios {
  plots = """
    plot a width 10 depth 10 road front 9 far 2
    plot b width 10 depth 10 far 2
    """
  draft = """
    rule setback: plot -> trim front 18 / road.front as yard, rest as house
    rule up: house -> stack 2 floors of 3 as storey
    rule use: storey -> built
    rule air: yard -> open
    """
  expect plotrules(plots, draft) == refusal("rules:1: on plot b, rule setback divides by zero")
}

test "a misspelt label before the arrow doesn't let a laxer rule take over" with scenarios {
  draft = """
    rule cut: plot -> split width into rest as wing, rest as annex
    rule strict: wing, anex -> stack 1 floors of 3 as storey
    rule lax: annex -> stack 4 floors of 3 as storey
    rule use: storey -> built
    """
  message = "rules:2:1: rule strict is for `anex`, but no rule gives a box that label"
  expect plotrules("plot a width 10 depth 10 far 3", draft, each("--summary", ""))
    == refusal(message)
}

test "a misspelt label is reported in a condition first, and then in an exemption" with scenarios {
  (condition, message) = each(
    (" when touches falt", "4:1: rule use looks for `falt`"),
    ("", "2:8: `stiars` is exempted"),
  )
  draft = """
    rule up: plot, wnig -> stack 2 floors of 3 as storey
    exempt stiars
    rule core: storey -> split depth into rest as flat, 2 as stairs
    rule use: flat, stairs{condition} -> built
    """
  expect plotrules("plot a width 10 depth 10 far 2", draft, "--summary")
    == refusal("rules:{message}, but no rule gives a box that label")
}
