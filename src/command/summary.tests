// The summary's table, and the lines under it.
import server/scenarios { CommandResult }
import ../main {
  house, plotrules, sample_draft, sample_plots, sample_summary, summary_heading, two_plots,
}

test "the summary compares the plots, and names the rules that weren't used" with scenarios {
  stdout = """
    {summary_heading}
    a          80         200       180  2.25       3         9       20        1           0
    b          10          10         0  0.00       0         0        0        0           1
    Rules never used: spare

    """
  expect plotrules(two_plots, house + " rule spare: yard -> open", "--summary")
    == CommandResult { exit_code: 1, stdout }
}

test "the examples give the summary that README.md shows" with scenarios {
  result = plotrules(sample_plots, sample_draft)
  expect result.exit_code == 1 and result.stdout.ends_with(sample_summary)
}

test "the summary says where a setback was dropped" with scenarios {
  plots = """
    plot narrow width 5 depth 20 far 3
    plot shallow width 10 depth 10 far 3
    plot roomy width 10 depth 20 far 3
    plot small width 5 depth 10 far 3
    """
  draft = """
    rule highway: plot when road.front >= 30 -> trim front 15 as yard, rest as block
    rule strict: plot -> trim front 6 as yard, rear 6 as yard, rest as block
    rule lax: plot -> relabel as block
    rule sides: block -> trim left 3 as yard, right 3 as yard, rest as house
    rule row: block -> relabel as house
    rule up: house -> stack 2 floors of 3 as storey
    rule use: storey -> built
    rule air: yard -> open
    """
  stdout = """
    SUMMARY
    Plot     Area m²  Allowed m²  Built m²   FAR  Floors  Height m  Open m²  Refused  Unresolved
    narrow       100         300        80  0.80       2         6       60        0           0
    shallow      100         300        80  0.80       2         6       60        0           0
    roomy        200         600        64  0.32       2         6      168        0           0
    small         50         150       100  2.00       2         6        0        0           0
    Rule strict didn't fit, and a later one was used, on: shallow, small
    Rule sides didn't fit, and a later one was used, on: narrow, small
    Rules never used: highway

    """
  expect plotrules(plots, draft, "--summary") == CommandResult { stdout }
  expect plotrules(plots, draft).stdout.ends_with("\n\n{stdout}")
  expect plotrules(plots, draft, "--plot shallow --summary").stdout.ends_with(
    "0\nRule strict didn't fit, and a later one was used, on: shallow\nRules never used: highway, strict, row\n"
  )
}
