// Percentages and commas that a planner could be taken to mean in two ways.
import server/scenarios { CommandResult }
import ../main { plotrules, refusal, summary_heading }

const deep_plot = "plot a width 20 depth 40 road front 12 allowance 2000"

const house_and_yard = """
  rule up: house -> stack 2 floors of 3 as room
  rule use: room -> built
  rule air: yard -> open
  """

const of_what = "say what this is a percentage of, as in `10% * depth` or `60% * plot.area`"

const stray_comma = "this comma could be inside a number or between two, so leave it out, "
  + "with any others in the number, or put a space after it"

test "a bare percentage isn't read as metres" with scenarios {
  draft = "rule setback: plot -> trim front max(3, 10%) as yard, rest as house"
  expect plotrules(deep_plot, "{draft}\n{house_and_yard}", "--summary")
    == refusal("rules:1:41: {of_what}")
}

test "a bare percentage isn't compared with square metres" with scenarios {
  draft = """
    rule setback: plot -> trim front 20 as yard, rest as house
    rule cover: house when covered + area > 60% -> open
    """
  expect plotrules(deep_plot, "{draft}\n{house_and_yard}", "--summary")
    == refusal("rules:2:41: {of_what}")
}

test "a number that's written with commas isn't read as several" with scenarios {
  (number, column) = each(("1,500", 33), ("1,00,000", 36))
  draft = """
    rule big: plot when area > min({number}, allowance) -> open
    rule setback: plot -> trim front 4 as yard, rest as house
    """
  expect plotrules(deep_plot, "{draft}\n{house_and_yard}", "--summary")
    == refusal("rules:1:{column}: {stray_comma}")
}

test "percentages of something, and commas between numbers, are accepted" with scenarios {
  draft = """
    rule setback: plot when area < min(1500, allowance) ->
      trim front (15% - 5%) * depth as yard, rear max(2,3.5) as yard, rest as core
    rule halves: core -> split width into 60% shares as block, 40% shares as yard
    rule cover: block when (covered + area) / plot.area <= 50% -> relabel as house
    {house_and_yard}
    """
  stdout = """
    {summary_heading}
    a         800        2000       780  0.97       2         6      410        0           0

    """
  expect plotrules(deep_plot, draft, "--summary") == CommandResult { stdout }
}
