// These tests run the real main on a simulated machine.
import server/scenarios { CommandResult, run_command }

fn with_files(plots: Str, draft: Str, scene: fn()) {
  scenarios.run(main, autostart: false, files: [("plots", plots), ("rules", draft)], scene)
}

// Runs the command on these two files, with the options after them.
fn plotrules(plots: Str, draft: Str, options: Str = "") -> CommandResult {
  var result = CommandResult {}
  with_files(plots, draft, () => { result = run_command("plots rules {options}") })
  result
}

// A mistake in the files or the options prints a message, and no results.
fn refusal(message: Str) -> CommandResult {
  CommandResult { exit_code: 2, stderr: "plotrules: {message}\n" }
}

fn is_refusal_with(result: CommandResult, words: Str) -> Bool {
  result.exit_code == 2 and result.stdout == "" and result.stderr.contains(words)
}

// These fit plots whose names have up to four letters.
const summary_heading = """
  SUMMARY
  Plot  Area m²  Allowed m²  Built m²   FAR  Floors  Height m  Open m²  Refused  Unresolved
  """

const exempt_summary_heading = """
  SUMMARY
  Plot  Area m²  Allowed m²  Built m²  Exempt m²  Counted m²   FAR  Floors  Height m  Open m²  Refused  Unresolved
  """

const two_plots = """
  plot a width 10 depth 8 road front 9 allowance 200
  plot b width 5 depth 2 far 1
  """

const house_with_unresolved_yard = """
  rule setback: plot -> trim front 2 as yard, rest as house
  rule up: house -> stack floors of 3 as storey
  rule use: storey -> built
  """

const house = house_with_unresolved_yard + "\nrule air: yard -> open"

test "a plot's plans are printed, with the rules behind each part" with scenarios {
  stdout = """
    {report.legend}
    PLOT a
    10 m wide, 8 m deep, 80 m²
    Roads: front 9 m
    Floor area: 180 m² of 200 m² allowed, FAR 2.25
    Height: 9 m, in 3 floors
    Ground: 60 m² covered, 20 m² open

    Ground plan
    ┌───────────────────┐
    │                   │
    │                   │
    │     2 storey      │
    │                   │
    │                   │
    ├───────────────────┤
    │····· 1 yard ······│
    └───────────────────┘
    ░░░░░ road 9 m ░░░░░░
    Part  Label   State  Size m      Area m²  Place m  Rules
       1  yard    open   10 × 2           20  0, 0     setback > air
       2  storey  built  10 × 6 × 3       60  0, 2     setback > up > use

    Plan at 3, 6 m
    ┌───────────────────┐
    │                   │
    │                   │
    │     1 storey      │
    │                   │
    │                   │
    ├───────────────────┤
    │···················│
    └───────────────────┘
    ░░░░░ road 9 m ░░░░░░
    Part  Label   State  Size m      Area m²  Place m  Rules
       1  storey  built  10 × 6 × 3       60  0, 2     setback > up > use

    Floors not added
      house, 10 × 6 m, at (0, 2), 9 m up
        Rules: setback > up
        Another 60 m² would make 240 m², and 200 m² is allowed.

    {summary_heading}
    a          80         200       180  2.25       3         9       20        1           0

    """
  expect plotrules(two_plots, house, "--plot a --columns 20") == CommandResult { stdout }
}

test "an unresolved box makes the exit code 1" with scenarios {
  result = plotrules(two_plots, house)
  expect result.exit_code == 1 and result.stdout.contains("?1  plot   UNRESOLVED")
}

test "an unresolved box on any plot makes the exit code 1, and nothing else does" with scenarios {
  // The setback leaves nothing of a plot that's 2 m deep. A deeper one has a floor refused.
  depths = [each(2, 8), each(2, 8), each(2, 8)]
  lines = List.filled_by(3, at => "plot p{at} width 10 depth {depths[at]} far 1\n")
  plots = lines.join("")
  expected = if depths.has(2) { 1 } else { 0 }
  expect plotrules(plots, house).exit_code == expected
  expect plotrules(plots, house, "--summary").exit_code == expected
  expect plotrules(plots, house, "--plot p1").exit_code == if depths[1] == 2 { 1 } else { 0 }
}

test "one unresolved box among resolved ones makes the exit code 1" with scenarios {
  result = plotrules(two_plots, house_with_unresolved_yard, "--plot a")
  expect result.exit_code == 1 and result.stdout.contains("?1  yard    UNRESOLVED")
}

test "the summary compares the plots, and names the rules that weren't used" with scenarios {
  stdout = """
    {summary_heading}
    a          80         200       180  2.25       3         9       20        1           0
    b          10          10         0  0.00       0         0        0        0           1
    Rules never used: spare

    """
  expect plotrules(two_plots, house + " rule spare: yard -> open", "--summary")
    == CommandResult { exit_code: 1, stdout }
}

test "every plot gets its own report, in the order of the file" with scenarios {
  lines = plotrules(two_plots, house, "--columns 1").stdout.lines()
  expect lines.filter(line => line.starts_with("PLOT ")).join(", ") == "PLOT a, PLOT b"
}

test "a draft may make as many boxes as --max-boxes, and not one more" with scenarios {
  // The plot itself counts as one.
  draft = "rule a: plot -> repeat width every 1 as x"
  expect plotrules(two_plots, draft, "--max-boxes 11").exit_code == 1
  expect plotrules(two_plots, draft, "--max-boxes 10").exit_code == 2
}

test "an option that's out of range is refused" with scenarios {
  option = each("--columns 0", "--columns 1001", "--max-boxes 0")
  result = plotrules(two_plots, house, option)
  expect is_refusal_with(result, option.cut(' ').0)
}

table Mistake | arguments: Str               | draft: Str             | message: Str {
  no_file     | "plots x"                    | ""                     | "x: no such file or folder"
  swapped     | "rules plots"                | "rule a: plot -> open" | "rules:1:1: expected `plot`"
  bad_rule    | "plots rules"                | "\nrule a plot"        | "rules:2:8: expected `:`"
  no_plot     | "plots rules --plot c"       | ""                     | "plots has no plot named c"
  zero        | "plots rules"                | "rule a: plot when 1 / road.front > 0 -> open" | "rules:1: on plot b, rule a divides by zero"
  zero_cap    | "plots rules"                | "rule a: plot -> relabel as x\nexempt x\n  up to 1 / road.front" | "rules:2: on plot b, this exemption's cap divides by zero"
  runaway     | "plots rules --max-boxes 10" | "rule a: plot -> repeat width every 1 as x" | "rules:1: on plot a, rule a goes past 10 boxes (see --max-boxes)"
  too_high    | "plots rules"                | "rule a: plot -> stack floors of 1000000 as x" | "rules:1: on plot a, rule a stacks floors to 1,000 km or more"
}

test "a mistake is reported with its place, and no results are printed" with scenarios {
  mistake = each(Mistake.all)
  with_files(two_plots, mistake.draft, () => {
    expect run_command(mistake.arguments) == refusal(mistake.message)
  })
}

const sample_plots: Str = embed "../examples/sample.plots"
const sample_draft: Str = embed "../examples/draft.rules"

const sample_summary = """
  SUMMARY
  Plot    Area m²  Allowed m²  Built m²   FAR  Floors  Height m  Open m²  Refused  Unresolved
  house       135       202.5       168  1.24       2         6       51        1           0
  corner      720        1440      1365  1.89       5        15      405        2           0
  sliver       42          50         0  0.00       0         0        0        0           1
  Rules never used: full

  """

test "the examples give the summary that README.md shows" with scenarios {
  result = plotrules(sample_plots, sample_draft)
  expect result.exit_code == 1 and result.stdout.ends_with(sample_summary)
}

test "a plot and its mirror image get the same figures" with scenarios {
  plots = """
    plot west width 16 depth 10 road left 12 allowance 1000
    plot east width 16 depth 10 road right 12 allowance 1000
    """
  draft = """
    rule bays: plot -> repeat width every 4 as bay
    rule corner: bay when touches road -> relabel as shop
    rule buffer: bay when touches shop -> open
    rule homes: bay -> stack 3 floors of 3 as room
    rule shops: shop -> stack 1 floor of 4 as room
    rule use: room -> built
    """
  stdout = """
    {summary_heading}
    west      160        1000       280  1.75       3         9       40        0           0
    east      160        1000       280  1.75       3         9       40        0           0

    """
  expect plotrules(plots, draft, "--summary") == CommandResult { stdout }
}

test "a box that waits sees a later label, and gets the allowance after the others" with scenarios {
  plots = """
    plot roomy width 20 depth 10 allowance 1000
    plot tight width 20 depth 10 allowance 120
    """
  draft = """
    rule parts: plot -> split width into 10 as wing, 4 as gap, 6 as annexe
    rule tall: wing when touches court -> stack 4 floors of 3 as room
    rule low: wing, annexe -> stack 1 floor of 3 as room
    rule name: gap -> relabel as court
    rule air: court -> open
    rule use: room -> built
    """
  stdout = """
    SUMMARY
    Plot   Area m²  Allowed m²  Built m²   FAR  Floors  Height m  Open m²  Refused  Unresolved
    roomy      200        1000       460  2.30       4        12       40        0           0
    tight      200         120        60  0.30       1         3       40        1           0

    """
  expect plotrules(plots, draft, "--summary") == CommandResult { stdout }
}

test "boxes that all wait go by age, so towers can be spaced out" with scenarios {
  draft = """
    rule bays: plot -> repeat width every 4 as bay
    rule spaced: bay when not touches tower -> relabel as mass
    rule between: bay -> open
    rule name: mass -> relabel as tower
    rule up: tower -> stack 2 floors of 3 as room
    rule use: room -> built
    """
  stdout = """
    {summary_heading}
    row       200        1000       240  1.20       2         6       80        0           0

    """
  expect plotrules("plot row width 20 depth 10 allowance 1000", draft, "--summary")
    == CommandResult { stdout }
}

const deep_plot = "plot a width 20 depth 40 road front 12 allowance 2000"

const house_and_yard = """
  rule up: house -> stack 2 floors of 3 as room
  rule use: room -> built
  rule air: yard -> open
  """

const of_what = "say what this is a percentage of, as in `10% * depth` or `60% * plot.area`"

test "a bare percentage isn't read as metres" with scenarios {
  draft = "rule setback: plot -> trim front max(3, 10%) as yard, rest as house"
  expect plotrules(deep_plot, "{draft}\n{house_and_yard}", "--summary")
    == refusal("rules:1:41: {of_what}")
}

test "a bare percentage isn't compared with square metres" with scenarios {
  draft = """
    rule setback: plot -> trim front 20 as yard, rest as house
    rule cover: house when covered + area > 60% -> open
    """
  expect plotrules(deep_plot, "{draft}\n{house_and_yard}", "--summary")
    == refusal("rules:2:41: {of_what}")
}

test "percentages of something, and commas between numbers, are accepted" with scenarios {
  draft = """
    rule setback: plot when area < min(1500, allowance) ->
      trim front (15% - 5%) * depth as yard, rear max(2,3.5) as yard, rest as core
    rule halves: core -> split width into 60% shares as block, 40% shares as yard
    rule cover: block when (covered + area) / plot.area <= 50% -> relabel as house
    {house_and_yard}
    """
  stdout = """
    {summary_heading}
    a         800        2000       780  0.97       2         6      410        0           0

    """
  expect plotrules(deep_plot, draft, "--summary") == CommandResult { stdout }
}

const stray_comma = "this comma could be inside a number or between two, so leave it out, "
  + "with any others in the number, or put a space after it"

test "a number that's written with commas isn't read as several" with scenarios {
  (number, column) = each(("1,500", 33), ("1,00,000", 36))
  draft = """
    rule big: plot when area > min({number}, allowance) -> open
    rule setback: plot -> trim front 4 as yard, rest as house
    """
  expect plotrules(deep_plot, "{draft}\n{house_and_yard}", "--summary")
    == refusal("rules:1:{column}: {stray_comma}")
}

test "a comment ends at a lone CR" with scenarios {
  plots = "plot a width 10 depth 10 allowance 100 # first\rplot b width 10 depth 20 allowance 100\r"
  draft = "# all open\rrule air: plot -> open\r"
  stdout = """
    {summary_heading}
    a         100         100         0  0.00       0         0      100        0           0
    b         200         100         0  0.00       0         0      200        0           0

    """
  expect plotrules(plots, draft, "--summary") == CommandResult { stdout }
}

table LineEnd | written: Str {
  lf          | "\n"
  cr          | "\r"
  cr_lf       | "\r\n"
}

// Ends the lines with each of these in turn.
fn with_line_ends(text: Str, ends: [LineEnd]) -> Text {
  var written = ""
  for at, line in text.lines() {
    end = ends[at % ends.size]

    // An LF straight after a CR would make one line's end of the two.
    if line.is_empty() and end is :lf and written.ends_with("\r") { written.add(" ") }
    written.add(line + end.written)
  }

  written
}

test "results and line numbers are the same, however the lines end" with scenarios {
  ends = [each(LineEnd.all), each(LineEnd.all)]

  // These are added to the examples, which have comments and blank lines.
  (plot, rule, message) = each(
    ("# no more", "# no more", ""),
    ("plot z # wide?\n  depth 2", "", "plots:19:3: expected `width`"),
    ("", "rule z: # for?\n  -> open", "rules:31:3: expected a label"),
    ("", "rule z: plot when 1 / 0 > 0 -> open", "rules:30: on plot sliver, rule z divides by zero"),
  )
  plots = with_line_ends(sample_plots + plot, ends)
  draft = with_line_ends(sample_draft + rule, ends)
  expect plotrules(plots, draft, "--summary")
    == if message.is_empty() {
      CommandResult { exit_code: 1, stdout: sample_summary }
    } else {
      refusal(message)
    }
}

const stilts = """
  rule setback: plot -> trim front 5 as yard, rest as block
  rule stilt: block -> stack 1 floor of 2.4 as parking, rest as house
  rule up: house -> stack floors of 3 as storey
  rule core: storey -> split depth into rest as flat, 2 as stairs
  rule use: parking, flat, stairs -> built
  rule air: yard -> open
  """

test "a floor is judged by what it counts" with scenarios {
  plots = """
    plot exact width 10 depth 15 allowance 240
    plot short width 10 depth 15 allowance 239.99
    plot nil width 10 depth 15 allowance 0
    """
  draft = """
    exempt parking, stairs
    {stilts}
    """
  stdout = """
    SUMMARY
    Plot   Area m²  Allowed m²  Built m²  Exempt m²  Counted m²   FAR  Floors  Height m  Open m²  Refused  Unresolved
    exact      150         240       400        160         240  1.60       4      11.4       50        1           0
    short      150      239.99       300        140         160  1.06       3       8.4       50        1           0
    nil        150           0       100        100           0  0.00       1       2.4       50        1           0

    """
  expect plotrules(plots, draft, "--summary") == CommandResult { stdout }
}

test "the plans show what's exempt, and the figures say how much" with scenarios {
  plots = "plot a width 10 depth 15 road front 9 allowance 250"
  draft = """
    exempt parking
    {stilts}
    exempt stairs up to 20% * allowance
    """
  stdout = """
    {report.legend}
    PLOT a
    10 m wide, 15 m deep, 150 m²
    Roads: front 9 m
    Floor area: 400 m² built, 250 m² counted of 250 m² allowed, FAR 1.66
    Exempt parking: 100 m² of 100 m²
    Exempt stairs: 50 m² of 60 m², up to 50 m²
    Height: 11.4 m, in 4 floors
    Ground: 100 m² covered, 50 m² open

    Ground plan
    ┌───────────────────┐
    │                   │
    │                   │
    │                   │
    │                   │
    │     2 parking     │
    │                   │
    │                   │
    │                   │
    │                   │
    ├───────────────────┤
    │···················│
    │···················│
    │····· 1 yard ······│
    │···················│
    └───────────────────┘
    ░░░░░ road 9 m ░░░░░░
    Part  Label    State  Size m         Area m²  Place m  Rules
       1  yard     open   10 × 5              50  0, 0     setback > air
       2  parking  built  10 × 10 × 2.4      100  0, 5     setback > stilt > use

    Plan at 2.4, 5.4, 8.4 m
    ┌───────────────────┐
    │     2 stairs      │
    ├───────────────────┤
    │                   │
    │                   │
    │                   │
    │      1 flat       │
    │                   │
    │                   │
    │                   │
    ├───────────────────┤
    │···················│
    │···················│
    │···················│
    │···················│
    └───────────────────┘
    ░░░░░ road 9 m ░░░░░░
    Part  Label   State  Size m      Area m²  Place m  Rules
       1  flat    built  10 × 8 × 3       80  0, 5     setback > stilt > up > core > use
       2  stairs  built  10 × 2 × 3       20  0, 13    setback > stilt > up > core > use

    Floors not added
      house, 10 × 10 m, at (0, 5), 11.4 m up
        Rules: setback > stilt > up
        Another 100 m² would make 350 m², and 250 m² is allowed.

    {exempt_summary_heading}
    a         150         250       400        150         250  1.66       4      11.4       50        1           0

    """
  expect plotrules(plots, draft, "--columns 30") == CommandResult { stdout }
}

test "a cap is worked out for each plot, and its labels share it" with scenarios {
  plots = """
    plot wide width 24 depth 10 road front 18 allowance 320
    plot narrow width 24 depth 10 road front 9 allowance 320
    plot lane width 24 depth 10 road front 3 allowance 320
    """
  draft = """
    exempt stairs, lift up to 10 * (road.front - 6)
    rule wings: plot -> split width into rest as wing, 4 as court, rest as wing
    rule up: wing -> stack floors of 3 as storey
    rule core: storey -> split depth into rest as flat, 2 as core
    rule shafts: core -> split width into rest as stairs, 3 as lift
    rule use: flat, stairs, lift -> built
    rule air: court -> open
    """
  stdout = """
    SUMMARY
    Plot    Area m²  Allowed m²  Built m²  Exempt m²  Counted m²   FAR  Floors  Height m  Open m²  Refused  Unresolved
    wide        240         320       400         80         320  1.33       2         6       40        2           0
    narrow      240         320       300         30         270  1.12       2         6       40        2           0
    lane        240         320       300          0         300  1.25       2         6       40        2           0

    """
  expect plotrules(plots, draft, "--summary") == CommandResult { stdout }
}

test "a rule can ask for the counted area" with scenarios {
  plots = "plot a width 10 depth 10 allowance 1000"
  draft = """
    exempt parking up to plot.area * 2 / 3
    rule stilt: plot -> stack 1 floor of 2.4 as parking, rest as upper
    rule more: upper when counted < 200 and built >= 100 and covered = 100 -> stack 1 floor of 3 as flat, rest as upper
    rule top: upper -> open
    rule use: parking, flat -> built
    """
  stdout = """
    {exempt_summary_heading}
    a         100        1000       300  66.666666  233.333334  2.33       3       8.4        0        0           0

    """
  expect plotrules(plots, draft, "--summary") == CommandResult { stdout }
}

test "a piece that waits or is unresolved counts in full" with scenarios {
  plots = """
    plot roomy width 10 depth 10 allowance 180
    plot tight width 10 depth 10 allowance 179
    """
  draft = """
    exempt stairs, store
    rule up: plot -> stack 2 floors of 3 as storey
    rule core: storey -> split depth into 2 as stairs, rest as flat, 1 as store
    rule serve: stairs when touches flat -> built
    rule use: flat -> built
    """
  stdout = """
    SUMMARY
    Plot   Area m²  Allowed m²  Built m²  Exempt m²  Counted m²   FAR  Floors  Height m  Open m²  Refused  Unresolved
    roomy      100         180       200         40         160  1.60       2         6        0        0           2
    tight      100         179       100         20          80  0.80       1         3        0        1           1

    """
  expect plotrules(plots, draft, "--summary") == CommandResult { exit_code: 1, stdout }
}

test "a refused floor leaves no neighbours, used rules or used cap" with scenarios {
  plots = "plot a width 20 depth 10 allowance 100"
  draft = """
    exempt stairs up to 30
    rule parts: plot -> split width into 15 as big, rest as small
    rule hall: big -> stack 1 floor of 3 as hall
    rule foyer: hall -> split width into rest as shop, 3 as stairs
    rule buffer: small when touches stairs -> open
    rule house: small -> stack floors of 3 as storey
    rule core: storey -> split depth into rest as flat, 2 as stairs
    rule use: shop, flat, stairs -> built
    """
  stdout = """
    {exempt_summary_heading}
    a         200         100       100         20          80  0.40       2         6        0        2           0
    Rules never used: foyer, buffer

    """
  expect plotrules(plots, draft, "--summary") == CommandResult { stdout }
}

test "a cap that consults what's built, or a misspelt label, is refused" with scenarios {
  (exemption, message) = each(
    ("stairs up to 10% * built", "1:21: a cap's only measures are allowance, plot.… and road.…"),
    ("parking, stiars", "1:17: `stiars` is exempted, but no rule gives a box that label"),
  )
  expect plotrules(
    "plot a width 10 depth 15 allowance 240",
    "exempt {exemption}\n{stilts}",
    "--summary",
  ) == refusal("rules:{message}")
}

const parked_draft = """
  rule setback: plot -> trim front 2 as yard, rest as block
  rule stilt: block -> stack 1 floor of 2.4 as parking, rest as house
  rule up: house -> stack floors of 3 as storey
  rule core: storey -> split width into rest as flat, 3 as stairs
  rule use: parking, flat, stairs -> built
  rule air: yard -> open
  exempt parking
  """

const parked_plots = """
  plot a width 12 depth 10 road front 9 allowance 300
  plot b width 12 depth 10 road front 6 allowance 100
  """

test "--floor 0 prints the ground plan alone" with scenarios {
  stdout = """
    {report.legend}
    PLOT a
    12 m wide, 10 m deep, 120 m²
    Roads: front 9 m
    Floor area: 384 m² built, 288 m² counted of 300 m² allowed, FAR 2.40
    Exempt parking: 96 m² of 96 m²
    Height: 11.4 m, in 4 floors
    Ground: 96 m² covered, 24 m² open

    Ground plan
    ┌───────────────────────┐
    │                       │
    │                       │
    │                       │
    │       2 parking       │
    │                       │
    │                       │
    │                       │
    ├───────────────────────┤
    │······· 1 yard ········│
    └───────────────────────┘
    ░░░░░░░ road 9 m ░░░░░░░░
    Part  Label    State  Size m        Area m²  Place m  Rules
       1  yard     open   12 × 2             24  0, 0     setback > air
       2  parking  built  12 × 8 × 2.4       96  0, 2     setback > stilt > use

    Floors not added
      house, 12 × 8 m, at (0, 2), 11.4 m up
        Rules: setback > stilt > up
        Another 96 m² would make 384 m², and 300 m² is allowed.

    {exempt_summary_heading}
    a         120         300       384         96         288  2.40       4      11.4       24        1           0

    """
  expect plotrules(parked_plots.lines()[0], parked_draft, "--columns 24 --floor 0")
    == CommandResult { stdout }
}

test "--floor counts stilts as a floor, and says when a plot hasn't that floor" with scenarios {
  first = """
    PLOT a
    12 m wide, 10 m deep, 120 m²
    Roads: front 9 m
    Floor area: 384 m² built, 288 m² counted of 300 m² allowed, FAR 2.40
    Exempt parking: 96 m² of 96 m²
    Height: 11.4 m, in 4 floors
    Ground: 96 m² covered, 24 m² open

    Plan at 5.4 m
    ┌─────────────────┬─────┐
    │                 │     │
    │                 │     │
    │                 │     │
    │     1 flat      │  2  │
    │                 │     │
    │                 │     │
    │                 │     │
    ├─────────────────┴─────┤
    │·······················│
    └───────────────────────┘
    ░░░░░░░ road 9 m ░░░░░░░░
    Part  Label   State  Size m     Area m²  Place m  Rules
       1  flat    built  9 × 8 × 3       72  0, 2     setback > stilt > up > core > use
       2  stairs  built  3 × 8 × 3       24  9, 2     setback > stilt > up > core > use

    Floors not added
      house, 12 × 8 m, at (0, 2), 11.4 m up
        Rules: setback > stilt > up
        Another 96 m² would make 384 m², and 300 m² is allowed.

    """
  summary = """
    {exempt_summary_heading}
    a         120         300       384         96         288  2.40       4      11.4       24        1           0

    """
  expect plotrules(parked_plots.lines()[0], parked_draft, "--columns 24 --floor 2")
    == CommandResult { stdout: "{report.legend}\n{first}\n{summary}" }

  second = """
    PLOT b
    12 m wide, 10 m deep, 120 m²
    Roads: front 6 m
    Floor area: 192 m² built, 96 m² counted of 100 m² allowed, FAR 0.80
    Exempt parking: 96 m² of 96 m²
    Height: 5.4 m, in 2 floors
    Ground: 96 m² covered, 24 m² open

    This plot has no floor 2.

    Floors not added
      house, 12 × 8 m, at (0, 2), 5.4 m up
        Rules: setback > stilt > up
        Another 96 m² would make 192 m², and 100 m² is allowed.

    {exempt_summary_heading}
    a         120         300       384         96         288  2.40       4      11.4       24        1           0
    b         120         100       192         96          96  0.80       2       5.4       24        1           0

    """
  expect plotrules(parked_plots, parked_draft, "--columns 24 --floor 2")
    == CommandResult { stdout: "{report.legend}\n{first}\n{second}" }
}

test "with --floor, wings with different floor heights give a plan each" with scenarios {
  draft = """
    rule wings: plot -> split width into rest as hall, rest as homes
    rule tall: hall -> stack 2 floors of 4.5 as shop
    rule up: homes -> stack 4 floors of 3 as flat
    rule use: shop, flat -> built
    """
  stdout = """
    {report.legend}
    PLOT a
    20 m wide, 8 m deep, 160 m²
    Roads: none
    Floor area: 480 m² of 640 m² allowed, FAR 3.00
    Height: 12 m, in 4 floors
    Ground: 160 m² covered, 0 m² open

    Plan at 3 m
    ┌───────────┬───────────┐
    │           │           │
    │           │           │
    │  1 shop   │  2 flat   │
    │           │           │
    └───────────┴───────────┘
    Part  Label  State             Size m        Area m²  Place m  Rules
       1  shop   built from below  10 × 8 × 4.5       80  0, 0     wings > tall > use
       2  flat   built             10 × 8 × 3         80  10, 0    wings > up > use

    Plan at 4.5 m
    ┌───────────┬───────────┐
    │           │           │
    │           │           │
    │  1 shop   │  2 flat   │
    │           │           │
    └───────────┴───────────┘
    Part  Label  State             Size m        Area m²  Place m  Rules
       1  shop   built             10 × 8 × 4.5       80  0, 0     wings > tall > use
       2  flat   built from below  10 × 8 × 3         80  10, 0    wings > up > use

    {summary_heading}
    a         160         640       480  3.00       4        12        0        0           0

    """
  expect plotrules("plot a width 20 depth 8 far 4", draft, "--columns 24 --floor 1")
    == CommandResult { stdout }
}

test "with --floor, two heights are printed separately even if they're alike" with scenarios {
  draft = """
    rule wings: plot -> split width into rest as hall, rest as homes
    rule tall: hall -> stack 1 floor of 6 as shop, rest as upper
    rule more: upper -> stack 2 floors of 3 as flat
    rule up: homes -> stack 4 floors of 3 as flat
    rule use: shop, flat -> built
    """
  stdout = """
    {report.legend}
    PLOT a
    20 m wide, 8 m deep, 160 m²
    Roads: none
    Floor area: 560 m² of 640 m² allowed, FAR 3.50
    Height: 12 m, in 4 floors
    Ground: 160 m² covered, 0 m² open

    Plan at 6 m
    ┌───────────┬───────────┐
    │           │           │
    │           │           │
    │  1 flat   │  2 flat   │
    │           │           │
    └───────────┴───────────┘
    Part  Label  State  Size m      Area m²  Place m  Rules
       1  flat   built  10 × 8 × 3       80  0, 0     wings > tall > more > use
       2  flat   built  10 × 8 × 3       80  10, 0    wings > up > use

    Plan at 9 m
    ┌───────────┬───────────┐
    │           │           │
    │           │           │
    │  1 flat   │  2 flat   │
    │           │           │
    └───────────┴───────────┘
    Part  Label  State  Size m      Area m²  Place m  Rules
       1  flat   built  10 × 8 × 3       80  0, 0     wings > tall > more > use
       2  flat   built  10 × 8 × 3       80  10, 0    wings > up > use

    {summary_heading}
    a         160         640       560  3.50       4        12        0        0           0

    """
  expect plotrules("plot a width 20 depth 8 far 4", draft, "--columns 24 --floor 2")
    == CommandResult { stdout }
}

test "--floor 0 gives the ground plan even if nothing is built" with scenarios {
  plots = """
    plot a width 12 depth 10 road front 9 allowance 300
    plot b width 12 depth 10 road front 6 allowance 0
    """
  stdout = """
    {report.legend}
    PLOT b
    12 m wide, 10 m deep, 120 m²
    Roads: front 6 m
    Floor area: 0 m² of 0 m² allowed, FAR 0.00
    Height: 0 m, in 0 floors
    Ground: 0 m² covered, 24 m² open, 96 m² refused

    Ground plan
    ┌───────────────────────┐
    │xxxxxxxxxxxxxxxxxxxxxxx│
    │xxxxxxxxxxxxxxxxxxxxxxx│
    │xxxxxxxxxxxxxxxxxxxxxxx│
    │xxxxxx x2 block xxxxxxx│
    │xxxxxxxxxxxxxxxxxxxxxxx│
    │xxxxxxxxxxxxxxxxxxxxxxx│
    │xxxxxxxxxxxxxxxxxxxxxxx│
    ├───────────────────────┤
    │······· 1 yard ········│
    └───────────────────────┘
    ░░░░░░░ road 6 m ░░░░░░░░
    Part  Label  State    Size m  Area m²  Place m  Rules
       1  yard   open     12 × 2       24  0, 0     setback > air
      x2  block  refused  12 × 8       96  0, 2     setback > stilt

    Floors not added
      block, 12 × 8 m, at (0, 2), on the ground
        Rules: setback > stilt
        Another 96 m² would make 96 m², and 0 m² is allowed.

    {summary_heading}
    b         120           0         0  0.00       0         0       24        1           0
    Rules never used: up, core, use

    """
  expect plotrules(
    plots,
    parked_draft.replace("exempt parking", ""),
    "--columns 24 --plot b --floor 0",
  ) == CommandResult { stdout }
}

test "--floor changes nothing with --summary" with scenarios {
  stdout = """
    {exempt_summary_heading}
    a         120         300       384         96         288  2.40       4      11.4       24        1           0
    b         120         100       192         96          96  0.80       2       5.4       24        1           0

    """
  expect plotrules(parked_plots, parked_draft, "--summary --floor 1") == CommandResult { stdout }
}

test "a box that's unresolved on another floor is still listed, and sets the exit code"
    with scenarios {
  result = plotrules(two_plots, house_with_unresolved_yard, "--plot a --floor 3")
  expect result.exit_code == 1 and result.stdout.contains("\nUnresolved\n  yard, 10 × 2 m")
}

test "a floor's number may be of any size, and is printed plainly" with scenarios {
  // The last would be floor 1 if it were cut to 64 bits.
  (given, printed) =
    each(("+4", "4"), ("004", "4"), ("18446744073709551617", "18446744073709551617"))
  result = plotrules(two_plots, house, "--plot a --floor {given}")
  expect result.exit_code == 0
    and result.stdout.contains(" open\n\nThis plot has no floor {printed}.\n\nFloors not added\n")
}

test "a floor that isn't a whole number, 0 or more, is refused" with scenarios {
  option = each(" -1", " 1.5", " 2.0", " 1,000", " ground", "=", "", " -1 --summary")
  result = plotrules(parked_plots, parked_draft, "--floor{option}")
  expect is_refusal_with(result, "--floor")
}

test "--floor 0 also draws a storey that's unresolved higher up" with scenarios {
  plots = "plot a width 10 depth 8 road front 9 allowance 200"
  draft = """
    rule setback: plot -> trim front 2 as yard, rest as house
    rule air: yard -> open
    rule up: house -> stack 2 floors of 3 as storey
    rule shop: storey when level = 0 -> built
    """
  stdout = """
    {report.legend}
    PLOT a
    10 m wide, 8 m deep, 80 m²
    Roads: front 9 m
    Floor area: 120 m² of 200 m² allowed, FAR 1.50
    Height: 6 m, in 2 floors
    Ground: 60 m² covered, 20 m² open

    Ground plan
    ┌───────────────────┐
    │                   │
    │                   │
    │     2 storey      │
    │                   │
    │                   │
    ├───────────────────┤
    │····· 1 yard ······│
    └───────────────────┘
    ░░░░░ road 9 m ░░░░░░
    Part  Label   State  Size m      Area m²  Place m  Rules
       1  yard    open   10 × 2           20  0, 0     setback > air
       2  storey  built  10 × 6 × 3       60  0, 2     setback > up > shop

    Plan at 3 m
    ┌───────────────────┐
    │???????????????????│
    │???????????????????│
    │???? ?1 storey ????│
    │???????????????????│
    │???????????????????│
    ├───────────────────┤
    │···················│
    └───────────────────┘
    ░░░░░ road 9 m ░░░░░░
    Part  Label   State       Size m      Area m²  Place m  Rules
      ?1  storey  UNRESOLVED  10 × 6 × 3       60  0, 2     setback > up

    Unresolved
      storey, 10 × 6 × 3 m, at (0, 2), 3 m up
        Rules: setback > up
        Rule shop doesn't fit: its condition is false.

    {summary_heading}
    a          80         200       120  1.50       2         6       20        0           1

    """
  expect plotrules(plots, draft, "--columns 20 --floor 0") == CommandResult { exit_code: 1, stdout }
}

test "a plot without the floor says so, and then draws what's unresolved" with scenarios {
  plots = """
    plot tall width 10 depth 6 road front 9 far 3
    plot landlocked width 10 depth 6 far 3
    """
  draft = """
    rule up: plot when road.front >= 6 -> stack 2 floors of 3 as storey, rest as upper
    rule use: storey -> built
    """
  stdout = """
    {report.legend}
    PLOT tall
    10 m wide, 6 m deep, 60 m²
    Roads: front 9 m
    Floor area: 120 m² of 180 m² allowed, FAR 2.00
    Height: 6 m, in 2 floors
    Ground: 60 m² covered, 0 m² open

    This plot has no floor 2.

    Plan at 6 m
    ┌───────────────────┐
    │???????????????????│
    │???????????????????│
    │???? ?1 upper ?????│
    │???????????????????│
    │???????????????????│
    └───────────────────┘
    ░░░░░ road 9 m ░░░░░░
    Part  Label  State       Size m  Area m²  Place m  Rules
      ?1  upper  UNRESOLVED  10 × 6       60  0, 0     up

    Unresolved
      upper, 10 × 6 m, at (0, 0), 6 m up
        Rules: up
        There is no rule for the label upper.

    PLOT landlocked
    10 m wide, 6 m deep, 60 m²
    Roads: none
    Floor area: 0 m² of 180 m² allowed, FAR 0.00
    Height: 0 m, in 0 floors
    Ground: 0 m² covered, 0 m² open, 60 m² unresolved

    This plot has no floor 2.

    Ground plan
    ┌───────────────────┐
    │???????????????????│
    │???????????????????│
    │????? ?1 plot ?????│
    │???????????????????│
    │???????????????????│
    └───────────────────┘
    Part  Label  State       Size m  Area m²  Place m  Rules
      ?1  plot   UNRESOLVED  10 × 6       60  0, 0     (none)

    Unresolved
      plot, 10 × 6 m, at (0, 0), on the ground
        Rules: (none)
        Rule up doesn't fit: its condition is false.

    SUMMARY
    Plot        Area m²  Allowed m²  Built m²   FAR  Floors  Height m  Open m²  Refused  Unresolved
    tall             60         180       120  2.00       2         6        0        0           1
    landlocked       60         180         0  0.00       0         0        0        0           1

    """
  expect plotrules(plots, draft, "--columns 20 --floor 2") == CommandResult { exit_code: 1, stdout }
}

test "with --floor, each unresolved height gets a plan of its own, lowest first" with scenarios {
  plots = "plot a width 10 depth 6 far 3"
  draft = """
    rule cut: plot -> split width into 6 as wing, rest as shed
    rule up: wing -> stack 4 floors of 3 as storey
    rule use: storey when level <= 1 -> built
    """
  stdout = """
    {report.legend}
    PLOT a
    10 m wide, 6 m deep, 60 m²
    Roads: none
    Floor area: 144 m² of 180 m² allowed, FAR 2.40
    Height: 12 m, in 4 floors
    Ground: 36 m² covered, 0 m² open, 24 m² unresolved

    Ground plan
    ┌───────────┬───────┐
    │           │???????│
    │           │???????│
    │ 1 storey  │?2 shed│
    │           │???????│
    │           │???????│
    └───────────┴───────┘
    Part  Label   State       Size m     Area m²  Place m  Rules
       1  storey  built       6 × 6 × 3       36  0, 0     cut > up > use
      ?2  shed    UNRESOLVED  4 × 6           24  6, 0     cut

    Plan at 3 m
    ┌───────────┬───────┐
    │           │???????│
    │           │???????│
    │ 1 storey  │?2 shed│
    │           │???????│
    │           │???????│
    └───────────┴───────┘
    Part  Label   State                  Size m     Area m²  Place m  Rules
       1  storey  built                  6 × 6 × 3       36  0, 0     cut > up > use
      ?2  shed    UNRESOLVED from below  4 × 6           24  6, 0     cut

    Plan at 6 m
    ┌───────────┬───────┐
    │???????????│???????│
    │???????????│???????│
    │ ?1 storey │?2 shed│
    │???????????│???????│
    │???????????│???????│
    └───────────┴───────┘
    Part  Label   State                  Size m     Area m²  Place m  Rules
      ?1  storey  UNRESOLVED             6 × 6 × 3       36  0, 0     cut > up
      ?2  shed    UNRESOLVED from below  4 × 6           24  6, 0     cut

    Plan at 9 m
    ┌───────────┬───────┐
    │???????????│???????│
    │???????????│???????│
    │ ?1 storey │?2 shed│
    │???????????│???????│
    │???????????│???????│
    └───────────┴───────┘
    Part  Label   State                  Size m     Area m²  Place m  Rules
      ?1  storey  UNRESOLVED             6 × 6 × 3       36  0, 0     cut > up
      ?2  shed    UNRESOLVED from below  4 × 6           24  6, 0     cut

    Unresolved
      shed, 4 × 6 m, at (6, 0), on the ground
        Rules: cut
        There is no rule for the label shed.
      storey, 6 × 6 × 3 m, at (0, 0), 6 m up
        Rules: cut > up
        Rule use doesn't fit: its condition is false.
      storey, 6 × 6 × 3 m, at (0, 0), 9 m up
        Rules: cut > up
        Rule use doesn't fit: its condition is false.

    {summary_heading}
    a          60         180       144  2.40       4        12        0        0           3

    """
  expect plotrules(plots, draft, "--columns 20 --floor 1") == CommandResult { exit_code: 1, stdout }
}

test "a misspelt label before the arrow doesn't let a laxer rule take over" with scenarios {
  draft = """
    rule cut: plot -> split width into rest as wing, rest as annex
    rule strict: wing, anex -> stack 1 floors of 3 as storey
    rule lax: annex -> stack 4 floors of 3 as storey
    rule use: storey -> built
    """
  message = "rules:2:1: rule strict is for `anex`, but no rule gives a box that label"
  expect plotrules("plot a width 10 depth 10 far 3", draft, each("--summary", ""))
    == refusal(message)
}

test "the summary says where a setback was dropped" with scenarios {
  plots = """
    plot narrow width 5 depth 20 far 3
    plot shallow width 10 depth 10 far 3
    plot roomy width 10 depth 20 far 3
    plot small width 5 depth 10 far 3
    """
  draft = """
    rule highway: plot when road.front >= 30 -> trim front 15 as yard, rest as block
    rule strict: plot -> trim front 6 as yard, rear 6 as yard, rest as block
    rule lax: plot -> relabel as block
    rule sides: block -> trim left 3 as yard, right 3 as yard, rest as house
    rule row: block -> relabel as house
    rule up: house -> stack 2 floors of 3 as storey
    rule use: storey -> built
    rule air: yard -> open
    """
  stdout = """
    SUMMARY
    Plot     Area m²  Allowed m²  Built m²   FAR  Floors  Height m  Open m²  Refused  Unresolved
    narrow       100         300        80  0.80       2         6       60        0           0
    shallow      100         300        80  0.80       2         6       60        0           0
    roomy        200         600        64  0.32       2         6      168        0           0
    small         50         150       100  2.00       2         6        0        0           0
    Rule strict didn't fit, and a later one was used, on: shallow, small
    Rule sides didn't fit, and a later one was used, on: narrow, small
    Rules never used: highway

    """
  expect plotrules(plots, draft, "--summary") == CommandResult { stdout }
  expect plotrules(plots, draft).stdout.ends_with("\n\n{stdout}")
  expect plotrules(plots, draft, "--plot shallow --summary").stdout.ends_with(
    "0\nRule strict didn't fit, and a later one was used, on: shallow\nRules never used: highway, strict, row\n"
  )
}

test "--plot a --plot b is refused, and doesn't pass for a run of both" with scenarios {
  plots = "plot a width 10 depth 10 far 1\nplot b width 12 depth 10 far 1"
  result = plotrules(plots, "rule air: plot when width > 10 -> open", "--plot a --plot b --summary")
  expect is_refusal_with(result, "--plot was given twice")
}

test "any option that's given twice is refused and named, even with the same value" with scenarios {
  (option, again) = each(
    ("--plot a", "--plot a"),
    ("--floor 0", "--floor=1"),
    ("--summary", "--summary"),
    ("--columns 48", "--columns 48"),
    ("--max-boxes 50", "--max-boxes 60"),
  )
  with_files(two_plots, house, () => {
    result = run_command("{option} plots rules {again}")
    expect is_refusal_with(result, "{option.cut(' ').0} was given twice")
  })
}

test "no option that the help lists can be given twice" with scenarios {
  with_files(two_plots, house, () => {
    lines = run_command("--help").stdout.lines().filter(line => line.starts_with("  --"))
    expect lines.size >= 5
    for line in lines {
      (name, value) = line.trim().cut_text("  ").0.cut(' ')
      option: Text = if value is none { name } else { "{name} 1" }
      expect run_command("plots rules {option} {option}")
        == refusal("{name} was given twice (see --help)")
    }
  })
}

test "rounded sizes are printed as they are, and roads on their own sides" with scenarios {
  plots = "plot a width 10 depth 4 road rear 7.5 road right 6 far 3"
  draft = """
    rule up: plot -> stack 3 floors of 10 / 3 as storey
    rule rooms: storey -> repeat width every 3 as room
    rule use: room -> built
    """
  stdout = """
    {report.legend}
    PLOT a
    10 m wide, 4 m deep, 40 m²
    Roads: rear 7.5 m, right 6 m
    Floor area: 120 m² of 120 m² allowed, FAR 3.00
    Height: 9.999 m, in 3 floors
    Ground: 40 m² covered, 0 m² open

    Ground plan
    ░░░░░░░░░░░ road 7.5 m ░░░░░░░░░░░
    ┌─────────┬─────────┬─────────┐ ░░
    │         │         │         │ ░░
    │         │         │         │ ░░
    │ 1 room  │ 2 room  │ 3 room  │ ░░
    │         │         │         │ ░░
    │         │         │         │ ░░
    └─────────┴─────────┴─────────┘ ░░
    Part  Label  State  Size m             Area m²  Place m   Rules
       1  room   built  3.333 × 4 × 3.333   13.332  0, 0      up > rooms > use
       2  room   built  3.334 × 4 × 3.333   13.336  3.333, 0  up > rooms > use
       3  room   built  3.333 × 4 × 3.333   13.332  6.667, 0  up > rooms > use

    Plan at 3.333, 6.666 m
    ░░░░░░░░░░░ road 7.5 m ░░░░░░░░░░░
    ┌─────────┬─────────┬─────────┐ ░░
    │         │         │         │ ░░
    │         │         │         │ ░░
    │ 1 room  │ 2 room  │ 3 room  │ ░░
    │         │         │         │ ░░
    │         │         │         │ ░░
    └─────────┴─────────┴─────────┘ ░░
    Part  Label  State  Size m             Area m²  Place m   Rules
       1  room   built  3.333 × 4 × 3.333   13.332  0, 0      up > rooms > use
       2  room   built  3.334 × 4 × 3.333   13.336  3.333, 0  up > rooms > use
       3  room   built  3.333 × 4 × 3.333   13.332  6.667, 0  up > rooms > use

    {summary_heading}
    a          40         120       120  3.00       3     9.999        0        0           0

    """
  expect plotrules(plots, draft, "--columns 30") == CommandResult { stdout }
}

test "a report lists a thin unresolved box, and each rule that gave way" with scenarios {
  plots = "plot a width 12 depth 9 far 1"
  draft = """
    rule edge: plot -> trim right 0.001 as sliver, rest as land
    rule spin: sliver -> relabel as sliver
    rule peel: land -> trim front 3 as strip, rest as land
    rule deep: strip -> trim front 4 as yard, rest as yard
    rule air: strip, land, yard -> open
    """
  stdout = """
    {report.legend}
    PLOT a
    12 m wide, 9 m deep, 108 m²
    Roads: none
    Floor area: 0 m² of 108 m² allowed, FAR 0.00
    Height: 0 m, in 0 floors
    Ground: 0 m² covered, 107.991 m² open, 0.009 m² unresolved

    Ground plan
    ┌───────────────────────┬──┐
    │·······················│??│
    │······· 4 land ········│??│
    ├───────────────────────┤??│
    │·······················│??│
    │······· 3 strip ·······│?2│
    ├───────────────────────┤??│
    │·······················│??│
    │······· 1 strip ·······│??│
    └───────────────────────┴──┘
    Part  Label   State       Size m      Area m²  Place m    Rules
       1  strip   open        11.999 × 3   35.997  0, 0       edge > peel > air
      ?2  sliver  UNRESOLVED  0.001 × 9     0.009  11.999, 0  edge > spin
       3  strip   open        11.999 × 3   35.997  0, 3       edge > peel ×2 > air
       4  land    open        11.999 × 3   35.997  0, 6       edge > peel ×2 > air

    Unresolved
      sliver, 0.001 × 9 m, at (11.999, 0), on the ground
        Rules: edge > spin
        Rule spin doesn't fit: it has already been used on this very box, and would go round in a circle.

    Rules that didn't fit, where a later one was used
      strip, 11.999 × 3 m, at (0, 0), on the ground
        Rules: edge > peel > air
        Rule deep doesn't fit: its strips would leave nothing of the box.
        Nor did it fit 1 other box.
      land, 11.999 × 3 m, at (0, 6), on the ground
        Rules: edge > peel ×2 > air
        Rule peel doesn't fit: its strips would leave nothing of the box.

    {summary_heading}
    a         108         108         0  0.00       0         0  107.991        0           1
    Rule peel didn't fit, and a later one was used, on: a
    Rule deep didn't fit, and a later one was used, on: a
    Rules never used: deep

    """
  expect plotrules(plots, draft, "--columns 24") == CommandResult { exit_code: 1, stdout }
}

test "a floor touches the air above a neighbouring stack, under the label that it once had"
    with scenarios {
  plots = "plot a width 20 depth 10 far 30"
  draft = """
    exempt balcony
    rule cut: plot -> split width into rest as west, rest as east
    rule low: west -> stack 10 floors of 2 as shop, rest as gap
    rule name: gap -> relabel as refuge
    rule high: refuge -> stack 10 floors of 2 as office
    rule up: east -> stack 15 floors of 3 as storey
    rule view: storey when touches gap and not touches roof -> split depth into rest as flat, 1 as balcony
    rule use: shop, office, storey, flat, balcony -> built
    """
  stdout = """
    SUMMARY
    Plot  Area m²  Allowed m²  Built m²  Exempt m²  Counted m²    FAR  Floors  Height m  Open m²  Refused  Unresolved
    a         200        6000      3500         70        3430  17.15      20        45        0        0           0

    """
  expect plotrules(plots, draft, "--summary") == CommandResult { stdout }
}

test "`touches` misses a neighbour that begins higher up" with scenarios {
  plots = "plot a width 20 depth 10 far 9"
  draft = """
    rule cut: plot -> split width into rest as wing, rest as gap
    rule up: wing -> stack 1 floor of 3 as shop, rest as upper
    rule more: upper -> stack 2 floors of 3 as flat
    rule light: gap when touches flat -> open
    rule infill: gap -> stack 4 floors of 3 as shop
    rule use: shop, flat -> built
    """
  stdout = """
    {summary_heading}
    a         200        1800       700  3.50       4        12        0        0           0
    Rules never used: light

    """
  expect plotrules(plots, draft, "--summary") == CommandResult { stdout }
}

test "`over` isn't true of a wing's label, and the height and floors can be different wings'"
    with scenarios {
  plots = "plot a width 20 depth 10 far 9"
  draft = """
    rule cut: plot -> split width into rest as hall, rest as podium
    rule tall: hall -> stack 1 floor of 12 as room
    rule base: podium -> stack 1 floor of 3 as shop, rest as upper
    rule garden: upper when over podium -> open
    rule homes: upper when over shop -> stack 2 floors of 3 as room
    rule use: room, shop -> built
    """
  stdout = """
    {summary_heading}
    a         200        1800       400  2.00       3        12        0        0           0
    Rules never used: garden

    """
  expect plotrules(plots, draft, "--summary") == CommandResult { stdout }
}

test "a misspelt label is reported in a condition first, and then in an exemption" with scenarios {
  (condition, message) = each(
    (" when touches falt", "4:1: rule use looks for `falt`"),
    ("", "2:8: `stiars` is exempted"),
  )
  draft = """
    rule up: plot, wnig -> stack 2 floors of 3 as storey
    exempt stiars
    rule core: storey -> split depth into rest as flat, 2 as stairs
    rule use: flat, stairs{condition} -> built
    """
  expect plotrules("plot a width 10 depth 10 far 2", draft, "--summary")
    == refusal("rules:{message}, but no rule gives a box that label")
}

test "a size that divides by zero on a later plot leaves no results for the first" with scenarios {
  plots = """
    plot a width 10 depth 10 road front 9 far 2
    plot b width 10 depth 10 far 2
    """
  draft = """
    rule setback: plot -> trim front 18 / road.front as yard, rest as house
    rule up: house -> stack 2 floors of 3 as storey
    rule use: storey -> built
    rule air: yard -> open
    """
  expect plotrules(plots, draft) == refusal("rules:1: on plot b, rule setback divides by zero")
}
