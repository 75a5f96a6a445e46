// Drafts with exemptions.
import server/scenarios { CommandResult }
import ../main { exempt_summary_heading, plotrules, refusal }
import ../report

const stilts = """
  rule setback: plot -> trim front 5 as yard, rest as block
  rule stilt: block -> stack 1 floor of 2.4 as parking, rest as house
  rule up: house -> stack floors of 3 as storey
  rule core: storey -> split depth into rest as flat, 2 as stairs
  rule use: parking, flat, stairs -> built
  rule air: yard -> open
  """

test "a floor is judged by what it counts" with scenarios {
  plots = """
    plot exact width 10 depth 15 allowance 240
    plot short width 10 depth 15 allowance 239.99
    plot nil width 10 depth 15 allowance 0
    """
  draft = """
    exempt parking, stairs
    {stilts}
    """
  stdout = """
    SUMMARY
    Plot   Area m²  Allowed m²  Built m²  Exempt m²  Counted m²   FAR  Floors  Height m  Open m²  Refused  Unresolved
    exact      150         240       400        160         240  1.60       4      11.4       50        1           0
    short      150      239.99       300        140         160  1.06       3       8.4       50        1           0
    nil        150           0       100        100           0  0.00       1       2.4       50        1           0

    """
  expect plotrules(plots, draft, "--summary") == CommandResult { stdout }
}

test "the plans show what's exempt, and the figures say how much" with scenarios {
  plots = "plot a width 10 depth 15 road front 9 allowance 250"
  draft = """
    exempt parking
    {stilts}
    exempt stairs up to 20% * allowance
    """
  stdout = """
    {report.legend}
    PLOT a
    10 m wide, 15 m deep, 150 m²
    Roads: front 9 m
    Floor area: 400 m² built, 250 m² counted of 250 m² allowed, FAR 1.66
    Exempt parking: 100 m² of 100 m²
    Exempt stairs: 50 m² of 60 m², up to 50 m²
    Height: 11.4 m, in 4 floors
    Ground: 100 m² covered, 50 m² open

    Ground plan
    ┌───────────────────┐
    │                   │
    │                   │
    │                   │
    │                   │
    │     2 parking     │
    │                   │
    │                   │
    │                   │
    │                   │
    ├───────────────────┤
    │···················│
    │···················│
    │····· 1 yard ······│
    │···················│
    └───────────────────┘
    ░░░░░ road 9 m ░░░░░░
    Part  Label    State  Size m         Area m²  Place m  Rules
       1  yard     open   10 × 5              50  0, 0     setback > air
       2  parking  built  10 × 10 × 2.4      100  0, 5     setback > stilt > use

    Plan at 2.4, 5.4, 8.4 m
    ┌───────────────────┐
    │     2 stairs      │
    ├───────────────────┤
    │                   │
    │                   │
    │                   │
    │      1 flat       │
    │                   │
    │                   │
    │                   │
    ├───────────────────┤
    │···················│
    │···················│
    │···················│
    │···················│
    └───────────────────┘
    ░░░░░ road 9 m ░░░░░░
    Part  Label   State  Size m      Area m²  Place m  Rules
       1  flat    built  10 × 8 × 3       80  0, 5     setback > stilt > up > core > use
       2  stairs  built  10 × 2 × 3       20  0, 13    setback > stilt > up > core > use

    Floors not added
      house, 10 × 10 m, at (0, 5), 11.4 m up
        Rules: setback > stilt > up
        Another 100 m² would make 350 m², and 250 m² is allowed.

    {exempt_summary_heading}
    a         150         250       400        150         250  1.66       4      11.4       50        1           0

    """
  expect plotrules(plots, draft, "--columns 30") == CommandResult { stdout }
}

test "a cap is worked out for each plot, and its labels share it" with scenarios {
  plots = """
    plot wide width 24 depth 10 road front 18 allowance 320
    plot narrow width 24 depth 10 road front 9 allowance 320
    plot lane width 24 depth 10 road front 3 allowance 320
    """
  draft = """
    exempt stairs, lift up to 10 * (road.front - 6)
    rule wings: plot -> split width into rest as wing, 4 as court, rest as wing
    rule up: wing -> stack floors of 3 as storey
    rule core: storey -> split depth into rest as flat, 2 as core
    rule shafts: core -> split width into rest as stairs, 3 as lift
    rule use: flat, stairs, lift -> built
    rule air: court -> open
    """
  stdout = """
    SUMMARY
    Plot    Area m²  Allowed m²  Built m²  Exempt m²  Counted m²   FAR  Floors  Height m  Open m²  Refused  Unresolved
    wide        240         320       400         80         320  1.33       2         6       40        2           0
    narrow      240         320       300         30         270  1.12       2         6       40        2           0
    lane        240         320       300          0         300  1.25       2         6       40        2           0

    """
  expect plotrules(plots, draft, "--summary") == CommandResult { stdout }
}

test "a rule can ask for the counted area" with scenarios {
  plots = "plot a width 10 depth 10 allowance 1000"
  draft = """
    exempt parking up to plot.area * 2 / 3
    rule stilt: plot -> stack 1 floor of 2.4 as parking, rest as upper
    rule more: upper when counted < 200 and built >= 100 and covered = 100 -> stack 1 floor of 3 as flat, rest as upper
    rule top: upper -> open
    rule use: parking, flat -> built
    """
  stdout = """
    {exempt_summary_heading}
    a         100        1000       300  66.666666  233.333334  2.33       3       8.4        0        0           0

    """
  expect plotrules(plots, draft, "--summary") == CommandResult { stdout }
}

test "a piece that waits or is unresolved counts in full" with scenarios {
  plots = """
    plot roomy width 10 depth 10 allowance 180
    plot tight width 10 depth 10 allowance 179
    """
  draft = """
    exempt stairs, store
    rule up: plot -> stack 2 floors of 3 as storey
    rule core: storey -> split depth into 2 as stairs, rest as flat, 1 as store
    rule serve: stairs when touches flat -> built
    rule use: flat -> built
    """
  stdout = """
    SUMMARY
    Plot   Area m²  Allowed m²  Built m²  Exempt m²  Counted m²   FAR  Floors  Height m  Open m²  Refused  Unresolved
    roomy      100         180       200         40         160  1.60       2         6        0        0           2
    tight      100         179       100         20          80  0.80       1         3        0        1           1

    """
  expect plotrules(plots, draft, "--summary") == CommandResult { exit_code: 1, stdout }
}

test "a refused floor leaves no neighbours, used rules or used cap" with scenarios {
  plots = "plot a width 20 depth 10 allowance 100"
  draft = """
    exempt stairs up to 30
    rule parts: plot -> split width into 15 as big, rest as small
    rule hall: big -> stack 1 floor of 3 as hall
    rule foyer: hall -> split width into rest as shop, 3 as stairs
    rule buffer: small when touches stairs -> open
    rule house: small -> stack floors of 3 as storey
    rule core: storey -> split depth into rest as flat, 2 as stairs
    rule use: shop, flat, stairs -> built
    """
  stdout = """
    {exempt_summary_heading}
    a         200         100       100         20          80  0.40       2         6        0        2           0
    Rules never used: foyer, buffer

    """
  expect plotrules(plots, draft, "--summary") == CommandResult { stdout }
}

test "a cap that consults what's built, or a misspelt label, is refused" with scenarios {
  (exemption, message) = each(
    ("stairs up to 10% * built", "1:21: a cap's only measures are allowance, plot.… and road.…"),
    ("parking, stiars", "1:17: `stiars` is exempted, but no rule gives a box that label"),
  )
  draft = "exempt {exemption}\n{stilts}"
  expect plotrules("plot a width 10 depth 15 allowance 240", draft, "--summary")
    == refusal("rules:{message}")
}
