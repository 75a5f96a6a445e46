// Which plans `--floor N` prints, and how it reads N.
import server/scenarios { CommandResult }
import ../main {
  exempt_summary_heading, house, is_refusal_with, plotrules, summary_heading, two_plots,
}
import ../report

const parked_draft = """
  rule setback: plot -> trim front 2 as yard, rest as block
  rule stilt: block -> stack 1 floor of 2.4 as parking, rest as house
  rule up: house -> stack floors of 3 as storey
  rule core: storey -> split width into rest as flat, 3 as stairs
  rule use: parking, flat, stairs -> built
  rule air: yard -> open
  exempt parking
  """

const parked_plots = """
  plot a width 12 depth 10 road front 9 allowance 300
  plot b width 12 depth 10 road front 6 allowance 100
  """

test "--floor 0 prints the ground plan alone" with scenarios {
  stdout = """
    {report.legend}
    PLOT a
    12 m wide, 10 m deep, 120 m²
    Roads: front 9 m
    Floor area: 384 m² built, 288 m² counted of 300 m² allowed, FAR 2.40
    Exempt parking: 96 m² of 96 m²
    Height: 11.4 m, in 4 floors
    Ground: 96 m² covered, 24 m² open

    Ground plan
    ┌───────────────────────┐
    │                       │
    │                       │
    │                       │
    │       2 parking       │
    │                       │
    │                       │
    │                       │
    ├───────────────────────┤
    │······· 1 yard ········│
    └───────────────────────┘
    ░░░░░░░ road 9 m ░░░░░░░░
    Part  Label    State  Size m        Area m²  Place m  Rules
       1  yard     open   12 × 2             24  0, 0     setback > air
       2  parking  built  12 × 8 × 2.4       96  0, 2     setback > stilt > use

    Floors not added
      house, 12 × 8 m, at (0, 2), 11.4 m up
        Rules: setback > stilt > up
        Another 96 m² would make 384 m², and 300 m² is allowed.

    {exempt_summary_heading}
    a         120         300       384         96         288  2.40       4      11.4       24        1           0

    """
  expect plotrules(parked_plots.lines()[0], parked_draft, "--columns 24 --floor 0")
    == CommandResult { stdout }
}

test "--floor counts stilts as a floor, and says when a plot hasn't that floor" with scenarios {
  first = """
    PLOT a
    12 m wide, 10 m deep, 120 m²
    Roads: front 9 m
    Floor area: 384 m² built, 288 m² counted of 300 m² allowed, FAR 2.40
    Exempt parking: 96 m² of 96 m²
    Height: 11.4 m, in 4 floors
    Ground: 96 m² covered, 24 m² open

    Plan at 5.4 m
    ┌─────────────────┬─────┐
    │                 │     │
    │                 │     │
    │                 │     │
    │     1 flat      │  2  │
    │                 │     │
    │                 │     │
    │                 │     │
    ├─────────────────┴─────┤
    │·······················│
    └───────────────────────┘
    ░░░░░░░ road 9 m ░░░░░░░░
    Part  Label   State  Size m     Area m²  Place m  Rules
       1  flat    built  9 × 8 × 3       72  0, 2     setback > stilt > up > core > use
       2  stairs  built  3 × 8 × 3       24  9, 2     setback > stilt > up > core > use

    Floors not added
      house, 12 × 8 m, at (0, 2), 11.4 m up
        Rules: setback > stilt > up
        Another 96 m² would make 384 m², and 300 m² is allowed.

    """
  summary = """
    {exempt_summary_heading}
    a         120         300       384         96         288  2.40       4      11.4       24        1           0

    """
  expect plotrules(parked_plots.lines()[0], parked_draft, "--columns 24 --floor 2")
    == CommandResult { stdout: "{report.legend}\n{first}\n{summary}" }

  second = """
    PLOT b
    12 m wide, 10 m deep, 120 m²
    Roads: front 6 m
    Floor area: 192 m² built, 96 m² counted of 100 m² allowed, FAR 0.80
    Exempt parking: 96 m² of 96 m²
    Height: 5.4 m, in 2 floors
    Ground: 96 m² covered, 24 m² open

    This plot has no floor 2.

    Floors not added
      house, 12 × 8 m, at (0, 2), 5.4 m up
        Rules: setback > stilt > up
        Another 96 m² would make 192 m², and 100 m² is allowed.

    {exempt_summary_heading}
    a         120         300       384         96         288  2.40       4      11.4       24        1           0
    b         120         100       192         96          96  0.80       2       5.4       24        1           0

    """
  expect plotrules(parked_plots, parked_draft, "--columns 24 --floor 2")
    == CommandResult { stdout: "{report.legend}\n{first}\n{second}" }
}

test "with --floor, wings with different floor heights give a plan each" with scenarios {
  draft = """
    rule wings: plot -> split width into rest as hall, rest as homes
    rule tall: hall -> stack 2 floors of 4.5 as shop
    rule up: homes -> stack 4 floors of 3 as flat
    rule use: shop, flat -> built
    """
  stdout = """
    {report.legend}
    PLOT a
    20 m wide, 8 m deep, 160 m²
    Roads: none
    Floor area: 480 m² of 640 m² allowed, FAR 3.00
    Height: 12 m, in 4 floors
    Ground: 160 m² covered, 0 m² open

    Plan at 3 m
    ┌───────────┬───────────┐
    │           │           │
    │           │           │
    │  1 shop   │  2 flat   │
    │           │           │
    └───────────┴───────────┘
    Part  Label  State             Size m        Area m²  Place m  Rules
       1  shop   built from below  10 × 8 × 4.5       80  0, 0     wings > tall > use
       2  flat   built             10 × 8 × 3         80  10, 0    wings > up > use

    Plan at 4.5 m
    ┌───────────┬───────────┐
    │           │           │
    │           │           │
    │  1 shop   │  2 flat   │
    │           │           │
    └───────────┴───────────┘
    Part  Label  State             Size m        Area m²  Place m  Rules
       1  shop   built             10 × 8 × 4.5       80  0, 0     wings > tall > use
       2  flat   built from below  10 × 8 × 3         80  10, 0    wings > up > use

    {summary_heading}
    a         160         640       480  3.00       4        12        0        0           0

    """
  expect plotrules("plot a width 20 depth 8 far 4", draft, "--columns 24 --floor 1")
    == CommandResult { stdout }
}

test "with --floor, two heights are printed separately even if they're alike" with scenarios {
  draft = """
    rule wings: plot -> split width into rest as hall, rest as homes
    rule tall: hall -> stack 1 floor of 6 as shop, rest as upper
    rule more: upper -> stack 2 floors of 3 as flat
    rule up: homes -> stack 4 floors of 3 as flat
    rule use: shop, flat -> built
    """
  stdout = """
    {report.legend}
    PLOT a
    20 m wide, 8 m deep, 160 m²
    Roads: none
    Floor area: 560 m² of 640 m² allowed, FAR 3.50
    Height: 12 m, in 4 floors
    Ground: 160 m² covered, 0 m² open

    Plan at 6 m
    ┌───────────┬───────────┐
    │           │           │
    │           │           │
    │  1 flat   │  2 flat   │
    │           │           │
    └───────────┴───────────┘
    Part  Label  State  Size m      Area m²  Place m  Rules
       1  flat   built  10 × 8 × 3       80  0, 0     wings > tall > more > use
       2  flat   built  10 × 8 × 3       80  10, 0    wings > up > use

    Plan at 9 m
    ┌───────────┬───────────┐
    │           │           │
    │           │           │
    │  1 flat   │  2 flat   │
    │           │           │
    └───────────┴───────────┘
    Part  Label  State  Size m      Area m²  Place m  Rules
       1  flat   built  10 × 8 × 3       80  0, 0     wings > tall > more > use
       2  flat   built  10 × 8 × 3       80  10, 0    wings > up > use

    {summary_heading}
    a         160         640       560  3.50       4        12        0        0           0

    """
  expect plotrules("plot a width 20 depth 8 far 4", draft, "--columns 24 --floor 2")
    == CommandResult { stdout }
}

test "--floor 0 gives the ground plan even if nothing is built" with scenarios {
  plots = """
    plot a width 12 depth 10 road front 9 allowance 300
    plot b width 12 depth 10 road front 6 allowance 0
    """
  stdout = """
    {report.legend}
    PLOT b
    12 m wide, 10 m deep, 120 m²
    Roads: front 6 m
    Floor area: 0 m² of 0 m² allowed, FAR 0.00
    Height: 0 m, in 0 floors
    Ground: 0 m² covered, 24 m² open, 96 m² refused

    Ground plan
    ┌───────────────────────┐
    │xxxxxxxxxxxxxxxxxxxxxxx│
    │xxxxxxxxxxxxxxxxxxxxxxx│
    │xxxxxxxxxxxxxxxxxxxxxxx│
    │xxxxxx x2 block xxxxxxx│
    │xxxxxxxxxxxxxxxxxxxxxxx│
    │xxxxxxxxxxxxxxxxxxxxxxx│
    │xxxxxxxxxxxxxxxxxxxxxxx│
    ├───────────────────────┤
    │······· 1 yard ········│
    └───────────────────────┘
    ░░░░░░░ road 6 m ░░░░░░░░
    Part  Label  State    Size m  Area m²  Place m  Rules
       1  yard   open     12 × 2       24  0, 0     setback > air
      x2  block  refused  12 × 8       96  0, 2     setback > stilt

    Floors not added
      block, 12 × 8 m, at (0, 2), on the ground
        Rules: setback > stilt
        Another 96 m² would make 96 m², and 0 m² is allowed.

    {summary_heading}
    b         120           0         0  0.00       0         0       24        1           0
    Rules never used: up, core, use

    """
  draft = parked_draft.replace("exempt parking", "")
  expect plotrules(plots, draft, "--columns 24 --plot b --floor 0") == CommandResult { stdout }
}

test "--floor changes nothing with --summary" with scenarios {
  stdout = """
    {exempt_summary_heading}
    a         120         300       384         96         288  2.40       4      11.4       24        1           0
    b         120         100       192         96          96  0.80       2       5.4       24        1           0

    """
  expect plotrules(parked_plots, parked_draft, "--summary --floor 1") == CommandResult { stdout }
}

test "a floor's number may be of any size, and is printed plainly" with scenarios {
  // The last would be floor 1 if it were cut to 64 bits.
  (given, printed) =
    each(("+4", "4"), ("004", "4"), ("18446744073709551617", "18446744073709551617"))
  result = plotrules(two_plots, house, "--plot a --floor {given}")
  expect result.exit_code == 0
    and result.stdout.contains(" open\n\nThis plot has no floor {printed}.\n\nFloors not added\n")
}

test "a floor that isn't a whole number, 0 or more, is refused" with scenarios {
  option = each(" -1", " 1.5", " 2.0", " 1,000", " ground", "=", "", " -1 --summary")
  result = plotrules(parked_plots, parked_draft, "--floor{option}")
  expect is_refusal_with(result, "--floor")
}
