// A plot's full report.
import server/scenarios { CommandResult }
import ../main { house, plotrules, summary_heading, two_plots }
import ../report

const house_plots: Str = embed "../../examples/house.plots"
const house_rules: Str = embed "../../examples/house.rules"

test "a plot's plans are printed, with the rules behind each part" with scenarios {
  stdout = """
    {report.legend}
    PLOT a
    10 m wide, 8 m deep, 80 m²
    Roads: front 9 m
    Floor area: 180 m² of 200 m² allowed, FAR 2.25
    Height: 9 m, in 3 floors
    Ground: 60 m² covered, 20 m² open

    Ground plan
    ┌───────────────────┐
    │                   │
    │                   │
    │     2 storey      │
    │                   │
    │                   │
    ├───────────────────┤
    │····· 1 yard ······│
    └───────────────────┘
    ░░░░░ road 9 m ░░░░░░
    Part  Label   State  Size m      Area m²  Place m  Rules
       1  yard    open   10 × 2           20  0, 0     setback > air
       2  storey  built  10 × 6 × 3       60  0, 2     setback > up > use

    Plan at 3, 6 m
    ┌───────────────────┐
    │                   │
    │                   │
    │     1 storey      │
    │                   │
    │                   │
    ├───────────────────┤
    │···················│
    └───────────────────┘
    ░░░░░ road 9 m ░░░░░░
    Part  Label   State  Size m      Area m²  Place m  Rules
       1  storey  built  10 × 6 × 3       60  0, 2     setback > up > use

    Floors not added
      house, 10 × 6 m, at (0, 2), 9 m up
        Rules: setback > up
        Another 60 m² would make 240 m², and 200 m² is allowed.

    {summary_heading}
    a          80         200       180  2.25       3         9       20        1           0

    """
  expect plotrules(two_plots, house, "--plot a --columns 20") == CommandResult { stdout }

  // This is the report that README.md shows.
  expect plotrules(house_plots, house_rules, "--columns 20") == CommandResult { stdout }
}

test "every plot gets its own report, in the order of the file" with scenarios {
  lines = plotrules(two_plots, house, "--columns 1").stdout.lines()
  expect lines.filter(line => line.starts_with("PLOT ")).join(", ") == "PLOT a, PLOT b"
}

test "rounded sizes are printed as they are, and roads on their own sides" with scenarios {
  plots = "plot a width 10 depth 4 road rear 7.5 road right 6 far 3"
  draft = """
    rule up: plot -> stack 3 floors of 10 / 3 as storey
    rule rooms: storey -> repeat width every 3 as room
    rule use: room -> built
    """
  stdout = """
    {report.legend}
    PLOT a
    10 m wide, 4 m deep, 40 m²
    Roads: rear 7.5 m, right 6 m
    Floor area: 120 m² of 120 m² allowed, FAR 3.00
    Height: 9.999 m, in 3 floors
    Ground: 40 m² covered, 0 m² open

    Ground plan
    ░░░░░░░░░░░ road 7.5 m ░░░░░░░░░░░
    ┌─────────┬─────────┬─────────┐ ░░
    │         │         │         │ ░░
    │         │         │         │ ░░
    │ 1 room  │ 2 room  │ 3 room  │ ░░
    │         │         │         │ ░░
    │         │         │         │ ░░
    └─────────┴─────────┴─────────┘ ░░
    Part  Label  State  Size m             Area m²  Place m   Rules
       1  room   built  3.333 × 4 × 3.333   13.332  0, 0      up > rooms > use
       2  room   built  3.334 × 4 × 3.333   13.336  3.333, 0  up > rooms > use
       3  room   built  3.333 × 4 × 3.333   13.332  6.667, 0  up > rooms > use

    Plan at 3.333, 6.666 m
    ░░░░░░░░░░░ road 7.5 m ░░░░░░░░░░░
    ┌─────────┬─────────┬─────────┐ ░░
    │         │         │         │ ░░
    │         │         │         │ ░░
    │ 1 room  │ 2 room  │ 3 room  │ ░░
    │         │         │         │ ░░
    │         │         │         │ ░░
    └─────────┴─────────┴─────────┘ ░░
    Part  Label  State  Size m             Area m²  Place m   Rules
       1  room   built  3.333 × 4 × 3.333   13.332  0, 0      up > rooms > use
       2  room   built  3.334 × 4 × 3.333   13.336  3.333, 0  up > rooms > use
       3  room   built  3.333 × 4 × 3.333   13.332  6.667, 0  up > rooms > use

    {summary_heading}
    a          40         120       120  3.00       3     9.999        0        0           0

    """
  expect plotrules(plots, draft, "--columns 30") == CommandResult { stdout }
}

test "a report lists a thin unresolved box, and each rule that gave way" with scenarios {
  plots = "plot a width 12 depth 9 far 1"
  draft = """
    rule edge: plot -> trim right 0.001 as sliver, rest as land
    rule spin: sliver -> relabel as sliver
    rule peel: land -> trim front 3 as strip, rest as land
    rule deep: strip -> trim front 4 as yard, rest as yard
    rule air: strip, land, yard -> open
    """
  stdout = """
    {report.legend}
    PLOT a
    12 m wide, 9 m deep, 108 m²
    Roads: none
    Floor area: 0 m² of 108 m² allowed, FAR 0.00
    Height: 0 m, in 0 floors
    Ground: 0 m² covered, 107.991 m² open, 0.009 m² unresolved

    Ground plan
    ┌───────────────────────┬──┐
    │·······················│??│
    │······· 4 land ········│??│
    ├───────────────────────┤??│
    │·······················│??│
    │······· 3 strip ·······│?2│
    ├───────────────────────┤??│
    │·······················│??│
    │······· 1 strip ·······│??│
    └───────────────────────┴──┘
    Part  Label   State       Size m      Area m²  Place m    Rules
       1  strip   open        11.999 × 3   35.997  0, 0       edge > peel > air
      ?2  sliver  UNRESOLVED  0.001 × 9     0.009  11.999, 0  edge > spin
       3  strip   open        11.999 × 3   35.997  0, 3       edge > peel ×2 > air
       4  land    open        11.999 × 3   35.997  0, 6       edge > peel ×2 > air

    Unresolved
      sliver, 0.001 × 9 m, at (11.999, 0), on the ground
        Rules: edge > spin
        Rule spin doesn't fit: it has already been used on this very box, and would go round in a circle.

    Rules that didn't fit, where a later one was used
      strip, 11.999 × 3 m, at (0, 0), on the ground
        Rules: edge > peel > air
        Rule deep doesn't fit: its strips would leave nothing of the box.
        Nor did it fit 1 other box.
      land, 11.999 × 3 m, at (0, 6), on the ground
        Rules: edge > peel ×2 > air
        Rule peel doesn't fit: its strips would leave nothing of the box.

    {summary_heading}
    a         108         108         0  0.00       0         0  107.991        0           1
    Rule peel didn't fit, and a later one was used, on: a
    Rule deep didn't fit, and a later one was used, on: a
    Rules never used: deep

    """
  expect plotrules(plots, draft, "--columns 24") == CommandResult { exit_code: 1, stdout }
}
