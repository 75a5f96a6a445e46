// `--floor N` never hides an unresolved box.
import server/scenarios { CommandResult }
import ../main { house_with_unresolved_yard, plotrules, summary_heading, two_plots }
import ../report

test "a box that's unresolved on another floor is still listed, and sets the exit code"
    with scenarios {
  result = plotrules(two_plots, house_with_unresolved_yard, "--plot a --floor 3")
  expect result.exit_code == 1 and result.stdout.contains("\nUnresolved\n  yard, 10 × 2 m")
}

test "--floor 0 also draws a storey that's unresolved higher up" with scenarios {
  plots = "plot a width 10 depth 8 road front 9 allowance 200"
  draft = """
    rule setback: plot -> trim front 2 as yard, rest as house
    rule air: yard -> open
    rule up: house -> stack 2 floors of 3 as storey
    rule shop: storey when level = 0 -> built
    """
  stdout = """
    {report.legend}
    PLOT a
    10 m wide, 8 m deep, 80 m²
    Roads: front 9 m
    Floor area: 120 m² of 200 m² allowed, FAR 1.50
    Height: 6 m, in 2 floors
    Ground: 60 m² covered, 20 m² open

    Ground plan
    ┌───────────────────┐
    │                   │
    │                   │
    │     2 storey      │
    │                   │
    │                   │
    ├───────────────────┤
    │····· 1 yard ······│
    └───────────────────┘
    ░░░░░ road 9 m ░░░░░░
    Part  Label   State  Size m      Area m²  Place m  Rules
       1  yard    open   10 × 2           20  0, 0     setback > air
       2  storey  built  10 × 6 × 3       60  0, 2     setback > up > shop

    Plan at 3 m
    ┌───────────────────┐
    │???????????????????│
    │???????????????????│
    │???? ?1 storey ????│
    │???????????????????│
    │???????????????????│
    ├───────────────────┤
    │···················│
    └───────────────────┘
    ░░░░░ road 9 m ░░░░░░
    Part  Label   State       Size m      Area m²  Place m  Rules
      ?1  storey  UNRESOLVED  10 × 6 × 3       60  0, 2     setback > up

    Unresolved
      storey, 10 × 6 × 3 m, at (0, 2), 3 m up
        Rules: setback > up
        Rule shop doesn't fit: its condition is false.

    {summary_heading}
    a          80         200       120  1.50       2         6       20        0           1

    """
  expect plotrules(plots, draft, "--columns 20 --floor 0") == CommandResult { exit_code: 1, stdout }
}

test "a plot without the floor says so, and then draws what's unresolved" with scenarios {
  plots = """
    plot tall width 10 depth 6 road front 9 far 3
    plot landlocked width 10 depth 6 far 3
    """
  draft = """
    rule up: plot when road.front >= 6 -> stack 2 floors of 3 as storey, rest as upper
    rule use: storey -> built
    """
  stdout = """
    {report.legend}
    PLOT tall
    10 m wide, 6 m deep, 60 m²
    Roads: front 9 m
    Floor area: 120 m² of 180 m² allowed, FAR 2.00
    Height: 6 m, in 2 floors
    Ground: 60 m² covered, 0 m² open

    This plot has no floor 2.

    Plan at 6 m
    ┌───────────────────┐
    │???????????????????│
    │???????????????????│
    │???? ?1 upper ?????│
    │???????????????????│
    │???????????????????│
    └───────────────────┘
    ░░░░░ road 9 m ░░░░░░
    Part  Label  State       Size m  Area m²  Place m  Rules
      ?1  upper  UNRESOLVED  10 × 6       60  0, 0     up

    Unresolved
      upper, 10 × 6 m, at (0, 0), 6 m up
        Rules: up
        There is no rule for the label upper.

    PLOT landlocked
    10 m wide, 6 m deep, 60 m²
    Roads: none
    Floor area: 0 m² of 180 m² allowed, FAR 0.00
    Height: 0 m, in 0 floors
    Ground: 0 m² covered, 0 m² open, 60 m² unresolved

    This plot has no floor 2.

    Ground plan
    ┌───────────────────┐
    │???????????????????│
    │???????????????????│
    │????? ?1 plot ?????│
    │???????????????????│
    │???????????????????│
    └───────────────────┘
    Part  Label  State       Size m  Area m²  Place m  Rules
      ?1  plot   UNRESOLVED  10 × 6       60  0, 0     (none)

    Unresolved
      plot, 10 × 6 m, at (0, 0), on the ground
        Rules: (none)
        Rule up doesn't fit: its condition is false.

    SUMMARY
    Plot        Area m²  Allowed m²  Built m²   FAR  Floors  Height m  Open m²  Refused  Unresolved
    tall             60         180       120  2.00       2         6        0        0           1
    landlocked       60         180         0  0.00       0         0        0        0           1

    """
  expect plotrules(plots, draft, "--columns 20 --floor 2") == CommandResult { exit_code: 1, stdout }
}

test "with --floor, each unresolved height gets a plan of its own, lowest first" with scenarios {
  plots = "plot a width 10 depth 6 far 3"
  draft = """
    rule cut: plot -> split width into 6 as wing, rest as shed
    rule up: wing -> stack 4 floors of 3 as storey
    rule use: storey when level <= 1 -> built
    """
  stdout = """
    {report.legend}
    PLOT a
    10 m wide, 6 m deep, 60 m²
    Roads: none
    Floor area: 144 m² of 180 m² allowed, FAR 2.40
    Height: 12 m, in 4 floors
    Ground: 36 m² covered, 0 m² open, 24 m² unresolved

    Ground plan
    ┌───────────┬───────┐
    │           │???????│
    │           │???????│
    │ 1 storey  │?2 shed│
    │           │???????│
    │           │???????│
    └───────────┴───────┘
    Part  Label   State       Size m     Area m²  Place m  Rules
       1  storey  built       6 × 6 × 3       36  0, 0     cut > up > use
      ?2  shed    UNRESOLVED  4 × 6           24  6, 0     cut

    Plan at 3 m
    ┌───────────┬───────┐
    │           │???????│
    │           │???????│
    │ 1 storey  │?2 shed│
    │           │???????│
    │           │???????│
    └───────────┴───────┘
    Part  Label   State                  Size m     Area m²  Place m  Rules
       1  storey  built                  6 × 6 × 3       36  0, 0     cut > up > use
      ?2  shed    UNRESOLVED from below  4 × 6           24  6, 0     cut

    Plan at 6 m
    ┌───────────┬───────┐
    │???????????│???????│
    │???????????│???????│
    │ ?1 storey │?2 shed│
    │???????????│???????│
    │???????????│???????│
    └───────────┴───────┘
    Part  Label   State                  Size m     Area m²  Place m  Rules
      ?1  storey  UNRESOLVED             6 × 6 × 3       36  0, 0     cut > up
      ?2  shed    UNRESOLVED from below  4 × 6           24  6, 0     cut

    Plan at 9 m
    ┌───────────┬───────┐
    │???????????│???????│
    │???????????│???????│
    │ ?1 storey │?2 shed│
    │???????????│???????│
    │???????????│???????│
    └───────────┴───────┘
    Part  Label   State                  Size m     Area m²  Place m  Rules
      ?1  storey  UNRESOLVED             6 × 6 × 3       36  0, 0     cut > up
      ?2  shed    UNRESOLVED from below  4 × 6           24  6, 0     cut

    Unresolved
      shed, 4 × 6 m, at (6, 0), on the ground
        Rules: cut
        There is no rule for the label shed.
      storey, 6 × 6 × 3 m, at (0, 0), 6 m up
        Rules: cut > up
        Rule use doesn't fit: its condition is false.
      storey, 6 × 6 × 3 m, at (0, 0), 9 m up
        Rules: cut > up
        Rule use doesn't fit: its condition is false.

    {summary_heading}
    a          60         180       144  2.40       4        12        0        0           3

    """
  expect plotrules(plots, draft, "--columns 20 --floor 1") == CommandResult { exit_code: 1, stdout }
}
