# plotrules

plotrules shows town planners what a draft building rule would allow, before it's published. You
describe some rectangular plots in one file. In another, you write rules that carve a labelled box into
smaller ones, such as setbacks, wings and floors. The program tries the rules on each plot, and prints
the floor plans, the open ground and the chain of rules behind each part of the building.

## Trying a draft

The file examples/house.plots describes a plot of 10 m by 8 m. It has a 9 m road at the front, and is
allowed 200 m² of floor area.

    plot a width 10 depth 8 road front 9 allowance 200

The file examples/house.rules leaves a 2 m yard at the front, and stacks 3 m floors on the rest until
the allowance runs out.

    rule setback: plot -> trim front 2 as yard, rest as house
    rule up: house -> stack floors of 3 as storey
    rule use: storey -> built
    rule air: yard -> open

From the top of this project, build the program, which is written to tmp/main. Then give it the plots
and the rules, in that order.

    stet build
    tmp/main examples/house.plots examples/house.rules --columns 20

It prints this report, in which three floors fit and a fourth is refused.

    Plans have the front at the bottom. Blank is built, · is open, ? is unresolved, and x is a floor
    that the allowance refused. A part's place is the distance of its corner from the left and front.

    PLOT a
    10 m wide, 8 m deep, 80 m²
    Roads: front 9 m
    Floor area: 180 m² of 200 m² allowed, FAR 2.25
    Height: 9 m, in 3 floors
    Ground: 60 m² covered, 20 m² open

    Ground plan
    ┌───────────────────┐
    │                   │
    │                   │
    │     2 storey      │
    │                   │
    │                   │
    ├───────────────────┤
    │····· 1 yard ······│
    └───────────────────┘
    ░░░░░ road 9 m ░░░░░░
    Part  Label   State  Size m      Area m²  Place m  Rules
       1  yard    open   10 × 2           20  0, 0     setback > air
       2  storey  built  10 × 6 × 3       60  0, 2     setback > up > use

    Plan at 3, 6 m
    ┌───────────────────┐
    │                   │
    │                   │
    │     1 storey      │
    │                   │
    │                   │
    ├───────────────────┤
    │···················│
    └───────────────────┘
    ░░░░░ road 9 m ░░░░░░
    Part  Label   State  Size m      Area m²  Place m  Rules
       1  storey  built  10 × 6 × 3       60  0, 2     setback > up > use

    Floors not added
      house, 10 × 6 m, at (0, 2), 9 m up
        Rules: setback > up
        Another 60 m² would make 240 m², and 200 m² is allowed.

    SUMMARY
    Plot  Area m²  Allowed m²  Built m²   FAR  Floors  Height m  Open m²  Refused  Unresolved
    a          80         200       180  2.25       3         9       20        1           0

If no rule fits a box, the box is **unresolved**. It's drawn with `?`, and is listed after the plans
with the reason why each rule didn't fit.

Before you rely on a result, read [what can mislead you](#what-can-mislead-you).

## Comparing plots

With `--summary`, the program prints only the table that compares the plots. This command tries a
longer draft on three of them.

    tmp/main examples/sample.plots examples/draft.rules --summary

It prints this table. No rule fits the plot `sliver`, so that has an unresolved box.

    SUMMARY
    Plot    Area m²  Allowed m²  Built m²   FAR  Floors  Height m  Open m²  Refused  Unresolved
    house       135       202.5       168  1.24       2         6       51        1           0
    corner      720        1440      1365  1.89       5        15      405        2           0
    sliver       42          50         0  0.00       0         0        0        0           1
    Rules never used: full

A rule **gives way** when its condition holds for a box but its action doesn't fit, and a later rule is
used. The plot's report lists that rule, and the summary warns of it in a line like this one.

    Rule strict didn't fit, and a later one was used, on: shallow, small

The rules come in the draft's order, and the plots in the table's. A box that ends unresolved doesn't
count.

## Options and exit codes

| Option | What it does |
|-|-|
| `--summary` | Prints only the summary. |
| `--plot NAME` | Tries only that plot. |
| `--floor N` | Draws [just one floor](#just-one-floor) of each plot. |
| `--columns N` | Draws a plot's longer side N characters long. The default is 48. |
| `--max-boxes N` | Stops a draft that makes more than N boxes on one plot. The default is 100,000. |

Giving an option twice is a mistake, even with the same value, so `--plot` picks just one plot.

| Exit code | What it means |
|-|-|
| 0 | Every box is resolved, though floors may have been refused and rules may have given way. |
| 1 | Some box is unresolved, as on `sliver` above. |
| 2 | There's a mistake in the files or the options. |
| 3 | The output couldn't be written. |

### Just one floor

`--floor N` prints the same floor of each plot, in place of its usual run of plans. N is a whole
number, 0 or more, and floors are numbered as `level` numbers them: 0 is the ground, and 1 is the floor
above it, even over stilts. A refused floor doesn't count as one.

A plot shows the plan at each height where a floor numbered N begins, so wings with different floor
heights can give more than one. It also shows the plan at each height where an unresolved box begins,
whichever floor you ask for. They come lowest first, and each height once. Each has the drawing and the
table that it has in the full report, with any other wings at that height. Its title names that height
alone, and two heights are printed separately even if they're alike. `--floor 0` gives the ground plan
even if nothing is built. A plot without the floor says `This plot has no floor 4.` before any plans,
which isn't an error.

The figures, the lists after the plans, the summary and the exit code are still those of the whole
plot. The option works with `--plot` and `--columns`, and changes nothing with `--summary`.

## The plots file

Each plot is written like this one, with its parts in the same order.

    plot corner width 24 depth 30 road front 18 road left 9 far 2

Any of the sides `front`, `rear`, `left` and `right` may have a road. End with `far RATIO` (the floor
area ratio) or `allowance SQUARE_METRES`.

In both files, lengths are in metres, `#` starts a comment, and lines may break between any words.
A line ends in LF, CR LF or a lone CR. Names and labels are made of the letters A to Z, digits, `_`
and `.`.

## The rules file

Each rule has this form. One label is enough, and `when CONDITION` may be left out.

    rule NAME: LABEL, LABEL when CONDITION -> ACTION

Each plot starts as one box labelled `plot`, which reaches up to the sky. A box gets the first rule
that has its label, whose condition (if any) holds, and whose action fits it. If there's none, the
box is unresolved.

To catch misspellings, a draft is refused if a rule is for a label, other than `plot`, that no rule
gives, or if a condition looks for one that no rule gives. A rule that's never used still gives its
labels.

### Actions

| Action | What it does |
|-|-|
| `trim front 3 as yard, left 1 as lane, rest as core` | Takes strips off in that order. Something has to be left. |
| `split width into 6 as wing, 2 shares as court, 1 share as wing` | Cuts along `width` from the left, or `depth` from the front. Shares divide what the fixed sizes leave, and `rest` is one share. |
| `repeat depth every 4 as flat` | Makes as many pieces as fit, and stretches them evenly. With `, rest as store` they keep their size, and what's over gets that label. |
| `stack 4 floors of 3 as storey` | Adds floors, and counts each one's footprint against the allowance, less what's [exempt](#exemptions). The count is rounded down, and without one it goes on until a floor is refused. What's above is left open as `roof`, or with `, rest as upper` goes on to other rules. |
| `relabel as shop` | Gives the box another label. |
| `open` | Leaves the box open to the sky. |
| `built` | Accepts a floor, or a piece of one, as it is. |

A floor can be divided, but all of it is indoors. So cut courts and terraces before stacking.

Cuts and floor heights are rounded to the nearest millimetre. An action doesn't fit if one of its sizes
is negative. Otherwise a trim fits if it leaves something, and a split fits if its fixed sizes fill the
box or leave the rest to a share. A repeat fits unless its size is under a millimetre or more than the
box.

### Formulas

Any size can be a formula, with `+ - * /`, brackets, `10%`, `min(…)`, `max(…)` and these measures:

| Measure | Meaning |
|-|-|
| `width`, `depth`, `area` | of this box |
| `level`, `elevation` | the floors and the metres beneath it, so 0 on the ground |
| `setback.front` and so on | its distance from that edge of the plot |
| `plot.width`, `plot.depth`, `plot.area`, `allowance` | of the plot |
| `road.front` and so on | that road's width, or 0 if there's none |
| `built`, `covered` | the floor area added so far, and the part of it that's on the ground |
| `counted` | the floor area added so far, less what's exempt |

`10%` is just 0.1, so for a tenth of the depth write `10% * depth`. A percentage or a measure is
*bare* if it's inside no `*` or `/`. A draft is refused if it has a bare percentage in a size or a
floor's height, as in `max(3, 10%)`, or a bare percentage and a bare measure in one comparison, as in
`covered + area > 60%`. `60% shares` and `covered / plot.area <= 60%` are fine.

Write numbers without commas. Inside `min` or `max`, a number that's followed at once by a comma and
exactly three digits is refused, so write `min(1500, area)` or `min(200, 300)`.

### Conditions

A condition joins these tests with `and`, `or`, `not` and brackets:

| Test | True when |
|-|-|
| `9 <= road.front < 12` | the comparisons hold. There are `<`, `<=`, `=`, `!=`, `>=` and `>`. |
| `touches court`, `touches court at left` | a box with that label shares some of a wall |
| `touches road`, `touches road at front` | it's at an edge of the plot that has a road |
| `over shop` | a box with that label is directly under some of it |

A neighbour that has since been divided still counts under its old label. Every box but a floor or a
piece of one reaches the sky, so a fifth-floor flat touches the yard beside it.

### The order of the boxes

The lowest box is taken first, and at one height the oldest, so wings rise together. The allowance goes
to floors in the order that they're tried. In a draft with exemptions, a new floor and its pieces go
first, as described below.

A box **waits** when it comes to a rule whose condition has `touches LABEL` anywhere in it, so it sees
every label that boxes at its height get without waiting, whichever side they're on. `touches road`,
`over` and rules that it doesn't come to cause no wait. Once only waiting boxes are left at the lowest
height, the oldest tries its rules again from the first, and doesn't wait again. The boxes that it
makes at that height are dealt with, or wait, before the next one goes. So a waiting box gets the
allowance after those at its height that didn't wait.

Among boxes that all wait, age still decides. Each sees what the older ones have become so far, and not
what the younger ones will. A split or a repeat makes its pieces from the left or the front, and a trim
in the order written. So `not touches tower` can space towers out.

### Exemptions

An exemption keeps some of what's built from counting against the allowance. It may have a cap.

    exempt parking
    exempt stairs, lift up to 15% * allowance

These may stand before, between or after the rules. An exemption covers the parts that end as `built`
with one of its labels. Earlier labels don't matter, and an unresolved piece is never exempt. Its
labels share the cap, over the whole plot, and area beyond the cap counts. The **counted** area is all
the floor area, less what's exempt, and that's what the allowance limits. `built`, `covered`, `level`,
and the printed floors, height and ground still include what's exempt.

A cap is a formula in m², which is worked out for each plot before any rule, and rounded down to a
square millimetre. Its only measures are `allowance`, `plot.…` and `road.…`. A draft is refused if a cap
has any other, a bare percentage or a comma that could be inside a number, or if a label is exempted
twice or no rule gives it.

A floor is judged by what it counts, so a 100 m² floor with 20 m² of exempt stairs fits when 80 m² is
left. In a draft with any exemption, each floor that's tried is therefore **carved** at once: it and its
pieces get their rules, oldest first, before any other box, and their formulas see the floor as added.
It stays if the counted area is then within the allowance. Otherwise it's refused whole, and its carving
leaves no trace. Dividing by zero or making too many boxes while carving stops the draft, even if the
floor would have been refused.

With any exemption, the FAR is that of the counted area, and so are both figures in "Another 80 m²
would make 320 m²". The summary gains `Exempt m²` and `Counted m²`, and a plot has a line for each
exemption, with the exempt area, the area built with its labels, and any cap:

    Floor area: 400 m² built, 250 m² counted of 250 m² allowed, FAR 1.66
    Exempt parking: 100 m² of 100 m²
    Exempt stairs: 50 m² of 60 m², up to 50 m²

## What can mislead you

In each of these cases the program follows its rules, but the result may not be what you meant. Often
the only hint is a rule in the summary's line "Rules never used".

### Neighbours

- **`touches` can miss a neighbour that begins higher up,** since the lowest box goes first. A gap on
  the ground gets its rule before any flats are stacked over the shops beside it. So
  `gap when touches flat` is false, and the gap may be built on, hard against the flats. Instead, name a
  label that the neighbour already has where the gap begins. That can be the wing that the floors are
  cut from, as in `touches wing`, or its floor at that height, as in `touches shop`.
- **A wing that was never built is still a neighbour.** `touches tower` is true at any height, even if
  the tower's first floor was refused. To ask about what's built, name the floor's label.
- **`over` is never true of a wing's label,** but only of a floor's or one of its pieces'. After
  `podium -> stack 1 floor of 3 as shop, rest as upper`, the box `upper` is `over shop`, and isn't
  `over podium`. A draft that asks `over podium` is still accepted.
- **A plot and its mirror image can differ,** since the oldest box goes first. That happens where one
  waiting box asks about a label that another gets, or where the allowance runs out between boxes at
  one height.

### Rules and sizes

- **A setback can be dropped.** If it's too large for a plot, its rule gives way to any laxer one that
  comes later, and the exit code can still be 0. Read the lines under the summary's table.
- **A misspelt label gets through** if some rule gives a box the same misspelling.
- **Units aren't checked,** apart from bare percentages. So `trim front 2 * 10%` takes off 0.2 m.
- **A piece that comes to nothing is left out, and its rule still fits.** On a plot 10 m wide,
  `split width into 5 as wing, rest as court, 5 as wing` makes no court, and the report doesn't say so.
- **Rounded floor heights add up.** `stack 3 floors of 10 / 3` ends at 9.999 m, so `elevation >= 10` is
  false just above it.

### Exempt area

- **A piece that waits counts in full until it's built, which can cost a floor.** With
  `rule serve: stairs when touches flat -> built`, the stairs are still waiting when their floor is
  judged. So a 100 m² floor with 20 m² of exempt stairs needs 100 m² to be left. To avoid that, make and
  build exempt parts by rules that have no `touches LABEL`, and put those before any rule for the same
  label that has.
- **The allowance never ends a stack that's wholly exempt.** Give it a count, or it rises until the
  draft is stopped.

### The report

- **The height and the count of floors can be those of different wings.** Each is the greatest on the
  plot, so one floor of 12 m beside three of 3 m is printed as "Height: 12 m, in 3 floors".
- **Thin parts are drawn wider than they are,** so that each has room for its number. Many of them can
  make a plan far larger than `--columns` asks. Take sizes from the plan's table.

## What's proved

The compiler proves these for every plot and every draft, in runs that finish. They're about what the
program works out. That it's then printed in the right words is [only tested](#whats-only-tested).

**Pieces**
- The pieces of a box exactly fill it, and a plot's parts exactly fill the plot and the air above it,
  with no overlap. That the rounded sizes of a split or a repeat add up is checked on every call.
- Given its sizes, a trim, a split or a repeat fits just when [Actions](#actions) says so.

**Floors and the allowance**
- The counted area of a finished plot is never more than its allowance.
- A floor that's tried is refused just when the counted area is over the allowance as it's judged. With
  exemptions, that's only after each of its pieces has had a first try.
- A refused floor adds no box, and leaves the other boxes, their reasons and all the areas as they were.
- Everything above the ground stands wholly on a floor, and nothing is built outside one.
- The counted area is the area of all the floors, less the exemptions. Each of those takes off exactly
  what's built with its labels, or its cap if that's less, and no label is in two.

**Choosing rules**
- A box gets the first rule for its label that fits. It's left unresolved only if none does, and each
  then has a reason on record. Waiting never loses a box.
- On its first try, a box waits just when it comes to a rule that asks what's beside it. It then goes
  only after every lower box, and after each one at its height that doesn't wait.
- In a draft that's accepted, each label before an arrow is `plot` or one that some rule gives.

**Formulas**
- Each `+`, `-`, `*`, `/`, `min`, `max` and comparison is exact, even at a tie.
- `built`, `covered`, `counted` and `level` mean what [Formulas](#formulas) says.

**What's reported**
- Each unresolved box is on the plan for the height where it begins, and its key starts with `?`.
- Each built part is on the plan where it begins, unless `--floor` asks for another floor.
- A plan has only parts that are at its height, and the same ones with `--floor` as without. Each key
  has room of its own, and nothing is drawn over it.
- `--floor` chooses only heights where that floor or an unresolved box begins.
- A part's chain is the rules recorded on its ancestors, in order, and then on the part.
- The list of unresolved boxes has just those boxes. A plot's list and the summary's lines are made for
  just the rules that are on record as having given way.
- Once the results are printed, the exit code is 1 if a box is unresolved on a chosen plot, and
  otherwise 0.

## What's only tested

Take everything else as only tested. That includes these jobs, on which the proved parts depend.

- **Reading:** the options and the two files, refusing their mistakes, choosing the plots, finding the
  labels that an action gives, and turning a FAR into an allowance.
- **Measuring:** a plot's first box, a box's size, footprint and overlap, the other measures, and the
  value of a whole formula, condition or cap.
- **Using a rule:** carrying out the chosen action, giving each piece and floor the size, place and
  label that was asked for, counting a stack's floors, stopping circles of rules, deciding when `stack`,
  `open` and `built` fit, and keeping to the limit on boxes.
- **Neighbours and order:** finding neighbours, recognizing the rules that make a box wait, taking the
  oldest box first, and the order of carving.
- **Printing:** every word and table, the totals, drawing parts in their places and to scale, printing
  just the plans that `--floor` chose, and the exit codes 2 and 3.

| Where | What it tests |
|-|-|
| src/command/ | It runs the whole command on examples, with a file for each subject. |
| src/model.tests | It generates plots and drafts, and compares every box, chain, total and reason with a separate, plain model. Its plots are about 12 m a side at most, and its drafts are stopped at 400 boxes. |
| src/printed.tests | It reads the printed plans, lists and summary back, and compares them with that model. |
| src/neighbours.tests | It compares the neighbours found in towers with a plain search. |
| test/run.sh | It runs the built program on 90,000 rooms, 10,000 stacks, the largest plot and a full disk. |
| test/tall.sh | It gives stacks of 20,000 floors or more a few seconds of processor time each. |

To check all of this, run `stet prove` and then `stet test --scripts`.
