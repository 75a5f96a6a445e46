# plotrules

Shows what a draft building rule would allow. You describe some rectangular plots, and write rules
that carve a labelled box into smaller ones. It prints the floor plans, the open ground and the
chain of rules behind each part.

    stet build                                             # writes tmp/main
    tmp/main examples/sample.plots examples/draft.rules
    tmp/main examples/sample.plots examples/draft.rules --plot corner --columns 72
    tmp/main examples/sample.plots examples/draft.rules --floor 0
    tmp/main examples/sample.plots examples/draft.rules --summary

The last of those prints:

    SUMMARY
    Plot    Area m²  Allowed m²  Built m²   FAR  Floors  Height m  Open m²  Refused  Unresolved
    house       135       202.5       168  1.24       2         6       51        1           0
    corner      720        1440      1365  1.89       5        15      405        2           0
    sliver       42          50         0  0.00       0         0        0        0           1
    Rules never used: full

If a rule's condition holds for a box but its action doesn't fit, and a later rule is used, a setback
may have been dropped. The plot's report lists the rule, and the summary has a line for it after the
table, which doesn't change the exit code:

    Rule strict didn't fit, and a later one was used, on: shallow, small

Rules come in the draft's order, and plots in the table's. A box that ends unresolved doesn't count.

The command exits with 0 if every box is resolved, 1 if any isn't (as on `sliver`), 2 for a mistake in
the files or options, and 3 if the output couldn't be written. Giving an option twice is a mistake,
even with the same value, so `--plot` picks just one plot.

## A first draft

    # my.plots
    plot a width 10 depth 8 road front 9 allowance 200

    # my.rules
    rule setback: plot -> trim front 2 as yard, rest as house
    rule up: house -> stack floors of 3 as storey
    rule use: storey -> built
    rule air: yard -> open

`tmp/main my.plots my.rules --columns 20` prints, among other things:

    Ground plan
    ┌───────────────────┐
    │                   │
    │                   │
    │     2 storey      │
    │                   │
    │                   │
    ├───────────────────┤
    │····· 1 yard ······│
    └───────────────────┘
    ░░░░░ road 9 m ░░░░░░
    Part  Label   State  Size m      Area m²  Place m  Rules
       1  yard    open   10 × 2           20  0, 0     setback > air
       2  storey  built  10 × 6 × 3       60  0, 2     setback > up > use

    Floors not added
      house, 10 × 6 m, at (0, 2), 9 m up
        Rules: setback > up
        Another 60 m² would make 240 m², and 200 m² is allowed.

## Just one floor

`--floor N` prints the same floor of each plot, in place of its usual run of plans. N is a whole
number, 0 or more, and floors are numbered as `level` numbers them: 0 is the ground, and 1 is the floor
above it, even over stilts. A refused floor doesn't count as one.

A plot shows the plan at each height where a floor numbered N begins, so wings with different floor
heights can give more than one. It also shows the plan at each height where an unresolved box begins,
whichever floor you ask for. They come lowest first, and each height once. Each has the drawing and the
table that it has in the full report, with any other wings at that height. Its title names that height
alone, and two heights are printed separately even if they're alike. `--floor 0` gives the ground plan
even if nothing is built. A plot without the floor says `This plot has no floor 4.` before any plans,
which isn't an error.

The figures, the lists after the plans, the summary and the exit code are still those of the whole
plot. The option works with `--plot` and `--columns`, and changes nothing with `--summary`.

## Plots

    plot NAME width 24 depth 30 road front 18 road left 9 far 2

Give the parts in that order. Any of the sides `front`, `rear`, `left` and `right` may have a road.
End with `far RATIO` (the floor area ratio) or `allowance SQUARE_METRES`.

In both files, lengths are in metres, `#` starts a comment, and lines may break between any words.
A line ends in LF, CR LF or a lone CR. Names and labels are made of the letters A to Z, digits, `_`
and `.`.

## Rules

    rule NAME: LABEL, LABEL when CONDITION -> ACTION

Each plot starts as one box labelled `plot`, which reaches up to the sky. A box gets the first rule
that has its label, whose condition (if any) holds, and whose action fits it. If there's none, the
box is **unresolved**: it's drawn with `?`, and listed with the reason why each rule didn't fit.

To catch misspellings, a draft is refused if a rule is for a label, other than `plot`, that no rule
gives, or if a condition looks for one that no rule gives. A rule that's never used still gives its
labels.

| Action | What it does |
|-|-|
| `trim front 3 as yard, left 1 as lane, rest as core` | Takes strips off in that order. Something has to be left. |
| `split width into 6 as wing, 2 shares as court, 1 share as wing` | Cuts along `width` from the left, or `depth` from the front. Shares divide what the fixed sizes leave, and `rest` is one share. |
| `repeat depth every 4 as flat` | Makes as many pieces as fit, and stretches them evenly. With `, rest as store` they keep their size, and what's over gets that label. |
| `stack 4 floors of 3 as storey` | Adds floors, and counts each one's footprint against the allowance, less what's [exempt](#exemptions). The count is rounded down, and without one it goes on until a floor is refused. What's above is left open as `roof`, or with `, rest as upper` goes on to other rules. |
| `relabel as shop` | Gives the box another label. |
| `open` | Leaves the box open to the sky. |
| `built` | Accepts a floor, or a piece of one, as it is. |

A floor can be divided, but all of it is indoors. So cut courts and terraces before stacking.

Any size can be a formula, with `+ - * /`, brackets, `10%`, `min(…)`, `max(…)` and these measures:

| Measure | Meaning |
|-|-|
| `width`, `depth`, `area` | of this box |
| `level`, `elevation` | the floors and the metres beneath it, so 0 on the ground |
| `setback.front` and so on | its distance from that edge of the plot |
| `plot.width`, `plot.depth`, `plot.area`, `allowance` | of the plot |
| `road.front` and so on | that road's width, or 0 if there's none |
| `built`, `covered` | the floor area added so far, and the part of it that's on the ground |
| `counted` | the floor area added so far, less what's exempt |

`10%` is just 0.1, so for a tenth of the depth write `10% * depth`. A percentage or a measure is
*bare* if it's inside no `*` or `/`. A draft is refused if it has a bare percentage in a size or a
floor's height, as in `max(3, 10%)`, or a bare percentage and a bare measure in one comparison, as in
`covered + area > 60%`. `60% shares` and `covered / plot.area <= 60%` are fine. Units aren't checked
beyond that, so `2 * 10%` is 0.2 m.

Write numbers without commas. Inside `min` or `max`, a number that's followed at once by a comma and
exactly three digits is refused, so write `min(1500, area)` or `min(200, 300)`.

A condition joins these tests with `and`, `or`, `not` and brackets:

| Test | True when |
|-|-|
| `9 <= road.front < 12` | the comparisons hold. There are `<`, `<=`, `=`, `!=`, `>=` and `>`. |
| `touches court`, `touches court at left` | a box with that label shares some of a wall |
| `touches road`, `touches road at front` | it's at an edge of the plot that has a road |
| `over shop` | a box with that label is directly under some of it |

**Order.** The lowest box is taken first, and at one height the oldest, so wings rise together.
The allowance goes to floors in the order that they're tried. In a draft with exemptions, a new floor
and its pieces go first, as described below.

A box **waits** when it comes to a rule whose condition has `touches LABEL` anywhere in it, so it sees
every label that boxes at its height get without waiting, whichever side they're on. `touches road`,
`over` and rules that it doesn't come to cause no wait. Once only waiting boxes are left at the lowest
height, the oldest tries its rules again from the first, and doesn't wait again. The boxes that it
makes at that height are dealt with, or wait, before the next one goes. So a waiting box gets the
allowance after those at its height that didn't wait.

**Among boxes that all wait, age still decides.** Each sees what the older ones have become so far,
and not what the younger ones will. A split or a repeat makes its pieces from the left or the front,
and a trim in the order written. So `not touches tower` can space towers out. But where one waiting
box asks about a label that another gets, or the allowance runs out between boxes at one height, a
plot and its mirror image can still differ.

A neighbour that has since been divided, or whose floor was refused, still counts under its old
label. Everything but a floor reaches the sky, so a fifth-floor flat touches the yard beside it,
and to ask about a neighbouring floor you name that floor's label.

## Exemptions

    exempt parking
    exempt stairs, lift up to 15% * allowance

These may stand before, between or after the rules. An exemption covers the parts that end as `built`
with one of its labels. Earlier labels don't matter, and an unresolved piece is never exempt. Its
labels share the cap, over the whole plot, and area beyond the cap counts. The **counted** area is all
the floor area, less what's exempt, and that's what the allowance limits. `built`, `covered`, `level`,
and the printed floors, height and ground still include what's exempt.

A cap is a formula in m², which is worked out for each plot before any rule. Its only measures are
`allowance`, `plot.…` and `road.…`. A draft is refused if a cap has any other, a bare percentage or a
comma that could be inside a number, or if a label is exempted twice or no rule gives it.

**A floor is judged by what it counts.** A 100 m² floor with 20 m² of exempt stairs fits when 80 m² is
left. So in a draft with any exemption, each floor that's tried is carved at once: it and its pieces
get their rules, oldest first, before any other box, and their formulas see the floor as added. It
stays if the counted area is then within the allowance. Otherwise it's refused whole, and its carving
leaves no trace. Dividing by zero or making too many boxes while carving stops the draft, even if the
floor would have been refused. So give a count to a stack that's wholly exempt.

**A piece that waits counts in full until it's built, which can cost a floor.** With
`rule serve: stairs when touches flat -> built`, the stairs are still waiting when their floor is
judged, so that same floor needs 100 m² to be left. To avoid that, make and build exempt parts by rules
that have no `touches LABEL`, and put those before any rule for the same label that has.

With any exemption, the FAR is that of the counted area, and so are both figures in "Another 80 m²
would make 320 m²". The summary gains `Exempt m²` and `Counted m²`, and a plot has a line for each
exemption, with the exempt area, the area built with its labels, and any cap:

    Floor area: 400 m² built, 250 m² counted of 250 m² allowed, FAR 1.66
    Exempt parking: 100 m² of 100 m²
    Exempt stairs: 50 m² of 60 m², up to 50 m²

## What's proved

These hold for every plot and every draft, in runs that finish. Each says where its proof stops.

**Labels**
- In a draft that's accepted, each label before an arrow is `plot` or one that some rule gives. Finding
  the labels that an action gives is only tested, and so is accepting the drafts that are sound.

**Pieces**
- The pieces of a trim, a split or a repeat exactly fill their parent, and the parts of a finished
  layout exactly fill the plot and the air above it, with no overlap. That a split's or a repeat's
  rounded sizes still add up is checked on every call. That each piece has the size and the place
  that its rule asked for is only tested, and so is the label of every piece and floor.

**Floors**
- The footprints of all the indoor parts add up to the floor area that's built, and the counted area of
  a finished layout is never more than the plot's allowance. Nothing is marked as built outside a
  floor. Turning a FAR into an allowance is only tested.
- When a stack tries a floor, it's refused if, and only if, the counted area is over the allowance when
  it's judged. In a draft with exemptions, that's only once each of its pieces has had a first try. How
  many floors a stack tries, which wing goes first, and the order of carving are only tested.
- A refused floor leaves the other boxes, the reasons on record, and the built, covered, counted and
  exempt areas just as they were, and adds no box.
- Everything above the ground stands wholly on an indoor box directly beneath it.
- The floor height in a `stack` rule is rounded to the nearest millimetre. That every floor of the
  stack then gets that height is only tested.

**Exemptions**
- Each exemption takes off exactly the area of the parts that are built with its labels, or its cap if
  that's less. The counted area is the floor area less those, and no label is in two exemptions.
- Whatever the exemptions say, the counted area is at least that of all the indoor parts that aren't
  built with an exempt label.
- A cap is rounded down to a square millimetre, is never negative, and doesn't change as the rules are
  used. That each exemption gets the cap that its formula gives is only tested.

**Unresolved boxes**
- A box gets the first rule for its label that fits it, and is left unresolved only when every such
  rule has been tried and none fits. Each of them then has a reason on record. That the chosen
  rule's action is the one carried out is only tested.
- Given its sizes, a trim fits unless one is negative or nothing would be left. A split fits if none
  is negative, and the fixed sizes fill the box or leave the rest to a share. A repeat fits unless its
  size is under a millimetre or more than the box. The rest of what "fits" means is only tested:
  whether the condition holds, circles of rules, and when `stack`, `open` and `built` fit.
- The list of unresolved boxes has an entry for each one, and for no other box. The entry's words,
  and that the list is printed, are only tested.
- Once the results are printed, the exit code is 1 if a box is unresolved on any of the chosen plots,
  and otherwise 0. Choosing the plots, and the codes 2 and 3, are only tested.

**Rules that gave way**
- A plot's list of the rules that gave way, and the summary's lines, are made for the same rules: just
  those on record as not fitting a box that didn't stay unresolved, for a reason other than their
  condition. The lines' words and order, and that they're printed, are only tested.

**Waiting**
- On its first try, a box waits if, and only if, it comes to a rule that asks what's beside it.
  Recognizing those rules, by their `touches LABEL`, is only tested.
- A box that has waited goes only when every lower box has had its turn, and every box at its height
  has either had its turn or waited too. That it then finds its neighbours' labels, and that the
  oldest goes first, are only tested.
- Waiting never loses a box. Each ends up divided, built, open or refused, or else is unresolved with
  a reason on record for each rule for its label.

**Plans and chains**
- Each unresolved box is on the plan for the height where it begins, with `--floor` or without, and its
  key starts with `?`.
- Each built part is on the plan for the height where it begins, unless `--floor` asks for another
  floor. A plan has only parts that are at its height, and none twice.
- The heights chosen for `--floor N` are only those where a floor numbered N or an unresolved box
  begins, or the ground for 0, lowest first and each once. A plan has the same parts with the option as
  without it. The rest is only tested: that just those plans are printed, that they look as they do in
  the full report, that bare ground gets its plan, when a plot is said to have no such floor, and that
  nothing else in the report changes.
- Each key on a plan gets room of its own, however thin its part is, and nothing is drawn over it.
  That parts are drawn in their places and to scale is only tested. So are their walls and shading,
  and the plan's title, table and printing.
- The rule that's recorded on a box is the one that was chosen for it, and a chain is the rules
  recorded on a part's ancestors, in order, and then on the part. Naming a stack's rule only once,
  and printing each part's own chain beside it, are only tested.

**Formulas**
- Each `+`, `-`, `*`, `/`, `min`, `max` and comparison is exact, even at a tie. Putting them together
  into a formula or a condition is only tested.
- `built` is the area of all the floors so far, and `covered` is that of the ground floors alone.
  `counted` is the counted area so far. `level` is 0 just on the ground, and otherwise one more than
  that of a floor directly beneath. The other measures are only tested.

The proofs take on trust the few lines that turn a plot into its first box, and that give a box's size,
footprint and overlap. A slip there would be for the tests to catch.

## What's only tested

Besides what's named above: reading the options and the files, refusing the mistakes in them, finding
neighbours, the totals and the summary's table, the limit on boxes, and all the words that are printed.

- src/model.tests generates plots, and drafts with every form of every action and conditions on every
  measure, each with exemptions and without. It compares each box, chain, total and reason with those
  of a separate, plain model. Its plots are about 12 m a side at most, and its drafts are stopped at
  400 boxes.
- src/printed.tests reads the printed plans, tables and lists back, and compares them with that model.
  It also compares the report for each floor with the full one, and the summary with the reports.
- test/run.sh runs the built program on 90,000 rooms, on the largest plot, with a full disk, on the
  top floor of the tallest stack, and on 10,000 stacks that each end in a refused floor, which get a
  second of processor time.
- test/run.sh and test/tall.sh give three seconds each to stacks that lack a count, and rise for 20,000
  floors or more. src/neighbours.tests compares the neighbours found in towers with a plain search.
