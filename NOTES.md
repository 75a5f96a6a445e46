# Notes

## Open questions
None.

## What must always hold
1. The pieces of a box exactly fill it: no gap, no overlap, and nothing outside it.
2. A floor that would take the counted area over the plot's allowance is never added, and no other
   floor is refused. It's judged once it's carved, when a piece that's waiting still counts in full.
3. No floor hangs in the air: each stands on the ground or on the floor below.
4. A box that no rule fits is reported as unresolved, and can be seen on the plan however thin it is.
   It's on the printed plan for the height where it begins, with `--floor` or without.
5. The chain printed for a part is the rules that really made it, in order.
6. A condition means what it says, even at a tie: a 9 m road is "at least 9", and a third of a
   width, times three, is that width.
7. A box that asks about a neighbour sees every label that boxes at its height get without waiting,
   whichever side they're on.
8. Waiting never loses a box: each is still divided, built, open, refused or reported as unresolved.
9. Each exemption takes off exactly the area built with its labels on the plans, or its cap if that's
   less. The counted area is all the floor area, less that.
10. The carving of a refused floor leaves no trace: no parts, neighbours, unresolved boxes, misfits,
    used rules or used cap.
11. Apart from its title, a plan that `--floor` prints is the very one that the full report has for
    that height. The option changes nothing but the plans.
12. The summary names a rule as not fitting on a plot if, and only if, that plot's full report lists it
    as having given way to a later one.

## Other rules
- Formulas are exact. A cut or a floor's height is then rounded to the nearest millimetre, and a half
  goes up. So equal shares may differ by one, and a piece that comes to nothing is left out.
- A plot's sizes have to be whole millimetres, up to 1,000 km. An allowance from a FAR is rounded
  down to a square millimetre, and the FAR that's printed is rounded down to two places.
- A cap is rounded down to a square millimetre, and a negative one is 0. It may be of any size, and
  so may the exempt area.
- A floor that's too large for what's left is refused whole, and isn't cut down. That ends its stack,
  and no other rule is tried for it. It doesn't change the exit code.
- A wing that was never built still counts as a neighbour, at any height. To ask about what's built,
  name the floor's label.
- The reasons that are given for a box that waited are those of its second try.
- A floor that's unresolved inside still counts as floor area, and against the allowance.
- While a floor is carved, `counted` has all of it but the exempt pieces that are already built, so it
  can be more than `allowance`.
- A piece that no rule fits while its floor is carved isn't tried again. One that waits then has had
  its first try.
- A negative size means that the rule doesn't fit. When a rule's condition holds but its action
  doesn't fit, and a later rule is used, the report and the summary point that out. They do so even if
  the later rule's floor is refused, or its pieces end unresolved.
- A rule isn't used twice on the very same box, so rules that relabel in a circle leave it unresolved.
- A draft is stopped with exit code 2, and no results are printed, if on any plot it divides by zero,
  makes more than `--max-boxes` boxes (100,000 unless it's given), or tries a floor that would reach
  1,000 km, even one that the allowance would refuse. A cap that divides by zero stops it too, even if
  nothing is built with its labels.
- While a floor is carved, it, its pieces and the air above it count towards `--max-boxes`. Once it's
  refused, they no longer do.
- A draft is refused if two rules share a name, or if brackets nest about 200 deep. `road` can't be a
  label.
- Only a draft's first mistake is reported. A label before an arrow that no rule gives is looked for
  last. A rule may give its own label, and a stack with no `rest as` gives `roof`.
- A label is exempted twice even if both are in one exemption. No comma may follow a cap, so
  `up to 1,500` is refused.
- A bare percentage is refused even in a rule that's never used, and the message points at it. In a
  chain of comparisons, each neighbouring pair is judged alone. `level` is a measure like any other.
  A count of floors may be a percentage.
- A comma that could be inside a number is refused even in a rule that's never used, and the message
  points at it. That includes `min(1,500.5)`, but not `min(area * 10%,500)`, where it follows the `%`.
- The full report has a plan of the ground, and one at each height where a floor or an unresolved box
  begins. So a terrace at the very top has no plan. A run of upper plans that are alike is printed once.
- For `--floor N`, a floor that's unresolved inside is still a floor. An unresolved box in the open air
  isn't one, though it gets its plan.
- N may have up to 5,000 digits. `+2` and `02` are read as 2, and printed so, but `2.0` is refused, as
  in the other options. A bad N is refused even with `--summary`.
- A plan is to scale, to the nearest character, except that a part too thin for its number is drawn
  wider, and two walls that would fall on one line are drawn one apart. Either moves the walls just
  beyond it, no further than it has to. The plan's table is exact.
