# Notes

## What must always hold
1. The pieces of a box exactly fill it: no gap, no overlap, and nothing outside it.
2. A floor that would take the counted area over the plot's allowance is never added, and no other
   floor is refused.
3. A refused floor leaves no trace of its carving: no parts, neighbours, unresolved boxes, misfits,
   used rules or used cap.
4. Each exemption takes off exactly the area built with its labels on the plans, or its cap if that's
   less. The counted area is all the floor area, less that.
5. No floor hangs in the air: each stands on the ground or on the floor below.
6. No box is lost, even if it waits. Each is divided, built, open or refused, or else is reported as
   unresolved and can be seen on a printed plan, however thin it is.
7. A box that asks about a neighbour sees every label that boxes at its height get without waiting,
   whichever side they're on.
8. Formulas are exact, so a condition means what it says, even at a tie: a 9 m road is "at least 9",
   and a third of a width, times three, is that width.
9. The chain printed for a part is the rules that really made it, in order.
10. Apart from its title, a plan is the same with `--floor` as in the full report.
11. The summary says that a rule gave way on a plot if, and only if, that plot's full report does.

## Other rules
These are the ones that neither SPEC.md nor README.md gives.

### Sizes
- When a cut or a floor's height is rounded, half a millimetre goes up. Equal shares may differ by a
  millimetre.
- A plot's sizes have to be whole millimetres, up to 1,000 km. An allowance from a FAR is rounded
  down to a square millimetre, and the FAR that's printed is rounded down to two places.
- A negative cap is 0. A cap may be of any size, and so may the exempt area.

### Using the rules
- A rule isn't used twice on the very same box, so rules that relabel in a circle leave it unresolved.
- A floor that's too large for what's left is refused whole, with exemptions or without. That ends its
  stack, and no other rule is tried for it.
- A floor that's unresolved inside still counts as floor area, and against the allowance.
- While a floor is carved, `counted` has all of it but the exempt pieces that are already built, so it
  can be more than `allowance`.
- Carving is a piece's first try. One that no rule fits isn't tried again, and one that waits has only
  its second try left.

### Drafts that are refused or stopped
- A draft is refused if two rules share a name, if `road` is a label, if brackets nest about 200 deep,
  or if one exemption names a label twice. No comma may follow a cap, so `up to 1,500` is refused.
- A bare percentage, or a comma that could be inside a number, is refused even in a rule that's never
  used, and the message points at it.
- In a chain of comparisons, each neighbouring pair is judged alone for a bare percentage. `level`
  counts as a measure there. A count of floors may be a percentage.
- `min(1,500.5)` is refused, but not `min(area * 10%,500)`, where the comma follows the `%`.
- Only a draft's first mistake is reported. Labels that no rule gives are looked for last: those in
  conditions, then those in exemptions, and then those before an arrow. A rule may give its own label.
- A draft is stopped with exit code 2, and no results are printed, if on any plot:
  - it divides by zero, even in a cap whose labels are never built;
  - it tries a floor that would reach 1,000 km, even one that the allowance would refuse; or
  - it makes more than `--max-boxes` boxes. A floor, its pieces and the air above it count while it's
    carved, and no longer once it's refused.

### What's printed
- The full report has a plan of the ground, and one at each height where a floor or an unresolved box
  begins. So a terrace at the very top has no plan. A run of upper plans that are alike is printed once.
- A plan is to scale, to the nearest character, but two walls that would fall on one line are drawn one
  apart. That, or widening a thin part, moves the walls just beyond, no further than it has to.
- The reasons that are given for a box that waited are those of its second try.
- A rule counts as having given way even if the later rule's floor is refused, or its pieces end
  unresolved.
- For `--floor N`, a floor that's unresolved inside is still a floor, and an unresolved box in the open
  air isn't one.
- N may have up to 5,000 digits. `+2` and `02` are read as 2, and printed so, but `2.0` is refused, as
  in the other options. A bad N is refused even with `--summary`.
