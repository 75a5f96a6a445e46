# Notes

## Open questions
- **Does every floor count against the allowance?** Many bye-laws exempt stilt parking, stairs or
  balconies. The spec names no exemption, so the whole footprint of every floor counts.
- **Should a floor that's too large be cut down to what's left?** The spec says it's never added, so
  it's refused whole. A draft can ask for a smaller top floor with a condition on the area built.
- **Who gets the last of the allowance?** The spec gives no order. Lower floors go first, so that
  wings rise together, and at one height the box that was made first goes first.

## What must always hold
1. The pieces of a box exactly fill it: no gap, no overlap, and nothing outside it.
2. A floor that would exceed the plot's allowance is never added, and the allowance is never the
   reason given for refusing one that's within it.
3. No floor hangs in the air: each stands on the ground or on the floor below.
4. A box that no rule fits is reported as unresolved, and can be seen on the plan however thin it is.
5. The chain printed for a part is the rules that really made it, in order.
6. A condition means what it says, even at a tie: a 9 m road is "at least 9", and a third of a
   width, times three, is that width.
