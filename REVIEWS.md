# Reviews

## 2027-01-07, of e6fdf98

**No bug found.**

### What was tried
- About 3,500 random drafts, on plots of 8 to 60 m a side, against a throwaway model that finds
  neighbours by brute force. They had every action, waiting, `over` and capped exemptions. Each plan's
  table, the built and counted areas and the exit code agreed.
- About 10,400 `--floor` reports on those drafts. Each had just the right plans, the same as in the
  full report, and nothing else changed. Odd values of N were read or refused as NOTES.md says.
- About 10,600 damaged drafts, with huge numbers, stray symbols and missing words. None caused a panic,
  and each one that was refused printed no results.
- Keywords as names, rules inside comments, Hindi comments, a byte-order mark, mixed line ends, a
  Latin-1 file, a plot given twice, a file cut short, swapped and empty files, a link and a pipe.
- A 1 mm plot and a 1,000 km one, brackets 90,000 deep, 5,000 plots (0.6 s), and 100 towers that all
  have different floor heights (0.7 s).

### For the owner to decide
None of these breaks a written rule, but each could mislead a planner or keep one waiting.

1. **A misspelt label before a rule's arrow is accepted, and a laxer rule can take over unnoticed.**
   On `plot a width 10 depth 10 far 3`, this gives the annex four floors, and exits with 0. Nothing in
   the report mentions `anex`, and `strict` isn't among the rules never used. The same slip in a
   condition or an exemption is refused. Should this one be?

       rule a: plot -> split width into rest as wing, rest as annex
       rule strict: wing, anex -> stack 1 floors of 3 as s
       rule lax: annex -> stack 4 floors of 3 as s
       rule u: s -> built

2. **`--summary` doesn't say that a setback didn't fit, and that a laxer rule was used.** Take a rule
   that trims 6 m from the front and the rear, and a later one that trims nothing. With one plot 10 m
   deep and another 20 m deep, the summary shows the first with no open ground, and gives no warning.
   Only the full report points it out.
3. **`over` is never true of a wing's label, but such a draft is accepted.** After
   `podium -> stack 1 floors of 3 as s, rest as upper`, the test `over podium` is false for `upper`,
   since only a floor or a piece of one can be under a box. The only hint is "Rules never used".
4. **Very tall stacks are slow.** The draft below lacks the count that README.md advises for an exempt
   stack. On `plot a width 20 depth 20 far 2` it takes 33 s to be stopped at 100,000 boxes, and under a
   second without its two `over` rules. The full report of a 49,999-floor stack takes 20 s.

       exempt parking
       rule up: plot -> stack floors of 3 as deck
       rule shops: deck when over shop -> relabel as shop
       rule homes: deck when over flat -> relabel as flat
       rule park: deck -> relabel as parking
       rule use: parking, shop, flat -> built

These gaps are named in README.md or NOTES.md, and behave as described there:

5. **Some slips with percentages get through.** `trim front 2 * 10%` takes 0.2 m, and
   `width * depth > 60%` compares an area with 0.6.
6. **A plot and its mirror image can differ.** On a 20 × 10 m plot with 130 m² allowed, wings of 12 m
   and 8 m give 120 m² built, and wings of 8 m and 12 m give 80 m².
7. **An exempt piece that waits can cost a floor.** With 80 m² allowed, a 100 m² floor with 20 m² of
   exempt stairs is refused if the stairs' rule has `touches flat`.
8. **A tower that was never built is still a neighbour.** `wing when touches tower -> open` left a plot
   bare, though the tower's first floor was refused and the wing would have fitted.
9. **`--floor` can leave an unresolved box off every plan that it prints.** With an unresolved `upper`
   on two floors, `--floor 2` says "This plot has no floor 2." The box is still listed, and counted in
   the summary.
