# Reviews

## 2027-01-07, of e6fdf98

**No bug found.**

### What was tried
- About 3,500 random drafts, on plots of 8 to 60 m a side, against a throwaway model that finds
  neighbours by brute force. They had every action, waiting, `over` and capped exemptions. Each plan's
  table, the built and counted areas and the exit code agreed.
- About 10,400 `--floor` reports on those drafts. Each had just the right plans, the same as in the
  full report, and nothing else changed. Odd values of N were read or refused as NOTES.md says.
- About 10,600 damaged drafts, with huge numbers, stray symbols and missing words. None caused a panic,
  and each one that was refused printed no results.
- Keywords as names, rules inside comments, Hindi comments, a byte-order mark, mixed line ends, a
  Latin-1 file, a plot given twice, a file cut short, swapped and empty files, a link and a pipe.
- A 1 mm plot and a 1,000 km one, brackets 90,000 deep, 5,000 plots (0.6 s), and 100 towers that all
  have different floor heights (0.7 s).

### For the owner to decide
None of these breaks a written rule, but each could mislead a planner or keep one waiting.

1. **A misspelt label before a rule's arrow is accepted, and a laxer rule can take over unnoticed.**
   On `plot a width 10 depth 10 far 3`, this gives the annex four floors, and exits with 0. Nothing in
   the report mentions `anex`, and `strict` isn't among the rules never used. The same slip in a
   condition or an exemption is refused. Should this one be?

       rule a: plot -> split width into rest as wing, rest as annex
       rule strict: wing, anex -> stack 1 floors of 3 as s
       rule lax: annex -> stack 4 floors of 3 as s
       rule u: s -> built

2. **`--summary` doesn't say that a setback didn't fit, and that a laxer rule was used.** Take a rule
   that trims 6 m from the front and the rear, and a later one that trims nothing. With one plot 10 m
   deep and another 20 m deep, the summary shows the first with no open ground, and gives no warning.
   Only the full report points it out.
3. **`over` is never true of a wing's label, but such a draft is accepted.** After
   `podium -> stack 1 floors of 3 as s, rest as upper`, the test `over podium` is false for `upper`,
   since only a floor or a piece of one can be under a box. The only hint is "Rules never used".
4. **Very tall stacks are slow.** The draft below lacks the count that README.md advises for an exempt
   stack. On `plot a width 20 depth 20 far 2` it takes 33 s to be stopped at 100,000 boxes, and under a
   second without its two `over` rules. The full report of a 49,999-floor stack takes 20 s.

       exempt parking
       rule up: plot -> stack floors of 3 as deck
       rule shops: deck when over shop -> relabel as shop
       rule homes: deck when over flat -> relabel as flat
       rule park: deck -> relabel as parking
       rule use: parking, shop, flat -> built

These gaps are named in README.md or NOTES.md, and behave as described there:

5. **Some slips with percentages get through.** `trim front 2 * 10%` takes 0.2 m, and
   `width * depth > 60%` compares an area with 0.6.
6. **A plot and its mirror image can differ.** On a 20 × 10 m plot with 130 m² allowed, wings of 12 m
   and 8 m give 120 m² built, and wings of 8 m and 12 m give 80 m².
7. **An exempt piece that waits can cost a floor.** With 80 m² allowed, a 100 m² floor with 20 m² of
   exempt stairs is refused if the stairs' rule has `touches flat`.
8. **A tower that was never built is still a neighbour.** `wing when touches tower -> open` left a plot
   bare, though the tower's first floor was refused and the wing would have fitted.
9. **`--floor` can leave an unresolved box off every plan that it prints.** With an unresolved `upper`
   on two floors, `--floor 2` says "This plot has no floor 2." The box is still listed, and counted in
   the summary.

## 2027-01-07, second review, of cc6bea1

**No bug found.** This looked where the review above didn't: at the drawings, the lists, the summary,
the reading of conditions, and wings whose floors don't line up.

### What was tried
- 2,000 random drafts, each on three plots, at 1 to 133 columns. About 14,400 plans were drawn again
  from their own tables, and every wall, shading, key and road agreed. The tables also agreed with the
  summary, the `Ground:` line, the FAR, the exit code, and the lists of unresolved and refused boxes.
  In each chain, every rule was for a label that the one before it gives.
- The same drafts with comments and line breaks between any words, with no spaces around symbols, with
  the plots in reverse, with `--plot` and with `--summary`. No plot's results changed.
- 6,000 random conditions against Python's exact fractions, with mixed operators, chains, ties and
  division by zero. All agreed.
- `→`, `≥`, a no-break space, Devanagari digits, `1,00,000`, `3m`, `1 1/2`, UTF-16, a draft given twice,
  `-` or a folder as a file, and a closed output. Each gave an error.
- Repeated and misspelt options, `--max-boxes` at its edge, and a 1 km plot cut up recursively (0.3 s).

### For the owner to decide
None of these breaks a written rule. The numbers go on from those above.

10. **`touches` misses a neighbour that begins higher up, even if the two end up sharing a wall.** On
    `plot a width 20 depth 10 far 9`, this builds four floors in the gap, hard against the flats, and
    exits with 0. The only hint is "Rules never used: light". Likewise, a 6 m hall doesn't touch the
    flat that's beside it from 3 m up, though one plan shows both. It follows from taking the lowest
    box first, but README.md's table says just "shares some of a wall". And with `touches upper`, the
    gap stays open beside one floor of shops, but is built on beside two. Should README.md warn of this?

        rule cut: plot -> split width into rest as wing, rest as gap
        rule up: wing -> stack 1 floors of 3 as shop, rest as upper
        rule more: upper -> stack 2 floors of 3 as flat
        rule light: gap when touches flat -> open
        rule infill: gap -> stack 4 floors of 3 as shop
        rule use: shop, flat -> built

11. **An option that's given twice keeps its last value, with no warning.** On the examples,
    `--plot sliver --plot house` tries only `house` and exits with 0, though `sliver` is unresolved.
12. **Point 4's slowness doesn't need an exemption.** The lift shaft below has no count, so it takes
    all the allowance that's left, and rises for thousands of floors. On nine plots of 2.3 to 4.7
    hectares with `far 3`, the full report takes 96 s and `--summary` 72 s. Without the `when`, they take
    39 s and 0.1 s. This is the nearest thing to a bug here. It isn't counted as one because it takes
    both that slip and very large plots: nine plots of 2,000 to 3,400 m² take 0.2 s.

        rule site: plot -> trim front 12 as yard, rest as envelope
        rule cut: envelope -> split width into 20 as wing, 2 as strip, rest as yard
        rule core: strip -> split depth into 2 as core, rest as yard
        rule up: wing -> stack 4 floors of 3 as storey
        rule shaft: core -> stack floors of 3 as lift
        rule use: storey -> built
        rule serve: lift when level = 0 or over lift -> built
        rule air: yard -> open

13. **The height and the floors can be those of different wings.** One floor of 12 m beside three of
    3 m is printed as "Height: 12 m, in 3 floors".

These gaps are named in NOTES.md, and behave as described there:

14. **A court can come to nothing, and its rule still fits.** On a plot 10 m wide,
    `split width into 5 as wing, rest as court, 5 as wing` covers all the ground. The report never
    mentions the court. The same widths in a `trim` wouldn't fit.
15. **Rounded floor heights add up.** `stack 3 floors of 10 / 3` ends at 9.999 m, so
    `upper when elevation >= 10 -> open` is passed over, and a later rule can add a fourth floor.
16. **Thin parts can make a drawing of any size, whatever `--columns` says.** On a 30 × 30 m plot,
    `plot -> trim front 0.01 as yard, left 0.01 as yard, rest as plot` and `yard, plot -> open` print
    205 MB. With 0.005 they print 863 MB and use 2 GB of memory, far short of the limit on boxes.
