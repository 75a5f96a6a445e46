#!/bin/sh
# Tests the output and exit codes of the built program, $PROGRAM. It runs in an empty folder.
# Tall stacks are in tall.sh.
set -eu
. "$(dirname "$0")/helpers.sh"

echo 'plot a width 10 depth 12 road front 9 far 1' > plots
echo 'rule park: plot -> open' > rules
expect_exit 0 "$PROGRAM" plots rules
expect_text out '120 m²'

expect_exit 2 "$PROGRAM" plots missing
expect_text err 'no such file or folder'

# Output that's lost mustn't pass for a result.
if [ -w /dev/full ]; then
  expect_exit 3 sh -c '"$PROGRAM" plots rules > /dev/full'
  expect_text err 'the output is incomplete'
fi

expect_exit 0 "$PROGRAM" --help
expect_text out usage
expect_text out '--floor N'

# Nearly as many boxes as one plot may have, each of which consults its neighbours.
echo 'plot big width 300 depth 300 road front 30 far 1' > plots
cat > rules <<'END'
rule up: plot -> stack floors of 3 as storey
rule rows: storey -> repeat depth every 1 as row
rule cells: row -> repeat width every 1 as cell
rule rooms: cell when touches cell -> built
END
expect_exit 0 "$PROGRAM" plots rules
expect_text out 'Floor area: 90000 m² of 90000 m² allowed'
[ "$(grep -c 'up > rows > cells > rooms' out)" = 90000 ]

# A draft that would make millions is stopped.
echo 'rule halves: plot -> split width into rest as strip, rest as plot
      rule dust: strip -> repeat depth every 0.001 as strip' > rules
expect_exit 2 "$PROGRAM" plots rules
expect_text err 'rule dust goes past 100000 boxes'

# The largest plot, with the largest allowance.
echo 'plot vast width 1000000 depth 1000000 far 1' > plots
echo 'rule up: plot -> stack floors of 3 as storey  rule use: storey -> built' > rules
expect_exit 0 "$PROGRAM" plots rules
expect_text out 'would make 2000000000000 m²'

# 10,000 stacks that each end in a floor that's carved and then refused, within a second of work.
echo 'plot town width 1000 depth 1000 allowance 800000' > plots
cat > rules <<'END'
exempt stairs up to 50% * allowance
rule rows: plot -> repeat depth every 10 as row
rule bays: row -> repeat width every 10 as bay
rule up: bay -> stack floors of 3 as storey
rule core: storey -> split depth into rest as flat, 2 as stairs
rule use: flat, stairs -> built
END
expect_exit_within 1 0 --summary
expect_figures 'town 1000000 800000 1000000 200000 800000 0.80 1 3 0 10000 0'
