#!/bin/sh
# Tests the output and exit codes of the built program, $PROGRAM. It runs in an empty folder.
set -eu

# Runs a command, saves what it prints in the files out and err, and checks its exit code.
expect_exit() {
  expected_code=$1
  shift
  code=0
  "$@" > out 2> err || code=$?
  if [ "$code" != "$expected_code" ]; then
    echo "$*: expected exit code $expected_code, but got $code: $(cat err)"
    exit 1
  fi
}

expect_text() {
  grep -qF -- "$2" "$1" || { echo "expected '$2' in $1, but got: $(cat "$1")"; exit 1; }
}

echo 'plot a width 10 depth 12 road front 9 far 1' > plots
echo 'rule park: plot -> open' > rules
expect_exit 0 "$PROGRAM" plots rules
expect_text out '120 m²'

expect_exit 2 "$PROGRAM" plots missing
expect_text err 'no such file or folder'

# Output that's lost mustn't pass for a result.
if [ -w /dev/full ]; then
  expect_exit 3 sh -c '"$PROGRAM" plots rules > /dev/full'
  expect_text err 'the output is incomplete'
fi

expect_exit 0 "$PROGRAM" --help
expect_text out usage
expect_text out '--floor N'

# Nearly as many boxes as one plot may have, each of which consults its neighbours.
echo 'plot big width 300 depth 300 road front 30 far 1' > plots
cat > rules <<'END'
rule up: plot -> stack floors of 3 as storey
rule rows: storey -> repeat depth every 1 as row
rule cells: row -> repeat width every 1 as cell
rule rooms: cell when touches cell -> built
END
expect_exit 0 "$PROGRAM" plots rules
expect_text out 'Floor area: 90000 m² of 90000 m² allowed'
[ "$(grep -c 'up > rows > cells > rooms' out)" = 90000 ]

# A draft that would make millions is stopped.
echo 'rule halves: plot -> split width into rest as strip, rest as plot
      rule dust: strip -> repeat depth every 0.001 as strip' > rules
expect_exit 2 "$PROGRAM" plots rules
expect_text err 'rule dust goes past 100000 boxes'

# The largest plot, with the largest allowance.
echo 'plot vast width 1000000 depth 1000000 far 1' > plots
echo 'rule up: plot -> stack floors of 3 as storey  rule use: storey -> built' > rules
expect_exit 0 "$PROGRAM" plots rules
expect_text out 'would make 2000000000000 m²'

# Exempt floors on that plot, until the limit on boxes. Their area is far too large for 64 bits.
echo 'exempt storey  rule up: plot -> stack 49999 floors of 3 as storey
      rule use: storey -> built' > rules
expect_exit 0 "$PROGRAM" plots rules --summary
tr -s ' ' < out > figures
expect_text figures '49999000000000000 49999000000000000 0 0.00 49999'
# One floor's plan doesn't cost the work of all the others.
expect_exit 0 sh -c 'ulimit -t 5 && exec "$PROGRAM" plots rules --floor 49998'
[ "$(grep '^Plan at' out)" = 'Plan at 149994 m' ]
sed 's/49999/1000/' rules > fewer
expect_exit 0 "$PROGRAM" plots fewer
expect_text out 'Floor area: 1000000000000000 m² built, 0 m² counted'
echo 'exempt storey  rule up: plot -> stack floors of 3 as storey  rule use: storey -> built' > rules
expect_exit 2 "$PROGRAM" plots rules
expect_text err 'rule up goes past 100000 boxes'

# 10,000 stacks that each end in a floor that's carved and then refused, within a second of work.
echo 'plot town width 1000 depth 1000 allowance 800000' > plots
cat > rules <<'END'
exempt stairs up to 50% * allowance
rule rows: plot -> repeat depth every 10 as row
rule bays: row -> repeat width every 10 as bay
rule up: bay -> stack floors of 3 as storey
rule core: storey -> split depth into rest as flat, 2 as stairs
rule use: flat, stairs -> built
END
expect_exit 0 sh -c 'ulimit -t 1 && exec "$PROGRAM" plots rules --summary'
tr -s ' ' < out > figures
expect_text figures 'town 1000000 800000 1000000 200000 800000 0.80 1 3 0 10000 0'

# Runs the program on the files plots and rules, with three seconds of processor time.
expect_quick_exit() {
  quick_code=$1
  shift
  expect_exit "$quick_code" sh -c 'ulimit -t 3 && exec "$PROGRAM" plots rules "$@"' sh "$@"
}

# An exempt stack that lacks its count is soon stopped.
echo 'plot a width 20 depth 20 far 2' > plots
cat > rules <<'END'
exempt parking
rule up: plot -> stack floors of 3 as deck
rule shops: deck when over shop -> relabel as shop
rule homes: deck when over flat -> relabel as flat
rule park: deck -> relabel as parking
rule use: parking, shop, flat -> built
END
expect_quick_exit 2 --summary
expect_text err 'rule up goes past 100000 boxes'
[ ! -s out ]

# A lift shaft that lacks its count takes all the allowance that's left.
echo 'plot a width 200 depth 200 far 3' > plots
cat > shaft <<'END'
rule site: plot -> trim front 12 as yard, rest as envelope
rule cut: envelope -> split width into 20 as wing, 2 as strip, rest as yard
rule core: strip -> split depth into 2 as core, rest as yard
rule up: wing -> stack 4 floors of 3 as storey
rule shaft: core -> stack floors of 3 as lift
rule use: storey -> built
rule serve: lift when level = 0 or over lift -> built
rule air: yard -> open
END
cat > summary <<'END'
SUMMARY
Plot  Area m²  Allowed m²  Built m²   FAR  Floors  Height m  Open m²  Refused  Unresolved
a       40000      120000    120000  3.00   26240     78720    36236        1           0
END
for condition in 'when level = 0 or over lift' ''; do
  sed "s/when level = 0 or over lift/$condition/" shaft > rules
  expect_quick_exit 0 --summary
  cmp out summary
  expect_quick_exit 0
  tail -n 3 out | cmp - summary
  expect_text out ', 78714, 78717 m'
  [ "$(grep -c 'site > cut > core > shaft > serve$' out)" = 4 ]
done
