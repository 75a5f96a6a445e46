#!/bin/sh
# Tests tall stacks on the built program, $PROGRAM. A floor's work mustn't grow with the floors beneath
# it, however they were stacked, whatever it asks and whatever is printed.
set -eu
. "$(dirname "$0")/helpers.sh"

# Exempt floors on the largest plot, until the limit on boxes. Their area is far too large for 64 bits.
echo 'plot vast width 1000000 depth 1000000 far 1' > plots
echo 'exempt storey  rule up: plot -> stack 49999 floors of 3 as storey
      rule use: storey -> built' > rules
expect_exit 0 "$PROGRAM" plots rules --summary
expect_figures '49999000000000000 49999000000000000 0 0.00 49999'
# One floor's plan doesn't cost the work of all the others.
expect_exit_within 5 0 --floor 49998
[ "$(grep '^Plan at' out)" = 'Plan at 149994 m' ]
sed 's/49999/1000/' rules > fewer
expect_exit 0 "$PROGRAM" plots fewer
expect_text out 'Floor area: 1000000000000000 m² built, 0 m² counted'
echo 'exempt storey  rule up: plot -> stack floors of 3 as storey  rule use: storey -> built' > rules
expect_exit 2 "$PROGRAM" plots rules
expect_text err 'rule up goes past 100000 boxes'

# An exempt stack that lacks its count is soon stopped.
echo 'plot a width 20 depth 20 far 2' > plots
cat > rules <<'END'
exempt parking
rule up: plot -> stack floors of 3 as deck
rule shops: deck when over shop -> relabel as shop
rule homes: deck when over flat -> relabel as flat
rule park: deck -> relabel as parking
rule use: parking, shop, flat -> built
END
expect_exit_within 3 2 --summary
expect_text err 'rule up goes past 100000 boxes'
[ ! -s out ]

# A lift shaft that lacks its count takes all the allowance that's left.
echo 'plot a width 200 depth 200 far 3' > plots
cat > shaft <<'END'
rule site: plot -> trim front 12 as yard, rest as envelope
rule cut: envelope -> split width into 20 as wing, 2 as strip, rest as yard
rule core: strip -> split depth into 2 as core, rest as yard
rule up: wing -> stack 4 floors of 3 as storey
rule shaft: core -> stack floors of 3 as lift
rule use: storey -> built
rule serve: lift when level = 0 or over lift -> built
rule air: yard -> open
END
cat > summary <<'END'
SUMMARY
Plot  Area m²  Allowed m²  Built m²   FAR  Floors  Height m  Open m²  Refused  Unresolved
a       40000      120000    120000  3.00   26240     78720    36236        1           0
END
for condition in 'when level = 0 or over lift' ''; do
  sed "s/when level = 0 or over lift/$condition/" shaft > rules
  expect_exit_within 3 0 --summary
  cmp out summary
  expect_exit_within 3 0
  tail -n 3 out | cmp - summary
  expect_text out ', 78714, 78717 m'
  [ "$(grep -c 'site > cut > core > shaft > serve$' out)" = 4 ]
done

# Two towers side by side, with 40,000 floors between them.
echo 'plot a width 2 depth 1 allowance 40000' > plots
write_draft() {
  echo 'rule cut: plot -> repeat width every 1 as wing' > rules
  case $rising in
    at_once) echo 'rule up: wing -> stack floors of 3 as flat' ;;
    one_by_one) echo 'rule up: wing -> stack 1 floor of 3 as flat, rest as wing' ;;
    in_turns) echo 'rule up: wing -> stack 4 floors of 3 as flat, rest as gap
                    rule name: gap -> relabel as refuge
                    rule rest: refuge -> stack 1 floor of 3 as flat, rest as wing' ;;
  esac >> rules
  echo "rule use: flat when $question -> built" >> rules
}

for rising in at_once one_by_one in_turns; do
  for question in 'level = 0 or over flat' 'touches flat' 'touches wing and not over wing'; do
    write_draft
    expect_exit_within 3 0 --columns 1 --summary
    expect_figures '20000 60000 0 2 0'
  done
done

# Rules that take turns are left out here, since their chains really do grow with each floor.
for rising in at_once one_by_one; do
  question='level >= 0'
  write_draft
  expect_exit_within 3 0 --columns 1
  expect_figures '59997 m'
  question='level < 0'
  write_draft
  expect_exit_within 3 1 --columns 1 --floor 0
  expect_figures 'Plan at 59997 m'
done

# A tower that steps back has a new footprint on every floor.
echo 'plot a width 41 depth 1 allowance 840020' > plots
cat > rules <<'END'
rule up: plot, wing -> stack 1 floor of 3 as flat, rest as upper
rule back: upper -> trim left 0.001 as ledge, rest as wing
rule use: flat when level = 0 or over flat -> built
rule air: ledge -> open
END
expect_exit_within 3 0 --columns 1 --summary --max-boxes 200000
expect_figures ' 40000 120000 0 1 0'
