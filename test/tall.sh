#!/bin/sh
# A floor's work mustn't grow with the floors beneath it, however they were stacked, whatever it asks
# and whatever is printed. So each run here has 40,000 floors, and three seconds of processor time.
set -eu

echo 'plot a width 2 depth 1 allowance 40000' > plots
status=0

# Runs the draft with the options that follow an exit code and a text that has to be printed.
check() {
  expected_code=$1 text=$2
  shift 2
  code=0
  sh -c 'ulimit -t 3 && exec "$PROGRAM" plots rules "$@"' sh --columns 1 "$@" > out 2> err || code=$?
  if [ "$code" != "$expected_code" ] || ! tr -s ' ' < out | grep -qF -- "$text"; then
    echo "$rising, when $question, with '$*': exit code $code: $(cat err)"
    status=1
  fi
}

# Two towers side by side.
write_draft() {
  echo 'rule cut: plot -> repeat width every 1 as wing' > rules
  case $rising in
    at_once) echo 'rule up: wing -> stack floors of 3 as flat' ;;
    one_by_one) echo 'rule up: wing -> stack 1 floor of 3 as flat, rest as wing' ;;
    in_turns) echo 'rule up: wing -> stack 4 floors of 3 as flat, rest as gap
                    rule name: gap -> relabel as refuge
                    rule rest: refuge -> stack 1 floor of 3 as flat, rest as wing' ;;
  esac >> rules
  echo "rule use: flat when $question -> built" >> rules
}

for rising in at_once one_by_one in_turns; do
  for question in 'level = 0 or over flat' 'touches flat' 'touches wing and not over wing'; do
    write_draft
    check 0 '20000 60000 0 2 0' --summary
  done
done

# Rules that take turns are left out here, since their chains really do grow with each floor.
for rising in at_once one_by_one; do
  question='level >= 0'
  write_draft
  check 0 '59997 m'
  question='level < 0'
  write_draft
  check 1 'Plan at 59997 m' --floor 0
done

# A tower that steps back has a new footprint on every floor.
rising=stepped question='level = 0 or over flat'
echo 'plot a width 41 depth 1 allowance 840020' > plots
cat > rules <<END
rule up: plot, wing -> stack 1 floor of 3 as flat, rest as upper
rule back: upper -> trim left 0.001 as ledge, rest as wing
rule use: flat when $question -> built
rule air: ledge -> open
END
check 0 ' 40000 120000 0 1 0' --summary --max-boxes 200000

exit $status
