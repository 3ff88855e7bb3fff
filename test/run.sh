#!/bin/sh
# Runs the built program, $PROGRAM, on a large sheet, and on what a simulated machine can't show.
set -eu

scratch=$(mktemp -d)
trap 'rm -rf "$scratch"' EXIT
cd "$scratch"

# The columns of the plan are line, stock, reserve, germination, draw and left.
awk 'BEGIN {
  print "line,stock,germination,reserve"
  for (i = 0; i < 200000; i++) printf "L%d,%d,0.%03d,1000\n", i, (i * 7919) % 100000000, i % 1000
}' > large.csv
"$PROGRAM" --minimum 1000000000000 large.csv > plan
tail -n 1 plan | grep -q '^The minimum of 1,000,000,000,000 is reached'
awk '/^L[0-9]/ {
  rows++
  seeds += $5
  thousandths += $5 * substr($4, 3)
  if ($5 > 0 && ($2 - $5 < $3 || $4 == 0)) wrong++
  if ($5 + $6 != $2) wrong++
}
/^The minimum/ {
  gsub(",", "")
  plants = sprintf("%.0f.%03d", int(thousandths / 1000), thousandths % 1000)
  sub(/\.?0*$/, "", plants)
  if ($8 != seeds || $12 "" != plants) wrong++
}
END { exit !(rows == 200000 && !wrong && thousandths >= 1e15 && thousandths < 1e15 + 1000) }' plan

code=0
printf '\377' | "$PROGRAM" --minimum 1 2> err || code=$?
[ "$code" = 2 ]
grep -q "isn't UTF-8" err

if [ -w /dev/full ]; then
  code=0
  echo line,stock,germination,reserve | "$PROGRAM" --minimum 0 > /dev/full 2> err || code=$?
  [ "$code" = 3 ]
  grep -q 'the output is incomplete' err
fi

# One very long name doesn't make every row as long.
awk 'BEGIN {
  print "line,stock,germination,reserve"
  for (i = 0; i < 30000; i++) printf "x"
  print ",9,1,0"
  for (i = 0; i < 2000; i++) printf "L%d,9,1,0\n", i
}' > long.csv
"$PROGRAM" --minimum 1 long.csv > plan
[ "$(wc -c < plan)" -lt 500000 ]
[ "$(grep -c '^L[0-9]' plan)" = 2000 ]

# A read that fails isn't taken for the end of the sheet.
code=0
"$PROGRAM" --minimum 1 < . > plan 2> err || code=$?
[ "$code" = 2 ]
[ ! -s plan ]
grep -q '"standard input"' err

# A reader that leaves early doesn't get an exit code that stands for a whole plan.
{ "$PROGRAM" --minimum 1 large.csv 2> err || echo $? > code; } | head -n 1 > /dev/null
[ "$(cat code)" = 3 ]
grep -q 'the output is incomplete' err
