#!/bin/sh
# A file that's grouped by species, a shuffled file and a pipe are each read in their own way. This
# runs an export of about thirty pieces through all three, and checks that they agree.
set -eu

python3 "$(dirname "$0")/export.py" 2000 > grouped.csv
{ head -n 1 grouped.csv; tail -n +2 grouped.csv | shuf --random-source=grouped.csv; } > shuffled.csv

for report in summary records repairs species populations collections; do
  for order in grouped shuffled; do
    "$PROGRAM" $order.csv --report $report > $order.$report
    cat $order.csv | "$PROGRAM" --report $report > piped
    cmp $order.$report piped
  done
done

[ "$(wc -l < grouped.records)" = "$(wc -l < grouped.csv)" ]
[ "$(wc -l < grouped.repairs)" -gt 100 ]

# The order of the records changes only their line numbers, which come first.
for report in records repairs; do
  cut -d , -f 2- grouped.$report | sort > expected
  cut -d , -f 2- shuffled.$report | sort | cmp - expected
done

# A full disk is reported, whichever core meets it.
if [ -w /dev/full ]; then
  for report in records repairs; do
    code=0
    "$PROGRAM" grouped.csv --report $report > /dev/full 2> err || code=$?
    [ "$code" = 3 ]
    grep -q 'the report is incomplete' err
  done
fi
