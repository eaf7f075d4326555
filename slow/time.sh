#!/bin/sh
# Times a build on the export that README.md describes: slow/time.sh PROGRAM [ARCHIVE]
# It makes the archive if it's missing, which takes a minute and 2 GB.
set -eu

program=${1:-$PROGRAM}
archive=${2:-tmp/export.csv}
if [ ! -f "$archive" ]; then
  mkdir -p "$(dirname "$archive")"
  python3 "$(dirname "$0")/../test/export.py" > "$archive"
fi

for report in summary records repairs; do
  for _ in 1 2 3 4 5; do
    /usr/bin/time -f "$report: %e s, %M KB" "$program" "$archive" --report $report 2>&1 > /dev/null
  done | sort -n -k 2 | sed -n 3p
done
