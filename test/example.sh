#!/bin/sh
# Runs the built program, $PROGRAM, on the example in README.md.
set -eu
examples=$(cd "$(dirname "$0")/../examples" && pwd)
set -- "$examples/doughs.json" "$examples/plan.json" "$examples/changes.json"
work=$(mktemp -d)
trap 'rm -rf "$work"' EXIT
cd "$work"

"$PROGRAM" "$@" > report
diff "$examples/report.txt" report

"$PROGRAM" "$@" --print plan > revised.json
"$PROGRAM" "$examples/doughs.json" revised.json "$examples/later_changes.json" > later_report
diff "$examples/later_report.txt" later_report

# README.md shows every line of both reports.
sed 's/^    //' "$examples/../README.md" > shown
if grep -vxFf shown report later_report; then exit 1; fi

# A full disk mustn't look like success.
if [ -w /dev/full ]; then
  code=0
  "$PROGRAM" "$@" > /dev/full 2> message || code=$?
  [ "$code" = 3 ]
  grep -q 'the output is incomplete' message
fi
