#!/bin/sh
# Runs the built program, $PROGRAM, on the example in README.md.
set -eu
examples=$(dirname "$0")/../examples
set -- "$examples/doughs.json" "$examples/plan.json" "$examples/changes.json"

"$PROGRAM" "$@" > report
diff "$examples/report.txt" report

# A full disk mustn't look like success.
if [ -w /dev/full ]; then
  code=0
  "$PROGRAM" "$@" > /dev/full 2> message || code=$?
  [ "$code" = 3 ]
  grep -q 'the output is incomplete' message
fi
