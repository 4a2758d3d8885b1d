#!/bin/sh
# Runs the built program, $PROGRAM, on the example in README.md.
set -eu
examples=$(cd "$(dirname "$0")/../examples" && pwd)
set -- "$examples/doughs.json" "$examples/plan.json" "$examples/changes.json"
work=$(mktemp -d)
trap 'rm -rf "$work"' EXIT
cd "$work"

"$PROGRAM" "$@" > report
diff "$examples/report.txt" report

# A full disk mustn't look like success.
if [ -w /dev/full ]; then
  code=0
  "$PROGRAM" "$@" > /dev/full 2> message || code=$?
  [ "$code" = 3 ]
  grep -q 'the output is incomplete' message
fi
