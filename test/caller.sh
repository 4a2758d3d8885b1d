#!/bin/sh
# Adds the library to a new project, as README.md says to, and runs the demo there.
set -eu
library=$(cd "$(dirname "$0")/.." && pwd)
work=$(mktemp -d)
trap 'rm -rf "$work"' EXIT

stet new "$work/caller" tool empty
cd "$work/caller"
stet add "$library" bakery/late_bread
sed 's|^import late_bread|import bakery/late_bread|' "$library/examples/demo.stet" > src/main.stet
stet run > printed
diff - printed <<END
Freshway pays 14.00 for 40 wasted loaves
Freshway gets 300 thin sliced
Cornerstore gets 60 thick sliced
END
