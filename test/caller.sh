#!/bin/sh
# Adds the library to a new program, as its user would, and runs the README's example there.
set -eu

library=$(cd "$(dirname "$0")/.." && pwd)
caller=$(mktemp -d)
trap 'rm -rf "$caller"' EXIT
cd "$caller"

stet new . tool empty
stet add "$library" study/upkeep
sed -n '/^```stet$/,/^```$/{/^```/!p;}' "$library/README.md" > src/main.stet
test "$(stet run src/main.stet)" = "12.50 of 20.00"
