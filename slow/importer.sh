#!/bin/sh
# Adds the package to a new project as README.md says to, and runs and proves README.md's examples
# there. An importer isn't given proofs/found/, so each proof has to be found without it.
set -eu

package=$(cd "$(dirname "$0")/.." && pwd)
project=$(mktemp -d)
trap 'rm -rf "$project"' EXIT

cd "$project"
stet new . tool empty
stet add "$package" geometry/halfedge

# Takes an example's number, and what it should print.
try_example() {
  awk -v wanted="$1" '/^```/ { inside = /stet/ && ++seen == wanted; next } inside' \
    "$package/README.md" > src/main.stet
  test "$(stet run src/main.stet)" = "$2"
  stet prove
}

try_example 1 "reached_target: 100 triangles"
try_example 2 "stopped_short: 6 triangles, error 0"

# A program's own claims may rely on any of the package's, and not just on those that this one needs.
stet prove deps
