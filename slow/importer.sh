#!/bin/sh
# Adds the package to a new project as README.md says to, and runs and proves README.md's example
# there. An importer isn't given proofs/found/, so each proof has to be found without it.
set -eu

package=$(cd "$(dirname "$0")/.." && pwd)
project=$(mktemp -d)
trap 'rm -rf "$project"' EXIT

cd "$project"
stet new . tool empty
stet add "$package" geometry/halfedge
sed -n '/^```stet$/,/^```$/p' "$package/README.md" | grep -v '^```' > src/main.stet
test "$(stet run src/main.stet)" = "reached_target: 100 triangles"
stet prove

# A program's own claims may rely on any of the package's, and not just on those that this one needs.
stet prove deps
