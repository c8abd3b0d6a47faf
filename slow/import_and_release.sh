#!/bin/sh
# Adds the package to a new project, and releases and runs the README's example there. A user's
# project proves much of the package again, without proofs/found and with other callers, so this
# can fail when the package's own proof passes. Run it after changing a claim or a proof.
set -eu

package=$(cd "$(dirname "$0")/.." && pwd)
project=$(mktemp -d)
trap 'rm -rf "$project"' EXIT
cd "$project"

stet new . tool empty
stet add "$package" editing/autoclose >added 2>&1 || { cat added; exit 1; }

# A user is warned of any guard or loop that a quick search can't prove.
if grep -E 'unproved guard|may not terminate' added; then exit 1; fi

rm -f src/*.tests

# The example is the README's first block of Stet.
awk '/^```stet/ { inside = 1; next } inside && /^```/ { exit } inside' "$package/README.md" >src/main.stet
stet release
test "$(stet run src/main.stet)" = 'len("a)"|)'
