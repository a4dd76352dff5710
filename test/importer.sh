#!/bin/sh
# Builds README.md's program and runs its tests as an importer would, with only the grants that
# README.md asks for. The package's own tests have more rights, so they pass even if the package or
# its fake calls something that an importer's copy may not.
set -eu

package=$PWD
app=$(mktemp -d)
trap 'rm -rf "$app"' EXIT

# Prints README.md's nth block of Stet.
example() {
  awk -v n="$1" '/^```/ { inside = $0 == "```stet" && ++seen == n; next } inside' \
    "$package/README.md"
}

cd "$app"
head -n 1 "$package/package.stet" > package.stet
stet add "$package" running/rebalancer
grep '^ *may use ' "$package/README.md" | sed 's/^ */  /' >> package.stet

mkdir src
example 1 > src/main.stet
{ example 2; echo; example 3; echo; example 4; } > src/main.tests

stet test > report 2>&1 || { cat report; exit 1; }
grep '3 tests passed' report
