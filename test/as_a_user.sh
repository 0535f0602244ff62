#!/bin/sh
# Adds the package to a new project, and releases and runs the README's examples and the demo there.
set -eu
package=$PWD
work=$(mktemp -d)
trap 'rm -rf "$work"' EXIT

stet new "$work/user" tool empty
cd "$work/user"
rm -f src/main.tests
stet add "$package" tiles/collapse

release_and_run() {
  stet release > "$work/report" 2>&1 || { cat "$work/report"; exit 1; }

  # A `proved require` on a `pub` function has every user prove the search again.
  if grep '^Proved' "$work/report"; then
    echo "a user's release had to prove the package's claims"
    exit 1
  fi

  out/main > "$work/output"
}

readme_example() {
  awk -v wanted="$1" '/^```/ { inside = /stet/ && ++count == wanted; next } inside' "$package/README.md"
}

readme_example 1 > src/main.stet
release_and_run
test "$(grep -c 'with its north side' "$work/output")" = 48

readme_example 2 > src/main.stet
release_and_run
test "$(cat "$work/output")" = 'The crop is 28 cells wide, and has 2 pins.'

readme_example 3 > src/main.stet
release_and_run
test "$(cat "$work/output")" = 'end is pinned at x = 1
joined: corridor'

sed 's|^import collapse|import tiles/collapse|' "$package/demo/main.stet" > src/main.stet
release_and_run
grep -q 'repainted' "$work/output"
