#!/bin/sh
# Releases README.md's first example from a project of its own, as a user would, and checks that it
# prints what README.md shows. An importer can be asked for proofs that this project never is.
set -eu

package=$PWD
scratch=$(mktemp -d)
trap 'rm -rf "$scratch"' EXIT

readme_block() {
  awk -v n="$1" '/^```/ { fences++; next } fences == 2 * n - 1' "$package/README.md"
}

cd "$scratch"
stet new user tool empty
cd user
stet add "$package" local/rulelist
rm -f src/main.tests
readme_block 1 > src/main.stet
stet release

out/main > "$scratch/printed"
readme_block 2 | diff - "$scratch/printed"
