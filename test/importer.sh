#!/bin/sh
# Releases README.md's four programs from a project of their own, as a user would, and checks that
# each prints what README.md shows. An importer can be asked for proofs that this project never is.
set -eu

package=$PWD
scratch=$(mktemp -d)
trap 'rm -rf "$scratch"' EXIT

readme_block() {
  awk -v n="$1" '/^```/ { fences++; next } fences == 2 * n - 1' "$package/README.md"
}

cd "$scratch"
stet new user tool empty
cd user
stet add "$package" local/rulelist
rm -f src/main.tests
for block in 1 3 5 7; do
  readme_block $block > src/main.stet
  stet release

  out/main > "$scratch/printed"
  readme_block $((block + 1)) | diff - "$scratch/printed"
done
