#!/bin/sh
# Releases README.md's example in a new program that has added this package, and runs it.
#
# A user's release proves some of our claims again, without proofs/found, which `stet add` leaves
# out. So a proof can pass here and still fail there.
set -eu

package=$PWD
scratch=$(mktemp -d)
trap 'rm -rf "$scratch"' EXIT

# Prints README.md's first block of code in this language.
readme_block() {
  awk -v fence="\`\`\`$1" '
    is_inside && $0 == "```" { exit }
    is_inside { print }
    $0 == fence { is_inside = 1 }
  ' "$package/README.md"
}

stet new "$scratch/user" tool empty
cd "$scratch/user"
stet add "$package" scope/relink
readme_block stet > src/main.stet

# A user doesn't have this machine's cache of proofs either.
stet release --fresh

out/main > printed.txt
readme_block text | diff - printed.txt
