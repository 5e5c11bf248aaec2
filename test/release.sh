#!/bin/sh
# Releases README.md's two programs in a new project that has added this package, and runs them.
#
# A user's release proves some of our claims again, without proofs/found, which `stet add` leaves
# out. So a proof can pass here and still fail there.
set -eu

package=$PWD
scratch=$(mktemp -d)
trap 'rm -rf "$scratch"' EXIT

# Prints one of README.md's blocks of code in a language, as in `readme_block stet 1`.
readme_block() {
  awk -v fence="\`\`\`$1" -v wanted="$2" '
    is_inside && $0 == "```" { exit }
    is_inside { print }
    $0 == fence && ++count == wanted { is_inside = 1 }
  ' "$package/README.md"
}

stet new "$scratch/user" tool empty
cd "$scratch/user"
stet new src/correcting tool empty
stet add "$package" scope/relink
readme_block stet 1 > src/main.stet
readme_block stet 2 > src/correcting/main.stet

# A user doesn't have this machine's cache of proofs either.
stet release --fresh

out/main > printed.txt
readme_block text 1 | diff - printed.txt
out/correcting > printed.txt
readme_block text 2 | diff - printed.txt
