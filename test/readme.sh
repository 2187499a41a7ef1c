#!/bin/sh
# Runs README.md's example in a new program, as a user would, and expects what README.md shows.
set -eu

package=$PWD
scratch=$(mktemp -d)
trap 'rm -rf "$scratch"' EXIT

block() { sed -n "/^\`\`\`$1\$/,/^\`\`\`\$/p" "$package/README.md" | sed '1d;$d'; }

cd "$scratch"
stet new game tool empty
cd game
stet add "$package" lab/deadband
block stet > src/main.stet
block text > ../shown
stet run > ../printed
diff ../shown ../printed
