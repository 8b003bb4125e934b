#!/bin/sh
# The README's example has to prove and run in a project of its own, and print what the README says.
set -eu

package=$PWD
work=$(mktemp -d)
trap 'rm -rf "$work"' EXIT

# Prints the README's block in this language.
block() { sed -n "/^\`\`\`$1\$/,/^\`\`\`\$/p" "$package/README.md" | sed '1d;$d'; }

cd "$work"
stet new user tool empty
cd user
stet add "$package" local/fallbacks
block stet > src/main.stet
stet prove
stet run src/main.stet > "$work/printed"
block text | diff - "$work/printed"
