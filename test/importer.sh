#!/bin/sh
# Each README example has to prove and run in a project of its own, and print what the README says.
set -eu

package=$PWD
work=$(mktemp -d)
trap 'rm -rf "$work"' EXIT

# Prints the README's nth block in a language, as in `block stet 2`.
block() {
  awk -v language="$1" -v n="$2" '
    /^```/ { is_wanted = $0 == "```" language && ++seen == n; next }
    is_wanted
  ' "$package/README.md"
}

cd "$work"
stet new user tool empty
cd user
stet add "$package" local/fallbacks
for example in 1 2 3; do
  block stet $example > src/main.stet
  stet prove
  stet run src/main.stet > "$work/printed"
  block text $example | diff - "$work/printed"
done
