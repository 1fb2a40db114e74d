#!/bin/sh
# Adds the package to a new program, as a user would, and checks that each example in README.md
# prints the text that follows it.
set -eu

package=$PWD
work=$(mktemp -d)
trap 'rm -rf "$work"' EXIT

# Prints the nth of README.md's blocks in a language.
block() {
  awk -v fence='```'"$1" -v n="$2" '
    /^```/ { inside = ($0 == fence && ++seen == n); next }
    inside
  ' "$package/README.md"
}

# The scripts that run beside this one are timed, so it gives way to them.
nice stet new "$work/user" tool empty
cd "$work/user"
nice stet add "$package" local/regroup
examples=$(grep -c '^```stet$' "$package/README.md")
for example in $(seq "$examples"); do
  block stet "$example" > src/main.stet
  nice stet run src/main.stet > "$work/printed"
  block text "$example" | diff - "$work/printed"
done
