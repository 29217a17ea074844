#!/bin/sh
# Runs each example of README.md in a new project, as a user would, and expects the text below it.
set -eu

package=$PWD
project=$(mktemp -d)
trap 'rm -rf "$project"' EXIT

# Takes a language and a number, and prints that block of README.md.
block() {
  awk -v fence="\`\`\`$1" -v wanted="$2" '
    /^```/ { is_inside = ($0 == fence && ++count == wanted); next }
    is_inside' "$package/README.md"
}

cd "$project"
stet new . tool empty --name example > /dev/null
stet add "$package" robots/armclear > /dev/null
rm -f src/*.tests
for number in $(seq "$(grep -c '^```stet$' "$package/README.md")"); do
  block stet "$number" > src/main.stet
  stet run src/main.stet > printed
  block text "$number" | diff - printed >&2
done
