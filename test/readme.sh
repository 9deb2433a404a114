#!/bin/sh
# Runs README.md's example by its own commands, and checks that it prints what's shown there.
set -eu

package=$PWD
folder=$(mktemp -d)
trap 'rm -rf "$folder"' EXIT

# Prints the nth block of code in a language.
shown() {
  awk -v fence="\`\`\`$1" -v nth="$2" '
    /^```/ { is_inside = $0 == fence && ++count == nth; next }
    is_inside
  ' "$package/README.md"
}

cd "$folder"
ln -s "$package" stylestore
eval "$(shown sh 1)"
shown stet 1 > src/main.stet
eval "$(shown sh 2)" > "$folder/printed"
test -s "$folder/printed"
shown text 1 | diff - "$folder/printed"
