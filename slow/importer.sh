#!/bin/sh
# Adds the package to a new project, as a user would. That project proves some of the package again,
# with fewer facts than we have, so our own proofs passing doesn't show that it will.
set -eu

package=$(cd "$(dirname "$0")/.." && pwd)
scratch=$(mktemp -d)
trap 'rm -rf "$scratch"' EXIT

# Prints the README's code block in the given language.
readme_block() {
  sed -n "/^\`\`\`$1\$/,/^\`\`\`\$/p" "$package/README.md" | grep -v '^```'
}

cd "$scratch"
stet new importer tool empty
cd importer
stet add "$package" local/weakspots >../added.txt 2>&1 || { cat ../added.txt; exit 1; }
if grep unproved ../added.txt; then exit 1; fi

readme_block stet >src/main.stet
stet prove
stet run >../printed.txt
readme_block text | diff - ../printed.txt
