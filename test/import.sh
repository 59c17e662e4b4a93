#!/bin/sh
# Adds the package to a new program, as README.md says to, and runs README.md's own examples there.
# Proving that program mustn't mean proving the search again, as a `proved require` on one of the
# package's pub functions would.
set -eu

package=$PWD
work=$(mktemp -d)
trap 'rm -rf "$work"' EXIT

# Prints what's inside the README's fenced block with this number.
block() {
  awk -v wanted="$1" '/^```/ { fences++; next } fences == 2 * wanted - 1' "$package/README.md"
}

cd "$work"
stet new app tool empty > /dev/null
cd app
stet add "$package" me/whatif

# The later examples go at the end of the first one's main.
{ block 1 | sed '$d'; block 3; block 5; echo '}'; } > src/main.stet

# The example has no claims, so the report only lists assumptions if it proved some of the package's.
stet prove -v > report.txt 2>&1 || { cat report.txt; exit 1; }
if grep '^Assumed' report.txt; then
  echo "an importer has to prove the package's code"
  exit 1
fi

stet run > printed.txt
{ block 2; block 4; block 6; } | diff - printed.txt
