#!/bin/sh
# Adds the package to a new program, as a caller would, and runs README.md's example there. The
# other tests import it from inside its own project, where more is allowed. Run it from the
# package's folder. It takes over a minute the first time, as `stet add` proves the guards.
set -eu
. test/support/readme_block.sh

package=$PWD
program=$(mktemp -d)
trap 'rm -rf "$program"' EXIT
cd "$program"

stet new . tool empty
stet add "$package" rail/journeys
rm -f src/main.tests
block stet > src/main.stet
block text > expected.txt
stet run src/main.stet > printed.txt
diff expected.txt printed.txt
