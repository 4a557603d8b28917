#!/bin/sh
# Tries the built program, $PROGRAM, on the sample rates. It runs in an empty folder.
set -e
example=$(dirname "$0")/../example

printf 'L L .\n' > map
"$PROGRAM" map "$example/rates.json" > out
grep -q '^Total in euros  *350.00$' out

"$PROGRAM" --help | grep -q usage
