#!/bin/sh
# Tries the built program, $PROGRAM, on the example. It runs in an empty folder.
set -e
example=$(dirname "$0")/../example

"$PROGRAM" "$example/panel.txt" "$example/rates.json" > out
diff "$example/quote.txt" out

"$PROGRAM" "$example/panel.txt" "$example/rates.json" --stage 4 --stage 1-3 > out
diff "$example/quote_in_stages.txt" out

"$PROGRAM" --help > out
grep -q usage out
