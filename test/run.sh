#!/bin/sh
# Tries the built program, $PROGRAM, on the example. It runs in an empty folder.
set -e
example=$(dirname "$0")/../example

"$PROGRAM" "$example/panel.txt" "$example/rates.json" > out
diff "$example/quote.txt" out

# README.md shows some of that quote, with dots for the rest.
sed -n '/^```text$/,/^```$/p' "$example/../README.md" | grep -v -e '^```' -e '^\.\.\.$' > shown
if grep -v -x -F -f out shown; then
  echo "README.md shows those lines, but the quote doesn't have them"
  exit 1
fi

"$PROGRAM" "$example/panel.txt" "$example/rates.json" --stage 4 --stage 1-3 > out
diff "$example/quote_in_stages.txt" out

"$PROGRAM" --help > out
grep -q usage out
