#!/bin/sh
# Prices panels of 300 by 300 tiles, which is more than any real wall has. The totals were worked
# out by hand from the example's rates.
set -e
rates=$(dirname "$0")/../example/rates.json

# Lays two kinds of tile out like a chessboard, and expects this total.
expect_total() {
  awk -v even="$1" -v odd="$2" 'BEGIN {
    for (row = 0; row < 300; row++) {
      for (column = 0; column < 300; column++) printf "%s ", (row + column) % 2 ? odd : even
      print ""
    }
  }' > map
  expect_quote "$1 and $2" "$rates" "$3"
}

# Takes a name for the case, the rates to price the map at, the total to expect, and any options.
expect_quote() {
  "$PROGRAM" map "$2" $4 > out
  grep -q "^Total in euros  *$3\$" out || { echo "$1: $(grep '^Total' out)"; exit 1; }

  # The printed charges, and the last VAT that's shown, have to add up to that total too.
  awk '
    { cents = $NF; sub(/\./, "", cents) }
    /^Area [0-9]*:/ { is_past_plan = 1 }
    is_past_plan && /^  / && !/^  Area total/ && !/ made in stage / { charged += cents }
    /^VAT at / { vat = cents }
    /^Total in euros/ { exit charged + vat != cents + 0 }
  ' out || { echo "$1: the printed charges don't add up"; exit 1; }
}

# One lifted area: 60 + 90,000 x 76.50
expect_total CGL CGL 6885060.00

# An area for each tile: 45,000 x 98.50 + 45,000 x 57.50
expect_total L C 7020000.00
expect_quote "loose tiles first" "$rates" 7020000.00 "--stage lifted --stage rest"

# Naming the 89,999 areas that aren't quoted mustn't widen the other lines.
expect_quote "one area" "$rates" 350.00 "--stage 90000"
[ "$(awk 'length > 80 && !/^  [ 0-9]*$/' out | cut -c 1-21)" = "Areas not quoted: 1 2" ]

# 30,000 kiln loads: 15 + 90,000 x 16 + 45,000 x (28 + 42) + 30,000 x 70 + 35 + 50
expect_total M:barra M:camelia 6690100.00

# Gaps join all the loose tiles: 60 + 45,000 x (38.50 + 16 + 28) + 15,000 x 70 + 35
expect_total L M:barra 4762595.00

# One loose tile in the last corner lifts every gap:
# 60 + 38.50 + 89,999 x (16 + 28) + 30,000 x 70 + 35 + 74
awk 'BEGIN {
  for (tile = 1; tile < 90000; tile++) printf "M:barra%s", tile % 300 ? " " : "\n"
  print "L"
}' > map
expect_quote "one loose tile" "$rates" 6060163.50

# A picture whose 45,000 patterns have two tiles each, so that no load has room for a second pattern:
# 15 + 90,000 x (16 + 1) + 45,000 x (70 + 2)
awk 'BEGIN {
  for (tile = 0; tile < 90000; tile++) printf "M:p%d%s", tile / 2, tile % 300 == 299 ? "\n" : " "
}' > map
awk '{ print } /"patterns"/ {
  for (n = 0; n < 45000; n++) printf "\"p%d\": { \"replica\": 1, \"color_trial\": 2 },\n", n
}' "$rates" > many_patterns
expect_quote "many patterns" many_patterns 4770015.00

# The same picture with an accent in every name, composed in the rates and apart on the map.
sed "s/M:p/M:e$(printf '\314\201')/g" map > apart
mv apart map
sed 's/^"p/"é/' many_patterns > accented_patterns
expect_quote "many accented patterns" accented_patterns 4770015.00

# A stage for each of 10,000 gaps, which also makes its pattern ahead for one large area. That area
# comes last, and has 35,000 more patterns. Each of the small stages is raised to the minimum:
# 10,000 x 350 + 15 + 45,000 x 16 + 35,000 x (1 + 2) + 11,667 x 70
awk 'BEGIN {
  for (tile = 0; tile < 90000; tile++) {
    row = int(tile / 300)
    if (row >= 150) word = "M:p" (tile - 45000)
    else if ((row + tile) % 2 == 0 && gaps < 10000) word = "M:p" (gaps++)
    else word = "."
    printf "%s%s", word, tile % 300 == 299 ? "\n" : " "
  }
}' > map
stages=$(awk 'BEGIN { for (area = 1; area <= 10000; area++) printf "--stage %d ", area }')
expect_quote "many stages" many_patterns 5141705.00 "$stages --stage rest"

# The same with VAT at 23%: 10,000 x 430.50 + 1,641,705 x 1.23
sed 's/"kiln":/"vat_percent": 23, &/' many_patterns > with_vat
expect_quote "many stages with VAT" with_vat 6324297.15 "$stages --stage rest"
