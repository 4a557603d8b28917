#!/bin/sh
# Output that wasn't all written has to end with exit code 3 and a message.
example=$(dirname "$0")/../example

# The quote for this map is larger than a pipe holds, so the reader can't have taken it all.
awk 'BEGIN { for (tile = 0; tile < 5000; tile++) printf "L C " }' > map

run() {
  "$PROGRAM" "$@" 2> message
  echo $? > code
}

expect_loss() {
  [ "$(cat code)" = 3 ] && grep -q '^tilequote: the output is incomplete' message && return
  echo "$1: exit code $(cat code): $(cat message)"
  exit 1
}

run map "$example/rates.json" | head -n 1 > /dev/null
expect_loss "a reader that stops early"

run map "$example/rates.json" >&-
expect_loss "a closed output"

run --help >&-
expect_loss "help to a closed output"

if [ -c /dev/full ]; then
  run map "$example/rates.json" > /dev/full
  expect_loss "a full disk"

  run --help > /dev/full
  expect_loss "help to a full disk"
fi
