#!/bin/sh
# Adds the library to a new program, as README.md says to, and runs the README's example there. The
# library gets no grants, so this also fails if it starts to use files or the network.
set -e
project=$(cd "$(dirname "$0")/.." && pwd)

stet new caller tool empty > /dev/null
cd caller
stet add "$project" studio/tilequote

sed -n '/^```stet$/,/^```$/p' "$project/README.md" | grep -v '^```' > src/example.stet
cp "$project/example/rates.json" src/
cat > src/main.stet <<'END'
import ./example

const rates_json: [u8] = embed "rates.json"

fn main() { example.print_areas(rates_json) }
END

stet run src/main.stet > printed
diff - printed <<'END'
[r1c1, r1c2]: 137.00
[r2c3]: 129.00
END
