#!/bin/sh
# Runs each of README.md's examples in a new program. It has to print what's shown, and to release
# the same lines if its input's rows come in the opposite order. Lines that start with "row " are
# the confidential report, which does count the input's rows.
set -eu
package=$(cd "$(dirname "$0")/.." && pwd)
work=$(mktemp -d)
trap 'rm -rf "$work"' EXIT

# Prints README.md's block in this language that has this number, counting from 1.
block() {
  awk -v fence="\`\`\`$1" -v n="$2" \
    'seen == n && /^```/ { exit } seen == n; $0 == fence { seen++ }' "$package/README.md"
}

cd "$work"
stet new caller tool > /dev/null
cd caller
stet add "$package" local/recordswap > /dev/null
rm src/main.tests

count=$(grep -c '^```stet$' "$package/README.md")
for example in $(seq "$count"); do
  echo "example $example"
  block stet "$example" > src/main.stet
  block text "$example" > "$work/shown"
  stet run | diff "$work/shown" -

  block stet "$example" |
    sed 's/protect(table,/protect(Table { ..table, rows: table.rows.reversed() },/' > src/main.stet
  grep -q 'reversed()' src/main.stet
  grep -v '^row ' "$work/shown" > "$work/released"
  stet run | grep -v '^row ' | diff "$work/released" -
done
