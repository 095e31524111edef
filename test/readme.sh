#!/bin/sh
# Runs each of README.md's examples in a new program. It has to print what's shown, and to release
# the same lines if its input's rows come in the opposite order. Lines that start with "row " are
# the confidential report, which does count the input's rows.
set -eu
. "$(dirname "$0")/shared/caller.sh"

count=$(grep -c '^```stet$' "$package/README.md")
for example in $(seq "$count"); do
  echo "example $example"
  use_example "$example"
  stet run | diff "$work/shown" -

  block stet "$example" |
    sed 's/protect(table,/protect(Table { ..table, rows: table.rows.reversed() },/' > src/main.stet
  grep -q 'reversed()' src/main.stet
  grep -v '^row ' "$work/shown" > "$work/released"
  stet run | grep -v '^row ' | diff "$work/released" -
done
