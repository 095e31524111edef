#!/bin/sh
# Ships a new program that adds the package as README.md says. Its release proves the package's
# claims again, and takes less for granted than this project's own proof does. The whole script
# takes over a minute on a cold cache, so the gate leaves it out. Run it after any change to a
# claim, a proof or proved code.
set -eu
. "$(dirname "$0")/../test/shared/caller.sh"

use_example 1
stet release
out/main | diff "$work/shown" -

# That release only proved what the package's own `proved require` lines rest on. A caller's claims
# can rest on any of the others, so this one uses those of both calls.
cat > src/rules.stet <<'END'
import local/recordswap { Outcome, Plan, Table }

pub fn protected(table: Table, plan: Plan, seed: [u8]) -> Outcome {
  claim if succeeds { result.table.rows.size == table.rows.size }
  claim if succeeds { result.crowds.size == table.rows.size }
  claim if succeeds { result.risky.all(listed => 0 <= listed.row < table.rows.size) }
  claim if succeeds { result.swaps.all(swap => swap.first != swap.second) }

  recordswap.protect(table, plan, seed)
}

pub fn scores(table: Table, plan: Plan) -> List<Int> {
  claim if succeeds { result.size == table.rows.size }

  recordswap.crowds(table, plan)
}
END
stet prove --thorough
