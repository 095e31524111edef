// What the timing programs share.
import random
import recordswap { Outcome, Plan, Table }

pub fn timed(table: Table, plan: Plan) -> (Outcome, Duration) {
  start = Clock.monotonic()
  outcome = recordswap.protect(table, plan, "a seed for a test")
  (outcome, Clock.monotonic() - start)
}

// Ensures that a plan takes under `max_ratio` times as long as an easy one on the same table, which
// a slow machine passes too. The fastest of the plan's tries counts.
pub fn timed_against(
  name: Str,
  table: Table,
  plan: Plan,
  easy: Plan,
  max_ratio: F64,
  tries: Int = 1,
) -> Outcome {
  (_, usual) = timed(table, easy)
  var (outcome, took) = timed(table, plan)
  for _ in 1..tries { took = min(took, timed(table, plan).1) }

  ratio = took.float_seconds() / usual.float_seconds()
  Console.print("{name}: {outcome.swaps.size} swaps in {took}, {ratio.to_fixed(1)} times as long")
  ensure(ratio < max_ratio, "it takes under {max_ratio} times as long as the easy plan")
  outcome
}

pub fn ensure(holds: Bool, rule: Str) {
  if not holds { panic("expected that {rule}") }
}

// The program's optional argument.
pub fn requested_row_count() -> Int {
  match Env.args() {
    [count] => count.to_int() else panic("the argument is a number of rows")
    else => 200_000
  }
}

pub fn one_of(choices: [Int], edit rng: random.Rng) -> Int { choices[rng.below(choices.size)] }

// This share of rows are in the capital, and the rest are spread over 200 towns.
pub fn random_town(capital_percent: Int, edit rng: random.Rng) -> Text {
  if rng.below(100) < capital_percent { "capital" } else { "town {rng.below(200)}" }
}
