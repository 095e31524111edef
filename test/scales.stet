// Checks that linking the answers of a long scale takes seconds.
import random
import recordswap { Field, MissingCodes, Plan, Table }

// A plan may take this many times as long as one that swaps the town alone.
const max_ratio = 20.0

// A survey in which every row is risky, and a plan that links its town with all its answers.
data Shape {
  row_count: Int,
  question_count: Int = 20,
  // An answer is the row's mood, which is below `moods`, plus a number from 1 to `spread`.
  moods: Int = 3,
  spread: Int = 3,
  limit: Int = 1,
  // The share of the answers that are -9.
  missing_percent: Int = 5,
  // The share of rows that are in the capital. The rest are spread over 200 towns.
  capital_percent: Int = 0,
  // The rank limit of an income, if one is linked too.
  income_limit: Int? = none,
}

fn main() -> u8 {
  check_long_scale()

  var rng = random.new(1), slow = 0
  for _ in 0..20 {
    shape = random_shape(edit rng)
    (table, plan) = (table_for(shape), plan_for(shape))
    easy = Plan { ..plan, bundles: [[Field.category("town")]], numbers: questions_of(shape) }
    (swaps, took) = timed(table, plan)
    ratio = took.float_seconds() / timed(table, easy).1.float_seconds()
    Console.print("{ratio.to_fixed(1)} times as long, {took}, for {swaps} swaps in {shape}")
    if ratio > max_ratio { slow += 1 }
  }

  Console.print("{slow} plans were too slow")
  if slow == 0 { 0 } else { 1 }
}

fn random_shape(edit rng: random.Rng) -> Shape {
  spread = one_of([3, 3, 5, 7, 11, 100], edit rng)
  Shape {
    row_count: 50_000,
    question_count: one_of([5, 8, 12, 20, 40], edit rng),
    moods: one_of([1, 3, spread], edit rng),
    spread,
    limit: one_of([1, 1 + spread / 4], edit rng),
    missing_percent: one_of([0, 0, 1, 5, 30], edit rng),
    capital_percent: one_of([0, 0, 0, 60, 99], edit rng),
    income_limit: if rng.below(4) == 0 { one_of([1, 500, 10_000], edit rng) } else { none },
  }
}

fn one_of(choices: [Int], edit rng: random.Rng) -> Int { choices[rng.below(choices.size)] }

fn check_long_scale() {
  for (row_count, about, time_limit) in [(50_000, 14_300, 5s), (200_000, 71_000, 30s)] {
    shape = Shape { row_count }
    (swaps, took) = timed(table_for(shape), plan_for(shape))
    Console.print("{row_count} rows: {swaps} swaps in {took}")
    ensure((swaps - about).abs() < about / 50, "as many rows are paired as a plain search pairs")
    ensure(took < time_limit, "it takes under {time_limit}")
  }
}

// Returns the number of swaps too.
fn timed(table: Table, plan: Plan) -> (Int, Duration) {
  start = Clock.monotonic()
  outcome = recordswap.protect(table, plan, "a seed for a test")
  (outcome.swaps.size, Clock.monotonic() - start)
}

fn ensure(holds: Bool, rule: Str) {
  if not holds { panic("expected that {rule}") }
}

fn questions_of(shape: Shape) -> List<Text> { List.filled_by(shape.question_count, k => "q{k}") }

fn plan_for(shape: Shape) -> Plan {
  var bundle = questions_of(shape).map(name => Field.number(name, shape.limit))
  bundle.push(Field.category("town"))
  if shape.income_limit is some(limit) { bundle.push(Field.number("income", limit)) }
  Plan {
    identifying: ["id", "town"],
    bundles: [bundle],
    groups: [],
    missing: questions_of(shape).map(column => MissingCodes { column, codes: ["-9"] }),
  }
}

fn table_for(shape: Shape) -> Table {
  var rng = random.new(1)
  rows = List.filled_by(shape.row_count, id => {
    town = if rng.below(100) < shape.capital_percent { "capital" } else { "town {rng.below(200)}" }
    var row: List<Text> = ["{id}", town]
    if shape.income_limit is not none { row.push("{rng.below(1_000_000)}") }
    mood = rng.below(shape.moods)
    for _ in 0..shape.question_count {
      answer = mood + 1 + rng.below(shape.spread)
      row.push(if rng.below(100) < shape.missing_percent { "-9" } else { "{answer}" })
    }

    row
  })

  var columns: List<Text> = ["id", "town"]
  if shape.income_limit is not none { columns.push("income") }
  Table { columns: columns + questions_of(shape), rows }
}
