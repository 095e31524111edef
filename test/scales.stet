// Checks that linking the answers of a long scale takes seconds.
import random
import recordswap { Field, MissingCodes, Plan, Table }

// A survey in which every row is risky, and a plan that links its town with all its answers.
data Shape {
  row_count: Int,
  question_count: Int = 20,
  // An answer is the row's mood, which is below `moods`, plus a number from 1 to `spread`.
  moods: Int = 3,
  spread: Int = 3,
  limit: Int = 1,
  // The share of the answers that are -9.
  missing_percent: Int = 5,
}

fn main() {
  for (row_count, about, time_limit) in [(50_000, 14_300, 5s), (200_000, 71_000, 30s)] {
    shape = Shape { row_count }
    (swaps, took) = timed(table_for(shape), plan_for(shape))
    Console.print("{row_count} rows: {swaps} swaps in {took}")
    ensure((swaps - about).abs() < about / 50, "as many rows are paired as a plain search pairs")
    ensure(took < time_limit, "it takes under {time_limit}")
  }
}

// Returns the number of swaps too.
fn timed(table: Table, plan: Plan) -> (Int, Duration) {
  start = Clock.monotonic()
  outcome = recordswap.protect(table, plan, "a seed for a test")
  (outcome.swaps.size, Clock.monotonic() - start)
}

fn ensure(holds: Bool, rule: Str) {
  if not holds { panic("expected that {rule}") }
}

fn questions_of(shape: Shape) -> List<Text> { List.filled_by(shape.question_count, k => "q{k}") }

fn plan_for(shape: Shape) -> Plan {
  var bundle = questions_of(shape).map(name => Field.number(name, shape.limit))
  bundle.push(Field.category("town"))
  Plan {
    identifying: ["id", "town"],
    bundles: [bundle],
    groups: [],
    missing: questions_of(shape).map(column => MissingCodes { column, codes: ["-9"] }),
  }
}

fn table_for(shape: Shape) -> Table {
  var rng = random.new(1)
  rows = List.filled_by(shape.row_count, id => {
    var row: List<Text> = ["{id}", "town {rng.below(200)}"]
    mood = rng.below(shape.moods)
    for _ in 0..shape.question_count {
      answer = mood + 1 + rng.below(shape.spread)
      row.push(if rng.below(100) < shape.missing_percent { "-9" } else { "{answer}" })
    }

    row
  })

  Table { columns: ["id", "town"] + questions_of(shape), rows }
}
