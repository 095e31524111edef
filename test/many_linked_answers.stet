// Checks that linking the answers of a long scale takes seconds. With five or more of them, the
// sieves take over from the tree.
import random
import recordswap { Field, MissingCodes, Plan, Table }
import ./shared/timing { ensure, one_of, random_town, timed, timed_against }

// A plan may take this many times as long as one that swaps the town alone.
const max_ratio = 20.0

// A survey in which every row is risky, and a plan that links its town with all its answers.
data Scale {
  row_count: Int,
  question_count: Int = 20,
  // An answer is the row's mood, which is below `moods`, plus a number from 1 to `spread`.
  moods: Int = 3,
  spread: Int = 3,
  limit: Int = 1,
  // The share of the answers that are -9.
  missing_percent: Int = 5,
  // The share of rows that are in the capital.
  capital_percent: Int = 0,
  // The rank limit of an income, if one is linked too.
  income_limit: Int? = none,
}

fn main() {
  check_long_scale()

  var rng = random.new(1)
  for _ in 0..20 { check(random_scale(edit rng)) }
}

fn check(scale: Scale) {
  plan = plan_for(scale)
  easy = Plan { ..plan, bundles: [[Field.category("town")]], numbers: questions_of(scale) }
  _ = timed_against("{scale}", table_for(scale), plan, easy, max_ratio)
}

fn random_scale(edit rng: random.Rng) -> Scale {
  spread = one_of([3, 3, 5, 7, 11, 100], edit rng)
  Scale {
    row_count: 50_000,
    question_count: one_of([5, 8, 12, 20, 40], edit rng),
    moods: one_of([1, 3, spread], edit rng),
    spread,
    limit: one_of([1, 1 + spread / 4], edit rng),
    missing_percent: one_of([0, 0, 1, 5, 30], edit rng),
    capital_percent: one_of([0, 0, 0, 60, 99], edit rng),
    income_limit: if rng.below(4) == 0 { one_of([1, 500, 10_000], edit rng) } else { none },
  }
}

fn check_long_scale() {
  for (row_count, about, time_limit) in [(50_000, 14_300, 5s), (200_000, 71_000, 30s)] {
    scale = Scale { row_count }
    (outcome, took) = timed(table_for(scale), plan_for(scale))
    swaps = outcome.swaps.size
    Console.print("{row_count} rows: {swaps} swaps in {took}")
    ensure((swaps - about).abs() < about / 50, "as many rows are paired as a plain search pairs")
    ensure(took < time_limit, "it takes under {time_limit}")
  }
}

fn questions_of(scale: Scale) -> List<Text> { List.filled_by(scale.question_count, k => "q{k}") }

fn plan_for(scale: Scale) -> Plan {
  var bundle = questions_of(scale).map(name => Field.number(name, scale.limit))
  bundle.push(Field.category("town"))
  if scale.income_limit is some(limit) { bundle.push(Field.number("income", limit)) }
  Plan {
    identifying: ["id", "town"],
    bundles: [bundle],
    groups: [],
    missing: questions_of(scale).map(column => MissingCodes { column, codes: ["-9"] }),
  }
}

fn table_for(scale: Scale) -> Table {
  var rng = random.new(1)
  rows = List.filled_by(scale.row_count, id => {
    town = random_town(scale.capital_percent, edit rng)
    var row: List<Text> = ["{id}", town]
    if scale.income_limit is not none { row.push("{rng.below(1_000_000)}") }
    mood = rng.below(scale.moods)
    for _ in 0..scale.question_count {
      answer = mood + 1 + rng.below(scale.spread)
      row.push(if rng.below(100) < scale.missing_percent { "-9" } else { "{answer}" })
    }

    row
  })

  var columns: List<Text> = ["id", "town"]
  if scale.income_limit is not none { columns.push("income") }
  Table { columns: columns + questions_of(scale), rows }
}
