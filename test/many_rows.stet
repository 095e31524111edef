// Checks the outcomes for a table of many rows, under plans that would make a search for partners
// take quadratic time. It takes the number of rows as an optional argument, and prints how long
// each plan took.
import random
import recordswap { Field, MissingCodes, Outcome, Plan, Table }
import ./shared/timing { ensure, requested_row_count, timed }

fn main() {
  row_count = requested_row_count()
  table = large_table(row_count)
  town = Field.category("town")
  usual = Plan {
    identifying: ["region", "town", "job", "age"],
    bundles: [[town], [Field.number("age", 2), Field.number("income", 500)]],
    groups: ["region"],
    numbers: ["hours"],
    extra_rate: 0.05,
  }

  outcome = run("a usual plan", table, usual)
  ensure(unpaired(outcome) < row_count / 100, "nearly every risky row finds a partner")
  check_coded_ages(table, Plan { ..usual, bundles: [[town, Field.number("age", 2)]] })

  // From here on, every row is unique, and they're all in one group.
  unique = Plan { identifying: ["id", "town"], bundles: [[town]], groups: [] }
  anyone = run("any partner will do", table, unique)
  ensure(unpaired(anyone) < row_count / 100, "most are paired")
  ensure(
    anyone.risky.count(risky => risky.reason is :part_rare) == 2 * anyone.swaps.size,
    "every swapped row is listed, since its id is still unique",
  )

  lopsided = Plan {
    identifying: ["id", "abroad"],
    bundles: [[Field.category("abroad"), Field.number("income", row_count / 4)]],
    groups: [],
  }

  abroad = table.rows.count(row => row[7] == "yes")
  swaps = run("few rows differ, in a wide window", table, lopsided).swaps
  ensure(swaps.size == abroad, "each swap uses up one row that's abroad")

  var long_ids = table
  for id, edit row in long_ids.rows { row[0] = "{id}e17" }
  long_ids.rows[row_count - 1][0] = "10e16"
  _ = recordswap.crowds(long_ids, Plan { ..unique, numbers: ["id"] }) catch problem {
    ensure(
      problem == :long_numbers_clash(row_count - 1, "id"),
      "the last row is the first to clash",
    )
    return
  }

  panic("expected that long numbers which clash are refused")
}

// A twentieth of the ages are missing, under a hundred and one codes.
fn check_coded_ages(take table: Table, plan: Plan) {
  var codes = List.filled_by(100, code => "{-1 - code}"), rng = random.new(1)
  codes.push("NA")
  for edit row in table.rows {
    if rng.below(20) == 0 { row[4] = codes[rng.below(codes.size)] }
  }

  missing = [MissingCodes { column: "age", codes }]
  released = run("coded ages", table, Plan { ..plan, missing }).table
  var moved_codes = 0
  for row, cells in table.rows {
    (before, after) = (cells[4], released.rows[row][4])
    ensure(codes.has(before) == codes.has(after), "a real age and a code never trade places")
    if codes.has(before) and before != after { moved_codes += 1 }
  }

  ensure(moved_codes > 0, "codes trade with each other")
}

fn run(name: Str, table: Table, plan: Plan) -> Outcome {
  (outcome, took) = timed(table, plan)
  Console.print("{name}: {outcome.swaps.size} swaps, {unpaired(outcome)} unpaired, in {took}")
  ensure(income_totals(outcome.table, plan) == income_totals(table, plan), "the totals survive")
  outcome
}

fn unpaired(outcome: Outcome) -> Int { outcome.risky.count(risky => risky.reason is :no_partner) }

fn income_totals(table: Table, plan: Plan) -> Map<Text, Int> {
  var totals = Map<Text, Int>()
  for row in table.rows {
    income = row[5].to_int() else panic("every income is a whole number")
    totals.get_or_insert(if plan.groups.is_empty() { "all" } else { row[1] }, 0) += income
  }

  totals
}

fn large_table(row_count: Int) -> Table {
  var rng = random.new(1)
  Table {
    columns: ["id", "region", "town", "job", "age", "income", "hours", "abroad"],
    rows: List.filled_by(row_count, id => [
      "{id}",
      "region {rng.below(12)}",
      "town {rng.below(200)}",
      "job {rng.below(1 + rng.below(40))}",
      "{18 + rng.below(70)}",
      "{rng.below(200_000)}",
      "{rng.below(60)}",
      if rng.below(100) == 0 { "yes" } else { "no" },
    ]),
  }
}
