// Checks that households take about as long as single rows do, whatever their sizes. Each shape is
// timed against single rows in the same table, so a slow machine passes too. It takes the number of
// rows as an optional argument.
import random
import recordswap { Field, Plan, Table }
import ./shared/timing { ensure, requested_row_count, timed_against }

// Households may take this many times as long as single rows. They take about as long.
const max_ratio = 5.0

fn main() {
  row_count = requested_row_count()
  var rng = random.new(1), sizes = List<Int>(), total = 0
  while total < row_count {
    size = min(1 + rng.below(2) + rng.below(3), row_count - total)
    sizes.push(size)
    total += size
  }

  ordinary = compare("ordinary households", sizes, ["sex", "stage"])
  ensure(ordinary > row_count * 49 / 100, "nearly every ordinary household is swapped")
  _ = compare("thousands of make-ups", sizes, ["job"])

  half = row_count / 2
  singles = compare("a prison among single people", [half] + List.filled(half, 1), ["sex"])
  ensure(half * 49 / 100 < singles <= half / 2, "the prison stays, and the others are swapped")
  ensure(compare("two prisons", [half, half], []) == half, "the prisons change places")
}

// Protects a table whose households have these sizes, and returns the number of swaps.
fn compare(shape: Str, sizes: [Int], matching: [Text]) -> Int {
  table = table_for(sizes)
  by_rows = Plan {
    identifying: ["id", "town", "job"],
    bundles: [[Field.category("town"), Field.number("rent", 500)]],
    groups: [],
  }

  by_homes = Plan { ..by_rows, household: "home", matching }
  outcome = timed_against(shape, table, by_homes, easy: by_rows, max_ratio)
  addresses = Set.of(outcome.table.rows.map(row => (row[1], row[2], row[3])))
  ensure(addresses.size == sizes.size, "each household still has one town and one rent")
  outcome.swaps.size
}

// Every row is unique, and a household's rows are scattered through the table.
fn table_for(sizes: [Int]) -> Table {
  var rng = random.new(1), rows = List<List<Text>>()
  for home, size in sizes {
    rent = rng.below(3000)
    for _ in 0..size {
      rows.push([
        "{rows.size}",
        "home {home}",
        "town {home % 200}",
        "{rent}",
        "job {rng.below(40)}",
        if rng.below(2) == 0 { "F" } else { "M" },
        if rng.below(4) == 0 { "child" } else { "adult" },
      ])
    }
  }

  rng.shuffle(edit rows)
  Table { columns: ["id", "home", "town", "rent", "job", "sex", "stage"], rows }
}
