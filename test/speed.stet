// Checks that finding partners never swamps the rest of the work, as it does if it takes quadratic
// time. Each plan is timed against an easy one on the same table, so a slow machine passes too.
import random
import recordswap { Field, Plan, Table }

// A plan may take this many times as long as the easy one. They take up to about 5.
const max_ratio = 20.0

// A survey in which every row is risky, and a plan that links its town with all its numbers.
data Shape {
  row_count: Int,
  number_count: Int,
  // The rank limit, as a share of a region's rows.
  limit_percent: Int,
  // How much of each number is its own. A row's numbers share the rest, as pay and tax do.
  noise_percent: Int,
  // The share of rows that are in the capital. The rest are spread over 200 towns.
  capital_percent: Int = 0,
}

fn main() -> u8 {
  spread = Shape { row_count: 200_000, number_count: 3, limit_percent: 5, noise_percent: 10 }
  shapes = [spread, Shape { ..spread, limit_percent: 20, capital_percent: 70 }]

  var slow = 0
  for shape in shapes {
    ratio = time_ratio(shape)
    Console.print("{ratio.to_fixed(1)} times as long for {shape}")
    if ratio > max_ratio { slow += 1 }
  }

  Console.print("{slow} of {shapes.size} plans were too slow")
  if slow == 0 { 0 } else { 1 }
}

fn time_ratio(shape: Shape) -> F64 {
  numbers = List.filled_by(shape.number_count, at => "number {at}")
  table = table_for(shape, numbers)
  easy = Plan {
    identifying: ["id", "town"],
    bundles: [[Field.category("id")]],
    groups: [],
    numbers,
  }

  limit = max(1, shape.row_count * shape.limit_percent / 100)
  var bundle = numbers.map(name => Field.number(name, limit))
  bundle.push(Field.category("town"))
  seconds_for(table, Plan { ..easy, bundles: [bundle] }) / seconds_for(table, easy)
}

fn seconds_for(table: Table, plan: Plan) -> F64 {
  start = Clock.monotonic()
  _ = recordswap.protect(table, plan, "a seed for a test")
  (Clock.monotonic() - start).float_seconds()
}

fn table_for(shape: Shape, numbers: [Text]) -> Table {
  var rng = random.new(1), columns: List<Text> = ["id", "town"]
  columns.extend(numbers)
  rows = List.filled_by(shape.row_count, id => {
    town = if rng.below(100) < shape.capital_percent { "capital" } else { "town {rng.below(200)}" }
    var row: List<Text> = ["{id}", town]
    common = rng.below(1_000_000) * (100 - shape.noise_percent)
    for _ in numbers {
      row.push("{common + rng.below(1_000_000) * shape.noise_percent}")
    }

    row
  })

  Table { columns, rows }
}
