// Checks that finding partners never swamps the rest of the work, as it does if it takes quadratic
// time. Each plan is timed against an easy one on the same table, so a slow machine passes too.
import random
import recordswap { Field, Plan, Table }

// A plan may take this many times as long as the easy one. They take up to about 3.
const max_ratio = 20.0

// A survey in which every row is risky, and a plan that links its town with all its numbers.
data Shape {
  row_count: Int,
  number_count: Int,
  // The rank limit, as a share of a region's rows.
  limit_percent: Int,
  // How much of each number is its own. A row's numbers share the rest, as pay and tax do.
  noise_percent: Int,
  // The share of rows that are in the capital. The rest are spread over 200 towns.
  capital_percent: Int = 0,
  region_count: Int = 1,
  // The shares of the numbers that are 0, and that are blank.
  zero_percent: Int = 0,
  blank_percent: Int = 0,
}

fn main() -> u8 {
  spread = Shape { row_count: 200_000, number_count: 3, limit_percent: 5, noise_percent: 10 }
  var shapes: List<Shape> = [spread, Shape { ..spread, limit_percent: 20, capital_percent: 70 }]
  var rng = random.new(1)
  for _ in 0..30 { shapes.push(random_shape(edit rng)) }

  var slow = 0
  for shape in shapes {
    ratio = time_ratio(shape)
    Console.print("{ratio.to_fixed(1)} times as long for {shape}")
    if ratio > max_ratio { slow += 1 }
  }

  Console.print("{slow} of {shapes.size} plans were too slow")
  if slow == 0 { 0 } else { 1 }
}

fn random_shape(edit rng: random.Rng) -> Shape {
  Shape {
    row_count: 100_000,
    number_count: rng.below(5),
    limit_percent: one_of([0, 1, 5, 20, 40, 100], edit rng),
    noise_percent: one_of([0, 10, 100], edit rng),
    capital_percent: one_of([0, 0, 60, 90, 99], edit rng),
    region_count: one_of([1, 1, 1, 3, 1000], edit rng),
    zero_percent: one_of([0, 0, 40], edit rng),
    blank_percent: one_of([0, 0, 10], edit rng),
  }
}

fn one_of(choices: [Int], edit rng: random.Rng) -> Int { choices[rng.below(choices.size)] }

fn time_ratio(shape: Shape) -> F64 {
  numbers = List.filled_by(shape.number_count, at => "number {at}")
  table = table_for(shape, numbers)
  easy = Plan {
    identifying: ["id", "town"],
    bundles: [[Field.category("id")]],
    groups: ["region"],
    numbers,
  }

  limit = max(1, shape.row_count / shape.region_count * shape.limit_percent / 100)
  var bundle = numbers.map(name => Field.number(name, limit))
  bundle.push(Field.category("town"))
  seconds_for(table, Plan { ..easy, bundles: [bundle] }) / seconds_for(table, easy)
}

fn seconds_for(table: Table, plan: Plan) -> F64 {
  start = Clock.monotonic()
  _ = recordswap.protect(table, plan, "a seed for a test")
  (Clock.monotonic() - start).float_seconds()
}

fn table_for(shape: Shape, numbers: [Text]) -> Table {
  var rng = random.new(1), columns: List<Text> = ["id", "region", "town"]
  columns.extend(numbers)
  rows = List.filled_by(shape.row_count, id => {
    town = if rng.below(100) < shape.capital_percent { "capital" } else { "town {rng.below(200)}" }
    var row: List<Text> = ["{id}", "region {rng.below(shape.region_count)}", town]
    common = rng.below(1_000_000) * (100 - shape.noise_percent)
    for _ in numbers {
      kind = rng.below(100)
      row.push(
        if kind < shape.zero_percent {
          "0"
        } else if kind < shape.zero_percent + shape.blank_percent {
          ""
        } else {
          "{common + rng.below(1_000_000) * shape.noise_percent}"
        }
      )
    }

    row
  })

  Table { columns, rows }
}
