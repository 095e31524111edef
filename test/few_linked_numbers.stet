// Checks that finding partners never swamps the rest of the work, for up to four linked amounts
// with rank limits of any width. The tree searches those alone.
import random
import recordswap { Field, Plan, Table }
import ./shared/timing { one_of, random_town, timed_against }

// A plan may take this many times as long as the easy one. They take up to about 3.
const max_ratio = 20.0

// A survey in which every row is risky, and a plan that links its town with all its numbers.
data Amounts {
  row_count: Int,
  number_count: Int,
  // The rank limit, as a share of a region's rows.
  limit_percent: Int,
  // How much of each number is its own. A row's numbers share the rest, as pay and tax do.
  noise_percent: Int,
  // The share of rows that are in the capital.
  capital_percent: Int = 0,
  region_count: Int = 1,
  // The shares of the numbers that are 0, and that are blank.
  zero_percent: Int = 0,
  blank_percent: Int = 0,
}

fn main() {
  spread = Amounts { row_count: 200_000, number_count: 3, limit_percent: 5, noise_percent: 10 }
  check(spread)
  check(Amounts { ..spread, limit_percent: 20, capital_percent: 70 })

  var rng = random.new(1)
  for _ in 0..30 { check(random_amounts(edit rng)) }
}

fn random_amounts(edit rng: random.Rng) -> Amounts {
  Amounts {
    row_count: 100_000,
    number_count: rng.below(5),
    limit_percent: one_of([0, 1, 5, 20, 40, 100], edit rng),
    noise_percent: one_of([0, 10, 100], edit rng),
    capital_percent: one_of([0, 0, 60, 90, 99], edit rng),
    region_count: one_of([1, 1, 1, 3, 1000], edit rng),
    zero_percent: one_of([0, 0, 40], edit rng),
    blank_percent: one_of([0, 0, 10], edit rng),
  }
}

fn check(amounts: Amounts) {
  numbers = List.filled_by(amounts.number_count, at => "number {at}")
  table = table_for(amounts, numbers)
  easy = Plan {
    identifying: ["id", "town"],
    bundles: [[Field.category("id")]],
    groups: ["region"],
    numbers,
  }

  limit = max(1, amounts.row_count / amounts.region_count * amounts.limit_percent / 100)
  var bundle = numbers.map(name => Field.number(name, limit))
  bundle.push(Field.category("town"))
  _ = timed_against("{amounts}", table, Plan { ..easy, bundles: [bundle] }, easy, max_ratio)
}

fn table_for(amounts: Amounts, numbers: [Text]) -> Table {
  var rng = random.new(1), columns: List<Text> = ["id", "region", "town"]
  columns.extend(numbers)
  rows = List.filled_by(amounts.row_count, id => {
    town = random_town(amounts.capital_percent, edit rng)
    var row: List<Text> = ["{id}", "region {rng.below(amounts.region_count)}", town]
    common = rng.below(1_000_000) * (100 - amounts.noise_percent)
    for _ in numbers {
      kind = rng.below(100)
      row.push(
        if kind < amounts.zero_percent {
          "0"
        } else if kind < amounts.zero_percent + amounts.blank_percent {
          ""
        } else {
          "{common + rng.below(1_000_000) * amounts.noise_percent}"
        }
      )
    }

    row
  })

  Table { columns, rows }
}
