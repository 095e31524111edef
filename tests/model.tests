// Random surveys, and slow, plain ways to read them. Nothing here calls the package's own code.
import random
import recordswap { Field, Plan, Table }

const columns = ["region", "sex", "town", "code", "job", "age", "income", "hours"]

// Up to 63 rows, with few enough values that rows often tie. Some numbers are blank.
pub fn random_table(edit rng: random.Rng) -> Table {
  spreads = columns.map(_ => [1, 2, 3, 3, 6, 30][rng.below(6)])
  rows = List.filled_by(rng.below(64), _ => {
    List.filled_by(columns.size, at => {
      value = rng.below(if at < 2 { min(spreads[at], 2) } else { spreads[at] })
      if rng.below(12) == 0 { "" } else { "{value * value - 5}" }
    })
  })

  Table { columns: columns.map(name => "{name}"), rows }
}

pub fn random_plan(edit rng: random.Rng) -> Plan {
  fields = [
    Field.category("town"),
    Field.category("code"),
    Field.number("age", 1 + rng.below(3)),
    Field.number("income", 1 + rng.below(8)),
  ]

  names: List<Text> = ["region", "town", "job", "age", "hours"]
  group_names: List<Text> = ["region", "sex"]
  Plan {
    identifying: rng.sample(names, 1 + rng.below(4)),
    bundles: rng.sample(fields, 1 + rng.below(4)).group_by(_ => rng.below(3)).values(),
    groups: rng.sample(group_names, rng.below(3)),
    numbers: ["age", "income", "hours"],
    min_crowd: 1 + rng.below(4),
    extra_rate: [0.0, 0.0, 0.2, 1.0][rng.below(4)],
  }
}

pub fn cell(table: Table, row: Int, name: Str) -> Text {
  table.rows[row][table.columns.find_where(column => column == name) else panic("no such column")]
}

pub fn cells(table: Table, row: Int, names: [Text]) -> List<Text> {
  names.map(name => cell(table, row, name))
}

pub fn row_numbers(table: Table) -> List<Int> { List.filled_by(table.rows.size, row => row) }

// The rows that have these values in these columns.
pub fn rows_with(table: Table, names: [Text], values: [Text]) -> List<Int> {
  row_numbers(table).filter(row => cells(table, row, names) == values)
}
