// Slow, plain ways to read a table's cells. Nothing here calls the package's own code.
import recordswap { Plan, Table }

pub fn cell(table: Table, row: Int, name: Str) -> Text {
  table.rows[row][table.columns.find_where(column => column == name) else panic("no such column")]
}

pub fn cells(table: Table, row: Int, names: [Text]) -> List<Text> {
  names.map(name => cell(table, row, name))
}

pub fn row_numbers(table: Table) -> List<Int> { List.filled_by(table.rows.size, row => row) }

// The rows that have these values in these columns.
pub fn rows_with(table: Table, names: [Text], values: [Text]) -> List<Int> {
  row_numbers(table).filter(row => cells(table, row, names) == values)
}

// The rows of this row's household, in order.
pub fn household_of(table: Table, plan: Plan, row: Int) -> List<Int> {
  name = plan.household else return [row]
  rows_with(table, [name], [cell(table, row, name)])
}

// These surveys only have whole numbers, so two are equal if they're the same but for a ".0".
pub fn is_code(text: Str, name: Str, plan: Plan) -> Bool {
  plan.missing.any(entry => {
    entry.column == name
      and entry.codes.any(code => code.trim().trim_suffix(".0") == text.trim_suffix(".0"))
  })
}

// The table with each code written in one way, and not as a number. So two cells are the same value
// just if they're the same text.
pub fn with_codes_named(take table: Table, plan: Plan) -> Table {
  for at, name in table.columns {
    for edit row in table.rows {
      if is_code(row[at], name, plan) { row[at] = "code {row[at].trim_suffix(".0")}" }
    }
  }

  table
}

// The table with its codes blanked by hand.
pub fn blanked(take table: Table, plan: Plan) -> Table {
  for at, name in table.columns {
    for edit row in table.rows {
      if is_code(row[at], name, plan) { row[at] = "" }
    }
  }

  table
}
