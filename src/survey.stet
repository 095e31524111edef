// A table as its plan reads it: with numbers parsed, and rows sorted into classes.
import ./classes { Classes }
import ./plan { Plan }
import ./problem { Problem }
import ./swaps { Swap }
import ./table { Table }

pub data Column {
  name: Text,
  // In a column of numbers, 1 and 1.0 are the same value, and so are all blanks.
  values: Classes,
  // Each row's number, or none for a blank. A column of categories has no such list.
  numbers: List<F64?>?,
}

pub data Survey { row_count: Size, columns: List<Column>, groups: Classes }

pub fn Survey.read(table: Table, plan: Plan) -> Survey fails Problem {
  claim if succeeds {
    table.is_rectangular() and result.row_count == table.rows.size
  }

  plan.check(table)
  var columns = List<Column>(), group_parts = List<Classes>()
  for at, name in table.columns {
    columns.push(
      if plan.holds_numbers(name) {
        read_numbers(table, at)
      } else {
        Column { name, values: by_spelling(table, at), numbers: none }
      }
    )

    // Groups go by spelling even for numbers, so totals survive whichever way a reader groups them.
    if plan.groups.has(name) { group_parts.push(by_spelling(table, at)) }
  }

  row_count = table.rows.size
  Survey { row_count, columns, groups: Classes.combined(row_count, group_parts) }
}

// The survey with these swaps made. Each value keeps its class, so the two can be compared.
pub fn Survey.after(self, plan: Plan, swaps: [Swap]) -> Survey {
  var released = self
  for edit column in released.columns {
    bundle = plan.bundle_of(column.name) else continue
    for swap in swaps {
      if swap.bundle != bundle { continue }
      column.values.of_row.swap(swap.first, swap.second)
      if edit column.numbers is some(numbers) { numbers.swap(swap.first, swap.second) }
    }
  }

  released
}

pub fn Survey.column(self, name: Text) -> read Column {
  @columns.first_where(column => column.name == name) else panic("the plan's names were checked")
}

// Rows are in the same class if they have the same values in all the named columns.
pub fn Survey.classes_by(self, names: [Text]) -> Classes {
  parts = @columns.filter_map(column => if names.has(column.name) { column.values } else { none })
  Classes.combined(@row_count, parts)
}

fn by_spelling(table: Table, column: Int) -> Classes {
  Classes.by_key(table.rows.size, row => table.rows[row][column][..])
}

fn read_numbers(table: Table, column: Int) -> Column fails Problem {
  name = table.columns[column]
  var numbers = List<F64?>()
  for row, cells in table.rows {
    if cells[column].is_blank() {
      numbers.push(none)
    } else {
      number = cells[column].trim().to_float() else fail :not_a_number(row, name)
      numbers.push(number + 0.0)  // This turns -0 into 0, so that equal numbers have equal bits.
    }
  }

  values = Classes.by_key(numbers.size, row => numbers[row].map(number => number.bits()))
  Column { name, values, numbers }
}
