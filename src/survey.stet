// A table as its plan reads it: with numbers parsed, and rows sorted into classes.
import ./classes { Classes }
import ./plan { Plan }
import ./roles { Role, Selection }
import ./table { Table }
import ./terms {
  agree_on, are_distinct, exchanged_part, in_same_group, in_same_household, is_numeric, kept_part,
  number_in, same_value,
}

part proofs/survey

pub data Column {
  name: Text,
  role: Role,
  // In a column of numbers, 1 and 1.0 are the same value. Each code is another, and so is a blank.
  values: Classes,
  // Each row's number, or none for a blank or a code. A column of categories has no such list.
  numbers: List<F64?>?,
}

pub data Survey { row_count: Size, columns: List<Column>, groups: Classes, households: Classes }

// The survey has the table's columns and groups.
pub spec fn Survey.describes(self, table: Table, plan: Plan) -> Bool {
  table.is_rectangular()
    and are_distinct(table.columns)
    and (every name in plan.identifying { table.columns.has(name) })
    and @row_count == table.rows.size
    and @columns.size == table.columns.size
    and (every at, column in @columns { column.describes(table, at, plan) })
    and @groups.of_row.size == table.rows.size
    and every a, first in table.rows {
      every b, second in table.rows {
        @groups.has_together(a, b) == in_same_group(first, second, table.columns, plan)
      }
    }
}

// Rows are in the same class exactly if they're in the same household.
pub spec fn are_households_of(households: Classes, table: Table, plan: Plan) -> Bool {
  households.of_row.size == table.rows.size and every a in 0..table.rows.size {
    every b in 0..table.rows.size {
      households.has_together(a, b) == in_same_household(a, b, table, plan)
    }
  }
}

// The column has the name, the role, the values and the numbers of the table's column at `at`.
pub spec fn Column.describes(self, table: Table, at: Int, plan: Plan) -> Bool {
  table.is_rectangular()
    and table.columns.get(at) == @name
    and @role.describes(@name, plan)
    and @values.of_row.size == table.rows.size
    and (every a, first in table.rows {
      every b, second in table.rows {
        @values.has_together(a, b) == same_value(first[at], second[at], @name, plan)
      }
    })
    and (@numbers is not none) == is_numeric(@name, plan)
    and if @numbers is some(numbers) {
      numbers.size == table.rows.size
        and every row, cells in table.rows { numbers[row] == number_in(cells[at], @name, plan) }
    }
}

// The positions of the selected columns.
pub fn Survey.positions_of(self, selection: Selection) -> List<Int> {
  claim every at in result { 0 <= at < @columns.size }
  claim every at, column in @columns { result.has(at) == column.role.is_in(selection) }

  List.filled_by(@columns.size, at => at).filter(at => @columns[at].role.is_in(selection))
}

// Whether any column is selected.
pub fn Survey.has_any(self, selection: Selection) -> Bool {
  @columns.any(column => column.role.is_in(selection))
}

// Rows are in the same class if they have the same values in all the selected columns.
pub fn Survey.classes_by(
  self,
  selection: Selection,
  plan: ProofOnly<Plan>,
  table: ProofOnly<Table>,
) -> Classes {
  proved require @describes(table, plan)
  claim result.of_row.size == table.rows.size
  claim every a, first in table.rows {
    every b, second in table.rows {
      result.has_together(a, b)
        == agree_on(selection.names(plan), first, second, table.columns, plan)
    }
  }

  proof @selects_by_name(selection, table, plan)
  parts =
    @columns.filter_map(column => if column.role.is_in(selection) { column.values } else { none })
  classes = Classes.combined(@row_count, parts)
  prove every a in 0..@row_count {
    every b in 0..@row_count {
      classes.has_together(a, b) == every column in @columns {
        if column.role.is_in(selection) { column.values.has_together(a, b) }
      }
    }
  }

  classes
}

// The classes of a row's values, in the columns at these positions.
pub fn Survey.values_of(self, row: Int, positions: [Int]) -> List<Int> {
  claim result == @classes_at(row, positions)

  positions.map(at => @columns[at].values.of_row[row])
}
