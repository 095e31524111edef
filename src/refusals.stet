// Refuses a table whose cells can all be read, but whose households or long numbers would mislead.
import ./numbers { is_long }
import ./plan { Plan }
import ./problem { Problem }
import ./survey { Column, Survey, are_households_of }
import ./table { Table }
import ./terms {
  can_live_together, codes_in, has_no_clash, has_whole_households, is_swapped, number_has_no_code,
  same_value, tells_long_numbers_apart,
}

// Fails at the first row that differs from its household's first, in a swapped field or in a column
// that defines the groups. Such a household couldn't trade as one.
pub fn check_members_agree(survey: Survey, table: Table, plan: Plan) fails Problem {
  proved require survey.describes(table, plan), are_households_of(survey.households, table, plan)
  claim succeeds == has_whole_households(table, plan)

  if plan.household is none { return }

  var first_row_of = Map<Int, Int>()
  for row, cells in table.rows {
    // Each row so far agrees with its household's first.
    invariant every household, first in first_row_of {
      0 <= first < row and survey.households.of_row[first] == household
    }

    invariant every done in 0..row {
      first_row_of.get(survey.households.of_row[done]) is some(first)
        and can_live_together(table.rows[done], table.rows[first], table.columns, plan)
    }

    first = first_row_of.get_or_insert(survey.households.of_row[row], row)
    for at, column in survey.columns {
      invariant every done in 0..at {
        (if is_swapped(table.columns[done], plan) {
          same_value(cells[done], table.rows[first][done], table.columns[done], plan)
        }) and if plan.groups.has(table.columns[done]) { cells[done] == table.rows[first][done] }
      }

      if (column.role.bundle is not none
            and column.values.of_row[row] != column.values.of_row[first])
          or (column.role.is_grouping and cells[at] != table.rows[first][at]) {
        fail :household_differs(row, column.name)
      }
    }
  }
}

// Fails at the leftmost column in which long numbers clash.
pub fn check_long_numbers(survey: Survey, table: Table, plan: ProofOnly<Plan>) fails Problem {
  proved require survey.describes(table, plan)
  claim succeeds == tells_long_numbers_apart(table, plan)

  for at, column in survey.columns {
    if first_clash(column, table, at, plan) is some(row) {
      fail :long_numbers_clash(row, column.name)
    }
  }
}

// The first row whose long number counts as an earlier row's, but is spelled differently. They may
// really differ, and would then swell each other's crowd and share a rank.
fn first_clash(column: Column, table: Table, at: Int, plan: ProofOnly<Plan>) -> Int? {
  proved require column.describes(table, at, plan)
  claim (result is none) == (column.numbers is none or has_no_clash(at, column.name, table, plan))

  numbers = try column.numbers
  prove every row, cells in table.rows {
    numbers[row] is none or codes_in(cells[at], column.name, plan) == []
  } by {
    number_has_no_code(cells[at], column.name, plan)
  }

  var first_row_of = Map<Int, Int>()
  for row, number in numbers {
    // Each long number so far is spelled as it is in the first row that has it.
    invariant every class, first in first_row_of {
      0 <= first < row and column.values.of_row[first] == class
    }

    invariant every done in 0..row {
      if numbers[done] is some(value) and is_long(value) {
        first_row_of.get(column.values.of_row[done]) is some(first)
          and table.rows[first][at].trim() == table.rows[done][at].trim()
      }
    }

    if number is some(value) and is_long(value) {
      first = first_row_of.get_or_insert(column.values.of_row[row], row)
      if table.rows[first][at].trim() != table.rows[row][at].trim() { return row }
    }
  }

  none
}
