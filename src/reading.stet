// Reads a table's cells into a survey. The checks run in the order that NOTES.md gives for
// refusals.
import ./classes { Classes }
import ./numbers { read_numbers }
import ./plan { Plan }
import ./problem { Problem }
import ./refusals { check_long_numbers, check_members_agree }
import ./roles { roles_in }
import ./survey { Column, Survey, are_households_of }
import ./table { Table }
import ./terms { is_acceptable, makes_sense, names_every_household }

pub fn read_survey(table: Table, plan: Plan) -> Survey fails Problem {
  claim succeeds == is_acceptable(table, plan)
  claim if succeeds { result.describes(table, plan) }
  claim if succeeds { are_households_of(result.households, table, plan) }

  plan.check(table)
  roles = roles_in(table, plan)
  var columns = List<Column>(), group_parts = List<Classes>()
  for at, name in table.columns {
    invariant columns.size == at
      and every done, column in columns { column.describes(table, done, plan) }
    invariant every a, first in table.rows {
      every b, second in table.rows {
        (every part in group_parts { part.has_together(a, b) }) == every done in 0..at {
          if plan.groups.has(table.columns[done]) { first[done] == second[done] }
        }
      }
    }

    role = roles[at]
    columns.push(
      if role.holds_numbers {
        read_numbers(table, at, role, plan)
      } else {
        Column { name, role, values: by_spelling(table, at), numbers: none }
      }
    )

    // Groups go by spelling even for numbers, so totals survive whichever way a reader groups them.
    if role.is_grouping { group_parts.push(by_spelling(table, at)) }
  }

  row_count = table.rows.size
  groups = Classes.combined(row_count, group_parts)
  survey = Survey { row_count, columns, groups, households: read_households(table, plan) }
  check_members_agree(survey, table, plan)
  check_long_numbers(survey, table, proof_only(plan))
  survey
}

// Each row's household. Fails at the first row that doesn't say.
fn read_households(table: Table, plan: Plan) -> Classes fails Problem {
  proved require makes_sense(plan, table)
  claim succeeds == names_every_household(table, plan)
  claim if succeeds { are_households_of(result, table, plan) }

  name = plan.household else return Classes {
    of_row: List.filled_by(table.rows.size, row => row),
    count: table.rows.size,
  }

  at = table.columns.find(name) else panic("the plan's names were checked")
  if table.rows.find_where(cells => cells[at].is_blank()) is some(row) {
    fail :blank_household(row, name)
  }

  by_spelling(table, at)
}

fn by_spelling(table: Table, column: Int) -> Classes {
  proved require table.is_rectangular(), 0 <= column < table.columns.size
  claim result.of_row.size == table.rows.size
  claim every a, first in table.rows {
    every b, second in table.rows {
      result.has_together(a, b) == (first[column] == second[column])
    }
  }

  Classes.by_key(table.rows.size, row => table.rows[row][column][..])
}
