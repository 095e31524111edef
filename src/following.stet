// Follows the swaps through a survey, so that it describes the released table.
import ./plan { Plan }
import ./promises { Swap, differs_only_by, no_row_is_swapped_twice }
import ./roles { is_bundle_of }
import ./survey { Column, Survey }
import ./table { Table }
import ./terms { in_same_group, makes_sense, same_value }

part proofs/following

// The survey of `released`, which is `table` with these swaps made. That's much faster than reading
// it again, and each value keeps its class, so the two surveys can be compared.
pub fn survey_after(
  before: Survey,
  swaps: [Swap],
  plan: ProofOnly<Plan>,
  table: ProofOnly<Table>,
  released: ProofOnly<Table>,
) -> Survey {
  proved require before.describes(table, plan), makes_sense(plan, table)
  proved require no_row_is_swapped_twice(swaps), differs_only_by(swaps, plan, table, released)
  claim are_comparable(before, result, table, released, plan)

  prove released.is_rectangular()
  var columns = List<Column>()
  for at, column in before.columns {
    invariant columns.size == at and every done, moved in columns {
      moved.describes(released, done, plan)
        and shares_classes(moved, before.columns[done], done, released, table, plan)
    }

    spec bundle = column.role.bundle
    moved = column_after(column, swaps)
    prove every row in 0..table.rows.size {
      0 <= source_of(row, bundle, swaps) < table.rows.size
        and released.rows[row][at] == table.rows[source_of(row, bundle, swaps)][at]
    } by {
      cell_comes_from_source(row, at, bundle, swaps, plan, table, released)
    }

    prove moved.describes(released, at, plan)
    columns.push(moved)
  }

  prove every row, cells in table.rows {
    in_same_group(released.rows[row], cells, table.columns, plan)
  }

  Survey {
    row_count: before.row_count,
    columns,
    groups: before.groups,
    households: before.households,
  }
}

// The column with the swaps made.
fn column_after(column: Column, swaps: [Swap]) -> Column {
  proved require no_row_is_swapped_twice(swaps)
  proved require if column.numbers is some(numbers) { numbers.size == column.values.of_row.size }
  claim is_moved_from(result, column, column.role.bundle, swaps)

  bundle = column.role.bundle
  var moved = column
  for done, swap in swaps {
    if swap.bundle != bundle { continue }
    proof source_is_the_partner(swap.first, bundle, swaps[..done])
    proof source_is_the_partner(swap.second, bundle, swaps[..done])
    moved.values.of_row.swap(swap.first, swap.second)
    if edit moved.numbers is some(numbers) { numbers.swap(swap.first, swap.second) }
  }

  moved
}

// `after` describes the released table, and a value has the same class in both surveys.
pub spec fn are_comparable(
  before: Survey,
  after: Survey,
  table: Table,
  released: Table,
  plan: Plan,
) -> Bool {
  before.describes(table, plan)
    and after.describes(released, plan)
    and released.columns == table.columns
    and released.rows.size == table.rows.size
    and every at, column in after.columns {
      shares_classes(column, before.columns[at], at, released, table, plan)
    }
}

// A row of `column` has the class of a row of `other` exactly if their cells have the same
// value.
spec fn shares_classes(
  column: Column,
  other: Column,
  at: Int,
  table: Table,
  other_table: Table,
  plan: Plan,
) -> Bool {
  column.values.count == other.values.count
    and column.values.of_row.size == table.rows.size
    and other.values.of_row.size == other_table.rows.size
    and every a, first in table.rows {
      every b, second in other_table.rows {
        0 <= at < first.size
          and at < second.size
          and (column.values.of_row[a] == other.values.of_row[b])
            == same_value(first[at], second[at], column.name, plan)
      }
    }
}
