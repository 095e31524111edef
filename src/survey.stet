// A table as its plan reads it: with numbers parsed, and rows sorted into classes.
import ./classes { Classes }
import ./plan { Plan }
import ./promises { Swap, differs_only_by, no_row_is_swapped_twice }
import ./ranks { count_below, is_first_below, ranks_in_groups }
import ./roles { Role, Selection, is_bundle_of }
import ./swaps { source_is_the_partner, source_of }
import ./table { Table }
import ./terms {
  adds_to_rank, agree_on, are_crowds_of, are_distinct, crowd_by, exchanged_part, in_same_group,
  in_same_household, is_numeric, kept_part, makes_sense, number_in, rank_of, same_value,
}

part proofs/survey

pub data Column {
  name: Text,
  role: Role,
  // In a column of numbers, 1 and 1.0 are the same value. Each code is another, and so is a blank.
  values: Classes,
  // Each row's number, or none for a blank or a code. A column of categories has no such list.
  numbers: List<F64?>?,
}

pub data Survey { row_count: Size, columns: List<Column>, groups: Classes, households: Classes }

// The survey has the table's columns and groups.
pub spec fn Survey.describes(self, table: Table, plan: Plan) -> Bool {
  table.is_rectangular()
    and are_distinct(table.columns)
    and (every name in plan.identifying { table.columns.has(name) })
    and @row_count == table.rows.size
    and @columns.size == table.columns.size
    and (every at, column in @columns { column.describes(table, at, plan) })
    and @groups.of_row.size == table.rows.size
    and every a, first in table.rows {
      every b, second in table.rows {
        @groups.has_together(a, b) == in_same_group(first, second, table.columns, plan)
      }
    }
}

// Rows are in the same class exactly if they're in the same household.
pub spec fn are_households_of(households: Classes, table: Table, plan: Plan) -> Bool {
  households.of_row.size == table.rows.size and every a in 0..table.rows.size {
    every b in 0..table.rows.size {
      households.has_together(a, b) == in_same_household(a, b, table, plan)
    }
  }
}

// The column has the name, the role, the values and the numbers of the table's column at `at`.
pub spec fn Column.describes(self, table: Table, at: Int, plan: Plan) -> Bool {
  table.is_rectangular()
    and table.columns.get(at) == @name
    and @role.describes(@name, plan)
    and @values.of_row.size == table.rows.size
    and (every a, first in table.rows {
      every b, second in table.rows {
        @values.has_together(a, b) == same_value(first[at], second[at], @name, plan)
      }
    })
    and (@numbers is not none) == is_numeric(@name, plan)
    and if @numbers is some(numbers) {
      numbers.size == table.rows.size
        and every row, cells in table.rows { numbers[row] == number_in(cells[at], @name, plan) }
    }
}

// `after` describes the released table, and a value has the same class in both surveys.
pub spec fn are_comparable(
  before: Survey,
  after: Survey,
  table: Table,
  released: Table,
  plan: Plan,
) -> Bool {
  before.describes(table, plan)
    and after.describes(released, plan)
    and released.columns == table.columns
    and released.rows.size == table.rows.size
    and every at, column in after.columns {
      column.shares_classes(before.columns[at], at, released, table, plan)
    }
}

// A row of this column has the class of a row of `other` exactly if their cells have the same
// value.
pub spec fn Column.shares_classes(
  self,
  other: Column,
  at: Int,
  table: Table,
  other_table: Table,
  plan: Plan,
) -> Bool {
  @values.count == other.values.count
    and @values.of_row.size == table.rows.size
    and other.values.of_row.size == other_table.rows.size
    and every a, first in table.rows {
      every b, second in other_table.rows {
        0 <= at < first.size
          and at < second.size
          and (@values.of_row[a] == other.values.of_row[b])
            == same_value(first[at], second[at], @name, plan)
      }
    }
}

// The survey of `released`, which is `table` with these swaps made. That's much faster than reading
// it again, and each value keeps its class, so the two surveys can be compared.
pub fn Survey.after(
  self,
  swaps: [Swap],
  plan: ProofOnly<Plan>,
  table: ProofOnly<Table>,
  released: ProofOnly<Table>,
) -> Survey {
  proved require @describes(table, plan), makes_sense(plan, table)
  proved require no_row_is_swapped_twice(swaps), differs_only_by(swaps, plan, table, released)
  claim are_comparable(self, result, table, released, plan)

  prove released.is_rectangular()
  var columns = List<Column>()
  for at, column in @columns {
    invariant columns.size == at and every done, moved in columns {
      moved.describes(released, done, plan)
        and moved.shares_classes(@columns[done], done, released, table, plan)
    }

    spec bundle = column.role.bundle
    moved = column.after(swaps)
    prove column.describes(table, at, plan)
    prove every row in 0..table.rows.size {
      0 <= source_of(row, bundle, swaps) < table.rows.size
        and released.rows[row][at] == table.rows[source_of(row, bundle, swaps)][at]
    } by {
      cell_comes_from_source(row, at, bundle, swaps, plan, table, released)
    }

    prove moved.describes(released, at, plan)
    columns.push(moved)
  }

  prove every row, cells in table.rows {
    in_same_group(released.rows[row], cells, table.columns, plan)
  }

  Survey { row_count: @row_count, columns, groups: @groups, households: @households }
}

// The column with the swaps made.
fn Column.after(self, swaps: [Swap]) -> Column {
  proved require no_row_is_swapped_twice(swaps)
  proved require if @numbers is some(numbers) { numbers.size == @values.of_row.size }
  claim result.is_moved_from(self, @role.bundle, swaps)

  bundle = @role.bundle
  var moved = self
  for done, swap in swaps {
    if swap.bundle != bundle { continue }
    proof source_is_the_partner(swap.first, bundle, swaps[..done])
    proof source_is_the_partner(swap.second, bundle, swaps[..done])
    moved.values.of_row.swap(swap.first, swap.second)
    if edit moved.numbers is some(numbers) { numbers.swap(swap.first, swap.second) }
  }

  moved
}

// Each row's rank in a column of numbers, or none for a missing answer.
pub fn Survey.ranks(
  self,
  name: Text,
  plan: ProofOnly<Plan>,
  table: ProofOnly<Table>,
) -> List<Int?> {
  proved require @describes(table, plan)
  claim table.columns.has(name) and result.size == table.rows.size
  claim every at, column in table.columns {
    if column == name {
      every row, cells in table.rows {
        if number_in(cells[at], name, plan) is none {
          result[row] is none
        } else {
          result[row] is some(rank) and rank == rank_of(cells, at, table, plan)
        }
      }
    }
  }

  at = @columns.find_where(column => column.name == name)
    else panic("the plan's names were checked")
  numbers = @columns[at].numbers else panic("a field with a limit holds numbers")
  prove @columns[at].describes(table, at, plan)
  prove every row in 0..table.rows.size {
    if numbers[row] is some(value) {
      count_below(value, @groups.of_row[row], numbers, @groups)
        == rank_of(table.rows[row], at, table, plan)
    }
  } by {
    count_same(
      range_list(0, numbers.size),
      other => is_first_below(other, numbers[row] else 0.0, @groups.of_row[row], numbers, @groups),
      other => adds_to_rank(other, table.rows[row], at, table, plan),
    )
  }

  ranks_in_groups(numbers, @groups)
}

// The positions of the selected columns.
pub fn Survey.positions_of(self, selection: Selection) -> List<Int> {
  claim every at in result { 0 <= at < @columns.size }
  claim every at, column in @columns { result.has(at) == column.role.is_in(selection) }

  List.filled_by(@columns.size, at => at).filter(at => @columns[at].role.is_in(selection))
}

// Whether any column is selected.
pub fn Survey.has_any(self, selection: Selection) -> Bool {
  @columns.any(column => column.role.is_in(selection))
}

// Rows are in the same class if they have the same values in all the selected columns.
pub fn Survey.classes_by(
  self,
  selection: Selection,
  plan: ProofOnly<Plan>,
  table: ProofOnly<Table>,
) -> Classes {
  proved require @describes(table, plan)
  claim result.of_row.size == table.rows.size
  claim every a, first in table.rows {
    every b, second in table.rows {
      result.has_together(a, b)
        == agree_on(selection.names(plan), first, second, table.columns, plan)
    }
  }

  proof @selects_by_name(selection, table, plan)
  parts =
    @columns.filter_map(column => if column.role.is_in(selection) { column.values } else { none })
  classes = Classes.combined(@row_count, parts)
  prove every a in 0..@row_count {
    every b in 0..@row_count {
      classes.has_together(a, b) == every column in @columns {
        if column.role.is_in(selection) { column.values.has_together(a, b) }
      }
    }
  }

  classes
}

// The classes of a row's values, in the columns at these positions.
pub fn Survey.values_of(self, row: Int, positions: [Int]) -> List<Int> {
  claim result == @classes_at(row, positions)

  positions.map(at => @columns[at].values.of_row[row])
}

// Each row's score: how many rows have its identifying values.
pub fn Survey.crowds(self, plan: ProofOnly<Plan>, table: ProofOnly<Table>) -> List<Int> {
  proved require @describes(table, plan)
  claim are_crowds_of(result, table, plan)

  @crowds_by(:traits, plan, table)
}

// For each row, how many rows have its values in all the selected columns.
pub fn Survey.crowds_by(
  self,
  selection: Selection,
  plan: ProofOnly<Plan>,
  table: ProofOnly<Table>,
) -> List<Int> {
  proved require @describes(table, plan)
  claim result.size == table.rows.size
  claim every row, cells in table.rows {
    result[row] == crowd_by(selection.names(plan), cells, table, plan)
  }

  @classes_by(selection, plan, table).crowds()
}
