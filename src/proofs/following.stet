// Where each cell of a released table came from. Nothing here is built.
part of following

// The row whose cell ends up in `row`, in a column of this bundle.
spec fn source_of(row: Int, bundle: Int?, swaps: [Swap]) -> Int {
  swap = swaps.last() else return row
  if swap.bundle == bundle and swap.involves(row) { return swap.first + swap.second - row }
  source_of(row, bundle, swaps[..swaps.size - 1])
}

// With no row in two swaps, that is the partner if they exchanged this bundle, and else the row.
proof fn source_is_the_partner(row: Int, bundle: Int?, swaps: [Swap]) {
  require no_row_is_swapped_twice(swaps)
  claim every swap in swaps {
    if swap.involves(row) {
      source_of(row, bundle, swaps)
        == if swap.bundle == bundle { swap.first + swap.second - row } else { row }
    }
  }

  claim swaps.any(swap => swap.involves(row)) or source_of(row, bundle, swaps) == row

  if swaps.size > 0 { source_is_the_partner(row, bundle, swaps[..swaps.size - 1]) }
}

spec fn is_moved_from(column: Column, original: Column, bundle: Int?, swaps: [Swap]) -> Bool {
  column.name == original.name
    and column.role == original.role
    and column.values.count == original.values.count
    and column.values.of_row.size == original.values.of_row.size
    and (every row, class in column.values.of_row {
      original.values.of_row.get(source_of(row, bundle, swaps)) == class
    })
    and (column.numbers is none) == (original.numbers is none)
    and if column.numbers is some(numbers) and original.numbers is some(originals) {
      numbers.size == originals.size and every row, number in numbers {
        0 <= source_of(row, bundle, swaps) < originals.size
          and identical(number, originals[source_of(row, bundle, swaps)])
      }
    }
}

// `source_of` agrees with the released table, if it's given the bundle that has the column.
proof fn cell_comes_from_source(
  row: Int,
  at: Int,
  bundle: Int?,
  swaps: [Swap],
  plan: Plan,
  table: Table,
  released: Table,
) {
  require makes_sense(plan, table),
    no_row_is_swapped_twice(swaps),
    differs_only_by(swaps, plan, table, released)
  require 0 <= row < table.rows.size, 0 <= at < table.columns.size
  require is_bundle_of(bundle, table.columns[at], plan)
  claim 0 <= source_of(row, bundle, swaps) < table.rows.size
    and at < released.rows[row].size
    and released.rows[row][at] == table.rows[source_of(row, bundle, swaps)][at]

  source_is_the_partner(row, bundle, swaps)
}
