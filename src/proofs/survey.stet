// Why a survey still matches its table after the swaps, and why roles can stand for names. Nothing
// here is built.
part of survey

spec fn Column.is_moved_from(self, original: Column, bundle: Int?, swaps: [Swap]) -> Bool {
  @name == original.name
    and @role == original.role
    and @values.count == original.values.count
    and @values.of_row.size == original.values.of_row.size
    and (every row, class in @values.of_row {
      original.values.of_row.get(source_of(row, bundle, swaps)) == class
    })
    and (@numbers is none) == (original.numbers is none)
    and if @numbers is some(numbers) and original.numbers is some(originals) {
      numbers.size == originals.size and every row, number in numbers {
        0 <= source_of(row, bundle, swaps) < originals.size
          and identical(number, originals[source_of(row, bundle, swaps)])
      }
    }
}

pub spec fn Survey.classes_at(self, row: Int, positions: [Int]) -> [Int] {
  positions.map(at => @columns.get(at)?.values.of_row.get(row) else -1)
}

// `source_of` agrees with the released table, if it's given the bundle that has the column.
proof fn cell_comes_from_source(
  row: Int,
  at: Int,
  bundle: Int?,
  swaps: [Swap],
  plan: Plan,
  table: Table,
  released: Table,
) {
  require makes_sense(plan, table),
    no_row_is_swapped_twice(swaps),
    differs_only_by(swaps, plan, table, released)
  require 0 <= row < table.rows.size, 0 <= at < table.columns.size
  require is_bundle_of(bundle, table.columns[at], plan)
  claim 0 <= source_of(row, bundle, swaps) < table.rows.size
    and at < released.rows[row].size
    and released.rows[row][at] == table.rows[source_of(row, bundle, swaps)][at]

  source_is_the_partner(row, bundle, swaps)
}

// Picking columns by their roles gives the ones that the claims name.
pub proof fn Survey.selects_by_name(self, selection: Selection, table: Table, plan: Plan) {
  require @describes(table, plan)
  claim every at, column in @columns {
    column.role.is_in(selection) == selection.names(plan).has(table.columns[at])
  } by {
    column.role.selects_by_name(table.columns[at], selection, plan)
  }
}

// The plan only names columns that the table has, so a part of the traits has names if it has
// columns.
pub proof fn Survey.finds_parts(self, bundle: Int, table: Table, plan: Plan) {
  require @describes(table, plan), 0 <= bundle < plan.bundles.size
  claim @has_any(:exchanged_traits(bundle)) == (exchanged_part(plan.bundles[bundle], plan).size > 0)
  claim @has_any(:kept_traits(bundle)) == (kept_part(plan.bundles[bundle], plan).size > 0)

  @selects_by_name(:exchanged_traits(bundle), table, plan)
  @selects_by_name(:kept_traits(bundle), table, plan)
  if exchanged_part(plan.bundles[bundle], plan).first() is some(name) {
    prove table.columns.has(name)
  }

  if kept_part(plan.bundles[bundle], plan).first() is some(name) { prove table.columns.has(name) }
}
