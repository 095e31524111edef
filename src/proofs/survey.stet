// Why a survey's roles can stand for the plan's names. Nothing here is built.
part of survey

pub spec fn Survey.classes_at(self, row: Int, positions: [Int]) -> [Int] {
  positions.map(at => @columns.get(at)?.values.of_row.get(row) else -1)
}

// Picking columns by their roles gives the ones that the claims name.
pub proof fn Survey.selects_by_name(self, selection: Selection, table: Table, plan: Plan) {
  require @describes(table, plan)
  claim every at, column in @columns {
    column.role.is_in(selection) == selection.names(plan).has(table.columns[at])
  } by {
    column.role.selects_by_name(table.columns[at], selection, plan)
  }
}

// The plan only names columns that the table has, so a part of the traits has names if it has
// columns.
pub proof fn Survey.finds_parts(self, bundle: Int, table: Table, plan: Plan) {
  require @describes(table, plan), 0 <= bundle < plan.bundles.size
  claim @has_any(:exchanged_traits(bundle)) == (exchanged_part(plan.bundles[bundle], plan).size > 0)
  claim @has_any(:kept_traits(bundle)) == (kept_part(plan.bundles[bundle], plan).size > 0)

  @selects_by_name(:exchanged_traits(bundle), table, plan)
  @selects_by_name(:kept_traits(bundle), table, plan)
}
