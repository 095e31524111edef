// Facts about the words that the claims use. Nothing here is built.
part of terms

pub proof fn same_values_same_crowd(names: [Text], a: [Text], b: [Text], table: Table, plan: Plan) {
  require agree_on(names, a, b, table.columns, plan)
  claim crowd_by(names, a, table, plan) == crowd_by(names, b, table, plan)
}

pub proof fn fewer_columns_larger_crowd(
  few: [Text],
  many: [Text],
  cells: [Text],
  table: Table,
  plan: Plan,
) {
  require every name in few { many.has(name) }
  claim crowd_by(few, cells, table, plan) >= crowd_by(many, cells, table, plan)
}

pub proof fn suiting_is_mutual(row: Int, partner: Int, bundle: [Field], table: Table, plan: Plan) {
  require are_suited(row, partner, bundle, table, plan)
  claim are_suited(partner, row, bundle, table, plan)
}

// Since no field is in the plan twice, a column is in at most one bundle.
pub proof fn is_in_one_bundle(column: Text, bundles: [List<Field>], first: Int, second: Int) {
  require are_distinct(bundles.flat_map(bundle => bundle).map(field => field.column))
  require 0 <= first < second < bundles.size
  require bundles[first].any(field => field.column == column)
  claim not bundles[second].any(field => field.column == column)

  front = bundles[..second].flat_map(bundle => bundle)
  back = bundles[second..].flat_map(bundle => bundle)
  prove bundles == bundles[..second] + bundles[second..]
  prove bundles.flat_map(bundle => bundle) == front + back
  prove bundles[..second][first] == bundles[first] and bundles[second..][0] == bundles[second]
  prove front.any(field => field.column == column)
  names = (front + back).map(field => field.column)
  if front.find_where(field => field.column == column) is some(i)
      and back.find_where(field => field.column == column) is some(j) {
    prove names[i] == column and names[front.size + j] == column
  }
}
