// Facts about the words that the claims use. Nothing here is built.
part of terms

pub proof fn same_values_same_crowd(names: [Text], a: [Text], b: [Text], table: Table, plan: Plan) {
  require agree_on(names, a, b, table.columns, plan)
  claim crowd_by(names, a, table, plan) == crowd_by(names, b, table, plan)
}

pub proof fn fewer_columns_larger_crowd(
  few: [Text],
  many: [Text],
  cells: [Text],
  table: Table,
  plan: Plan,
) {
  require every name in few { many.has(name) }
  claim crowd_by(few, cells, table, plan) >= crowd_by(many, cells, table, plan)
}

pub proof fn suiting_is_mutual(row: Int, partner: Int, bundle: [Field], table: Table, plan: Plan) {
  require are_suited(row, partner, bundle, table, plan)
  claim are_suited(partner, row, bundle, table, plan)
}

// It doesn't matter which member speaks for a household.
pub proof fn members_suit_alike(
  row: Int,
  member: Int,
  partner: Int,
  bundle: Int,
  table: Table,
  plan: Plan,
) {
  require has_whole_households(table, plan), 0 <= bundle < plan.bundles.size
  require in_same_household(row, member, table, plan),
    are_suited(row, partner, plan.bundles[bundle], table, plan)
  claim are_suited(member, partner, plan.bundles[bundle], table, plan)
  claim are_suited(partner, member, plan.bundles[bundle], table, plan)

  own = table.rows[row]
  cells = table.rows[member]
  members_share_make_up(row, member, partner, table, plan)
  prove every field in plan.bundles[bundle] {
    are_near(cells, table.rows[partner], field, table, plan)
  } by {
    members_are_as_near(own, cells, table.rows[partner], field, table, plan)
  }
}

pub proof fn members_share_make_up(row: Int, member: Int, partner: Int, table: Table, plan: Plan) {
  require in_same_household(row, member, table, plan), have_same_make_up(row, partner, table, plan)
  claim have_same_make_up(member, partner, table, plan)

  prove every example in 0..table.rows.size {
    members_like(example, row, table, plan) == members_like(example, member, table, plan)
  }
}

proof fn members_are_as_near(
  own: [Text],
  cells: [Text],
  other: [Text],
  field: Field,
  table: Table,
  plan: Plan,
) {
  require can_live_together(own, cells, table.columns, plan),
    are_near(own, other, field, table, plan)
  require any bundle in plan.bundles { bundle.has(field) }
  claim are_near(cells, other, field, table, plan)

  if field.rank_limit is none { return }
  prove every at, name in table.columns {
    if name == field.column {
      number_in(own[at], name, plan) == number_in(cells[at], name, plan)
        and rank_of(own, at, table, plan) == rank_of(cells, at, table, plan)
    }
  } by {
    same_number_same_rank(own, cells, at, table, plan)
  }
}

pub proof fn same_number_same_rank(a: [Text], b: [Text], at: Int, table: Table, plan: Plan) {
  require in_same_group(a, b, table.columns, plan),
    0 <= at < a.size,
    number_in(a[at], table.columns[at], plan) == number_in(b[at], table.columns[at], plan)
  claim rank_of(a, at, table, plan) == rank_of(b, at, table, plan)

  count_same(
    range_list(0, table.rows.size),
    row => adds_to_rank(row, a, at, table, plan),
    row => adds_to_rank(row, b, at, table, plan),
  )
}

// Since no field is in the plan twice, a column is in at most one bundle.
pub proof fn is_in_one_bundle(column: Text, bundles: [List<Field>], first: Int, second: Int) {
  require are_distinct(bundles.flat_map(bundle => bundle).map(field => field.column))
  require 0 <= first < second < bundles.size
  require bundles[first].any(field => field.column == column)
  claim not bundles[second].any(field => field.column == column)

  front = bundles[..second].flat_map(bundle => bundle)
  back = bundles[second..].flat_map(bundle => bundle)
  prove bundles == bundles[..second] + bundles[second..]
  prove bundles.flat_map(bundle => bundle) == front + back
  prove bundles[..second][first] == bundles[first] and bundles[second..][0] == bundles[second]
  prove front.any(field => field.column == column)
  names = (front + back).map(field => field.column)
  if front.find_where(field => field.column == column) is some(i)
      and back.find_where(field => field.column == column) is some(j) {
    prove names[i] == column and names[front.size + j] == column
  }
}

// A column of numbers is never swapped as a category, since no field is in the plan twice.
pub proof fn has_rank_limit(field: Field, bundle: Int, plan: Plan, table: Table) {
  require makes_sense(plan, table), is_numeric(field.column, plan)
  require 0 <= bundle < plan.bundles.size, plan.bundles[bundle].has(field)
  claim field.rank_limit is not none
}

// Where the first of `codes_in` is among the column's codes.
pub spec fn first_code_in(cell: Text, column: Text, plan: Plan) -> Int? {
  opaque

  if not is_storable(cell) or cell.is_blank() { return none }
  codes_of(column, plan).find_where(code => matches_code(cell, code))
}

// Two cells that match one code match all the same ones, so the first of them is enough to go by.
pub proof fn first_code_decides(a: Text, b: Text, column: Text, plan: Plan) {
  claim (first_code_in(a, column, plan) == first_code_in(b, column, plan))
    == (codes_in(a, column, plan) == codes_in(b, column, plan))

  codes = codes_of(column, plan)
  unfold first_code_in(a, column, plan)
  unfold first_code_in(b, column, plan)
  unfold codes_in(a, column, plan)
  unfold codes_in(b, column, plan)
  prove (first_code_in(a, column, plan) is none) == (codes_in(a, column, plan).size == 0)
  first = first_code_in(a, column, plan) else return
  other = first_code_in(b, column, plan) else return
  if first == other {
    filter_same(codes, code => matches_code(a, code), code => matches_code(b, code))
  }
}

pub proof fn number_has_no_code(cell: Text, column: Text, plan: Plan) {
  claim number_in(cell, column, plan) is none or codes_in(cell, column, plan) == []

  unfold codes_in(cell, column, plan)
}
