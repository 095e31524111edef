// Why suitable swaps keep the rank limits, the missing answers and the households. Nothing here is
// built.
part of swaps

// A number only moves with its own bundle, and partners are near each other for that one.
pub proof fn suitable_swaps_keep_rank_limits(
  swaps: [Swap],
  plan: Plan,
  table: Table,
  released: Table,
) {
  require makes_sense(plan, table),
    are_suitable(swaps, table, plan),
    differs_only_by(swaps, plan, table, released)
  claim keeps_rank_limits(plan, table, released)

  prove every row, cells in table.rows {
    every bundle in 0..plan.bundles.size {
      every field in plan.bundles[bundle] {
        are_near(cells, released.rows[row], field, table, plan)
      }
    }
  } by {
    row_keeps_rank_limit(row, bundle, field, swaps, plan, table, released)
  }
}

proof fn row_keeps_rank_limit(
  row: Int,
  bundle: Int,
  field: Field,
  swaps: [Swap],
  plan: Plan,
  table: Table,
  released: Table,
) {
  require makes_sense(plan, table),
    are_suitable(swaps, table, plan),
    differs_only_by(swaps, plan, table, released)
  require 0 <= row < table.rows.size,
    0 <= bundle < plan.bundles.size,
    plan.bundles[bundle].has(field)
  claim are_near(table.rows[row], released.rows[row], field, table, plan)

  swap = swaps.first_where(swap => swap.involves(row)) else return
  partner = if swap.first == row { swap.second } else { swap.first }
  suiting_is_mutual(swap.first, swap.second, plan.bundles[swap.bundle], table, plan)
  if swap.bundle < bundle and plan.bundles[swap.bundle].any(other => other.column == field.column) {
    is_in_one_bundle(field.column, plan.bundles, swap.bundle, bundle)
  }

  if bundle < swap.bundle {
    is_in_one_bundle(field.column, plan.bundles, bundle, swap.bundle)
  }

  source = table.rows[if swap.bundle == bundle { partner } else { row }]
  prove are_near(table.rows[row], source, field, table, plan)
  prove in_same_group(released.rows[row], source, table.columns, plan)
  prove every at, name in table.columns {
    if name == field.column {
      released.rows[row][at] == source[at]
        and rank_of(released.rows[row], at, table, plan) == rank_of(source, at, table, plan)
    }
  } by {
    same_number_same_rank(released.rows[row], source, at, table, plan)
  }
}

// Every cell in a column of numbers is a number or a missing answer, and partners have the same.
pub proof fn missing_answers_stay(swaps: [Swap], plan: Plan, table: Table, released: Table) {
  require makes_sense(plan, table), has_readable_numbers(table, plan)
  require are_suitable(swaps, table, plan), differs_only_by(swaps, plan, table, released)
  claim keeps_missing_answers(plan, table, released)

  prove every row, cells in table.rows {
    every at, name in table.columns {
      if is_numeric(name, plan) {
        released.rows[row].get(at) is some(after)
          and is_missing(cells[at], name, plan) == is_missing(after, name, plan)
      }
    }
  } by {
    missing_answer_stays(row, at, swaps, plan, table, released)
  }
}

proof fn missing_answer_stays(
  row: Int,
  at: Int,
  swaps: [Swap],
  plan: Plan,
  table: Table,
  released: Table,
) {
  require makes_sense(plan, table), has_readable_numbers(table, plan)
  require are_suitable(swaps, table, plan), differs_only_by(swaps, plan, table, released)
  require 0 <= row < table.rows.size, table.columns.get(at) is some(name) and is_numeric(name, plan)
  claim released.rows[row].get(at) is some(after)
    and is_missing(table.rows[row][at], table.columns[at], plan)
      == is_missing(after, table.columns[at], plan)

  swap = swaps.first_where(swap => swap.involves(row)) else return
  field =
    plan.bundles[swap.bundle].first_where(field => field.column == table.columns[at]) else return
  has_rank_limit(field, swap.bundle, plan, table)
  prove are_near(table.rows[swap.first], table.rows[swap.second], field, table, plan)
}

// Members agreed before the swaps, and took the same bundle from members who agreed too.
pub proof fn members_still_agree(swaps: [Swap], plan: Plan, table: Table, released: Table) {
  require makes_sense(plan, table), has_whole_households(table, plan)
  require keep_households_whole(swaps, table, plan), differs_only_by(swaps, plan, table, released)
  claim keeps_households(plan, table, released), has_whole_households(released, plan)

  prove every row, cells in table.rows {
    released.rows[row].size == cells.size and every at, name in table.columns {
      if plan.household == name or plan.groups.has(name) { released.rows[row][at] == cells[at] }
    }
  }

  prove every a, first in released.rows {
    every b, second in released.rows {
      if in_same_household(a, b, table, plan) {
        can_live_together(first, second, table.columns, plan)
      }
    }
  } by {
    two_members_still_agree(a, b, swaps, plan, table, released)
  }
}

proof fn two_members_still_agree(
  a: Int,
  b: Int,
  swaps: [Swap],
  plan: Plan,
  table: Table,
  released: Table,
) {
  require has_whole_households(table, plan), in_same_household(a, b, table, plan)
  require keep_households_whole(swaps, table, plan), differs_only_by(swaps, plan, table, released)
  claim can_live_together(released.rows[a], released.rows[b], table.columns, plan)

  prove in_same_household(b, a, table, plan)
  prove can_live_together(table.rows[a], table.rows[b], table.columns, plan)

  swap = swaps.first_where(swap => swap.involves(a)) else return
  other = swaps.first_where(
    other => other.is_alongside(swap, table, plan)
      and if swap.first == a { other.first == b } else { other.second == b }
  ) else return
  prove can_live_together(table.rows[other.first], table.rows[swap.first], table.columns, plan)
  prove can_live_together(table.rows[other.second], table.rows[swap.second], table.columns, plan)
}
