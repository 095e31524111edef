// Where the two parts of a swapped row end up, and why an unlisted row is hidden. Nothing here is
// built.
part of risk

// `is_rare` has the right answer for both rows of the swap.
spec fn marks_rare_parts(
  is_rare: [Bool],
  swap: Swap,
  plan: Plan,
  table: Table,
  released: Table,
) -> Bool {
  is_rare.get(swap.first) == has_rare_part(swap.first, swap, plan, table, released)
    and is_rare.get(swap.second) == has_rare_part(swap.second, swap, plan, table, released)
}

// The holder has the row's traits, and is the row itself if that has them. There's none just if
// neither the row nor any member of its partner's household has them.
spec fn is_holder(
  holder: Int?,
  row: Int,
  partner: Int?,
  plan: Plan,
  table: Table,
  released: Table,
) -> Bool {
  traits = table.rows.get(row) else return false
  if has_traits(row, traits, released, plan) { return holder == row }
  partner is some(other)
    and (holder is not none) == household_has_traits(other, traits, table, released, plan)
    and if holder is some(found) { has_traits(found, traits, released, plan) }
}

// Each entry is the key of one of the first `end` rows, and each of those rows' keys has an entry.
spec fn indexes_members_before(
  end: Int,
  members: Map<(Int, List<Int>), Int>,
  households: [Int],
  survey: Survey,
  positions: [Int],
) -> Bool {
  0 <= end <= households.size
    and (every key, member in members {
      0 <= member < end
        and key.0 == households[member]
        and key.1 == survey.classes_at(member, positions)
    })
    and every row in 0..end {
      any key, _ in members {
        key.0 == households[row] and key.1 == survey.classes_at(row, positions)
      }
    }
}

proof fn same_classes_same_traits(
  holder: Int,
  row: Int,
  positions: [Int],
  before: Survey,
  after: Survey,
  plan: Plan,
  table: Table,
  released: Table,
) {
  require are_comparable(before, after, table, released, plan)
  require 0 <= holder < table.rows.size, 0 <= row < table.rows.size
  require every at in positions { 0 <= at < table.columns.size }
  require every at, name in table.columns { positions.has(at) == plan.identifying.has(name) }
  claim (after.classes_at(holder, positions) == before.classes_at(row, positions))
    == has_traits(holder, table.rows[row], released, plan)

  prove every i, at in positions {
    (after.classes_at(holder, positions)[i] == before.classes_at(row, positions)[i])
      == same_value(released.rows[holder][at], table.rows[row][at], table.columns[at], plan)
  }
}

// A respondent's kept part is on their own row, and the exchanged part is on their partner's.
proof fn parts_stay_whole(
  row: Int,
  partner: Int,
  bundle: [Field],
  plan: Plan,
  table: Table,
  released: Table,
) {
  require released.columns == table.columns, released.rows.size == table.rows.size
  require 0 <= row < table.rows.size, 0 <= partner < table.rows.size
  require has_bundle_from(
    released.rows[row],
    table.rows[row],
    table.rows[partner],
    table.columns,
    bundle,
  )
  require has_bundle_from(
    released.rows[partner],
    table.rows[partner],
    table.rows[row],
    table.columns,
    bundle,
  )

  spec traits = table.rows[row]
  spec kept = kept_part(bundle, plan)
  spec exchanged = exchanged_part(bundle, plan)
  claim crowd_by(kept, traits, released, plan) == crowd_by(kept, released.rows[row], released, plan)
  claim crowd_by(exchanged, traits, released, plan)
    == crowd_by(exchanged, released.rows[partner], released, plan)
  claim if exchanged.size == 0 { has_traits(row, traits, released, plan) }
  claim if kept.size == 0 { has_traits(partner, traits, released, plan) }

  same_values_same_crowd(kept, traits, released.rows[row], released, plan)
  same_values_same_crowd(exchanged, traits, released.rows[partner], released, plan)
}

pub proof fn unlisted_rows_are_hidden(
  risky: [RiskyRow],
  swaps: [Swap],
  plan: Plan,
  table: Table,
  released: Table,
) {
  require differs_only_by(swaps, plan, table, released),
    lists_every_risk(risky, swaps, plan, table, released)
  require has_whole_households(released, plan), keeps_households(plan, table, released)
  claim hides_unlisted_risky_rows(risky, swaps, plan, table, released)

  prove every row, traits in table.rows {
    if crowd_of(traits, table, plan) < plan.min_crowd
        and risk_to(row, swaps, plan, table, released) is none {
      is_hidden(row, swaps, plan, table, released) and every name in plan.identifying {
        crowd_by([name], traits, released, plan) >= plan.min_crowd
      }
    }
  } by {
    row_without_risk_is_hidden(row, swaps, plan, table, released)
  }
}

proof fn row_without_risk_is_hidden(
  row: Int,
  swaps: [Swap],
  plan: Plan,
  table: Table,
  released: Table,
) {
  require differs_only_by(swaps, plan, table, released), 0 <= row < table.rows.size
  require has_whole_households(released, plan), keeps_households(plan, table, released)

  spec traits = table.rows[row]

  require crowd_of(traits, table, plan) < plan.min_crowd,
    risk_to(row, swaps, plan, table, released) is none

  claim is_hidden(row, swaps, plan, table, released)
  claim every name in plan.identifying {
    crowd_by([name], traits, released, plan) >= plan.min_crowd
  }

  swap = swaps.first_where(swap => swap.involves(row)) else return
  bundle = plan.bundles[swap.bundle]
  parts_stay_whole(row, swap.first + swap.second - row, bundle, plan, table, released)

  // The row lost a swapped value, and so did the rest of its household, who agree with it there.
  prove any at, name in table.columns {
    plan.identifying.has(name)
      and is_swapped(name, plan)
      and not same_value(released.rows[row][at], traits[at], name, plan)
  }

  prove not household_has_traits(row, traits, table, released, plan)
  prove not has_rare_part(row, swap, plan, table, released)
  prove every name in plan.identifying {
    crowd_by([name], traits, released, plan) >= plan.min_crowd
  } by {
    part = if bundle.any(field => field.column == name) {
      exchanged_part(bundle, plan)
    } else {
      kept_part(bundle, plan)
    }

    fewer_columns_larger_crowd([name], part, traits, released, plan)
  }
}
