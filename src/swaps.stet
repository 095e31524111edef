// Carries out swaps. This is the only code that writes to a table. It works from the cells and the
// column names as the caller gave them, and not from a survey or its roles, so its claims and its
// check don't depend on how partners were found.
import ./plan { Field, Plan }
import ./promises {
  Swap, are_suitable, differs_only_by, keep_households_whole, keeps_households,
  keeps_missing_answers, keeps_rank_limits, keeps_values_in_groups, no_row_is_swapped_twice,
}
import ./table { Table }
import ./terms {
  are_near, can_live_together, has_rank_limit, has_readable_numbers, has_whole_households,
  in_same_group, in_same_household, is_in_one_bundle, is_missing, is_numeric, makes_sense, rank_of,
  same_number_same_rank, suiting_is_mutual,
}

part proofs/swaps

// Whether `exchange` may be given these swaps.
pub fn are_sound(table: Table, plan: Plan, swaps: [Swap]) -> Bool {
  proved require table.is_rectangular()
  claim result
    == ((every swap in swaps { swap.fits(table, plan) }) and no_row_is_swapped_twice(swaps))

  is_grouping = table.columns.map(name => plan.groups.has(name))
  var swapped = Set<Int>()
  for done, swap in swaps {
    invariant every row: Int {
      swapped.has(row) == swaps[..done].any(earlier => earlier.involves(row))
    }

    first = table.rows.get(swap.first) else return false
    second = table.rows.get(swap.second) else return false
    if swap.first == swap.second or plan.bundles.get(swap.bundle) is none { return false }
    if swapped.has(swap.first) or swapped.has(swap.second) { return false }
    for at in 0..table.columns.size {
      if is_grouping[at] and first[at] != second[at] { return false }
    }

    swapped.add(swap.first)
    swapped.add(swap.second)
  }

  true
}

// Returns a copy of the table with the swaps made.
pub fn exchange(table: Table, plan: Plan, swaps: [Swap]) -> Table {
  proved require table.is_rectangular()
  proved require every swap in swaps { swap.fits(table, plan) }
  proved require no_row_is_swapped_twice(swaps)
  claim differs_only_by(swaps, plan, table, result)
  claim keeps_values_in_groups(plan, table, result)

  is_moved_by =
    plan.bundles.map(bundle => table.columns.map(name => bundle.any(field => field.column == name)))

  var released = table
  for done, swap in swaps {
    invariant differs_only_by(swaps[..done], plan, table, released)
    invariant keeps_values_in_groups(plan, table, released)

    released.rows.edit_two(swap.first, swap.second, (edit first, edit second) => {
      exchange_cells(edit first, edit second, is_moved_by[swap.bundle])
    })
  }

  released
}

fn exchange_cells(edit first: List<Text>, edit second: List<Text>, is_moved: [Bool]) {
  require first.size == is_moved.size, second.size == is_moved.size
  claim first.size == is_moved.size and second.size == is_moved.size
  claim every at, moves in is_moved {
    first[at] == (if moves { (old second)[at] } else { (old first)[at] })
      and second[at] == (if moves { (old first)[at] } else { (old second)[at] })
  }

  for at, moves in is_moved {
    if moves { swap(edit first[at], edit second[at]) }
  }
}
