// Carries out swaps. This is the only code that writes to a table. It works from the cells and the
// column names as the caller gave them, and not from a survey or its roles, so its claims and its
// check don't depend on how partners were found.
import ./plan { Field, Plan }
import ./table { Table }
import ./terms {
  can_live_together, has_whole_households, keeps_households, do_match, in_same_household,
  same_number_same_rank, are_near, are_suited, in_same_group, is_in_one_bundle, keeps_rank_limits,
  makes_sense, rank_of, suiting_is_mutual, has_rank_limit, has_readable_numbers, is_missing,
  is_numeric, keeps_missing_answers,
}

part proofs/swaps

// Two rows that exchange the fields in `plan.bundles[bundle]`. Rows count from 0. When two
// households trade, there's one of these for each pair of their members.
pub data Swap { first: Int, second: Int, bundle: Int }

// Whether `exchange` may be given these swaps.
pub fn are_sound(table: Table, plan: Plan, swaps: [Swap]) -> Bool {
  proved require table.is_rectangular()
  claim result
    == ((every swap in swaps { swap.fits(table, plan) }) and no_row_is_swapped_twice(swaps))

  is_grouping = table.columns.map(name => plan.groups.has(name))
  var swapped = Set<Int>()
  for done, swap in swaps {
    invariant every row: Int {
      swapped.has(row) == swaps[..done].any(earlier => earlier.involves(row))
    }

    first = table.rows.get(swap.first) else return false
    second = table.rows.get(swap.second) else return false
    if swap.first == swap.second or plan.bundles.get(swap.bundle) is none { return false }
    if swapped.has(swap.first) or swapped.has(swap.second) { return false }
    for at in 0..table.columns.size {
      if is_grouping[at] and first[at] != second[at] { return false }
    }

    swapped.add(swap.first)
    swapped.add(swap.second)
  }

  true
}

// Returns a copy of the table with the swaps made.
pub fn exchange(table: Table, plan: Plan, swaps: [Swap]) -> Table {
  proved require table.is_rectangular()
  proved require every swap in swaps { swap.fits(table, plan) }
  proved require no_row_is_swapped_twice(swaps)
  claim differs_only_by(swaps, plan, table, result)
  claim keeps_values_in_groups(plan, table, result)

  is_moved_by =
    plan.bundles.map(bundle => table.columns.map(name => bundle.any(field => field.column == name)))

  var released = table
  for done, swap in swaps {
    invariant differs_only_by(swaps[..done], plan, table, released)
    invariant keeps_values_in_groups(plan, table, released)

    released.rows.edit_two(swap.first, swap.second, (edit first, edit second) => {
      exchange_cells(edit first, edit second, is_moved_by[swap.bundle])
    })
  }

  released
}

fn exchange_cells(edit first: List<Text>, edit second: List<Text>, is_moved: [Bool]) {
  require first.size == is_moved.size, second.size == is_moved.size
  claim first.size == is_moved.size and second.size == is_moved.size
  claim every at, moves in is_moved {
    first[at] == (if moves { (old second)[at] } else { (old first)[at] })
      and second[at] == (if moves { (old first)[at] } else { (old second)[at] })
  }

  for at, moves in is_moved {
    if moves { swap(edit first[at], edit second[at]) }
  }
}

// The swap names a real bundle, and two different rows of one protected group.
pub spec fn Swap.fits(self, table: Table, plan: Plan) -> Bool {
  0 <= @first < table.rows.size
    and 0 <= @second < table.rows.size
    and @first != @second
    and 0 <= @bundle < plan.bundles.size
    and in_same_group(table.rows[@first], table.rows[@second], table.columns, plan)
}

pub spec fn Swap.involves(self, row: Int) -> Bool { row == @first or row == @second }

pub spec fn no_row_is_swapped_twice(swaps: [Swap]) -> Bool {
  every i, swap in swaps {
    swap.first != swap.second and every j in 0..i {
      not swaps[j].involves(swap.first) and not swaps[j].involves(swap.second)
    }
  }
}

// Each pair suits each other for the bundle that they exchange.
pub spec fn are_suitable(swaps: [Swap], table: Table, plan: Plan) -> Bool {
  every swap in swaps {
    plan.bundles.get(swap.bundle) is some(bundle)
      and are_suited(swap.first, swap.second, bundle, table, plan)
  }
}

// If a row is swapped, every member of its household exchanges the same bundle with a member of its
// partner's household.
pub spec fn keep_households_whole(swaps: [Swap], table: Table, plan: Plan) -> Bool {
  every swap in swaps {
    every member in 0..table.rows.size {
      (if in_same_household(member, swap.first, table, plan) {
        any other in swaps {
          other.first == member and other.is_alongside(swap, table, plan)
        }
      })
        and if in_same_household(member, swap.second, table, plan) {
          any other in swaps {
            other.second == member and other.is_alongside(swap, table, plan)
          }
        }
    }
  }
}

// The two swaps exchange one bundle between the same two households.
pub spec fn Swap.is_alongside(self, other: Swap, table: Table, plan: Plan) -> Bool {
  @bundle == other.bundle
    and in_same_household(@first, other.first, table, plan)
    and in_same_household(@second, other.second, table, plan)
}

// Partners agree in the matching columns. Where several members do, the earliest go together.
pub spec fn pair_like_members(swaps: [Swap], table: Table, plan: Plan) -> Bool {
  every swap in swaps {
    do_match(swap.first, swap.second, table, plan) and every other in swaps {
      if other.is_alongside(swap, table, plan) and do_match(other.first, swap.first, table, plan) {
        (other.first < swap.first) == (other.second < swap.second)
      }
    }
  }
}

// Each swapped row has its partner's cells for the whole bundle. Every other cell is as it was.
pub spec fn differs_only_by(swaps: [Swap], plan: Plan, before: Table, after: Table) -> Bool {
  after.columns == before.columns
    and after.rows.size == before.rows.size
    and (every swap in swaps {
      swap.fits(before, plan)
        and has_bundle_from(
          after.rows[swap.first],
          before.rows[swap.first],
          before.rows[swap.second],
          before.columns,
          plan.bundles[swap.bundle],
        )
        and has_bundle_from(
          after.rows[swap.second],
          before.rows[swap.second],
          before.rows[swap.first],
          before.columns,
          plan.bundles[swap.bundle],
        )
    })
    and every row, cells in before.rows {
      swaps.any(swap => swap.involves(row)) or after.rows[row] == cells
    }
}

pub spec fn has_bundle_from(
  row: [Text],
  own: [Text],
  partner: [Text],
  columns: [Text],
  bundle: [Field],
) -> Bool {
  row.size == columns.size
    and own.size == columns.size
    and partner.size == columns.size
    and every at, name in columns {
      row[at] == if bundle.any(field => field.column == name) { partner[at] } else { own[at] }
    }
}

// In every protected group, each column has each value as many times after as before.
pub spec fn keeps_values_in_groups(plan: Plan, before: Table, after: Table) -> Bool {
  every member in before.rows {
    every column in 0..before.columns.size {
      every value: Text {
        tally(after, plan, member, column, value) == tally(before, plan, member, column, value)
      }
    }
  }
}

// The number of rows in `member`'s group that have this value in this column.
spec fn tally(table: Table, plan: Plan, member: [Text], column: Int, value: Text) -> Int {
  table.rows.count(
    row => in_same_group(row, member, table.columns, plan) and row.get(column) == value
  )
}
