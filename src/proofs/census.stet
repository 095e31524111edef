// Each household that's counted after the swaps has an opposite that was counted before. Nothing
// here is built.
import ../plan { Plan }
import ../promises {
  Swap, are_suitable, differs_only_by, is_counted, is_first_member, keep_households_whole,
  keeps_census, no_row_is_swapped_twice,
}
import ../table { Table }
import ../terms {
  are_peers, can_live_together, has_whole_households, in_same_household, members_share_make_up,
}

pub proof fn survives(swaps: [Swap], plan: Plan, table: Table, released: Table) {
  require are_lawful(swaps, plan, table, released)
  claim keeps_census(plan, table, released)

  prove every example in 0..table.rows.size {
    every at in 0..table.columns.size {
      every value: Text {
        range_list(0, table.rows.size)
            .count(row => is_counted(row, example, at, value, released, table, plan))
          == range_list(0, table.rows.size)
            .count(row => is_counted(row, example, at, value, table, table, plan))
      }
    }
  } by {
    one_count_survives(example, at, value, swaps, plan, table, released)
  }
}

spec fn are_lawful(swaps: [Swap], plan: Plan, table: Table, released: Table) -> Bool {
  table.is_rectangular()
    and has_whole_households(table, plan)
    and no_row_is_swapped_twice(swaps)
    and are_suitable(swaps, table, plan)
    and keep_households_whole(swaps, table, plan)
    and differs_only_by(swaps, plan, table, released)
}

proof fn one_count_survives(
  example: Int,
  at: Int,
  value: Text,
  swaps: [Swap],
  plan: Plan,
  table: Table,
  released: Table,
) {
  require are_lawful(swaps, plan, table, released), 0 <= at < table.columns.size
  claim range_list(0, table.rows.size)
      .count(row => is_counted(row, example, at, value, released, table, plan))
    == range_list(0, table.rows.size)
      .count(row => is_counted(row, example, at, value, table, table, plan))

  prove every row in 0..table.rows.size {
    0 <= opposite_of(row, at, swaps, plan, table) < table.rows.size
      and opposite_of(opposite_of(row, at, swaps, plan, table), at, swaps, plan, table) == row
      and is_counted(row, example, at, value, released, table, plan) == is_counted(
        opposite_of(row, at, swaps, plan, table),
        example,
        at,
        value,
        table,
        table,
        plan,
      )
  } by {
    opposites_are_mutual(row, at, swaps, plan, table, released)
    opposite_was_counted(row, example, at, value, swaps, plan, table, released)
  }

  opposites_keep_count(
    table.rows.size,
    table.rows.size,
    row => opposite_of(row, at, swaps, plan, table),
    row => is_counted(row, example, at, value, released, table, plan),
    row => is_counted(row, example, at, value, table, table, plan),
  )
  count_same(
    range_list(0, table.rows.size),
    row => if min(row, opposite_of(row, at, swaps, plan, table)) < table.rows.size {
      is_counted(row, example, at, value, table, table, plan)
    } else {
      is_counted(row, example, at, value, released, table, plan)
    },
    row => is_counted(row, example, at, value, table, table, plan),
  )
}

// For a household's first row, the first row of the household whose cell it gets. Any other row is
// its own opposite.
spec fn opposite_of(row: Int, at: Int, swaps: [Swap], plan: Plan, table: Table) -> Int {
  opaque

  swap = swaps.first_where(swap => swap.involves(row)) else return row
  if not is_first_member(row, table, plan) or not moves_column(swap, at, plan, table) { return row }
  first_member(swap.first + swap.second - row, table, plan)
}

spec fn moves_column(swap: Swap, at: Int, plan: Plan, table: Table) -> Bool {
  plan.bundles.get(swap.bundle) is some(bundle)
    and table.columns.get(at) is some(name)
    and bundle.any(field => field.column == name)
}

spec fn first_member(row: Int, table: Table, plan: Plan) -> Int {
  claim if 0 <= row < table.rows.size {
    in_same_household(result, row, table, plan) and is_first_member(result, table, plan)
  }

  range_list(0, table.rows.size).find_where(member => in_same_household(member, row, table, plan))
    else row
}

proof fn opposites_are_mutual(
  row: Int,
  at: Int,
  swaps: [Swap],
  plan: Plan,
  table: Table,
  released: Table,
) {
  require are_lawful(swaps, plan, table, released), 0 <= row < table.rows.size

  spec opposite = opposite_of(row, at, swaps, plan, table)
  claim 0 <= opposite < table.rows.size and opposite_of(opposite, at, swaps, plan, table) == row

  swap = swaps.first_where(swap => swap.involves(row)) else return
  if not is_first_member(row, table, plan) or not moves_column(swap, at, plan, table) { return }
  prove opposite == first_member(swap.first + swap.second - row, table, plan)
  prove any other in swaps {
    other.is_alongside(swap, table, plan)
      and if swap.first == row { other.second == opposite } else { other.first == opposite }
  }

  back = swaps.first_where(other => other.involves(opposite)) else return
  prove back.bundle == swap.bundle
    and in_same_household(back.first + back.second - opposite, row, table, plan)
  home = first_member(back.first + back.second - opposite, table, plan)
  prove in_same_household(home, row, table, plan) and in_same_household(row, home, table, plan)
  prove home == row
}

proof fn opposite_was_counted(
  row: Int,
  example: Int,
  at: Int,
  value: Text,
  swaps: [Swap],
  plan: Plan,
  table: Table,
  released: Table,
) {
  require are_lawful(swaps, plan, table, released),
    0 <= row < table.rows.size,
    0 <= at < table.columns.size

  spec opposite = opposite_of(row, at, swaps, plan, table)
  claim is_counted(row, example, at, value, released, table, plan)
    == is_counted(opposite, example, at, value, table, table, plan)

  swap = swaps.first_where(swap => swap.involves(row)) else return
  if not is_first_member(row, table, plan) or not moves_column(swap, at, plan, table) { return }
  partner = swap.first + swap.second - row
  prove opposite == first_member(partner, table, plan)
  prove can_live_together(table.rows[partner], table.rows[opposite], table.columns, plan)
  members_share_make_up(partner, opposite, row, table, plan)
  prove are_peers(opposite, row, table, plan)
  prove are_peers(row, example, table, plan) == are_peers(opposite, example, table, plan)
}

// If the rows pair off so that `f` of one is `g` of the other, then counting the first `done` pairs
// by `g` in place of `f` changes nothing.
proof fn opposites_keep_count(
  done: Int,
  size: Int,
  opposite: fn(Int) -> Int,
  f: fn(Int) -> Bool,
  g: fn(Int) -> Bool,
) {
  require 0 <= done <= size
  require every row in 0..size {
    0 <= opposite(row) < size and opposite(opposite(row)) == row and f(row) == g(opposite(row))
  }

  decreases done
  claim range_list(0, size).count(f)
    == range_list(0, size)
      .count(row => if min(row, opposite(row)) < done { g(row) } else { f(row) })

  rows = range_list(0, size)
  if done == 0 { return }

  last = done - 1
  opposites_keep_count(last, size, opposite, f, g)
  count_differs_at(
    rows,
    last,
    row => if min(row, opposite(row)) < last { g(row) } else { f(row) },
    row => if min(row, opposite(row)) < last or row == last { g(row) } else { f(row) },
  )
  count_differs_at(
    rows,
    opposite(last),
    row => if min(row, opposite(row)) < last or row == last { g(row) } else { f(row) },
    row => if min(row, opposite(row)) < done { g(row) } else { f(row) },
  )
}
