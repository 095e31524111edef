// Claims that the swaps keep the number of households of each make-up. Nothing here is built.
import ./plan { Plan }
import ./swaps {
  Swap, are_suitable, differs_only_by, keep_households_whole, no_row_is_swapped_twice,
}
import ./table { Table }
import ./terms {
  are_peers, can_live_together, has_whole_households, have_same_make_up, in_same_household,
  is_swapped, members_share_make_up, same_value,
}

part proofs/census

// Within each group, each value of a swapped field keeps its number of households of each make-up.
// The row at `example` stands for a group and a make-up.
pub spec fn is_kept(plan: Plan, table: Table, released: Table) -> Bool {
  every example in 0..table.rows.size {
    every at, name in table.columns {
      every value: Text {
        if is_swapped(name, plan) {
          range_list(0, table.rows.size)
              .count(row => is_counted(row, example, at, value, released, table, plan))
            == range_list(0, table.rows.size)
              .count(row => is_counted(row, example, at, value, table, table, plan))
        }
      }
    }
  }
}

// The row is the first of a household that has the example's group and make-up, and it has this
// value in `version` of the table.
spec fn is_counted(
  row: Int,
  example: Int,
  at: Int,
  value: Text,
  version: Table,
  table: Table,
  plan: Plan,
) -> Bool {
  is_first_member(row, table, plan)
    and are_peers(row, example, table, plan)
    and table.columns.get(at) is some(name)
    and version.rows.get(row)?.get(at) is some(cell)
    and same_value(cell, value, name, plan)
}

spec fn is_first_member(row: Int, table: Table, plan: Plan) -> Bool {
  not any earlier in 0..row { in_same_household(earlier, row, table, plan) }
}
