// What `protect` promises of its outcome, spelled out in the words of terms.stet. As there, nothing
// calls the package's code, and nothing is built, apart from the type of a swap.
import ./damage { ChangedCells }
import ./plan { Field, Plan }
import ./risk { Reason, RiskyRow }
import ./table { Table }
import ./terms {
  agree_on, are_near, are_peers, are_suited, crowd_by, crowd_of, do_match, exchanged_part,
  in_same_group, in_same_household, is_missing, is_numeric, is_swapped, kept_part, same_value,
}

// Two rows that exchange the fields in `plan.bundles[bundle]`. Rows count from 0. When two
// households trade, there's one of these for each pair of their members.
pub data Swap { first: Int, second: Int, bundle: Int }

pub spec fn Swap.involves(self, row: Int) -> Bool { row == @first or row == @second }

// The swap names a real bundle, and two different rows of one protected group.
pub spec fn Swap.fits(self, table: Table, plan: Plan) -> Bool {
  0 <= @first < table.rows.size
    and 0 <= @second < table.rows.size
    and @first != @second
    and 0 <= @bundle < plan.bundles.size
    and in_same_group(table.rows[@first], table.rows[@second], table.columns, plan)
}

// The two swaps exchange one bundle between the same two households.
pub spec fn Swap.is_alongside(self, other: Swap, table: Table, plan: Plan) -> Bool {
  @bundle == other.bundle
    and in_same_household(@first, other.first, table, plan)
    and in_same_household(@second, other.second, table, plan)
}

// What the returned table keeps

// In every protected group, each column has each value as many times after as before.
pub spec fn keeps_values_in_groups(plan: Plan, before: Table, after: Table) -> Bool {
  every member in before.rows {
    every column in 0..before.columns.size {
      every value: Text {
        tally(after, plan, member, column, value) == tally(before, plan, member, column, value)
      }
    }
  }
}

// The number of rows in `member`'s group that have this value in this column.
spec fn tally(table: Table, plan: Plan, member: [Text], column: Int, value: Text) -> Int {
  table.rows.count(
    row => in_same_group(row, member, table.columns, plan) and row.get(column) == value
  )
}

// Each swapped row has its partner's cells for the whole bundle. Every other cell is as it was.
pub spec fn differs_only_by(swaps: [Swap], plan: Plan, before: Table, after: Table) -> Bool {
  after.columns == before.columns
    and after.rows.size == before.rows.size
    and (every swap in swaps {
      swap.fits(before, plan)
        and has_bundle_from(
          after.rows[swap.first],
          before.rows[swap.first],
          before.rows[swap.second],
          before.columns,
          plan.bundles[swap.bundle],
        )
        and has_bundle_from(
          after.rows[swap.second],
          before.rows[swap.second],
          before.rows[swap.first],
          before.columns,
          plan.bundles[swap.bundle],
        )
    })
    and every row, cells in before.rows {
      swaps.any(swap => swap.involves(row)) or after.rows[row] == cells
    }
}

pub spec fn has_bundle_from(
  row: [Text],
  own: [Text],
  partner: [Text],
  columns: [Text],
  bundle: [Field],
) -> Bool {
  row.size == columns.size
    and own.size == columns.size
    and partner.size == columns.size
    and every at, name in columns {
      row[at] == if bundle.any(field => field.column == name) { partner[at] } else { own[at] }
    }
}

// Each number in `released` is within its field's rank limit of the one that the row really has.
pub spec fn keeps_rank_limits(plan: Plan, table: Table, released: Table) -> Bool {
  released.rows.size == table.rows.size and every row, cells in table.rows {
    every bundle in plan.bundles {
      every field in bundle { are_near(cells, released.rows[row], field, table, plan) }
    }
  }
}

// In every column of numbers, the same rows have a missing answer in both tables.
pub spec fn keeps_missing_answers(plan: Plan, table: Table, released: Table) -> Bool {
  released.rows.size == table.rows.size and every row, cells in table.rows {
    every at, name in table.columns {
      if is_numeric(name, plan) {
        cells.get(at) is some(before)
          and released.rows[row].get(at) is some(after)
          and is_missing(before, name, plan) == is_missing(after, name, plan)
      }
    }
  }
}

// The same rows live together in both tables.
pub spec fn keeps_households(plan: Plan, table: Table, released: Table) -> Bool {
  released.rows.size == table.rows.size and every a in 0..table.rows.size {
    every b in 0..table.rows.size {
      in_same_household(a, b, released, plan) == in_same_household(a, b, table, plan)
    }
  }
}

// Within each group, each value of a swapped field keeps its number of households of each make-up.
// The row at `example` stands for a group and a make-up.
pub spec fn keeps_census(plan: Plan, table: Table, released: Table) -> Bool {
  opaque

  every example in 0..table.rows.size {
    every at, name in table.columns {
      every value: Text {
        if is_swapped(name, plan) {
          range_list(0, table.rows.size)
              .count(row => is_counted(row, example, at, value, released, table, plan))
            == range_list(0, table.rows.size)
              .count(row => is_counted(row, example, at, value, table, table, plan))
        }
      }
    }
  }
}

// The row is the first of a household that has the example's group and make-up, and it has this
// value in `version` of the table.
pub spec fn is_counted(
  row: Int,
  example: Int,
  at: Int,
  value: Text,
  version: Table,
  table: Table,
  plan: Plan,
) -> Bool {
  is_first_member(row, table, plan)
    and are_peers(row, example, table, plan)
    and table.columns.get(at) is some(name)
    and version.rows.get(row)?.get(at) is some(cell)
    and same_value(cell, value, name, plan)
}

pub spec fn is_first_member(row: Int, table: Table, plan: Plan) -> Bool {
  not any earlier in 0..row { in_same_household(earlier, row, table, plan) }
}

// Who is swapped, and with whom

pub spec fn no_row_is_swapped_twice(swaps: [Swap]) -> Bool {
  every i, swap in swaps {
    swap.first != swap.second and every j in 0..i {
      not swaps[j].involves(swap.first) and not swaps[j].involves(swap.second)
    }
  }
}

// If a row is swapped, every member of its household exchanges the same bundle with a member of its
// partner's household.
pub spec fn keep_households_whole(swaps: [Swap], table: Table, plan: Plan) -> Bool {
  every swap in swaps {
    every member in 0..table.rows.size {
      (if in_same_household(member, swap.first, table, plan) {
        any other in swaps {
          other.first == member and other.is_alongside(swap, table, plan)
        }
      })
        and if in_same_household(member, swap.second, table, plan) {
          any other in swaps {
            other.second == member and other.is_alongside(swap, table, plan)
          }
        }
    }
  }
}

// Partners agree in the matching columns. Where several members do, the earliest go together.
pub spec fn pair_like_members(swaps: [Swap], table: Table, plan: Plan) -> Bool {
  every swap in swaps {
    do_match(swap.first, swap.second, table, plan) and every other in swaps {
      if other.is_alongside(swap, table, plan) and do_match(other.first, swap.first, table, plan) {
        (other.first < swap.first) == (other.second < swap.second)
      }
    }
  }
}

// Each pair suits each other for the bundle that they exchange.
pub spec fn are_suitable(swaps: [Swap], table: Table, plan: Plan) -> Bool {
  every swap in swaps {
    plan.bundles.get(swap.bundle) is some(bundle)
      and are_suited(swap.first, swap.second, bundle, table, plan)
  }
}

// If a row is risky and wasn't swapped, every household that would suit its own was taken.
pub spec fn leave_no_partner_unused(
  swaps: [Swap],
  crowds: [Int],
  table: Table,
  plan: Plan,
) -> Bool {
  every row, crowd in crowds {
    if crowd < plan.min_crowd and not swaps.any(swap => swap.involves(row)) {
      every partner in 0..table.rows.size {
        every bundle in plan.bundles {
          if are_suited(row, partner, bundle, table, plan) {
            swaps.any(swap => swap.involves(partner))
          }
        }
      }
    }
  }
}

// In each pair, the household that chose has a risky row.
pub spec fn are_for_risky_households(
  swaps: [Swap],
  crowds: [Int],
  table: Table,
  plan: Plan,
) -> Bool {
  every swap in swaps {
    any member, crowd in crowds {
      in_same_household(member, swap.first, table, plan) and crowd < plan.min_crowd
    }
  }
}

// Which rows are listed

// The list has each row that's still at risk, once, in order and with its reason.
pub spec fn lists_every_risk(
  risky: [RiskyRow],
  swaps: [Swap],
  plan: Plan,
  table: Table,
  released: Table,
) -> Bool {
  lists_risks_before(table.rows.size, risky, swaps, plan, table, released)
}

pub spec fn lists_risks_before(
  end: Int,
  risky: [RiskyRow],
  swaps: [Swap],
  plan: Plan,
  table: Table,
  released: Table,
) -> Bool {
  (every at, listed in risky {
    0 <= listed.row < end
      and listed.reason == risk_to(listed.row, swaps, plan, table, released)
      and every earlier in 0..at { risky[earlier].row < listed.row }
  })
    and every row in 0..end {
      risk_to(row, swaps, plan, table, released) is none or risky.any(listed => listed.row == row)
    }
}

// Why the released table could still point to this row's respondent, if it could.
pub spec fn risk_to(row: Int, swaps: [Swap], plan: Plan, table: Table, released: Table) -> Reason? {
  traits = table.rows.get(row) else return none
  partner = partner_of(row, swaps)
  was_rare = crowd_of(traits, table, plan) < plan.min_crowd
  if was_rare and partner is none { return :no_partner }

  are_kept = has_traits(row, traits, released, plan)
  are_moved = partner is some(other) and household_has_traits(other, traits, table, released, plan)
  if not are_kept and not are_moved {
    is_part_rare = any swap in swaps {
      swap.involves(row) and has_rare_part(row, swap, plan, table, released)
    }

    return if was_rare and is_part_rare { :part_rare } else { none }
  }

  if was_rare {
    return if are_kept { :traits_kept } else { :traits_moved }
  }

  if crowd_of(traits, released, plan) < plan.min_crowd { :crowd_shrank } else { none }
}

pub spec fn has_traits(row: Int, traits: [Text], table: Table, plan: Plan) -> Bool {
  table.rows.get(row) is some(cells)
    and agree_on(plan.identifying, cells, traits, table.columns, plan)
}

// Some member of this row's household has the traits in the released table.
pub spec fn household_has_traits(
  row: Int,
  traits: [Text],
  table: Table,
  released: Table,
  plan: Plan,
) -> Bool {
  any member in 0..table.rows.size {
    in_same_household(member, row, table, plan) and has_traits(member, traits, released, plan)
  }
}

// The row's swap divides the identifying columns, and few released rows have its true values in one
// of the two parts.
pub spec fn has_rare_part(row: Int, swap: Swap, plan: Plan, table: Table, released: Table) -> Bool {
  table.rows.get(row) is some(traits)
    and plan.bundles.get(swap.bundle) is some(bundle)
    and exchanged_part(bundle, plan).size > 0
    and kept_part(bundle, plan).size > 0
    and (crowd_by(exchanged_part(bundle, plan), traits, released, plan) < plan.min_crowd
      or crowd_by(kept_part(bundle, plan), traits, released, plan) < plan.min_crowd)
}

pub spec fn partner_of(row: Int, swaps: [Swap]) -> Int? {
  swap = swaps.first_where(swap => swap.involves(row)) else return none
  if swap.first == row { swap.second } else { swap.first }
}

// Each risky row is listed, or else it's hidden, and none of its identifying values is rare alone.
pub spec fn hides_unlisted_risky_rows(
  risky: [RiskyRow],
  swaps: [Swap],
  plan: Plan,
  table: Table,
  released: Table,
) -> Bool {
  every row, traits in table.rows {
    if crowd_of(traits, table, plan) < plan.min_crowd
        and not risky.any(listed => listed.row == row) {
      is_hidden(row, swaps, plan, table, released) and every name in plan.identifying {
        crowd_by([name], traits, released, plan) >= plan.min_crowd
      }
    }
  }
}

// The row was swapped, its identifying values were split so that no row of either household has
// them all, and neither part of them is rare in the released table.
pub spec fn is_hidden(row: Int, swaps: [Swap], plan: Plan, table: Table, released: Table) -> Bool {
  table.rows.get(row) is some(traits) and any swap in swaps {
    swap.involves(row)
      and not household_has_traits(swap.first, traits, table, released, plan)
      and not household_has_traits(swap.second, traits, table, released, plan)
      and plan.bundles.get(swap.bundle) is some(bundle)
      and crowd_by(exchanged_part(bundle, plan), traits, released, plan) >= plan.min_crowd
      and crowd_by(kept_part(bundle, plan), traits, released, plan) >= plan.min_crowd
  }
}

// What damage is reported

// Each swapped column is listed, with the number of rows that have another value there.
pub spec fn counts_changed_cells(
  listed: [ChangedCells],
  plan: Plan,
  table: Table,
  released: Table,
) -> Bool {
  (every entry in listed {
    is_swapped(entry.column, plan) and any at, name in table.columns {
      entry.column == name and entry.count == changes_in(at, plan, table, released)
    }
  })
    and every name in table.columns {
      if is_swapped(name, plan) { listed.any(entry => entry.column == name) }
    }
}

pub spec fn changes_in(at: Int, plan: Plan, table: Table, released: Table) -> Int {
  range_list(0, table.rows.size).count(row => has_changed(row, at, plan, table, released))
}

pub spec fn has_changed(row: Int, at: Int, plan: Plan, table: Table, released: Table) -> Bool {
  table.columns.get(at) is some(name)
    and table.rows.get(row)?.get(at) is some(before)
    and released.rows.get(row)?.get(at) is some(after)
    and not same_value(after, before, name, plan)
}
