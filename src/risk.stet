// Finds the rows that could still point to their respondents after the swaps.
import ./plan { Plan }
import ./survey { Survey }
import ./swaps { Swap }

pub table Reason | explanation: Str {
  no_partner     | "no suitable partner was left, so it's unchanged"
  traits_kept    | "it was swapped, but none of its identifying values changed"
  traits_moved   | "its identifying values are all together on its partner's row"
  crowd_shrank   | "it became rare when the rows like it were swapped"
}

// `row` is the respondent's row in the original table.
pub data RiskyRow { row: Int, reason: Reason }

// Returns the rows that are still risky, in order. `crowds` has each row's score before the swaps.
pub fn remaining_risks(
  before: Survey,
  after: Survey,
  plan: Plan,
  crowds: [Int],
  swaps: [Swap],
) -> List<RiskyRow> {
  claim lists_unswapped_risky_rows(result, crowds, plan, swaps)

  partners = partners_in(swaps, crowds.size)
  crowds_after = after.classes_by(plan.identifying).crowds()
  var risky = List<RiskyRow>()
  for row, crowd in crowds {
    if plan.is_risky(crowd) and partners[row] is none {
      risky.push(RiskyRow { row, reason: :no_partner })
      continue
    }

    holder = holder_of_traits(row, partners[row], before, after, plan) else continue
    if plan.is_risky(crowd) {
      risky.push(RiskyRow { row, reason: if holder == row { :traits_kept } else { :traits_moved } })
    } else if plan.is_risky(crowds_after[holder]) {
      risky.push(RiskyRow { row, reason: :crowd_shrank })
    }
  }

  risky
}

// A row is listed as having no partner exactly if its crowd is too small and it's in no swap.
pub spec fn lists_unswapped_risky_rows(
  risky: [RiskyRow],
  crowds: [Int],
  plan: Plan,
  swaps: [Swap],
) -> Bool {
  (every listed in risky { 0 <= listed.row < crowds.size }) and every row, crowd in crowds {
    risky.any(listed => listed.row == row and listed.reason is :no_partner)
      == (crowd < plan.min_crowd and not swaps.any(swap => swap.involves(row)))
  }
}

// Each row's partner, if it has one.
fn partners_in(swaps: [Swap], row_count: Size) -> List<Int?> {
  claim result.size == row_count
  claim every row, partner in result {
    (partner is not none) == swaps.any(swap => swap.involves(row))
  }

  var partners = List<Int?>.filled(row_count, none)
  for swap in swaps {
    partners[swap.first] = swap.second
    partners[swap.second] = swap.first
  }

  partners
}

// The released row that has all of this respondent's identifying values. It's none if they were
// split between two rows.
fn holder_of_traits(row: Int, partner: Int?, before: Survey, after: Survey, plan: Plan) -> Int? {
  other = partner else return row
  var are_on_own_row = true, are_on_partner = true
  for at, column in before.columns {
    if not plan.identifying.has(column.name) { continue }
    released = after.columns[at].values.of_row
    if released[row] != column.values.of_row[row] { are_on_own_row = false }
    if released[other] != column.values.of_row[row] { are_on_partner = false }
  }

  if are_on_own_row { row } else if are_on_partner { other } else { none }
}
