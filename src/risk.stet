// Finds the rows that could still point to their respondents after the swaps.
import ./following { are_comparable }
import ./plan { Field, Plan }
import ./promises {
  Swap, differs_only_by, has_bundle_from, has_rare_part, has_traits, hides_unlisted_risky_rows,
  household_has_traits, is_hidden, keeps_households, lists_every_risk, lists_risks_before,
  no_row_is_swapped_twice, partner_of, risk_to,
}
import ./roles { Selection }
import ./scoring { crowds_by, scores_in }
import ./survey { Survey, are_households_of }
import ./table { Table }
import ./terms {
  are_crowds_of, crowd_by, crowd_of, exchanged_part, fewer_columns_larger_crowd,
  has_whole_households, in_same_household, is_swapped, kept_part, same_value,
  same_values_same_crowd,
}

part proofs/risk

pub table Reason | explanation: Str {
  no_partner     | "no suitable partner was left, so it's unchanged"
  traits_kept    | "it was swapped, but none of its identifying values changed"
  traits_moved   | "its identifying values are all together on its partner's row"
  crowd_shrank   | "it became rare when the rows like it were swapped"
  part_rare      | "some of its identifying values are still together, and are rare by themselves"
}

// `row` is the respondent's row in the original table.
pub data RiskyRow { row: Int, reason: Reason }

// Returns the rows that are still risky, in order. `crowds` has each row's score before the swaps.
pub fn remaining_risks(
  before: Survey,
  after: Survey,
  plan: Plan,
  crowds: [Int],
  swaps: [Swap],
  table: ProofOnly<Table>,
  released: ProofOnly<Table>,
) -> List<RiskyRow> {
  proved require are_comparable(before, after, table, released, plan),
    are_crowds_of(crowds, table, plan)
  proved require are_households_of(before.households, table, plan)
  proved require no_row_is_swapped_twice(swaps), differs_only_by(swaps, plan, table, released)
  claim lists_every_risk(result, swaps, plan, table, released)

  partners = partners_in(swaps, crowds.size)
  holders = holders_of_traits(partners, before, after, plan, table, released)
  crowds_after = scores_in(after, proof_only(plan), released)
  rare_parts = rare_parts_in(swaps, after, plan, table, released)
  var risky = List<RiskyRow>()
  for row, crowd in crowds {
    invariant lists_risks_before(row, risky, swaps, plan, table, released)

    if plan.is_risky(crowd) and partners[row] is none {
      risky.push(RiskyRow { row, reason: :no_partner })
      continue
    }

    holder = holders[row] else {
      if plan.is_risky(crowd) and rare_parts[row] {
        risky.push(RiskyRow { row, reason: :part_rare })
      }

      continue
    }

    prove crowds_after[holder] == crowd_of(table.rows[row], released, plan) by {
      same_values_same_crowd(
        plan.identifying,
        released.rows[holder],
        table.rows[row],
        released,
        plan,
      )
    }

    if plan.is_risky(crowd) {
      risky.push(RiskyRow { row, reason: if holder == row { :traits_kept } else { :traits_moved } })
    } else if plan.is_risky(crowds_after[holder]) {
      risky.push(RiskyRow { row, reason: :crowd_shrank })
    }
  }

  risky
}

// Each row's partner, if it has one.
fn partners_in(swaps: [Swap], row_count: Size) -> List<Int?> {
  proved require no_row_is_swapped_twice(swaps)
  claim result.size == row_count
  claim every row, partner in result { partner == partner_of(row, swaps) }

  var partners = List<Int?>.filled(row_count, none)
  for swap in swaps {
    partners[swap.first] = swap.second
    partners[swap.second] = swap.first
  }

  partners
}

// For each respondent, the row that has all their identifying values after the swaps. That's their
// own row if it can be, or else one in their partner's household. It's none if they were split.
fn holders_of_traits(
  partners: [Int?],
  before: Survey,
  after: Survey,
  plan: Plan,
  table: ProofOnly<Table>,
  released: ProofOnly<Table>,
) -> List<Int?> {
  proved require are_comparable(before, after, table, released, plan)
  proved require are_households_of(before.households, table, plan), partners.size == table.rows.size
  proved require every row, partner in partners {
    if partner is some(other) {
      0 <= other < table.rows.size
    } else {
      has_traits(row, table.rows[row], released, plan)
    }
  }

  claim result.size == partners.size
  claim every row, holder in result { is_holder(holder, row, partners[row], plan, table, released) }

  traits = before.positions_of(:traits)
  prove every holder in 0..table.rows.size {
    every row, cells in table.rows {
      (after.classes_at(holder, traits) == before.classes_at(row, traits))
        == has_traits(holder, cells, released, plan)
    }
  } by {
    same_classes_same_traits(holder, row, traits, before, after, plan, table, released)
  }

  // Searching a household for each member would take quadratic time if it's huge. Where every row
  // lives alone, there's nobody to look up but the partner.
  households = before.households.of_row
  members = if plan.household is none { Map() } else { index_members(households, after, traits) }
  var holders = List<Int?>()
  for row, partner in partners {
    // Each row so far has its holder.
    invariant holders.size == row and every done, holder in holders {
      is_holder(holder, done, partners[done], plan, table, released)
    }

    other = partner else {
      holders.push(row)
      continue
    }

    values = before.values_of(row, traits)
    holder: Int? = if after.values_of(row, traits) == values {
      row
    } else if after.values_of(other, traits) == values {
      other
    } else {
      members.get((households[other], values))
    }

    prove if holder is some(found) {
      has_traits(found, table.rows[row], released, plan)
        and (found == row or in_same_household(found, other, table, plan))
    }

    prove if holder is none {
      every member in 0..table.rows.size {
        if households[member] == households[other] {
          after.classes_at(member, traits) != before.classes_at(row, traits)
        }
      }
    }

    prove is_holder(holder, row, partner, plan, table, released)
    holders.push(holder)
  }

  holders
}

// For each household, a member with each of its combinations of values in these columns.
fn index_members(
  households: [Int],
  survey: Survey,
  positions: [Int],
) -> Map<(Int, List<Int>), Int> {
  claim indexes_members_before(households.size, result, households, survey, positions)

  var members = Map<(Int, List<Int>), Int>()
  for row, household in households { members[(household, survey.values_of(row, positions))] = row }

  members
}

// For each row, whether its swap divided its identifying values and left one part of them rare.
fn rare_parts_in(
  swaps: [Swap],
  after: Survey,
  plan: Plan,
  table: ProofOnly<Table>,
  released: ProofOnly<Table>,
) -> List<Bool> {
  proved require after.describes(released, plan)
  proved require no_row_is_swapped_twice(swaps), differs_only_by(swaps, plan, table, released)
  claim result.size == table.rows.size
  claim every swap in swaps { marks_rare_parts(result, swap, plan, table, released) }

  var is_rare = List.filled(after.row_count, false)
  for at, bundle in plan.bundles {
    (exchanged, kept) = (Selection.exchanged_traits(at), Selection.kept_traits(at))
    proof after.finds_parts(at, released, plan)
    if not after.has_any(exchanged) or not after.has_any(kept) { continue }

    // A respondent's kept part is still on their own row, and the other is on their partner's.
    kept_crowds = crowds_by(after, kept, proof_only(plan), released)
    exchanged_crowds = crowds_by(after, exchanged, proof_only(plan), released)
    for done, swap in swaps {
      invariant every i, other in swaps {
        if other.bundle < at or (other.bundle == at and i < done) {
          marks_rare_parts(is_rare, other, plan, table, released)
        } else {
          not is_rare[other.first] and not is_rare[other.second]
        }
      }

      if swap.bundle != at { continue }
      proof parts_stay_whole(swap.first, swap.second, bundle, plan, table, released)
      proof parts_stay_whole(swap.second, swap.first, bundle, plan, table, released)
      is_rare[swap.first] =
        plan.is_risky(min(kept_crowds[swap.first], exchanged_crowds[swap.second]))
      is_rare[swap.second] =
        plan.is_risky(min(kept_crowds[swap.second], exchanged_crowds[swap.first]))
    }
  }

  is_rare
}
