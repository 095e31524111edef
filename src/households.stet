// Lines up the members of each household, so that two households can be compared and paired off.
import ./classes { Classes }
import ./plan { Plan }
import ./promises { Swap, keep_households_whole, no_row_is_swapped_twice, pair_like_members }
import ./survey { Survey, are_households_of }
import ./table { Table }
import ./terms { are_peers, do_match, have_same_make_up, in_same_household, members_like }

part proofs/households

// Households are numbered in the order of their first rows.
pub data Households {
  // Each household's rows. Those that agree in the matching columns are of one *kind*, and the rows
  // are in order of kind, and then of position. So in two households of one make-up, the members at
  // each place in these lists go together.
  members: List<List<Int>>,
  // A class for each household, which it shares with those of the same group and make-up.
  peers: Classes,
  // Each row's household.
  of_row: ProofOnly<List<Int>>,
}

// Two households that exchange the fields in `plan.bundles[bundle]`. A `Swap` is of two rows.
pub data Pair { chooser: Int, partner: Int, bundle: Int }

pub fn Households.of(survey: Survey, plan: ProofOnly<Plan>, table: ProofOnly<Table>) -> Households {
  proved require survey.describes(table, plan), are_households_of(survey.households, table, plan)
  claim result.describes(table, plan)

  kinds = survey.classes_by(:matching, plan, table).of_row
  members = line_up(survey.households, kinds)
  peers = peers_among(members, survey.groups.of_row, kinds)
  prove every own in members {
    every others in members {
      (kinds_of(own, kinds) == kinds_of(others, kinds))
        == have_same_make_up(own[0], others[0], table, plan)
    }
  } by {
    same_kinds_same_make_up(own, others, kinds, table, plan)
  }

  Households { members, peers, of_row: proof_only(survey.households.of_row) }
}

// Each household's rows, in order of kind and then of position.
fn line_up(households: Classes, kinds: [Int]) -> List<List<Int>> {
  proved require kinds.size == households.of_row.size
  claim are_members(result, households.of_row)
  claim every rows in result { is_lined_up(rows, kinds) }

  var members = List.filled(households.count, List<Int>())
  for row, household in households.of_row {
    invariant every done in 0..row {
      members.get(households.of_row[done]) is some(rows) and rows.has(done)
    }

    invariant every at, rows in members {
      every place, member in rows {
        0 <= member < row
          and households.of_row[member] == at
          and every earlier in 0..place { rows[earlier] < member }
      }
    }

    members[household].push(row)
  }

  spec unsorted = members
  for done, edit rows in members {
    invariant every at, now in members {
      if at < done {
        now.size > 0
          and is_lined_up(now, kinds)
          and (every row in now { unsorted[at].has(row) })
          and every row in unsorted[at] { now.has(row) }
      } else {
        now == unsorted[at]
      }
    }

    if rows.is_empty() { panic("every class has a row") }
    rows.sort_by_int(row => kinds[row])
  }

  members
}

// Households are in one class if they share a group, and their members line up kind by kind.
fn peers_among(members: [List<Int>], groups: [Int], kinds: [Int]) -> Classes {
  proved require groups.size == kinds.size
  proved require every rows in members {
    rows.size > 0 and every row in rows { 0 <= row < kinds.size }
  }

  claim result.of_row.size == members.size
  claim every a, own in members {
    every b, others in members {
      result.has_together(a, b)
        == (groups[own[0]] == groups[others[0]] and kinds_of(own, kinds) == kinds_of(others, kinds))
    }
  }

  // The keys are made first, since an importer's proof doesn't assume that a closure returns.
  keys = members.map(rows => (groups[rows[0]], rows.map(row => kinds[row])))
  Classes.by_key(members.size, household => keys[household])
}

// Each household's score, which is its rarest member's.
pub fn Households.scores(self, crowds: [Int]) -> List<Int> {
  claim @are_scores(result, crowds)

  @members.map(rows => crowds[rows.min_by(row => crowds[row]) else panic("no household is empty")])
}

// Each household's value, given each row's in something that all its members share.
pub fn Households.shared(self, values: [Int]) -> List<Int> {
  claim result.size == @members.size
  claim every household, value in result { values.get(@head(household)) == value }

  @members.map(rows => values[rows[0]])
}

// Turns pairs of households into swaps of their members.
pub fn Households.pair_off(
  self,
  pairs: [Pair],
  plan: ProofOnly<Plan>,
  table: ProofOnly<Table>,
) -> List<Swap> {
  proved require @describes(table, plan), no_household_is_paired_twice(pairs)
  proved require every pair in pairs { @peers.has_together(pair.chooser, pair.partner) }
  claim no_row_is_swapped_twice(result)
  claim @are_paired_off(result, pairs)

  var swaps = List<Swap>()
  for pair in pairs {
    prove every swap in swaps {
      not pair.involves(@of_row[swap.first]) and not pair.involves(@of_row[swap.second])
    }

    spec earlier = swaps
    for place, first in @members[pair.chooser] {
      invariant swaps.size == earlier.size + place and earlier.is_prefix_of(swaps)
      invariant every at in earlier.size..swaps.size {
        @is_swap_at(at - earlier.size, swaps[at], pair)
      }

      swaps.push(Swap { first, second: @members[pair.partner][place], bundle: pair.bundle })
    }
  }

  swaps
}
