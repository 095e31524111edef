// What a pairing has settled so far, and what its pools stand for. Nothing here is built.
part of pairing

// The demands are as they were, and a household that was paired still is.
spec fn Pairing.follows(self, earlier: Pairing) -> Bool {
  @pools.size == earlier.pools.size
    and (every at, pool in @pools { pool.tree.axes == earlier.pools[at].tree.axes })
    and @is_paired.size == earlier.is_paired.size
    and every household, was_paired in earlier.is_paired {
      if was_paired { @is_paired[household] }
    }
}

// The household is paired, or none of these bundles has a free partner for it.
spec fn Pairing.is_settled(self, household: Int, bundles: [Int]) -> Bool {
  0 <= household < @is_paired.size
    and (@is_paired[household] or every bundle in bundles {
      0 <= bundle < @pools.size and every other, is_paired in @is_paired {
        is_paired or not are_matched(household, other, @pools[bundle].tree.axes)
      }
    })
}

// These three say of pairs of households what `draw_swaps` claims of their members.
spec fn are_suitable_pairs(
  pairs: [Pair],
  households: Households,
  table: Table,
  plan: Plan,
) -> Bool {
  every pair in pairs {
    0 <= pair.chooser < households.members.size
      and 0 <= pair.partner < households.members.size
      and plan.bundles.get(pair.bundle) is some(bundle)
      and are_suited(
        households.head(pair.chooser),
        households.head(pair.partner),
        bundle,
        table,
        plan,
      )
  }
}

spec fn leave_no_household_unused(
  pairs: [Pair],
  scores: [Int],
  households: Households,
  table: Table,
  plan: Plan,
) -> Bool {
  every own, score in scores {
    if score < plan.min_crowd and not pairs.any(pair => pair.involves(own)) {
      every other in 0..scores.size {
        every bundle in plan.bundles {
          if are_suited(households.head(own), households.head(other), bundle, table, plan) {
            pairs.any(pair => pair.involves(other))
          }
        }
      }
    }
  }
}

spec fn are_chosen_by_risky(pairs: [Pair], scores: [Int], plan: Plan) -> Bool {
  every pair in pairs {
    scores.get(pair.chooser) is some(score) and score < plan.min_crowd
  }
}

// Two rows suit each other exactly if the heads of their households do.
proof fn heads_speak_for(
  row: Int,
  partner: Int,
  bundle: Int,
  households: Households,
  table: Table,
  plan: Plan,
) {
  require households.lists_members(table, plan), has_whole_households(table, plan)
  require 0 <= row < table.rows.size,
    0 <= partner < table.rows.size,
    0 <= bundle < plan.bundles.size

  spec own = households.head(households.of_row[row])
  spec other = households.head(households.of_row[partner])
  claim are_suited(row, partner, plan.bundles[bundle], table, plan)
    == are_suited(own, other, plan.bundles[bundle], table, plan)

  if are_suited(row, partner, plan.bundles[bundle], table, plan) {
    members_suit_alike(row, own, partner, bundle, table, plan)
    members_suit_alike(partner, other, own, bundle, table, plan)
  } else if are_suited(own, other, plan.bundles[bundle], table, plan) {
    members_suit_alike(own, row, other, bundle, table, plan)
    members_suit_alike(other, partner, row, bundle, table, plan)
  }
}

proof fn members_are_suitable(
  swaps: [Swap],
  pairs: [Pair],
  households: Households,
  table: Table,
  plan: Plan,
) {
  require households.lists_members(table, plan), has_whole_households(table, plan)
  require households.are_paired_off(swaps, pairs),
    are_suitable_pairs(pairs, households, table, plan)
  claim are_suitable(swaps, table, plan)

  prove every swap in swaps {
    plan.bundles.get(swap.bundle) is some(bundle)
      and are_suited(swap.first, swap.second, bundle, table, plan)
  } by {
    heads_speak_for(swap.first, swap.second, swap.bundle, households, table, plan)
  }
}

proof fn members_leave_no_partner(
  swaps: [Swap],
  pairs: [Pair],
  scores: [Int],
  crowds: [Int],
  households: Households,
  table: Table,
  plan: Plan,
) {
  require households.describes(table, plan), has_whole_households(table, plan)
  require households.are_paired_off(swaps, pairs),
    households.are_scores(scores, crowds),
    crowds.size == table.rows.size
  require every pair in pairs { households.peers.has_together(pair.chooser, pair.partner) }
  require leave_no_household_unused(pairs, scores, households, table, plan)
  claim leave_no_partner_unused(swaps, crowds, table, plan)

  households.members_follow(swaps, pairs, table, plan)
  prove every row, household in households.of_row {
    scores[household] <= crowds[row]
      and if pairs.any(pair => pair.involves(household)) { swaps.any(swap => swap.involves(row)) }
  }

  prove every row, crowd in crowds {
    every partner in 0..table.rows.size {
      every bundle in 0..plan.bundles.size {
        if crowd < plan.min_crowd and are_suited(row, partner, plan.bundles[bundle], table, plan) {
          swaps.any(swap => swap.involves(row)) or swaps.any(swap => swap.involves(partner))
        }
      }
    }
  } by {
    heads_speak_for(row, partner, bundle, households, table, plan)
  }
}

proof fn members_are_for_risk(
  swaps: [Swap],
  pairs: [Pair],
  scores: [Int],
  crowds: [Int],
  households: Households,
  table: Table,
  plan: Plan,
) {
  require households.lists_members(table, plan)
  require households.are_paired_off(swaps, pairs), households.are_scores(scores, crowds)
  claim if are_chosen_by_risky(pairs, scores, plan) {
    are_for_risky_households(swaps, crowds, table, plan)
  }
}
