// Decides which households are swapped, and with whom.
import ./axes { are_matched }
import ./demands { are_demands_of, axes_for }
import ./dice { Dice }
import ./households { Households, Pair, no_household_is_paired_twice }
import ./plan { Plan }
import ./pool { Pool }
import ./promises {
  Swap, are_for_risky_households, are_suitable, keep_households_whole, leave_no_partner_unused,
  no_row_is_swapped_twice, pair_like_members,
}
import ./survey { Survey, are_households_of }
import ./table { Table }
import ./terms { are_suited, has_whole_households, members_suit_alike }

part proofs/pairing

// There's a pool for each bundle, and a household that's paired leaves them all.
type Pairing { pools: List<Pool>, is_paired: List<Bool>, pairs: List<Pair> = [], dice: Dice }
  // The pools, the flags and the pairs agree on which households are free.
  claim every pool in @pools {
    pool.is_valid(@is_paired.size)
      and every household, is_paired in @is_paired { pool.tree.is_free(household) != is_paired }
  }
  claim every household, is_paired in @is_paired {
    is_paired == @pairs.any(pair => pair.involves(household))
  }
  // Each pair met the demands of its bundle.
  claim every pair in @pairs {
    0 <= pair.chooser < @is_paired.size
      and 0 <= pair.partner < @is_paired.size
      and 0 <= pair.bundle < @pools.size
      and are_matched(pair.chooser, pair.partner, @pools[pair.bundle].tree.axes)
  }
  // No household is in two pairs, or can be drawn as its own partner.
  claim no_household_is_paired_twice(@pairs)
  claim every pool in @pools {
    every household in 0..@is_paired.size { not are_matched(household, household, pool.tree.axes) }
  }

// Draws a partner for each risky household that has one, and then for the plan's share of the
// others. `crowds` has each row's score, and the result pairs the members' rows.
pub fn draw_swaps(
  survey: Survey,
  plan: Plan,
  crowds: [Int],
  seed: [u8],
  table: ProofOnly<Table>,
) -> List<Swap> {
  proved require survey.describes(table, plan), crowds.size == table.rows.size, seed.size > 0
  proved require are_households_of(survey.households, table, plan),
    has_whole_households(table, plan)
  claim no_row_is_swapped_twice(result)
  claim are_suitable(result, table, plan)
  claim keep_households_whole(result, table, plan), pair_like_members(result, table, plan)
  claim leave_no_partner_unused(result, crowds, table, plan)
  claim plan.extra_rate > 0.0 or are_for_risky_households(result, crowds, table, plan)

  households = Households.of(survey, proof_only(plan), table)
  scores = households.scores(crowds)
  pairs = pair_households(survey, households, plan, scores, seed, table)

  // Suitable households have one make-up, so their members line up.
  prove every pair in pairs { households.peers.has_together(pair.chooser, pair.partner) }
  swaps = households.pair_off(pairs, proof_only(plan), table)
  proof households.stay_whole(swaps, pairs, table, plan)
  proof households.pair_in_order(swaps, pairs, table, plan)
  proof members_are_suitable(swaps, pairs, households, table, plan)
  proof members_leave_no_partner(swaps, pairs, scores, crowds, households, table, plan)
  proof members_are_for_risk(swaps, pairs, scores, crowds, households, table, plan)
  swaps
}

// The same draw, as pairs of households. `scores` has each household's.
fn pair_households(
  survey: Survey,
  households: Households,
  plan: Plan,
  scores: [Int],
  seed: [u8],
  table: ProofOnly<Table>,
) -> List<Pair> {
  proved require survey.describes(table, plan), households.describes(table, plan)
  proved require scores.size == households.members.size, seed.size > 0
  claim no_household_is_paired_twice(result)
  claim are_suitable_pairs(result, households, table, plan)
  claim leave_no_household_unused(result, scores, households, table, plan)
  claim plan.extra_rate > 0.0 or are_chosen_by_risky(result, scores, plan)

  bundles = List.filled_by(plan.bundles.size, bundle => bundle)
  var pairing = Pairing {
    pools: bundles.map(
      bundle => Pool.new(scores.size, axes_for(bundle, survey, households, plan, table))
    ),
    is_paired: List.filled(scores.size, false),
    dice: Dice.new(seed),
  }

  spec start = pairing

  // The rarest households choose first, while there's most choice. Ties go in a random order.
  var choosers = List.filled_by(scores.size, household => household)
  pairing.dice.shuffle(edit choosers)
  var risky = choosers.filter(household => plan.is_risky(scores[household]))
  risky.sort_by_int(household => scores[household])

  // Only a bundle with an identifying column can break up a rare combination, so every risky
  // household gets to try those before any is used up as a partner for another bundle.
  identifying = bundles.filter(bundle => survey.has_any(:exchanged_traits(bundle)))
  others = bundles.filter(bundle => not identifying.has(bundle))
  prove every household, score in scores {
    if score < plan.min_crowd { choosers.has(household) and risky.has(household) }
  }

  pairing.find_partners(risky, identifying)
  pairing.find_partners(risky, others)

  for household in choosers {
    if not plan.is_risky(scores[household]) and pairing.dice.chance(plan.extra_rate) {
      pairing.find_partner(household, bundles)
    }
  }

  // Households only ever leave the pools, so one that found no partner earlier would find none now.
  prove pairing.follows(start)
  prove every household in risky {
    pairing.is_settled(household, identifying) and pairing.is_settled(household, others)
  }

  prove every household, score in scores {
    every bundle in 0..plan.bundles.size {
      every partner in 0..scores.size {
        if score < plan.min_crowd
            and are_matched(household, partner, pairing.pools[bundle].tree.axes) {
          pairing.is_paired[household] or pairing.is_paired[partner]
        }
      }
    }
  }

  prove every at, pool in pairing.pools {
    are_demands_of(pool.tree.axes, plan.bundles[at], households, table, plan)
  }

  prove every household, score in scores {
    every bundle in plan.bundles {
      every partner in 0..scores.size {
        if score < plan.min_crowd
            and are_suited(
              households.head(household),
              households.head(partner),
              bundle,
              table,
              plan,
            ) {
          pairing.is_paired[household] or pairing.is_paired[partner]
        }
      }
    }
  }

  pairing.pairs
}

fn Pairing.find_partners(edit self, choosers: [Int], bundles: [Int]) {
  claim @follows(old self)
  claim every household in choosers { @is_settled(household, bundles) }
  claim every pair in @pairs { (old @pairs).has(pair) or choosers.has(pair.chooser) }

  for household in choosers { @find_partner(household, bundles) }
}

// Tries the bundles in a random order, and pairs the household by the first that offers a partner.
fn Pairing.find_partner(edit self, household: Int, bundles: [Int]) {
  claim @is_settled(household, bundles)
  claim every pair in @pairs { (old @pairs).has(pair) or pair.chooser == household }
  claim @follows(old self)

  if @is_paired[household] { return }

  var shuffled = copy bundles
  @dice.shuffle(edit shuffled)
  for tried, bundle in shuffled {
    invariant @is_settled(household, shuffled[..tried])

    partner = @pools[bundle].draw(household, edit @dice) else continue
    @pairs.push(Pair { chooser: household, partner, bundle })
    @is_paired[household] = true
    @is_paired[partner] = true
    for done, edit pool in @pools {
      invariant every at, now in @pools {
        now.is_valid(@is_paired.size)
          and now.tree.axes == (old @pools)[at].tree.axes
          and every other, was_paired in old @is_paired {
            now.tree.is_free(other) != if at < done { @is_paired[other] } else { was_paired }
          }
      }

      pool.remove(household)
      pool.remove(partner)
    }

    return
  }
}
