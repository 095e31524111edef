// Decides which rows are swapped, and with whom.
import ./dice { Dice }
import ./plan { Field, Plan }
import ./pool { Axis, Pool, are_matched }
import ./survey { Survey }
import ./swaps { Swap }
import ./table { Table }

// There's a pool for each bundle, and a row that's swapped leaves them all.
type Pairing { pools: List<Pool>, is_swapped: List<Bool>, swaps: List<Swap> = [], dice: Dice }
  claim every pool in @pools {
    pool.is_valid(@is_swapped.size)
      and every row, is_swapped in @is_swapped { pool.is_free(row) != is_swapped }
  }
  claim every row, is_swapped in @is_swapped {
    is_swapped == @swaps.any(swap => swap.involves(row))
  }
  claim every swap in @swaps {
    0 <= swap.first < @is_swapped.size
      and 0 <= swap.second < @is_swapped.size
      and 0 <= swap.bundle < @pools.size
      and are_matched(swap.first, swap.second, @pools[swap.bundle].axes)
  }

// The row is swapped, or none of these bundles has a free partner for it.
spec fn Pairing.is_settled(self, row: Int, bundles: [Int]) -> Bool {
  0 <= row < @is_swapped.size
    and (@is_swapped[row] or every bundle in bundles {
      0 <= bundle < @pools.size and every other, is_swapped in @is_swapped {
        is_swapped or not are_matched(row, other, @pools[bundle].axes)
      }
    })
}

// Draws a partner for each risky row that has one, and then for the plan's share of the others.
// `crowds` has each row's score.
pub fn draw_swaps(
  survey: Survey,
  plan: Plan,
  crowds: [Int],
  seed: [u8],
  table: ProofOnly<Table>,
) -> List<Swap> {
  proved require survey.describes(table, plan)

  var pairing = Pairing {
    pools: plan.bundles.map(
      bundle => Pool.new(survey.row_count, demands(survey, plan, bundle, table))
    ),
    is_swapped: List.filled(survey.row_count, false),
    dice: Dice.new(seed),
  }

  // The rarest rows choose first, while there's most choice. Ties go in a random order.
  var rows = List.filled_by(survey.row_count, row => row)
  pairing.dice.shuffle(edit rows)
  var risky = rows.filter(row => plan.is_risky(crowds[row]))
  risky.sort_by_int(row => crowds[row])

  // Only a bundle with an identifying column can break up a rare combination, so every risky row
  // gets to try those before any is used up as a partner for another bundle.
  bundles = List.filled_by(plan.bundles.size, bundle => bundle)
  identifying = bundles.filter(bundle => not traits_in(plan.bundles[bundle], plan).is_empty())
  others = bundles.filter(bundle => not identifying.has(bundle))
  for row in risky { pairing.find_partner(row, identifying) }
  for row in risky { pairing.find_partner(row, others) }

  for row in rows {
    if not plan.is_risky(crowds[row]) and pairing.dice.chance(plan.extra_rate) {
      pairing.find_partner(row, bundles)
    }
  }

  pairing.swaps
}

// Tries the bundles in a random order, and pairs the row by the first that offers a partner.
fn Pairing.find_partner(edit self, row: Int, bundles: [Int]) {
  claim @is_settled(row, bundles)
  claim @pools.size == old @pools.size
    and every at, pool in @pools { pool.axes == (old @pools)[at].axes }
  claim @is_swapped.size == old @is_swapped.size
  claim every other, was_swapped in old @is_swapped {
    if was_swapped { @is_swapped[other] }
  }

  if @is_swapped[row] { return }

  var shuffled = copy bundles
  @dice.shuffle(edit shuffled)
  for tried, bundle in shuffled {
    invariant @pools == old @pools and @is_swapped == old @is_swapped and @swaps == old @swaps
    invariant @is_settled(row, shuffled[..tried])

    partner = @pools[bundle].draw(row, edit @dice) else continue
    @swaps.push(Swap { first: row, second: partner, bundle })
    @is_swapped[row] = true
    @is_swapped[partner] = true
    for done, edit pool in @pools {
      invariant @pools.size == old @pools.size
      invariant every at, now in @pools {
        now.is_valid(@is_swapped.size)
          and now.axes == (old @pools)[at].axes
          and every other, was_swapped in old @is_swapped {
            now.is_free(other) != if at < done { @is_swapped[other] } else { was_swapped }
          }
      }

      pool.remove(row)
      pool.remove(partner)
    }

    return
  }
}

// What makes a partner suitable for this bundle.
fn demands(survey: Survey, plan: Plan, bundle: [Field], table: ProofOnly<Table>) -> List<Axis> {
  proved require survey.describes(table, plan)
  claim every axis in result { axis.values.size == survey.row_count }

  // A swap of equal values would protect nobody. If the bundle has identifying columns, one of
  // those has to change.
  traits = traits_in(bundle, plan)
  to_change = if traits.is_empty() { bundle.map(field => field.column) } else { traits }
  var axes: List<Axis> = [
    Axis { values: survey.groups.of_row, demand: :within(0) },
    Axis { values: survey.classes_by(to_change).of_row, demand: :different },
  ]

  for field in bundle {
    limit = field.rank_limit else continue
    ranks = survey.ranks(field.column, proof_only(plan), table)

    // A blank is near no number, so it only pairs with another blank.
    axes.push(Axis { values: ranks.map(rank => Int(rank is none)), demand: :within(0) })
    axes.push(Axis { values: ranks.map(rank => rank else 0), demand: :within(limit) })
  }

  axes
}

// The bundle's identifying columns.
fn traits_in(bundle: [Field], plan: Plan) -> List<Text> {
  bundle.map(field => field.column).filter(name => plan.identifying.has(name))
}
