// Protects a table before release, by exchanging values between similar rows at random. It gives no
// formal guarantee of privacy.

pub module

import ./src/damage as damages
import ./src/following
import ./src/pairing
import ./src/plan as plans
import ./src/problem
import ./src/promises
import ./src/proofs/census
import ./src/reading
import ./src/risk
import ./src/scoring
import ./src/swaps as swapping
import ./src/table as tables
import ./src/terms

// What a caller supplies.
pub type Table = tables.Table
pub type Plan = plans.Plan
pub type Field = plans.Field
pub type MissingCodes = plans.MissingCodes
pub type RankLimit = plans.RankLimit
pub type CrowdSize = plans.CrowdSize
pub type Probability = plans.Probability

// What it gets back.
pub type Problem = problem.Problem
pub type Swap = promises.Swap
pub type RiskyRow = risk.RiskyRow
pub type Reason = risk.Reason
pub type Damage = damages.Damage
pub type ChangedCells = damages.ChangedCells
pub type CountShift = damages.CountShift
pub type MeanShift = damages.MeanShift
pub type MovedMean = damages.MovedMean
pub type CorrelationShift = damages.CorrelationShift

// Only `table` is for release, once its rows are sorted. The rest is confidential, since it says
// which rows to trust.
pub data Outcome {
  // The altered table, with its rows and columns in their original order. That order can undo the
  // swaps, so release `table.rows.sorted()`, and no serial number that follows the old order.
  table: Table,
  // Each row's score in the original table, as `crowds` gives it.
  crowds: List<Int>,
  swaps: List<Swap>,
  // The rows that still have a `Reason` to be risky, in order. Others may be recognized too.
  risky: List<RiskyRow>,
  damage: Damage,
}

// Swaps the plan's fields between risky households and random partners in their groups. Unless
// the plan names a household column, each row is a household of one.
//
// The same table, plan and seed give the same outcome. Whoever knows the seed may be able to undo
// the swaps, so use `Random.bytes(32)`, and keep it secret. An empty seed is refused.
pub fn protect(table: Table, plan: Plan, seed: [u8]) -> Outcome fails Problem {
  // It only fails for a malformed table, a plan that doesn't fit it, a household that's blank or
  // whose members differ, long numbers that clash, or an empty seed.
  claim succeeds == (terms.is_acceptable(table, plan) and seed.size > 0)

  // Every column keeps exactly the same values within each protected group.
  claim if succeeds { promises.keeps_values_in_groups(plan, table, result.table) }

  // Linked fields move together between two rows of one group, and nothing else moves.
  claim if succeeds {
    promises.differs_only_by(result.swaps, plan, table, result.table)
  }

  // No row is swapped twice.
  claim if succeeds { promises.no_row_is_swapped_twice(result.swaps) }

  // A household is never split. All its members exchange one bundle with one other household, or
  // none is swapped.
  claim if succeeds { promises.keep_households_whole(result.swaps, table, plan) }

  // So no household ends up in two towns. The returned table has the same households, and their
  // members still agree in every swapped field.
  claim if succeeds {
    promises.keeps_households(plan, table, result.table)
      and terms.has_whole_households(result.table, plan)
  }

  // Within each group, each value of a swapped field keeps its number of households of each
  // make-up.
  claim if succeeds { promises.keeps_census(plan, table, result.table) }

  // Partners agree in the matching columns, and the earliest of those who agree go together.
  claim if succeeds { promises.pair_like_members(result.swaps, table, plan) }

  // Partners are in two households of one make-up. They share a group, differ where it matters, and
  // are within every rank limit.
  claim if succeeds { promises.are_suitable(result.swaps, table, plan) }

  // No number in the returned table is beyond the rank limit of the true one.
  claim if succeeds { promises.keeps_rank_limits(plan, table, result.table) }

  // A real number is never replaced by a missing answer, nor a missing answer by a real number.
  claim if succeeds { promises.keeps_missing_answers(plan, table, result.table) }

  // A risky row is never left unswapped while a suitable household is free.
  claim if succeeds {
    promises.leave_no_partner_unused(result.swaps, result.crowds, table, plan)
  }

  // Unless the plan asks for extra swaps, every swap is for a household with a risky row.
  claim if succeeds and plan.extra_rate == 0.0 {
    promises.are_for_risky_households(result.swaps, result.crowds, table, plan)
  }

  // A row's score is the number of rows in the table that have its identifying values.
  claim if succeeds { terms.are_crowds_of(result.crowds, table, plan) }

  // A risky row with no suitable partner is always listed.
  claim if succeeds {
    every row, cells in table.rows {
      if terms.crowd_of(cells, table, plan) < plan.min_crowd
          and not terms.has_suitable_partner(row, table, plan) {
        result.risky.any(listed => listed.row == row and listed.reason is :no_partner)
      }
    }
  }

  // The rows that are listed are those that a `Reason` describes, judged by the returned table.
  claim if succeeds {
    promises.lists_every_risk(result.risky, result.swaps, plan, table, result.table)
  }

  // A risky row is only off the list if it was split into two parts that are both common. So
  // none of its identifying values is rare by itself, as the job of the table's only judge is.
  claim if succeeds {
    promises.hides_unlisted_risky_rows(result.risky, result.swaps, plan, table, result.table)
  }

  // The changed cells are those in which the returned table differs. The rest of the damage is
  // measured on the same two tables, but its arithmetic is only tested.
  claim if succeeds {
    promises.counts_changed_cells(result.damage.changed_cells, plan, table, result.table)
  }

  survey = reading.read_survey(table, plan)
  if seed.is_empty() { fail :empty_seed }

  scores = scoring.scores_in(survey, proof_only(plan), proof_only(table))
  swaps = pairing.draw_swaps(survey, plan, scores, seed, proof_only(table))
  if not swapping.are_sound(table, plan, swaps) { panic("partners are free, and share a group") }

  prove every swap in swaps {
    terms.has_suitable_partner(swap.first, table, plan)
      and terms.has_suitable_partner(swap.second, table, plan)
  } by {
    terms.suiting_is_mutual(swap.first, swap.second, plan.bundles[swap.bundle], table, plan)
  }

  // The code makes this table last, when the rest has stopped needing memory.
  spec released = swapping.exchange(table, plan, swaps)
  proof swapping.suitable_swaps_keep_rank_limits(swaps, plan, table, released)
  proof swapping.missing_answers_stay(swaps, plan, table, released)
  proof swapping.members_still_agree(swaps, plan, table, released)
  proof census.survives(swaps, plan, table, released)
  after =
    following.survey_after(survey, swaps, proof_only(plan), proof_only(table), proof_only(released))
  risky = risk.remaining_risks(
    survey,
    after,
    plan,
    scores,
    swaps,
    proof_only(table),
    proof_only(released),
  )
  proof risk.unlisted_rows_are_hidden(risky, swaps, plan, table, released)
  damage = damages.measure(table, survey, after, proof_only(plan), proof_only(released))
  Outcome { table: swapping.exchange(table, plan, swaps), crowds: scores, swaps, risky, damage }
}

// Scores how unusual each row is, by its crowd: the number of rows in the whole table that have its
// identifying values. A row that's unique scores 1, and one below `plan.min_crowd` is risky.
pub fn crowds(table: Table, plan: Plan) -> List<Int> fails Problem {
  claim succeeds == terms.is_acceptable(table, plan)
  claim if succeeds { terms.are_crowds_of(result, table, plan) }

  scoring.scores_in(reading.read_survey(table, plan), proof_only(plan), proof_only(table))
}
