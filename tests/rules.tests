// Holds the outcomes of random surveys to the rules in NOTES.md, as the plain model reads them.
import recordswap { Reason }
import ./cells { cell, cells, row_numbers, rows_with }
import ./helpers { risks_in }
import ./model { Run, random_run, run_of }

fn household_run(seed: u32) -> Run {
  run_of(seed, has_households: true, has_codes: each(false, true))
}

test "each group keeps every column's values, and every bundle's combinations" (seed: u32) {
  run = random_run(seed)
  bundles = run.plan.bundles.map(bundle => bundle.map(field => field.column))
  for names in bundles + run.table.columns.map(name => List.filled(1, name)) {
    with_group = run.plan.groups + names
    before = row_numbers(run.table).map(row => cells(run.table, row, with_group))
    after = row_numbers(run.table).map(row => cells(run.outcome.table, row, with_group))
    expect before.sorted() == after.sorted()
  }
}

test "no released number is beyond the rank limit of the true one" (seed: u32) {
  run = random_run(seed)
  for field in run.plan.bundles.flat_map(bundle => bundle) {
    for row in row_numbers(run.table) {
      expect run.is_near(row, field, cell(run.outcome.table, row, field.column))
    }
  }
}

test "every swap is suitable, and is for a risky household unless extras were asked for" (
  seed: u32,
) {
  run = random_run(seed)
  for swap in run.outcome.swaps {
    expect run.is_suitable(swap.first, swap.second, run.plan.bundles[swap.bundle])
    expect run.score_of(swap.first) < run.plan.min_crowd or run.plan.extra_rate > 0.0
  }
}

test "no risky row is left unswapped while a suitable partner is free" (seed: u32) {
  run = random_run(seed)
  free = row_numbers(run.table).filter(row => run.partner_of(row) is none)
  for row in free.filter(row => run.score_of(row) < run.plan.min_crowd) {
    for bundle in run.plan.bundles {
      expect not free.any(partner => run.is_suitable(row, partner, bundle))
    }
  }
}

test "all of a household's members exchange one bundle with one other household" (seed: u32) {
  run = household_run(seed)
  for swap in run.outcome.swaps {
    for (row, partner) in [(swap.first, swap.second), (swap.second, swap.first)] {
      members = run.households[row]
      expect members.filter_map(member => run.partner_of(member)).sorted()
        == run.households[partner]
      expect members.all(member => run.swap_of(member)?.bundle == swap.bundle)
    }
  }
}

test "partners match, and the earliest of those who match go together" (seed: u32) {
  run = household_run(seed)
  for swap in run.outcome.swaps {
    expect run.kind_of(swap.first) == run.kind_of(swap.second)
    expect run.members_like(swap.first).find(swap.first)
      == run.members_like(swap.second).find(swap.second)
  }
}

test "in each group, a swapped value keeps its households of each make-up" (seed: u32) {
  run = household_run(seed)
  for field in run.plan.bundles.flat_map(bundle => bundle) {
    names = run.plan.groups + [field.column]
    expect run.census(run.outcome.table, names) == run.census(run.table, names)
  }
}

test "the scores and the risky rows are those that a plain count gives" (seed: u32) {
  run = random_run(seed)
  rows = row_numbers(run.table)
  expect run.outcome.crowds == rows.map(row => run.crowd_in(run.table, row))
  expect risks_in(run.outcome)
    == rows.filter_map(row => run.expected_reason(row).map(reason => (row, reason)))
}

test "what still travels together of an unlisted risky row is common" (seed: u32) {
  run = random_run(seed)
  released = run.outcome.table
  for row in row_numbers(run.table) {
    if run.crowd_in(run.table, row) >= run.plan.min_crowd { continue }
    if run.outcome.risky.any(listed => listed.row == row) { continue }

    swap = run.swap_of(row) else panic("a risky row is swapped or listed")
    parts = run.plan.identifying.group_by(
      name => run.plan.bundles[swap.bundle].any(field => field.column == name)
    )

    expect parts.size == 2
    for _, names in parts {
      expect rows_with(released, names, cells(run.table, row, names)).size >= run.plan.min_crowd
    }
  }
}

test "the random surveys reach every reason, and swaps of several bundles" {
  // Households have fewer partners, so it takes more surveys to see a crowd shrink.
  (has_households, count) = each((false, 60), (true, 120))
  outcomes = List.filled_by(count, seed => run_of(u32(seed), has_households).outcome)
  for reason in Reason.all {
    expect outcomes.count(outcome => outcome.risky.any(listed => listed.reason == reason)) >= 5
  }

  expect outcomes.count(outcome => outcome.swaps.any(swap => swap.bundle > 0)) >= 5
}

test "the random surveys often swap households of several members, who differ in kind" {
  runs = List.filled_by(60, seed => run_of(u32(seed), has_households: true))
  expect runs.count(run => run.outcome.swaps.any(swap => run.members_like(swap.first).size > 2))
    >= 5
  expect runs.count(
    run => run.outcome.swaps.any(swap => Set.of(run.make_up_of(swap.first)).size > 1)
  ) >= 5
}
