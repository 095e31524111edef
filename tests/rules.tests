// Holds the outcomes of random surveys to the rules in NOTES.md.
import random
import recordswap { Field, Outcome, Plan, Reason, Swap, Table, protect }
import ./helpers { risks_in }
import ./model {
  add_codes, add_households, cell, cells, household_of, random_plan, random_table, row_numbers,
  rows_with, with_codes_named,
}

// `households` has the rows of each row's household. Both tables have their codes named.
data Run { table: Table, plan: Plan, households: List<List<Int>>, outcome: Outcome }

// A test that calls this runs with and without households, and with and without codes.
fn random_run(seed: u32) -> Run {
  run_of(seed, each(false, true), has_codes: each(false, true))
}

fn household_run(seed: u32) -> Run {
  run_of(seed, has_households: true, has_codes: each(false, true))
}

fn run_of(seed: u32, has_households: Bool, has_codes: Bool = false) -> Run {
  var rng = random.new(seed)
  var table = random_table(edit rng)
  var plan = random_plan(edit rng)
  if has_households { add_households(edit table, edit plan, edit rng) }
  if has_codes { add_codes(edit table, edit plan, edit rng) }
  households = row_numbers(table).map(row => household_of(table, plan, row))
  var outcome = protect(table, plan, "{seed}")
  outcome.table = with_codes_named(outcome.table, plan)
  Run { table: with_codes_named(table, plan), plan, households, outcome }
}

fn Run.kind_of(self, row: Int) -> List<Text> { cells(@table, row, @plan.matching) }

fn Run.make_up_of(self, row: Int) -> List<List<Text>> {
  @households[row].map(member => @kind_of(member)).sorted()
}

// The members of the row's household who agree with it in the matching columns, in order.
fn Run.members_like(self, row: Int) -> List<Int> {
  @households[row].filter(member => @kind_of(member) == @kind_of(row))
}

fn Run.group_of(self, row: Int) -> List<Int> {
  rows_with(@table, @plan.groups, cells(@table, row, @plan.groups))
}

fn Run.swap_of(self, row: Int) -> Swap? {
  @outcome.swaps.first_where(swap => swap.first == row or swap.second == row)
}

fn Run.partner_of(self, row: Int) -> Int? {
  swap = try @swap_of(row)
  if swap.first == row { swap.second } else { swap.first }
}

// How many rows of `table` have the identifying values that this respondent really has.
fn Run.crowd_in(self, table: Table, row: Int) -> Int {
  rows_with(table, @plan.identifying, cells(@table, row, @plan.identifying)).size
}

// A household's score is its rarest member's.
fn Run.score_of(self, row: Int) -> Int {
  @households[row].map(member => @crowd_in(@table, member)).min() else panic("it has this row")
}

// Whether the row may be given this value in this field.
fn Run.is_near(self, row: Int, field: Field, value: Str) -> Bool {
  limit = field.rank_limit else return true
  own = cell(@table, row, field.column).to_int() else return value.to_int() is none
  other = value.to_int() else return false
  in_group = @group_of(row).filter_map(member => cell(@table, member, field.column).to_int())
  Set.of(in_group).count(number => min(own, other) < number <= max(own, other)) <= limit
}

fn Run.is_suitable(self, row: Int, partner: Int, bundle: [Field]) -> Bool {
  names = bundle.map(field => field.column)
  traits = names.filter(name => @plan.identifying.has(name))
  to_change = if traits.is_empty() { names } else { traits }
  cells(@table, row, @plan.groups) == cells(@table, partner, @plan.groups)
    and cells(@table, row, to_change) != cells(@table, partner, to_change)
    and bundle.all(field => @is_near(row, field, cell(@table, partner, field.column)))
    and not @households[row].has(partner)
    and @make_up_of(row) == @make_up_of(partner)
}

// Whether few released rows have the respondent's true values in the bundle's identifying columns,
// or in the other identifying columns.
fn Run.has_rare_part(self, row: Int) -> Bool {
  swap = @swap_of(row) else return false
  in_bundle = @plan.bundles[swap.bundle].map(field => field.column)
  [true, false].any(is_exchanged => {
    names = @plan.identifying.filter(name => in_bundle.has(name) == is_exchanged)
    not names.is_empty()
      and rows_with(@outcome.table, names, cells(@table, row, names)).size < @plan.min_crowd
  })
}

fn Run.expected_reason(self, row: Int) -> Reason? {
  traits = cells(@table, row, @plan.identifying)
  is_kept = cells(@outcome.table, row, @plan.identifying) == traits
  partner = @partner_of(row)
  is_moved = partner is some(other)
    and @households[other].any(member => cells(@outcome.table, member, @plan.identifying) == traits)
  if not is_kept and not is_moved {
    was_risky = @crowd_in(@table, row) < @plan.min_crowd
    return if was_risky and @has_rare_part(row) { :part_rare } else { none }
  }

  if @crowd_in(@table, row) >= @plan.min_crowd {
    return if @crowd_in(@outcome.table, row) < @plan.min_crowd { :crowd_shrank } else { none }
  }

  if partner is none { :no_partner } else if is_kept { :traits_kept } else { :traits_moved }
}

test "each group keeps every column's values, and every bundle's combinations" (seed: u32) {
  run = random_run(seed)
  bundles = run.plan.bundles.map(bundle => bundle.map(field => field.column))
  for names in bundles + run.table.columns.map(name => List.filled(1, name)) {
    with_group = run.plan.groups + names
    before = row_numbers(run.table).map(row => cells(run.table, row, with_group))
    after = row_numbers(run.table).map(row => cells(run.outcome.table, row, with_group))
    expect before.sorted() == after.sorted()
  }
}

test "no released number is beyond the rank limit of the true one" (seed: u32) {
  run = random_run(seed)
  for field in run.plan.bundles.flat_map(bundle => bundle) {
    for row in row_numbers(run.table) {
      expect run.is_near(row, field, cell(run.outcome.table, row, field.column))
    }
  }
}

test "every swap is suitable, and is for a risky household unless extras were asked for" (
  seed: u32,
) {
  run = random_run(seed)
  for swap in run.outcome.swaps {
    expect run.is_suitable(swap.first, swap.second, run.plan.bundles[swap.bundle])
    expect run.score_of(swap.first) < run.plan.min_crowd or run.plan.extra_rate > 0.0
  }
}

test "no risky row is left unswapped while a suitable partner is free" (seed: u32) {
  run = random_run(seed)
  free = row_numbers(run.table).filter(row => run.partner_of(row) is none)
  for row in free.filter(row => run.score_of(row) < run.plan.min_crowd) {
    for bundle in run.plan.bundles {
      expect not free.any(partner => run.is_suitable(row, partner, bundle))
    }
  }
}

test "all of a household's members exchange one bundle with one other household" (seed: u32) {
  run = household_run(seed)
  for swap in run.outcome.swaps {
    for (row, partner) in [(swap.first, swap.second), (swap.second, swap.first)] {
      members = run.households[row]
      expect members.filter_map(member => run.partner_of(member)).sorted()
        == run.households[partner]
      expect members.all(member => run.swap_of(member)?.bundle == swap.bundle)
    }
  }
}

test "partners match, and the earliest of those who match go together" (seed: u32) {
  run = household_run(seed)
  for swap in run.outcome.swaps {
    expect run.kind_of(swap.first) == run.kind_of(swap.second)
    expect run.members_like(swap.first).find(swap.first)
      == run.members_like(swap.second).find(swap.second)
  }
}

test "in each group, a swapped value keeps its households of each make-up" (seed: u32) {
  run = household_run(seed)
  for field in run.plan.bundles.flat_map(bundle => bundle) {
    names = run.plan.groups + [field.column]
    expect run.census(run.outcome.table, names) == run.census(run.table, names)
  }
}

// Each household's make-up, with its members' values in these columns.
fn Run.census(self, table: Table, names: [Text]) -> List<(List<List<Text>>, List<List<Text>>)> {
  Set.of(@households)
    .map(members => (@make_up_of(members[0]), members.map(member => cells(table, member, names))))
    .sorted()
}

test "the scores and the risky rows are those that a plain count gives" (seed: u32) {
  run = random_run(seed)
  rows = row_numbers(run.table)
  expect run.outcome.crowds == rows.map(row => run.crowd_in(run.table, row))
  expect risks_in(run.outcome)
    == rows.filter_map(row => run.expected_reason(row).map(reason => (row, reason)))
}

test "what still travels together of an unlisted risky row is common" (seed: u32) {
  run = random_run(seed)
  released = run.outcome.table
  for row in row_numbers(run.table) {
    if run.crowd_in(run.table, row) >= run.plan.min_crowd { continue }
    if run.outcome.risky.any(listed => listed.row == row) { continue }

    swap = run.swap_of(row) else panic("a risky row is swapped or listed")
    parts = run.plan.identifying.group_by(
      name => run.plan.bundles[swap.bundle].any(field => field.column == name)
    )

    expect parts.size == 2
    for _, names in parts {
      expect rows_with(released, names, cells(run.table, row, names)).size >= run.plan.min_crowd
    }
  }
}

test "the random surveys reach every reason, and swaps of several bundles" {
  // Households have fewer partners, so it takes more surveys to see a crowd shrink.
  (has_households, count) = each((false, 60), (true, 120))
  outcomes = List.filled_by(count, seed => run_of(u32(seed), has_households).outcome)
  for reason in Reason.all {
    expect outcomes.count(outcome => outcome.risky.any(listed => listed.reason == reason)) >= 5
  }

  expect outcomes.count(outcome => outcome.swaps.any(swap => swap.bundle > 0)) >= 5
}

test "the random surveys often swap households of several members, who differ in kind" {
  runs = List.filled_by(60, seed => run_of(u32(seed), has_households: true))
  expect runs.count(run => run.outcome.swaps.any(swap => run.members_like(swap.first).size > 2))
    >= 5
  expect runs.count(
    run => run.outcome.swaps.any(swap => Set.of(run.make_up_of(swap.first)).size > 1)
  ) >= 5
}
