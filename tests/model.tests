// A slow, plain model of the rules. It only calls the package to get an outcome to judge.
import recordswap { Field, Outcome, Plan, Reason, Swap, Table, protect }
import ./cells { cell, cells, household_of, row_numbers, rows_with, with_codes_named }
import ./surveys { random_survey }

// `households` has the rows of each row's household. Both tables have their codes named.
pub data Run { table: Table, plan: Plan, households: List<List<Int>>, outcome: Outcome }

// A test that calls this runs with and without households, and with and without codes.
pub fn random_run(seed: u32) -> Run {
  run_of(seed, each(false, true), has_codes: each(false, true))
}

pub fn run_of(seed: u32, has_households: Bool, has_codes: Bool = false) -> Run {
  (table, plan) = random_survey(seed, has_households, has_codes)
  households = row_numbers(table).map(row => household_of(table, plan, row))
  var outcome = protect(table, plan, "{seed}")
  outcome.table = with_codes_named(outcome.table, plan)
  Run { table: with_codes_named(table, plan), plan, households, outcome }
}

pub fn Run.kind_of(self, row: Int) -> List<Text> { cells(@table, row, @plan.matching) }

pub fn Run.make_up_of(self, row: Int) -> List<List<Text>> {
  @households[row].map(member => @kind_of(member)).sorted()
}

// The members of the row's household who agree with it in the matching columns, in order.
pub fn Run.members_like(self, row: Int) -> List<Int> {
  @households[row].filter(member => @kind_of(member) == @kind_of(row))
}

fn Run.group_of(self, row: Int) -> List<Int> {
  rows_with(@table, @plan.groups, cells(@table, row, @plan.groups))
}

pub fn Run.swap_of(self, row: Int) -> Swap? {
  @outcome.swaps.first_where(swap => swap.first == row or swap.second == row)
}

pub fn Run.partner_of(self, row: Int) -> Int? {
  swap = try @swap_of(row)
  if swap.first == row { swap.second } else { swap.first }
}

// How many rows of `table` have the identifying values that this respondent really has.
pub fn Run.crowd_in(self, table: Table, row: Int) -> Int {
  rows_with(table, @plan.identifying, cells(@table, row, @plan.identifying)).size
}

// A household's score is its rarest member's.
pub fn Run.score_of(self, row: Int) -> Int {
  @households[row].map(member => @crowd_in(@table, member)).min() else panic("it has this row")
}

// Whether the row may be given this value in this field.
pub fn Run.is_near(self, row: Int, field: Field, value: Str) -> Bool {
  limit = field.rank_limit else return true
  own = cell(@table, row, field.column).to_int() else return value.to_int() is none
  other = value.to_int() else return false
  in_group = @group_of(row).filter_map(member => cell(@table, member, field.column).to_int())
  Set.of(in_group).count(number => min(own, other) < number <= max(own, other)) <= limit
}

pub fn Run.is_suitable(self, row: Int, partner: Int, bundle: [Field]) -> Bool {
  names = bundle.map(field => field.column)
  traits = names.filter(name => @plan.identifying.has(name))
  to_change = if traits.is_empty() { names } else { traits }
  cells(@table, row, @plan.groups) == cells(@table, partner, @plan.groups)
    and cells(@table, row, to_change) != cells(@table, partner, to_change)
    and bundle.all(field => @is_near(row, field, cell(@table, partner, field.column)))
    and not @households[row].has(partner)
    and @make_up_of(row) == @make_up_of(partner)
}

// Whether few released rows have the respondent's true values in the bundle's identifying columns,
// or in the other identifying columns.
fn Run.has_rare_part(self, row: Int) -> Bool {
  swap = @swap_of(row) else return false
  in_bundle = @plan.bundles[swap.bundle].map(field => field.column)
  [true, false].any(is_exchanged => {
    names = @plan.identifying.filter(name => in_bundle.has(name) == is_exchanged)
    not names.is_empty()
      and rows_with(@outcome.table, names, cells(@table, row, names)).size < @plan.min_crowd
  })
}

pub fn Run.expected_reason(self, row: Int) -> Reason? {
  traits = cells(@table, row, @plan.identifying)
  is_kept = cells(@outcome.table, row, @plan.identifying) == traits
  partner = @partner_of(row)
  is_moved = partner is some(other)
    and @households[other].any(member => cells(@outcome.table, member, @plan.identifying) == traits)
  if not is_kept and not is_moved {
    was_risky = @crowd_in(@table, row) < @plan.min_crowd
    return if was_risky and @has_rare_part(row) { :part_rare } else { none }
  }

  if @crowd_in(@table, row) >= @plan.min_crowd {
    return if @crowd_in(@outcome.table, row) < @plan.min_crowd { :crowd_shrank } else { none }
  }

  if partner is none { :no_partner } else if is_kept { :traits_kept } else { :traits_moved }
}

// Each household's make-up, with its members' values in these columns.
pub fn Run.census(self, table: Table, names: [Text]) -> List<(List<List<Text>>, List<List<Text>>)> {
  Set.of(@households)
    .map(members => (@make_up_of(members[0]), members.map(member => cells(table, member, names))))
    .sorted()
}
