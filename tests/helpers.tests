// Short ways to state a plan, and what's expected of an outcome.
import recordswap { Field, Outcome, Plan, Problem, Reason, Table, crowds, protect }

// A plan that swaps the town alone.
pub fn town_plan(identifying: [Text]) -> Plan {
  Plan { identifying, bundles: [[Field.category("town")]], groups: [] }
}

// The swaps in the order that they were made, each with the row that chose first.
pub fn pairs_in(outcome: Outcome) -> List<(Int, Int)> {
  outcome.swaps.map(swap => (swap.first, swap.second))
}

// The same in the order of the rows, for a test in which either side may choose.
pub fn sorted_pairs_in(outcome: Outcome) -> List<(Int, Int)> {
  pairs_in(outcome).map(((a, b)) => (min(a, b), max(a, b))).sorted()
}

pub fn risks_in(outcome: Outcome) -> List<(Int, Reason)> {
  outcome.risky.map(listed => (listed.row, listed.reason))
}

pub fn changes_in(outcome: Outcome) -> List<(Text, Int)> {
  outcome.damage.changed_cells.map(changed => (changed.column, changed.count))
}

// Both calls refuse the table and the plan in the same way.
pub fn expect_refused(table: Table, plan: Plan, problem: Problem) {
  expect crowds(table, plan) fails refusal and refusal == problem
  expect protect(table, plan, "seed") fails other and other == problem
}
