// Households move whole, and only trade with others of the same make-up.
import recordswap { Field, Outcome, Plan, Reason, Table, protect }
import /src/samples { table_of }

fn town_plan() -> Plan {
  Plan { identifying: ["town", "job"], bundles: [[Field.category("town")]], groups: [] }
}

fn judge_and_fishers() -> Table {
  table_of([
    "home,town,job", "A,Oban,judge", "B,Wick,fisher", "A,Oban,fisher", "B,Wick,fisher",
    "C,Wick,fisher", "D,Oban,fisher", "E,Oban,fisher",
  ])
}

fn risks_in(outcome: Outcome) -> List<(Int, Reason)> {
  outcome.risky.map(listed => (listed.row, listed.reason))
}

// The pairs of rows in order, whichever of them chose.
fn pairs_in(outcome: Outcome) -> List<(Int, Int)> {
  outcome.swaps.map(swap => (min(swap.first, swap.second), max(swap.first, swap.second))).sorted()
}

test "a row that nobody matches stays where it is" (seed: u32) {
  outcome = protect(judge_and_fishers(), Plan { ..town_plan(), matching: ["job"] }, "{seed}")
  expect outcome.table == judge_and_fishers()
  expect risks_in(outcome) == [(0, :no_partner)]
}

test "matching numbers are compared by value, and categories by spelling" {
  table = table_of(["town,job,age", "Oban,judge,30", "Wick,nurse,31", "Wick,nurse,30.0"])
  plan = Plan { ..town_plan(), matching: ["age"] }
  expect pairs_in(protect(table, plan, "seed")).is_empty()
  expect pairs_in(protect(table, Plan { ..plan, numbers: ["age"] }, "seed")) == [(0, 2)]
}

test "a matching column doesn't change the ranks" {
  table = table_of(["job,age", "judge,30", "nurse,40", "judge,50"])
  plan = Plan {
    identifying: ["age"],
    bundles: [[Field.number("age", 1)]],
    groups: [],
    matching: ["job"],
  }

  expect pairs_in(protect(table, plan, "seed")).is_empty()
  wider = Plan { ..plan, bundles: [[Field.number("age", 2)]] }
  expect pairs_in(protect(table, wider, "seed")) == [(0, 2)]
}
