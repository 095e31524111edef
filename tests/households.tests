// Households move whole, and only trade with others of the same make-up.
import recordswap { Field, Outcome, Plan, Problem, Reason, Table, crowds, protect }
import /src/samples { table_of }

fn town_plan() -> Plan {
  Plan { identifying: ["town", "job"], bundles: [[Field.category("town")]], groups: [] }
}

fn home_plan() -> Plan { Plan { ..town_plan(), household: "home" } }

fn judge_and_fishers() -> Table {
  table_of([
    "home,town,job", "A,Oban,judge", "B,Wick,fisher", "A,Oban,fisher", "B,Wick,fisher",
    "C,Wick,fisher", "D,Oban,fisher", "E,Oban,fisher",
  ])
}

fn risks_in(outcome: Outcome) -> List<(Int, Reason)> {
  outcome.risky.map(listed => (listed.row, listed.reason))
}

// The pairs of rows in order, whichever of them chose.
fn pairs_in(outcome: Outcome) -> List<(Int, Int)> {
  outcome.swaps.map(swap => (min(swap.first, swap.second), max(swap.first, swap.second))).sorted()
}

test "a row that nobody matches stays where it is" (seed: u32) {
  outcome = protect(judge_and_fishers(), Plan { ..town_plan(), matching: ["job"] }, "{seed}")
  expect outcome.table == judge_and_fishers()
  expect risks_in(outcome) == [(0, :no_partner)]
}

test "matching numbers are compared by value, and categories by spelling" {
  table = table_of(["town,job,age", "Oban,judge,30", "Wick,nurse,31", "Wick,nurse,30.0"])
  plan = Plan { ..town_plan(), matching: ["age"] }
  expect pairs_in(protect(table, plan, "seed")).is_empty()
  expect pairs_in(protect(table, Plan { ..plan, numbers: ["age"] }, "seed")) == [(0, 2)]
}

test "a matching column doesn't change the ranks" {
  table = table_of(["job,age", "judge,30", "nurse,40", "judge,50"])
  plan = Plan {
    identifying: ["age"],
    bundles: [[Field.number("age", 1)]],
    groups: [],
    matching: ["job"],
  }

  expect pairs_in(protect(table, plan, "seed")).is_empty()
  wider = Plan { ..plan, bundles: [[Field.number("age", 2)]] }
  expect pairs_in(protect(table, wider, "seed")) == [(0, 2)]
}

fn expect_refused(table: Table, plan: Plan, problem: Problem) {
  expect crowds(table, plan) fails refusal and refusal == problem
  expect protect(table, plan, "seed") fails other and other == problem
}

fn with_cell(take table: Table, row: Int, at: Int, cell: Str) -> Table {
  table.rows[row][at] = cell
  table
}

test "the household column and the matching ones have to be there, and can't be swapped" {
  table = judge_and_fishers()
  expect_refused(table, Plan { ..home_plan(), household: "house" }, :unknown_column("house"))
  expect_refused(table, Plan { ..home_plan(), matching: ["sex"] }, :unknown_column("sex"))
  linked = Plan { ..home_plan(), bundles: [[Field.category("town"), Field.category("home")]] }
  expect_refused(table, linked, :swaps_household_column("home"))
  expect_refused(table, Plan { ..home_plan(), matching: ["town"] }, :swaps_matching_column("town"))
}

test "the first row with a blank household is named" {
  table = with_cell(judge_and_fishers(), 4, 0, each("", "  "))
  expect_refused(table, home_plan(), :blank_household(4, "home"))
  expect_refused(with_cell(table, 6, 0, ""), home_plan(), :blank_household(4, "home"))
  expect crowds(table, town_plan()) == [1, 3, 3, 3, 3, 3, 3]
}

test "members can't differ in a swapped field, or in a column that defines the groups" {
  table = judge_and_fishers()
  expect_refused(with_cell(table, 2, 1, "Wick"), home_plan(), :household_differs(2, "town"))
  expect_refused(table, Plan { ..home_plan(), groups: ["job"] }, :household_differs(2, "job"))
}

test "the first row that differs is named, and then its leftmost column" {
  table = table_of(["home,town,job,code", "A,a,a,a", "B,b,b,b", "B,b,c,c", "A,c,c,c"])
  bundles: List<List<Field>> = [[Field.category("code")], [Field.category("town")]]
  plan = Plan { ..home_plan(), bundles }
  expect_refused(table, plan, :household_differs(2, "code"))
  expect_refused(table, Plan { ..plan, groups: ["job"] }, :household_differs(2, "job"))
}

test "members' swapped numbers go by value, but their groups and households by spelling" {
  table = table_of(["home,town,job,rent", "1,Oban,vet,100", "1,Oban,vet,100.0", "1.0,Rye,vet,"])
  plan = Plan { ..home_plan(), numbers: ["home", "rent"] }
  expect crowds(table, Plan { ..plan, bundles: [[Field.number("rent", 1)]] }) == [2, 2, 1]
  expect_refused(table, Plan { ..plan, groups: ["rent"] }, :household_differs(1, "rent"))
}

test "a bad number is reported first, then a blank household, then members, and then a clash" {
  var table = table_of([
    "home,town,job,id", "A,Oban,vet,1e17", "B,Rye,vet,10e16", "B,Ayr,vet,1", ",Rye,vet,1",
    "C,Rye,vet,NA",
  ])
  plan = Plan { ..home_plan(), numbers: ["id"] }
  problems: List<Problem> = [
    :not_a_number(4, "id"),
    :blank_household(3, "home"),
    :household_differs(2, "town"),
    :long_numbers_clash(1, "id"),
  ]

  for problem in problems {
    expect_refused(table, plan, problem)
    _ = table.rows.pop()
  }
}
