// Households move whole, and only trade with others of the same make-up.
import recordswap {
  ChangedCells, CountShift, Field, Outcome, Plan, Problem, RankLimit, Reason, Table, crowds,
  protect,
}
import /src/samples { table_of }
import ./helpers { expect_refused, pairs_in, risks_in, sorted_pairs_in, town_plan }

fn home_plan() -> Plan { Plan { ..town_plan(["town", "job"]), household: "home" } }

fn judge_and_fishers() -> Table {
  table_of([
    "home,town,job", "A,Oban,judge", "B,Wick,fisher", "A,Oban,fisher", "B,Wick,fisher",
    "C,Wick,fisher", "D,Oban,fisher", "E,Oban,fisher",
  ])
}

test "a row that nobody matches stays where it is" (seed: u32) {
  outcome =
    protect(judge_and_fishers(), Plan { ..town_plan(["town", "job"]), matching: ["job"] }, "{seed}")
  expect outcome.table == judge_and_fishers()
  expect risks_in(outcome) == [(0, :no_partner)]
}

test "matching numbers are compared by value, and categories by spelling" {
  table = table_of(["town,job,age", "Oban,judge,30", "Wick,nurse,31", "Wick,nurse,30.0"])
  plan = Plan { ..town_plan(["town", "job"]), matching: ["age"] }
  expect sorted_pairs_in(protect(table, plan, "seed")).is_empty()
  expect sorted_pairs_in(protect(table, Plan { ..plan, numbers: ["age"] }, "seed")) == [(0, 2)]
}

test "a matching column doesn't change the ranks" {
  table = table_of(["job,age", "judge,30", "nurse,40", "judge,50"])
  plan = Plan {
    identifying: ["age"],
    bundles: [[Field.number("age", 1)]],
    groups: [],
    matching: ["job"],
  }

  expect sorted_pairs_in(protect(table, plan, "seed")).is_empty()
  wider = Plan { ..plan, bundles: [[Field.number("age", 2)]] }
  expect sorted_pairs_in(protect(table, wider, "seed")) == [(0, 2)]
}

test "a household moves whole, with one of its own size" (seed: u32) {
  outcome = protect(judge_and_fishers(), home_plan(), "{seed}")
  expect outcome.crowds == [1, 3, 3, 3, 3, 3, 3]
  expect outcome.table == table_of([
    "home,town,job", "A,Wick,judge", "B,Oban,fisher", "A,Wick,fisher", "B,Oban,fisher",
    "C,Wick,fisher", "D,Oban,fisher", "E,Oban,fisher",
  ])
  expect pairs_in(outcome) == [(0, 1), (2, 3)]
  expect outcome.damage.changed_cells.map(changed => changed.count) == [4]

  // Row 1's values are now on row 2, which isn't its own partner.
  expect risks_in(outcome)
    == [(0, :part_rare), (1, :crowd_shrank), (3, :crowd_shrank), (4, :crowd_shrank)]
}

test "a respondent's values are looked for on every row of the partner household" (seed: u32) {
  table =
    table_of(["home,town,job", "A,Oban,judge", "A,Oban,nurse", "B,Wick,nurse", "B,Wick,judge"])
  outcome = protect(table, home_plan(), "{seed}")
  expect sorted_pairs_in(outcome) == [(0, 2), (1, 3)]
  expect risks_in(outcome) == List.filled_by(4, row => (row, Reason.traits_moved))
}

test "if no other household has its size, just its risky members are listed" (seed: u32) {
  table = with_cell(judge_and_fishers(), 3, 0, "F")
  outcome = protect(table, home_plan(), "{seed}")
  expect outcome.table == table
  expect risks_in(outcome) == [(0, :no_partner)]
}

test "a household only trades with one of its make-up, in whatever order its rows are" (seed: u32) {
  table = table_of([
    "home,town,stage", "A,Oban,adult", "A,Oban,child", "B,Wick,adult", "B,Wick,adult",
    "C,Wick,child", "C,Wick,adult",
  ])
  plan = Plan { ..home_plan(), identifying: ["town", "stage"], matching: ["stage"] }
  outcome = protect(table, plan, "{seed}")
  expect sorted_pairs_in(outcome) == [(0, 5), (1, 4)]
  expect risks_in(outcome) == [(0, :traits_moved), (1, :traits_moved), (4, :traits_moved)]

  // A matching column has an entry against a swapped one, though it can't shift.
  expect outcome.damage.changed_cells == [ChangedCells { column: "town", count: 4 }]
  expect outcome.damage.counts == [
    CountShift { first: "home", second: "town", rows_misplaced: 4, largest_shift: 2 },
    CountShift { first: "town", second: "stage", rows_misplaced: 0, largest_shift: 0 },
  ]
}

test "if the household defines the groups too, nothing moves" (seed: u32) {
  table = table_of(["home,town,job", "A,Oban,vet", "B,Wick,vet", "B,Wick,nun", "C,Rye,nun"])
  outcome = protect(table, Plan { ..home_plan(), groups: ["home"] }, "{seed}")
  expect outcome.table == table
  expect risks_in(outcome) == List.filled_by(4, row => (row, Reason.no_partner))
}

test "members have to match in all the columns at once" (seed: u32) {
  table = table_of([
    "home,town,sex,stage", "A,Oban,F,adult", "A,Oban,M,child", "B,Wick,M,adult", "B,Wick,F,child",
  ])
  plan = Plan { ..home_plan(), identifying: ["town"], matching: ["sex", "stage"] }
  by_both = protect(table, plan, "{seed}")
  expect by_both.table == table
  expect risks_in(by_both) == List.filled_by(4, row => (row, Reason.no_partner))

  by_sex = protect(table, Plan { ..plan, matching: ["sex"] }, "{seed}")
  expect sorted_pairs_in(by_sex) == [(0, 3), (1, 2)]
  expect risks_in(by_sex) == List.filled_by(4, row => (row, Reason.traits_moved))
}

test "a make-up counts the members of each kind, and like members pair off in order" (seed: u32) {
  table = table_of([
    "home,town,job", "A,Oban,vet", "B,Rye,nun", "C,Wick,nun", "A,Oban,nun", "C,Wick,vet",
    "B,Rye,nun", "B,Rye,vet", "A,Oban,vet", "C,Wick,vet",
  ])
  outcome = protect(table, Plan { ..home_plan(), matching: ["job"] }, "{seed}")
  expect sorted_pairs_in(outcome) == [(0, 4), (2, 3), (7, 8)]
}

test "ranks count households of every size, and each number keeps its spelling" (seed: u32) {
  table = table_of([
    "home,town,rent", "A,Oban,100", "A,Oban,100.0", "B,Wick,300", "B,Wick,300", "C,Wick,200",
  ])
  near = protect(table, rent_plan(rank_limit: 1), "{seed}")
  expect near.table == table
  expect risks_in(near) == [(0, :no_partner), (1, :no_partner)]

  far = protect(table, rent_plan(rank_limit: 2), "{seed}")
  expect far.table == table_of([
    "home,town,rent", "A,Wick,300", "A,Wick,300", "B,Oban,100", "B,Oban,100.0", "C,Wick,200",
  ])
  expect risks_in(far) == [(0, :traits_moved), (1, :traits_moved)]
}

fn rent_plan(rank_limit: RankLimit) -> Plan {
  bundle: List<Field> = [Field.category("town"), Field.number("rent", rank_limit)]
  Plan { ..home_plan(), identifying: ["town"], bundles: [bundle] }
}

test "the household with the rarest member gets the only partner" (seed: u32) {
  // A's scores are 4 and 1, and B's are 2 and 2. Only C is in another town.
  table = table_of([
    "home,town,job", "B,Oban,nun", "B,Oban,nun", "A,Oban,vet", "A,Oban,judge", "C,Rye,vet",
    "C,Rye,vet", "D,Rye,vet", "E,Oban,vet", "F,Oban,vet", "G,Oban,vet",
  ])
  expect sorted_pairs_in(protect(table, home_plan(), "{seed}")) == [(2, 4), (3, 5)]
}

test "a table with no rows has no households" {
  table = table_of(["home,town,job"])
  expect protect(table, Plan { ..home_plan(), matching: ["job"] }, "seed").table == table
}

fn with_cell(take table: Table, row: Int, at: Int, cell: Str) -> Table {
  table.rows[row][at] = cell
  table
}

test "the household column and the matching ones have to be there, and can't be swapped" {
  table = judge_and_fishers()
  expect_refused(table, Plan { ..home_plan(), household: "house" }, :unknown_column("house"))
  expect_refused(table, Plan { ..home_plan(), matching: ["sex"] }, :unknown_column("sex"))
  linked = Plan { ..home_plan(), bundles: [[Field.category("town"), Field.category("home")]] }
  expect_refused(table, linked, :swaps_household_column("home"))
  expect_refused(table, Plan { ..home_plan(), matching: ["town"] }, :swaps_matching_column("town"))
}

test "the first row with a blank household is named" {
  table = with_cell(judge_and_fishers(), 4, 0, each("", "  "))
  expect_refused(table, home_plan(), :blank_household(4, "home"))
  expect_refused(with_cell(table, 6, 0, ""), home_plan(), :blank_household(4, "home"))
  expect crowds(table, town_plan(["town", "job"])) == [1, 3, 3, 3, 3, 3, 3]
}

test "members can't differ in a swapped field, or in a column that defines the groups" {
  table = judge_and_fishers()
  expect_refused(with_cell(table, 2, 1, "Wick"), home_plan(), :household_differs(2, "town"))
  expect_refused(table, Plan { ..home_plan(), groups: ["job"] }, :household_differs(2, "job"))
}

test "the first row that differs is named, and then its leftmost column" {
  table = table_of(["home,town,job,code", "A,a,a,a", "B,b,b,b", "B,b,c,c", "A,c,c,c"])
  bundles: List<List<Field>> = [[Field.category("code")], [Field.category("town")]]
  plan = Plan { ..home_plan(), bundles }
  expect_refused(table, plan, :household_differs(2, "code"))
  expect_refused(table, Plan { ..plan, groups: ["job"] }, :household_differs(2, "job"))
}

test "members' swapped numbers go by value, but their groups and households by spelling" {
  table = table_of(["home,town,job,rent", "1,Oban,vet,100", "1,Oban,vet,100.0", "1.0,Rye,vet,"])
  plan = Plan { ..home_plan(), numbers: ["home", "rent"] }
  expect crowds(table, Plan { ..plan, bundles: [[Field.number("rent", 1)]] }) == [2, 2, 1]
  expect_refused(table, Plan { ..plan, groups: ["rent"] }, :household_differs(1, "rent"))
}

test "a bad number is reported first, then a blank household, then members, and then a clash" {
  var table = table_of([
    "home,town,job,id", "A,Oban,vet,1e17", "B,Rye,vet,10e16", "B,Ayr,vet,1", ",Rye,vet,1",
    "C,Rye,vet,NA",
  ])
  plan = Plan { ..home_plan(), numbers: ["id"] }
  problems: List<Problem> = [
    :not_a_number(4, "id"),
    :blank_household(3, "home"),
    :household_differs(2, "town"),
    :long_numbers_clash(1, "id"),
  ]

  for problem in problems {
    expect_refused(table, plan, problem)
    _ = table.rows.pop()
  }
}
