// Each of a column's codes is a value of its own, and a blank is one more.
import recordswap { Field, MissingCodes, Plan, Reason, Table, crowds, protect }
import /src/samples { table_of }
import ./helpers { changes_in, pairs_in, risks_in }

fn age_plan(identifying: [Text], bundle: [Field]) -> Plan {
  Plan {
    identifying,
    bundles: [bundle],
    groups: [],
    numbers: ["age"],
    missing: [MissingCodes { column: "age", codes: ["-9", "-8", "NA"] }],
  }
}

fn town_with_age() -> Plan {
  age_plan(["town"], [Field.category("town"), Field.number("age", 1)])
}

fn one_among_many(one: Str, many: Str) -> Table {
  table_of([
    "town,age",
    "Oban,{one}",
    "Oban,{many}",
    "Oban,{many}",
    "Oban,{many}",
    "Wick,{many}",
    "Wick,{many}",
    "Wick,{many}",
  ])
}

test "a rare code makes a row risky" (seed: u32) {
  (rare, common) =
    each(("-8", "-9"), ("", "-9"), ("NA", "-9"), ("99999999999999998", "99999999999999999"))

  var plan = age_plan(["town", "age"], [Field.category("town")])
  if common != "-9" { plan.missing[0].codes = [common, rare, "NA"] }
  outcome = protect(one_among_many(rare, common), plan, "{seed}")
  expect outcome.crowds == [1, 3, 3, 3, 3, 3, 3]
  expect outcome.table.rows[0] == ["Wick", rare]
  expect outcome.swaps is [swap] and swap.first == 0 and swap.second >= 4

  var expected: List<(Int, Reason)> = [(0, :part_rare)]
  for row in 4..7 {
    if row != outcome.swaps[0].second { expected.push((row, :crowd_shrank)) }
  }

  expect risks_in(outcome) == expected
}

test "another spelling of a common code isn't rare" (seed: u32) {
  table = one_among_many("-9.0", "-9")
  outcome = protect(table, age_plan(["town", "age"], [Field.category("town")]), "{seed}")
  expect outcome.crowds == [4, 4, 4, 4, 3, 3, 3]
  expect outcome.table == table and outcome.risky.is_empty()
}

fn two_codes(second: Str) -> Table {
  table_of(["town,age", "Oban,-9", "Wick,{second}", "Wick,30", "Wick,40"])
}

test "a code that's replaced by another is a changed cell" (seed: u32) {
  (second, changed) = each(("-8", 2), ("-9.0", 0))
  outcome = protect(two_codes(second), town_with_age(), "{seed}")
  expect pairs_in(outcome) == [(0, 1)]
  expect changes_in(outcome) == [("town", 2), ("age", changed)]
  expect risks_in(outcome) == [(0, :traits_moved)]
}

test "partners differ if their codes do" (seed: u32) {
  plan = age_plan(["town"], [Field.number("age", 1)])
  outcome = protect(two_codes("-8"), plan, "{seed}")
  expect pairs_in(outcome) == [(0, 1)]
  expect changes_in(outcome) == [("age", 2)]
  expect risks_in(outcome) == [(0, :traits_kept)]

  respelled = protect(two_codes("-9.0"), plan, "{seed}")
  expect respelled.table == two_codes("-9.0")
  expect risks_in(respelled) == [(0, :no_partner)]
}

test "partners only match on the same code" (seed: u32) {
  plan = Plan { ..age_plan(["town"], [Field.category("town")]), matching: ["age"] }
  var table = two_codes("-8")
  unmatched = protect(table, plan, "{seed}")
  expect unmatched.table == table
  expect risks_in(unmatched) == [(0, :no_partner)]

  table.rows.push(["Wick", "-9.0"])
  matched = protect(table, plan, "{seed}")
  expect pairs_in(matched) == [(0, 4)]
  expect risks_in(matched) == [(0, :traits_moved)]
}

fn homes_with(second: Str) -> Table {
  table_of(["home,town,age", "A,Oban,-9", "A,Oban,{second}", "B,Wick,-9", "B,Wick,-9", "C,Wick,30"])
}

test "members only agree on the same code" (seed: u32) {
  plan = Plan { ..town_with_age(), household: "home" }
  differing = homes_with(each("-8", "NA", ""))
  expect crowds(differing, plan) fails :household_differs(1, "age")
  expect protect(differing, plan, "{seed}") fails :household_differs(1, "age")
  expect pairs_in(protect(homes_with("-9.0"), plan, "{seed}")) == [(0, 2), (1, 3)]
}
