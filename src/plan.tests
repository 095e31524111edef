import ./samples { table_of }

fn people() -> Table { table_of(["region,town,age,income", "north,Ayr,30,100"]) }

fn town_plan() -> Plan {
  Plan { identifying: ["town", "age"], bundles: [[Field.category("town")]], groups: ["region"] }
}

test "a plan that fits its table is accepted, even with no rows or no groups" {
  town_plan().check(people())
  town_plan().check(Table { ..people(), rows: [] })
  Plan { ..town_plan(), groups: [] }.check(people())
}

test "a malformed table is refused" {
  expect town_plan().check(table_of(["region,town,age,town"])) fails :repeated_column("town")
  ragged = table_of(["region,town,age", "north,Ayr,30", each("north,Ayr", "north,Ayr,30,1")])
  expect town_plan().check(ragged) fails :wrong_cell_count(1)
}

test "a plan that could protect nothing is refused" {
  expect Plan { ..town_plan(), identifying: [] }.check(people()) fails :no_identifying_columns
  expect Plan { ..town_plan(), bundles: [] }.check(people()) fails :no_fields_to_swap
  with_empty = Plan { ..town_plan(), bundles: [[Field.category("town")], []] }
  expect with_empty.check(people()) fails :no_fields_to_swap
}

test "a misspelled column is refused wherever the plan names it" {
  plan = each(
    Plan { ..town_plan(), identifying: ["age", "Town"] },
    Plan { ..town_plan(), bundles: [[Field.category("Town")]] },
    Plan { ..town_plan(), groups: ["Town"] },
    Plan { ..town_plan(), numbers: ["Town"] },
    Plan { ..town_plan(), household: "Town" },
    Plan { ..town_plan(), matching: ["age", "Town"] },
  )

  expect plan.check(people()) fails :unknown_column("Town")
}

test "a plan that contradicts itself is refused" {
  town = Field.category("town")
  twice = Plan { ..town_plan(), bundles: [[town], [Field.number("age", 1), town]] }
  expect twice.check(people()) fails :repeated_field("town")
  expect Plan { ..town_plan(), groups: ["town"] }.check(people()) fails :swaps_group_column("town")
  unlimited = Plan { ..town_plan(), bundles: [[Field.category("age")]], numbers: ["age"] }
  expect unlimited.check(people()) fails :number_without_limit("age")
  matched = Plan { ..town_plan(), matching: ["age", "town"] }
  expect matched.check(people()) fails :swaps_matching_column("town")
}

expect "{Problem.unknown_column("Town")}" == "the table has no column called Town"

expect town_plan().min_crowd == 3 and town_plan().extra_rate == 0.0
