// A cell that matches one of its column's codes is a missing answer, as a blank is. Each
// code is still a value of its own, and a blank is one more.
import recordswap { Field, MissingCodes, Plan, Problem, Reason, Table, crowds, protect }
import /src/samples { table_of }
import ./cells { blanked, cell, is_code, row_numbers }
import ./helpers { changes_in, expect_refused, pairs_in, risks_in }
import ./surveys { random_survey }

fn codes(column: Str, list: [Text]) -> MissingCodes { MissingCodes { column, codes: list } }

// The town is linked with a column of numbers, at a rank limit of 1.
fn linking(column: Str, missing: [MissingCodes]) -> Plan {
  bundle: List<Field> = [Field.category("town"), Field.number(column, 1)]
  Plan { identifying: ["town"], bundles: [bundle], groups: [], missing }
}

fn income_plan() -> Plan { linking("income", [codes("income", ["-9"])]) }

fn one_coded_income() -> Table {
  table_of(["town,income", "Oban,-9", "Wick,100", "Wick,200", "Wick,300"])
}

// A code is never taken for a real number

test "a code isn't swapped with the lowest real number" (seed: u32) {
  outcome = protect(one_coded_income(), income_plan(), "{seed}")
  expect outcome.table == one_coded_income()
  expect risks_in(outcome) == [(0, :no_partner)]
  expect pairs_in(protect(one_coded_income(), linking("income", []), "{seed}")) == [(0, 1)]
}

test "a code pairs with any other missing answer, and each keeps its spelling" (seed: u32) {
  other = each("-9.0", " -9", "NA", "-8", "")
  var table = one_coded_income()
  table.rows.push(["Wick", other])
  plan = if other == "NA" or other == "-8" {
    linking("income", [codes("income", ["-9", other])])
  } else {
    income_plan()
  }

  outcome = protect(table, plan, "{seed}")
  expect outcome.table
    == table_of(["town,income", "Wick,{other}", "Wick,100", "Wick,200", "Wick,300", "Oban,-9"])
  is_same_code = other == "-9.0" or other == " -9"
  expect changes_in(outcome) == [("town", 2), ("income", if is_same_code { 0 } else { 2 })]
  expect risks_in(outcome) == [(0, :traits_moved)]
}

test "a code adds nothing to the ranks" (seed: u32) {
  table = table_of(["town,income", "Oban,50", "Wick,99", "Wick,150", "Wick,200"])
  outcome = protect(table, linking("income", [codes("income", ["99"])]), "{seed}")
  expect pairs_in(outcome) == [(0, 2)]
  expect risks_in(outcome) == [(0, :traits_moved)]
}

test "a code applies to its own column alone, and is left out of its means" (seed: u32) {
  table = table_of(["town,age,income", "Oban,99,99", "Wick,30,100", "Wick,40,200", "Wick,50,300"])
  plan = Plan { ..linking("income", [codes("age", ["99"])]), numbers: ["age"] }
  outcome = protect(table, plan, "{seed}")
  expect outcome.table
    == table_of(["town,age,income", "Wick,99,100", "Oban,30,99", "Wick,40,200", "Wick,50,300"])
  expect outcome.damage.means is [ages]
    and ages.incomparable == 1
    and ages.worst is some(worst)
    and (worst.value, worst.before, worst.after) == ("Wick", 40.0, 45.0)
}

fn two_coded_incomes() -> Table {
  table_of([
    "town,age,income", "Oban,20,100", "Wick,30,200", "Wick,40,300", "Wick,50,-9", "Wick,60,NA",
  ])
}

fn linked_age_plan(income_codes: [Text]) -> Plan {
  Plan { ..linking("age", [codes("income", income_codes)]), numbers: ["income"] }
}

test "codes are left out of the correlations and the weights of the means" (seed: u32) {
  outcome = protect(two_coded_incomes(), linked_age_plan(["-9", "NA"]), "{seed}")
  expect pairs_in(outcome) == [(0, 1)]
  expect outcome.damage.correlations is [shift] and (shift.before, shift.after) == (1.0, 0.5)
  expect outcome.damage.means is [incomes]
    and (incomes.average_shift - 200.0 / 3.0).abs() < 1e-9
    and incomes.worst is some(worst)
    and (worst.value, worst.before, worst.after) == ("Oban", 100.0, 200.0)
}

test "a household with a code only trades with one that has a missing answer" (seed: u32) {
  table = table_of([
    "home,town,income", "A,Oban,-9", "A,Oban,-9", "B,Wick,100", "B,Wick,100", "C,Wick,-9",
    "C,Wick,-9",
  ])
  outcome = protect(table, Plan { ..income_plan(), household: "home" }, "{seed}")
  expect pairs_in(outcome) == [(0, 4), (1, 5)]
  expect risks_in(outcome) == [(0, :traits_moved), (1, :traits_moved)]
}

// Which cells match a code

// The scores of a column of incomes, which identify.
fn scores_of(cells: [Text], missing: [MissingCodes]) -> List<Int> {
  table = Table { columns: ["town", "income"], rows: cells.map(cell => ["Oban", cell]) }
  crowds(table, Plan { ..linking("income", missing), identifying: ["income"] })
}

test "a number matches by value and other text by spelling, whatever spaces are around them" {
  missing = [codes("income", [" -9.0 ", "0", " no answer "])]
  expect scores_of(["-9", "-90e-1 ", "-0", "no answer", "\tno answer", "", "9"], missing)
    == [2, 2, 1, 2, 2, 1, 1]
  expect scores_of(["1", each("No answer", "no  answer", "no")], missing) fails :not_a_number(
    1,
    "income",
  )
}

test "a column that's named twice has all those codes" {
  missing = [codes("income", ["-9", "NA"]), codes("income", ["99", "-9", ""]), codes("income", [])]
  expect scores_of(["-9", "NA", "99", "", "1"], missing) == [1, 1, 1, 1, 1]

  // As a code, 99 has no rank, so 50 is next to 150.
  table = table_of(["town,income", "Oban,50", "Wick,99", "Wick,150", "Wick,-9"])
  expect pairs_in(protect(table, linking("income", missing), "seed")) == [(0, 2)]
}

test "groups and households go by spelling, even for a code" {
  table = table_of(["id,town,income", "-9,Oban,1", "-9.0,Wick,1", "NA,Rye,1"])
  plan = Plan { ..linking("income", [codes("id", ["-9", "NA"])]), numbers: ["id"] }
  expect protect(table, Plan { ..plan, groups: ["id"] }, "seed").swaps.is_empty()
  expect protect(table, Plan { ..plan, household: "id" }, "seed").swaps.size == 1
}

// Each code is a value of its own

fn coded_age_plan(identifying: [Text], bundle: [Field]) -> Plan {
  Plan {
    identifying,
    bundles: [bundle],
    groups: [],
    numbers: ["age"],
    missing: [codes("age", ["-9", "-8", "NA"])],
  }
}

fn town_with_age() -> Plan {
  coded_age_plan(["town"], [Field.category("town"), Field.number("age", 1)])
}

fn one_among_many(one: Str, many: Str) -> Table {
  table_of([
    "town,age",
    "Oban,{one}",
    "Oban,{many}",
    "Oban,{many}",
    "Oban,{many}",
    "Wick,{many}",
    "Wick,{many}",
    "Wick,{many}",
  ])
}

test "a rare code makes a row risky" (seed: u32) {
  (rare, common) =
    each(("-8", "-9"), ("", "-9"), ("NA", "-9"), ("99999999999999998", "99999999999999999"))

  var plan = coded_age_plan(["town", "age"], [Field.category("town")])
  if common != "-9" { plan.missing[0].codes = [common, rare, "NA"] }
  outcome = protect(one_among_many(rare, common), plan, "{seed}")
  expect outcome.crowds == [1, 3, 3, 3, 3, 3, 3]
  expect outcome.table.rows[0] == ["Wick", rare]
  expect outcome.swaps is [swap] and swap.first == 0 and swap.second >= 4

  var expected: List<(Int, Reason)> = [(0, :part_rare)]
  for row in 4..7 {
    if row != outcome.swaps[0].second { expected.push((row, :crowd_shrank)) }
  }

  expect risks_in(outcome) == expected
}

test "another spelling of a common code isn't rare" (seed: u32) {
  table = one_among_many("-9.0", "-9")
  outcome = protect(table, coded_age_plan(["town", "age"], [Field.category("town")]), "{seed}")
  expect outcome.crowds == [4, 4, 4, 4, 3, 3, 3]
  expect outcome.table == table and outcome.risky.is_empty()
}

fn two_codes(second: Str) -> Table {
  table_of(["town,age", "Oban,-9", "Wick,{second}", "Wick,30", "Wick,40"])
}

test "a code that's replaced by another is a changed cell" (seed: u32) {
  (second, changed) = each(("-8", 2), ("-9.0", 0))
  outcome = protect(two_codes(second), town_with_age(), "{seed}")
  expect pairs_in(outcome) == [(0, 1)]
  expect changes_in(outcome) == [("town", 2), ("age", changed)]
  expect risks_in(outcome) == [(0, :traits_moved)]
}

test "partners differ if their codes do" (seed: u32) {
  plan = coded_age_plan(["town"], [Field.number("age", 1)])
  outcome = protect(two_codes("-8"), plan, "{seed}")
  expect pairs_in(outcome) == [(0, 1)]
  expect changes_in(outcome) == [("age", 2)]
  expect risks_in(outcome) == [(0, :traits_kept)]

  respelled = protect(two_codes("-9.0"), plan, "{seed}")
  expect respelled.table == two_codes("-9.0")
  expect risks_in(respelled) == [(0, :no_partner)]
}

test "partners only match on the same code" (seed: u32) {
  plan = Plan { ..coded_age_plan(["town"], [Field.category("town")]), matching: ["age"] }
  var table = two_codes("-8")
  unmatched = protect(table, plan, "{seed}")
  expect unmatched.table == table
  expect risks_in(unmatched) == [(0, :no_partner)]

  table.rows.push(["Wick", "-9.0"])
  matched = protect(table, plan, "{seed}")
  expect pairs_in(matched) == [(0, 4)]
  expect risks_in(matched) == [(0, :traits_moved)]
}

fn homes_with(second: Str) -> Table {
  table_of(["home,town,age", "A,Oban,-9", "A,Oban,{second}", "B,Wick,-9", "B,Wick,-9", "C,Wick,30"])
}

test "members only agree on the same code" (seed: u32) {
  plan = Plan { ..town_with_age(), household: "home" }
  differing = homes_with(each("-8", "NA", ""))
  expect crowds(differing, plan) fails :household_differs(1, "age")
  expect protect(differing, plan, "{seed}") fails :household_differs(1, "age")
  expect pairs_in(protect(homes_with("-9.0"), plan, "{seed}")) == [(0, 2), (1, 3)]
}

test "a blank code or a repeated one makes no new value" {
  missing = [codes("income", ["", "-9", "\u{a0}", "-9.0", " NA", "NA"])]
  expect scores_of(["", "\u{a0}", " ", "-9", "-9.0", "NA", "NA "], missing) == [3, 3, 3, 2, 2, 2, 2]
}

test "members agree, and partners match, on any two spellings of one code" {
  table = table_of([
    "home,town,age,income", "A,Oban,99,-9", "A,Oban,30,-9.0", "B,Wick,30,NA", "B,Wick,99.0, NA",
  ])
  plan = Plan {
    ..linking("income", [codes("income", ["-9", "NA"]), codes("age", ["99"])]),
    numbers: ["age"],
    household: "home",
    matching: ["age"],
  }

  expect protect(table, plan, "seed").table == table_of([
    "home,town,age,income", "A,Wick,99, NA", "A,Wick,30,NA", "B,Oban,30,-9.0", "B,Oban,99.0,-9",
  ])
}

// What is refused

test "text that isn't one of its own column's codes is refused" {
  expect_refused(two_coded_incomes(), linked_age_plan(["-9", "na"]), :not_a_number(4, "income"))
  misplaced = Plan { ..linked_age_plan([]), missing: [codes("age", ["-9", "NA"])] }
  expect_refused(two_coded_incomes(), misplaced, :not_a_number(4, "income"))
}

test "codes are refused for a category, and for a column that isn't there" {
  (name, problem) =
    each(("town", Problem.codes_for_category("town")), ("wage", Problem.unknown_column("wage")))

  entry = each(codes(name, ["-9"]), codes(name, []))
  expect_refused(one_coded_income(), linking("income", [codes("income", ["-9"]), entry]), problem)
}

test "codes don't make a column one of numbers" {
  plan = Plan { ..linked_age_plan(["-9", "NA"]), numbers: [] }
  expect_refused(two_coded_incomes(), plan, :codes_for_category("income"))
}

// Random surveys

test "every cell keeps its spelling, and a missing answer stays missing" (seed: u32) {
  (table, plan) = random_survey(seed, has_households: each(false, true), has_codes: true)
  outcome = protect(table, plan, "{seed}")
  var expected = copy table
  for swap in outcome.swaps {
    for at, name in table.columns {
      if not plan.bundles[swap.bundle].any(field => field.column == name) { continue }
      expected.rows[swap.first][at] = table.rows[swap.second][at]
      expected.rows[swap.second][at] = table.rows[swap.first][at]
    }
  }

  expect outcome.table == expected
  (before, after) = (blanked(table, plan), blanked(outcome.table, plan))
  for row in 0..table.rows.size {
    for name in plan.numbers {
      expect (cell(before, row, name) == "") == (cell(after, row, name) == "")
    }
  }
}

test "the random surveys often move a code, in place of another spelling" {
  has_households = each(false, true)
  moves_code = List.filled_by(100, seed => {
    (table, plan) = random_survey(u32(seed), has_households, has_codes: true)
    released = protect(table, plan, "{seed}").table
    row_numbers(table).any(row => plan.numbers.any(name => {
      now = cell(released, row, name)
      is_code(now, name, plan) and now != cell(table, row, name)
    }))
  })

  expect moves_code.count(does => does) >= 5
}
