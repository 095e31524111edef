// Which rows are listed as still risky, and for what reason.
import recordswap { Field, Plan, Reason, Table, protect }
import /src/samples { table_of }
import ./helpers { risks_in, town_plan }

test "a risky row is listed if it's alone in its group, or the others have its value" {
  table = table_of(["region,town,job", "isles,Uig,vet", "north,Ayr,cook", "north,Ayr,vet"])
  plan = Plan { ..town_plan(["town", "job"]), groups: ["region"] }
  expect risks_in(protect(table, plan, "seed"))
    == [(0, :no_partner), (1, :no_partner), (2, :no_partner)]
}

test "a risky row is listed if its only partner was taken" {
  table = table_of(["town,job", "Ayr,vet", "Rye,cook", "Ely,nun"])
  reasons = risks_in(protect(table, town_plan(["town", "job"]), "seed")).map(listed => listed.1)
  expect reasons.sorted_by(reason => Int(reason)) == [:no_partner, :part_rare, :part_rare]
}

test "a swapped row is listed unless its identifying values were split into common parts" {
  table = table_of(["town,job", "Ayr,vet", "Rye,cook"])
  expect risks_in(protect(table, town_plan(["town", "job"]), "seed"))
    == [(0, :part_rare), (1, :part_rare)]
  expect risks_in(protect(table, town_plan(["job"]), "seed"))
    == [(0, :traits_kept), (1, :traits_kept)]
  expect risks_in(protect(table, town_plan(["town"]), "seed"))
    == [(0, :traits_moved), (1, :traits_moved)]

  common = table_of([
    "region,town,job", "a,Ayr,vet", "a,Rye,cook", "b,Ayr,cook", "b,Ayr,cook", "c,Rye,vet",
    "c,Rye,vet",
  ])
  plan = Plan { ..town_plan(["town", "job"]), groups: ["region"], min_crowd: 2 }
  expect risks_in(protect(common, plan, "seed")).is_empty()
}

test "a common row is listed if the swaps leave it too few look-alikes" {
  table = table_of(["region,town,job", "a,Ayr,vet", "a,Rye,cook", "b,Rye,cook", "b,Rye,cook"])
  plan = Plan { ..town_plan(["town", "job"]), groups: ["region"] }
  expect risks_in(protect(table, plan, "seed"))
    == [(0, :part_rare), (2, :crowd_shrank), (3, :crowd_shrank)]
  expect risks_in(protect(table, Plan { ..plan, min_crowd: 2 }, "seed")) == [(0, :part_rare)]
}

// A swap divides a row's identifying values into two parts, and either may be rare by itself.

fn judge_among_fishers() -> Table {
  table_of([
    "town,job,income", "Oban,judge,120000", "Wick,fisher,21000", "Wick,fisher,22000",
    "Wick,fisher,23000", "Wick,fisher,24000", "Oban,fisher,25000", "Oban,fisher,26000",
    "Oban,fisher,27000",
  ])
}

test "the only judge is listed, though her town was swapped" {
  outcome = protect(judge_among_fishers(), town_plan(["town", "job"]), "{each(0..20)}")
  expect outcome.table.rows[0] == ["Wick", "judge", "120000"]
  expect risks_in(outcome) == [(0, :part_rare)]
}

test "the judge is listed for any seed but an empty one" (first: u8, rest: List<u8>) {
  expect protect(judge_among_fishers(), town_plan(["town", "job"]), []) fails :empty_seed
  seed = each(List.filled(1, u8(0)), List.filled(1, first) + rest)
  outcome = protect(judge_among_fishers(), town_plan(["town", "job"]), seed)
  [swap] = outcome.swaps else panic("only row 0 is risky")
  expect swap.first == 0 and 1 <= swap.second <= 4
  expect risks_in(outcome) == [(0, :part_rare)]
}

test "a part's crowd is counted in the whole table, and not just in its group" {
  var table = judge_among_fishers()
  table.columns.push("region")
  for edit row in table.rows { row.push("north") }
  plan = Plan { ..town_plan(["town", "job"]), groups: ["region"] }
  seed = "{each(0..20)}"

  table.rows.push(["Rye", "judge", "110000", "south"])
  expect risks_in(protect(table, plan, seed)) == [(0, :part_rare), (8, :no_partner)]
  table.rows.push(["Rye", "judge", "110000", "south"])
  expect risks_in(protect(table, plan, seed)) == [(8, :no_partner), (9, :no_partner)]
}

test "a row is listed if its rare part is now on its partner's row" {
  table = table_of([
    "region,sex,job", "north,F,judge", "north,M,fisher", "north,M,fisher", "north,M,fisher",
    "north,M,fisher", "south,F,fisher", "south,F,fisher", "south,F,fisher",
  ])
  plan = Plan {
    identifying: ["sex", "job"],
    bundles: [[Field.category("job")]],
    groups: ["region"],
  }

  outcome = protect(table, plan, "{each(0..20)}")
  expect outcome.table.rows[0] == ["north", "F", "fisher"]
  expect risks_in(outcome) == [(0, :part_rare)]
}

test "a row whose values all moved together is listed for that, though a part is rare too" {
  table =
    table_of(["town,job", "Oban,judge", "Wick,judge", "Wick,judge", "Wick,judge", "Wick,judge"])
  expect risks_in(protect(table, town_plan(["town", "job"]), "{each(0..20)}"))
    == [(0, :traits_moved)]
}

test "a part is judged by all its columns together, and its numbers by value" {
  // Each of row 0's values is common, but no other row has both its age and its job.
  lines: List<Str> = [
    "region,town,age,job", "north,Oban,30,vet", "north,Wick,41,cook", "south,Oban,30,cook",
    "south,Oban,41,vet",
  ]
  plan = Plan {
    ..town_plan(["town", "age", "job"]),
    groups: ["region"],
    numbers: ["age"],
    min_crowd: 2,
  }

  expect risks_in(protect(table_of(lines), plan, "seed"))[0] == (0, :part_rare)

  // A second 30-year-old vet takes row 0 off the list.
  with_twin = table_of(lines + ["isles,Uig,30.0,vet"])
  expect risks_in(protect(with_twin, plan, "seed"))[0] == (1, :part_rare)
}

expect Reason.part_rare.explanation
  == "some of its identifying values are still together, and are rare by themselves"
