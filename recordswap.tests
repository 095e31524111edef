import ./src/samples { table_of }
import ./tests/helpers { risks_in, town_plan }

test "a row's crowd is the rows that share all its identifying values" {
  table = table_of(["town,job,pet", "Ayr,vet,cat", "Ayr,vet,dog", "Ayr,cook,cat", "Rye,vet,cat"])
  expect crowds(table, town_plan(["town", "job"])) == [2, 2, 1, 1]
  expect crowds(table, town_plan(["town"])) == [3, 3, 3, 1]
  expect crowds(table, Plan { ..town_plan(["town"]), groups: ["pet"] }) == [3, 3, 3, 1]
}

test "cells that join to the same text are different combinations" {
  expect crowds(table_of(["town,job", "ab,c", "a,bc"]), town_plan(["town", "job"])) == [1, 1]
}

test "numbers are compared by value, and categories by spelling" {
  table = table_of(["town,age", "a,30", "a, 30.0", "a,3e1", "a,0", "a,-0", "a,", "a, "])
  expect crowds(table, Plan { ..town_plan(["age"]), numbers: ["age"] }) == [3, 3, 3, 2, 2, 2, 2]
  expect crowds(table, town_plan(["age"])) == [1, 1, 1, 1, 1, 1, 1]
}

test "a column of numbers refuses anything else" {
  table = table_of(["town,age", "a,30", "a,{each("NA", "nan", "inf", "1e999", "3 0")}"])
  plan = each(
    Plan { ..town_plan(["town"]), numbers: ["age"] },
    Plan { ..town_plan(["town"]), bundles: [[Field.number("age", 1)]] },
  )

  expect crowds(table, plan) fails :not_a_number(1, "age")
}

fn age_plan(rank_limit: RankLimit) -> Plan {
  Plan { identifying: ["age"], bundles: [[Field.number("age", rank_limit)]], groups: [] }
}

// The partners that a row gets over many seeds, in order. It's -1 for going without.
fn partners_of(row: Int, table: Table, plan: Plan) -> List<Int> {
  partners = List.filled_by(100, seed => {
    swap = protect(table, plan, "{seed}").swaps
        .first_where(each_swap => each_swap.first == row or each_swap.second == row)
      else return -1
    swap.first + swap.second - row
  })

  Set.of(partners).keys().sorted()
}

test "a rare row trades its linked fields with a row of its own group" {
  table = table_of([
    "region,town,code,pet", "north,Ayr,A1,cat", "south,Oban,O1,dog", "south,Oban,O1,eel",
    "north,Oban,O2,hen",
  ])
  plan = Plan {
    identifying: ["town"],
    bundles: [[Field.category("town"), Field.category("code")]],
    groups: ["region"],
  }

  outcome = protect(table, plan, "seed")
  expect outcome.crowds == [1, 3, 3, 3]
  expect outcome.swaps == [Swap { first: 0, second: 3, bundle: 0 }]
  expect outcome.table == table_of([
    "region,town,code,pet", "north,Oban,O2,cat", "south,Oban,O1,dog", "south,Oban,O1,eel",
    "north,Ayr,A1,hen",
  ])
}

test "a number goes to any row within the rank limit, and no further" {
  table = table_of(["age", "9", "9", "20", "20", "30", "100", "100", "200", "200", "", ""])
  expect partners_of(4, table, Plan { ..age_plan(1), min_crowd: 2 }) == [2, 3, 5, 6]
  unlimited = Plan { ..age_plan(Int.max_value()), min_crowd: 2 }
  expect partners_of(4, table, unlimited) == [0, 1, 2, 3, 5, 6, 7, 8]
}

test "the rarest row gets the only partner" {
  table = table_of([
    "region,town,job", "north,Ayr,vet", "north,Ayr,vet", "north,Ayr,cook", "north,Rye,vet",
    "south,Rye,vet", "south,Rye,vet",
  ])
  expect partners_of(2, table, Plan { ..town_plan(["town", "job"]), groups: ["region"] }) == [3]
}

test "a partner has to change an identifying value, if the bundle has one" {
  table = table_of([
    "town,code,job", "Ayr,A1,vet", "Ayr,A2,cook", "Ayr,A3,cook", "Rye,R1,vet", "Rye,R1,vet",
  ])
  plan = Plan {
    identifying: ["town", "job"],
    bundles: [[Field.category("code"), Field.category("town")]],
    groups: [],
    min_crowd: 2,
  }

  expect partners_of(0, table, plan) == [3, 4]
}

test "a bundle with no identifying column is a risky row's last resort" (seed: u8) {
  plan = Plan {
    ..town_plan(["town", "job"]),
    bundles: [[Field.category("pet")], [Field.category("town")]],
  }

  two_towns = table_of(["town,job,pet", "Ayr,vet,cat", "Rye,cook,dog"])
  expect protect(two_towns, plan, [seed]).swaps.map(swap => swap.bundle) == [1]
  one_town = table_of(["town,job,pet", "Ayr,vet,cat", "Ayr,cook,dog"])
  expect protect(one_town, plan, [seed]).swaps.map(swap => swap.bundle) == [0]
}

test "a table with no rows, or no risky ones, comes back as it was" {
  table = each(table_of(["town"]), table_of(["town", "Ayr", "Rye", "Ayr", "Rye", "Ayr", "Rye"]))
  expect protect(table, town_plan(["town"]), "seed").table == table
}

test "a risky row is listed if it's alone in its group, or the others have its value" {
  table = table_of(["region,town,job", "isles,Uig,vet", "north,Ayr,cook", "north,Ayr,vet"])
  plan = Plan { ..town_plan(["town", "job"]), groups: ["region"] }
  expect risks_in(protect(table, plan, "seed"))
    == [(0, :no_partner), (1, :no_partner), (2, :no_partner)]
}

test "a blank isn't given a number, and is listed" {
  table = table_of(["age", "1", "1", "1", ""])
  expect risks_in(protect(table, age_plan(Int.max_value()), "seed")) == [(3, :no_partner)]
}

test "a code that the plan doesn't name is a number like any other" {
  table = table_of(["age", "-9", "18", "18", "18", "19", "19", "19", "", "", ""])
  expect partners_of(0, table, age_plan(1)) == [1, 2, 3]
}

test "a risky row is listed if its only partner was taken" {
  table = table_of(["town,job", "Ayr,vet", "Rye,cook", "Ely,nun"])
  reasons = risks_in(protect(table, town_plan(["town", "job"]), "seed")).map(listed => listed.1)
  expect reasons.sorted_by(reason => Int(reason)) == [:no_partner, :part_rare, :part_rare]
}

test "a swapped row is listed unless its identifying values were split into common parts" {
  table = table_of(["town,job", "Ayr,vet", "Rye,cook"])
  expect risks_in(protect(table, town_plan(["town", "job"]), "seed"))
    == [(0, :part_rare), (1, :part_rare)]
  expect risks_in(protect(table, town_plan(["job"]), "seed"))
    == [(0, :traits_kept), (1, :traits_kept)]
  expect risks_in(protect(table, town_plan(["town"]), "seed"))
    == [(0, :traits_moved), (1, :traits_moved)]

  common = table_of([
    "region,town,job", "a,Ayr,vet", "a,Rye,cook", "b,Ayr,cook", "b,Ayr,cook", "c,Rye,vet",
    "c,Rye,vet",
  ])
  plan = Plan { ..town_plan(["town", "job"]), groups: ["region"], min_crowd: 2 }
  expect risks_in(protect(common, plan, "seed")).is_empty()
}

test "a common row is listed if the swaps leave it too few look-alikes" {
  table = table_of(["region,town,job", "a,Ayr,vet", "a,Rye,cook", "b,Rye,cook", "b,Rye,cook"])
  plan = Plan { ..town_plan(["town", "job"]), groups: ["region"] }
  expect risks_in(protect(table, plan, "seed"))
    == [(0, :part_rare), (2, :crowd_shrank), (3, :crowd_shrank)]
  expect risks_in(protect(table, Plan { ..plan, min_crowd: 2 }, "seed")) == [(0, :part_rare)]
}

test "the extra rate swaps common rows too, once the risky ones have chosen" {
  var table = table_of(["town", "Uig"])
  for row in 0..2000 { table.rows.push(["town {row % 20}"]) }
  plan = town_plan(["town"])
  expect protect(table, plan, "seed").swaps.size == 1

  // A tenth of the rows are picked, but about a tenth of those have been taken as partners by then.
  swaps = protect(table, Plan { ..plan, extra_rate: 0.1 }, "seed").swaps
  expect swaps[0].first == 0 and 140 < swaps.size < 220
}

test "a column can have several roles, and be named twice in each" (seed: u32) {
  table = table_of(["region,town,age", "1,Oban,30", "1,Wick,30.0", "1,Wick,31", "1.0,Wick,30"])
  plan = Plan {
    ..town_plan(["region", "town"]),
    groups: ["region"],
    numbers: ["region", "age"],
    matching: ["region", "age"],
  }

  outcome = protect(table, plan, "{seed}")
  expect outcome.crowds == [1, 3, 3, 3]
  expect outcome.swaps == [Swap { first: 0, second: 1, bundle: 0 }]
  expect outcome.risky == [RiskyRow { row: 0, reason: :traits_moved }]

  doubled = Plan {
    ..plan,
    identifying: plan.identifying + plan.identifying,
    groups: plan.groups + plan.groups,
    numbers: plan.numbers + plan.numbers,
    matching: plan.matching + plan.matching,
  }

  expect protect(table, doubled, "{seed}") == outcome
}

test "a table of one row comes back listed and undamaged" (seed: u32) {
  table = table_of(["town,age,pay", "Oban,30,100"])
  plan = Plan {
    identifying: ["town"],
    bundles: [[Field.category("town")], [Field.number("age", 1)]],
    groups: [],
    numbers: ["pay"],
  }

  outcome = protect(table, plan, "{seed}")
  expect outcome.table == table and outcome.crowds == [1]
  expect outcome.risky == [RiskyRow { row: 0, reason: :no_partner }]

  unmoved = MeanShift {
    number: "age",
    category: "town",
    average_shift: 0.0,
    worst: none,
    incomparable: 0,
  }

  expect outcome.damage == Damage {
    changed_cells: [
      ChangedCells { column: "town", count: 0 },
      ChangedCells { column: "age", count: 0 },
    ],
    means: [unmoved, MeanShift { ..unmoved, number: "pay" }],
    correlations: [CorrelationShift { first: "age", second: "pay", before: none, after: none }],
  }
}
