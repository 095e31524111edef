// Whole outcomes of `protect`. Each feature has a file in tests/, where rules.tests and
// damage.tests hold random surveys to a plain model.
import ./src/samples { table_of }
import ./tests/helpers { risks_in, town_plan }

test "README's example lists both the row that chose and the one that was chosen" {
  header = "region,town,postcode,job,income"
  table = table_of([
    header,
    "north,Oban,PA34,judge,120000",
    "north,Wick,KW1,fisher,27000",
    "isles,Uig,IV51,doctor,91000",
  ])
  plan = Plan {
    identifying: ["town", "job"],
    bundles: [[Field.category("town"), Field.category("postcode")], [Field.number("income", 2)]],
    groups: ["region"],
  }

  outcome = protect(table, plan, "{each(0..20)}")
  expect outcome.table == table_of([
    header,
    "north,Wick,KW1,judge,120000",
    "north,Oban,PA34,fisher,27000",
    "isles,Uig,IV51,doctor,91000",
  ])
  expect risks_in(outcome) == [(0, :part_rare), (1, :part_rare), (2, :no_partner)]
}

test "a rare row trades its linked fields with a row of its own group" {
  table = table_of([
    "region,town,code,pet", "north,Ayr,A1,cat", "south,Oban,O1,dog", "south,Oban,O1,eel",
    "north,Oban,O2,hen",
  ])
  plan = Plan {
    identifying: ["town"],
    bundles: [[Field.category("town"), Field.category("code")]],
    groups: ["region"],
  }

  outcome = protect(table, plan, "seed")
  expect outcome.crowds == [1, 3, 3, 3]
  expect outcome.swaps == [Swap { first: 0, second: 3, bundle: 0 }]
  expect outcome.table == table_of([
    "region,town,code,pet", "north,Oban,O2,cat", "south,Oban,O1,dog", "south,Oban,O1,eel",
    "north,Ayr,A1,hen",
  ])
}

test "a table with no rows, or no risky ones, comes back as it was" {
  table = each(table_of(["town"]), table_of(["town", "Ayr", "Rye", "Ayr", "Rye", "Ayr", "Rye"]))
  expect protect(table, town_plan(["town"]), "seed").table == table
}

test "a column can have several roles, and be named twice in each" (seed: u32) {
  table = table_of(["region,town,age", "1,Oban,30", "1,Wick,30.0", "1,Wick,31", "1.0,Wick,30"])
  plan = Plan {
    ..town_plan(["region", "town"]),
    groups: ["region"],
    numbers: ["region", "age"],
    matching: ["region", "age"],
  }

  outcome = protect(table, plan, "{seed}")
  expect outcome.crowds == [1, 3, 3, 3]
  expect outcome.swaps == [Swap { first: 0, second: 1, bundle: 0 }]
  expect outcome.risky == [RiskyRow { row: 0, reason: :traits_moved }]

  doubled = Plan {
    ..plan,
    identifying: plan.identifying + plan.identifying,
    groups: plan.groups + plan.groups,
    numbers: plan.numbers + plan.numbers,
    matching: plan.matching + plan.matching,
  }

  expect protect(table, doubled, "{seed}") == outcome
}

test "a table of one row comes back listed and undamaged" (seed: u32) {
  table = table_of(["town,age,pay", "Oban,30,100"])
  plan = Plan {
    identifying: ["town"],
    bundles: [[Field.category("town")], [Field.number("age", 1)]],
    groups: [],
    numbers: ["pay"],
  }

  outcome = protect(table, plan, "{seed}")
  expect outcome.table == table and outcome.crowds == [1]
  expect outcome.risky == [RiskyRow { row: 0, reason: :no_partner }]

  unmoved = MeanShift {
    number: "age",
    category: "town",
    average_shift: 0.0,
    worst: none,
    incomparable: 0,
  }

  expect outcome.damage == Damage {
    changed_cells: [
      ChangedCells { column: "town", count: 0 },
      ChangedCells { column: "age", count: 0 },
    ],
    means: [unmoved, MeanShift { ..unmoved, number: "pay" }],
    correlations: [CorrelationShift { first: "age", second: "pay", before: none, after: none }],
  }
}
