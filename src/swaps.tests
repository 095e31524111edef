import ./samples { table_of }

test "each pair exchanges its own bundle, and nothing else moves" {
  table = table_of([
    "town,age,code,pet", "Ayr,30,A1,cat", "Rye,31,R1,dog", "Ely,32,E1,eel", "Usk,33,U1,hen",
    "Wem,34,W1,rat",
  ])
  plan = Plan {
    identifying: ["town"],
    bundles: [[Field.category("code"), Field.category("town")], [Field.number("age", 2)]],
    groups: [],
  }

  swaps = [Swap { first: 2, second: 0, bundle: 0 }, Swap { first: 1, second: 3, bundle: 1 }]
  expect exchange(table, plan, swaps) == table_of([
    "town,age,code,pet", "Ely,30,E1,cat", "Rye,33,R1,dog", "Ayr,32,A1,eel", "Usk,31,U1,hen",
    "Wem,34,W1,rat",
  ])
  expect exchange(table, plan, []) == table
}

test "the check refuses a swap across groups, a row that's used twice and a bad index" {
  table = table_of(["region,town", "north,Ayr", "north,Oban", "north,Wick", "south,Rye"])
  plan = Plan { identifying: ["town"], bundles: [[Field.category("town")]], groups: ["region"] }
  good = Swap { first: 0, second: 1, bundle: 0 }
  expect are_sound(table, plan, [good])
  expect not are_sound(table, plan, [good, Swap { ..good, first: 2 }])
  expect not are_sound(table, plan, [Swap { ..good, second: each(3, 0, 4, -1) }])
  expect not are_sound(table, plan, [Swap { ..good, bundle: 1 }])
}
