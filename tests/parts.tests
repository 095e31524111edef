// A swap divides a row's identifying values into two parts, and either may be rare by itself.
import recordswap { Field, Plan, Table, protect }
import /src/samples { table_of }

fn town_plan() -> Plan {
  Plan { identifying: ["town", "job"], bundles: [[Field.category("town")]], groups: [] }
}

fn judge_among_fishers() -> Table {
  table_of([
    "town,job,income", "Oban,judge,120000", "Wick,fisher,21000", "Wick,fisher,22000",
    "Wick,fisher,23000", "Wick,fisher,24000", "Oban,fisher,25000", "Oban,fisher,26000",
    "Oban,fisher,27000",
  ])
}

test "the only judge is listed, though her town was swapped" {
  outcome = protect(judge_among_fishers(), town_plan(), "{each(0..20)}")
  expect outcome.table.rows[0] == ["Wick", "judge", "120000"]
  expect outcome.risky.map(listed => listed.row) == [0]
}
