// From 2^53 on, a float can't tell every whole number from the next.
import recordswap { Field, Plan, Table, crowds, protect }

fn column_of(cells: [Text]) -> Table {
  Table { columns: ["x"], rows: cells.map(cell => List.filled(1, cell)) }
}

fn x_plan() -> Plan {
  Plan { identifying: ["x"], bundles: [[Field.number("x", 1)]], groups: [] }
}

test "long numbers that would count as one are refused" {
  table = column_of(["100000000000000000", "100000000000000001", "100000000000000002"])
  expect crowds(table, x_plan()) fails _
  expect protect(table, x_plan(), "seed") fails _
}
