// From 2^53 on, a float can't tell every whole number from the next.
import random
import recordswap { Field, Plan, Table, crowds, protect }

fn column_of(cells: [Text]) -> Table {
  Table { columns: ["x"], rows: cells.map(cell => List.filled(1, cell)) }
}

fn x_plan() -> Plan {
  Plan { identifying: ["x"], bundles: [[Field.number("x", 1)]], groups: [] }
}

test "long numbers that would count as one are refused" {
  table = column_of(["100000000000000000", "100000000000000001", "100000000000000002"])
  expect crowds(table, x_plan()) fails _
  expect protect(table, x_plan(), "seed") fails _
}

// Up to six whole numbers that only differ in their last digit, with no leading zeros. They're near
// 2^53, or have any length up to 40 digits.
fn neighbors(edit rng: random.Rng) -> List<Text> {
  sign = ["", "-"][rng.below(2)]
  digits = List.filled_by(rng.below(39), _ => "{rng.below(10)}").join("")
  start = if rng.below(3) == 0 { "900719925474099" } else { "{1 + rng.below(9)}{digits}" }
  List.filled_by(1 + rng.below(6), _ => "{sign}{start}{rng.below(10)}")
}

test "different whole numbers never count as one, and small ones are never refused" (seed: u32) {
  var rng = random.new(seed)
  for _ in 0..20 {
    cells = neighbors(edit rng)
    scores = crowds(column_of(cells), x_plan()) catch _ {
      large = cells.filter(cell => not (cell.to_int() is some(n) and -(1 << 53) < n < 1 << 53))
      expect Set.of(large).size >= 2
      continue
    }

    expect scores == cells.map(cell => cells.count(other => other == cell))
  }
}
