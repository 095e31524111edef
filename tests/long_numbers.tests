// From 2^53 on, a float can't tell every whole number from the next.
import random
import recordswap { Field, MissingCodes, Plan, Table, crowds, protect }
import /src/samples { table_of }

fn column_of(cells: [Text]) -> Table {
  Table { columns: ["x"], rows: cells.map(cell => List.filled(1, cell)) }
}

fn x_plan() -> Plan {
  Plan { identifying: ["x"], bundles: [[Field.number("x", 1)]], groups: [] }
}

test "long numbers that would count as one are refused" {
  table = each(
    column_of(["100000000000000000", "100000000000000001", "100000000000000002"]),
    column_of(["-9007199254740992", "-9007199254740993"]),
    column_of(["9007199254740993", "9007199254740992"]),
    column_of(["1e17", "100000000000000000"]),
  )

  expect crowds(table, x_plan()) fails :long_numbers_clash(1, "x")
  expect protect(table, x_plan(), "seed") fails :long_numbers_clash(1, "x")
}

fn scores_of(cells: [Text]) -> List<Int> {
  scores = crowds(column_of(cells), x_plan())
  expect protect(column_of(cells), x_plan(), "seed").crowds == scores
  scores
}

test "other numbers are accepted, however large" {
  expect scores_of(["9007199254740990", "9007199254740991"]) == [1, 1]
  expect scores_of(["9007199254740991", "9007199254740992", "9007199254740994"]) == [1, 1, 1]
  expect scores_of(["1e17", " 1e17 ", "2e17"]) == [2, 2, 1]
  expect scores_of(["1e17", "-100000000000000000"]) == [1, 1]
  expect scores_of(["30", "30.0"]) == [2, 2]
}

test "smaller numbers that differ past about 16 digits still count as one" {
  expect scores_of(["9007199254740991", "9007199254740991.2"]) == [2, 2]
  expect scores_of(["0.1", "0.10000000000000000001"]) == [2, 2]
}

test "the refusal names the first row that clashes with an earlier one" {
  table = column_of(["1e17", "2e17", "", "1e17 ", "20e16", "10e16"])
  expect crowds(table, x_plan()) fails :long_numbers_clash(4, "x")
}

test "any column of numbers can clash, even across groups, but categories can't" {
  table = table_of(["region,x,id", "north,1,1e17", "south,2,10e16"])
  plan = Plan { ..x_plan(), groups: ["region"] }
  expect crowds(table, Plan { ..plan, identifying: ["id"] }) == [1, 1]
  expect crowds(table, Plan { ..plan, numbers: ["id"] }) fails :long_numbers_clash(1, "id")
}

test "a cell that isn't a number is reported before any clash, and then the leftmost clash" {
  plan = Plan { ..x_plan(), numbers: ["y"] }
  lines: List<Str> = ["x,y", "1e17,1e17", "1e17,10e16", "10e16,1"]
  expect crowds(table_of(lines), plan) fails :long_numbers_clash(2, "x")
  expect crowds(table_of(lines + ["1,NA"]), plan) fails :not_a_number(3, "y")
}

// Up to six whole numbers that only differ in their last digit, with no leading zeros. They're near
// 2^53, or have any length up to 40 digits.
fn neighbors(edit rng: random.Rng) -> List<Text> {
  sign = ["", "-"][rng.below(2)]
  digits = List.filled_by(rng.below(39), _ => "{rng.below(10)}").join("")
  start = if rng.below(3) == 0 { "900719925474099" } else { "{1 + rng.below(9)}{digits}" }
  List.filled_by(1 + rng.below(6), _ => "{sign}{start}{rng.below(10)}")
}

test "different whole numbers never count as one, and small ones are never refused" (seed: u32) {
  var rng = random.new(seed)
  for _ in 0..20 {
    cells = neighbors(edit rng)
    scores = crowds(column_of(cells), x_plan()) catch :long_numbers_clash(_, _) {
      large = cells.filter(cell => not (cell.to_int() is some(n) and -(1 << 53) < n < 1 << 53))
      expect Set.of(large).size >= 2
      continue
    }

    expect scores == cells.map(cell => cells.count(other => other == cell))
  }
}

fn coded_plan(code: Str) -> Plan {
  Plan { ..x_plan(), missing: [MissingCodes { column: "x", codes: [code] }] }
}

test "a long code covers every spelling of its value, and those don't clash" {
  table = column_of(["100000000000000000", "1e17", " +1.E17", ".1e18", "100000000000000000.0", ""])
  expect crowds(table, coded_plan("10e16")) == [5, 5, 5, 5, 5, 1]
}

test "a long code doesn't cover a real number that rounds to the same float" (seed: u32) {
  table = column_of(["99999999999999999", "100000000000000000", ""])
  outcome = protect(table, coded_plan("99999999999999999"), "{seed}")
  expect outcome.crowds == [1, 1, 1]
  expect outcome.table == column_of(["", "100000000000000000", "99999999999999999"])
}

test "real numbers still clash beside a long code" {
  table = column_of(["99999999999999999", "100000000000000000", "100000000000000001"])
  expect crowds(table, coded_plan("99999999999999999")) fails :long_numbers_clash(2, "x")
}

test "a smaller code covers all that counts as the same number" {
  expect crowds(column_of(["99.9", "99.900000000000006", ""]), coded_plan("99.9")) == [2, 2, 1]
}

test "a whole number is never taken for a code that's another" (seed: u32) {
  var rng = random.new(seed)
  for _ in 0..20 {
    cells = neighbors(edit rng)
    (code, cell) = (cells[0], cells[cells.size - 1])
    expect crowds(column_of([code, cell]), coded_plan(code))[0] == if cell == code { 2 } else { 1 }
  }
}

test "different whole numbers never count as one, whichever of them are codes" (seed: u32) {
  var rng = random.new(seed)
  for _ in 0..20 {
    cells = neighbors(edit rng)
    codes = cells.filter(_ => rng.below(4) > 0)
    plan = Plan { ..x_plan(), missing: [MissingCodes { column: "x", codes }] }
    scores = crowds(column_of(cells), plan) catch :long_numbers_clash(_, _) {
      expect Set.of(cells.filter(cell => not codes.has(cell))).size >= 2
      continue
    }

    expect scores == cells.map(cell => cells.count(other => other == cell))
  }
}
