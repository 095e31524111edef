import random
import system { FakeLog, FakeStdout }

test "the demo releases every row, and reports the doctor who has no partner" {
  var stdout = FakeStdout.new(), log = FakeLog.new()
  code = with Console = edit stdout, Log = edit log { main() }
  expect code == 0
  released = stdout.out.utf8_lossy()
  expect released.lines().size == 17
  expect released.contains("north,Wick,KW1,judge,61,120000")
  expect released.contains("isles,Uig,IV51,doctor,50,91000")
  expect log.lines.any(line => line.contains("row 15 is still risky"))
}

test "the demo writes its header, and then the rows in the order of their released cells" {
  var stdout = FakeStdout.new(), log = FakeLog.new()
  code = with Console = edit stdout, Log = edit log { main() }
  expect code == 0
  released = stdout.out.utf8_lossy()
  expect released.lines()[..2]
    == ["region,town,postcode,job,age,income", "isles,Uig,IV51,doctor,50,91000"]
  expect csv.rows(released, ',')[1..].is_sorted()
}

fn written(table: Table) -> Text {
  var stdout = FakeStdout.new()
  with Console = edit stdout { print_table(table) }
  stdout.out.utf8_lossy()
}

test "what the demo writes says nothing of the rows' order" (rows: List<(Text, Text)>, seed: u32) {
  var table = Table { columns: ["town", "job"], rows: rows.map(((town, job)) => [town, job]) }
  before = written(table)
  var rng = random.new(seed)
  rng.shuffle(edit table.rows)
  expect written(table) == before
}
