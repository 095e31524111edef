// The claims hold however partners are drawn. These test that the draw is as random as README.md
// says, since a reader who could predict it could undo it.
import recordswap { Field, MissingCodes, Outcome, Plan, Swap, Table, protect }
import /src/samples { table_of }
import ./cells { row_numbers }
import ./helpers { pairs_in, risks_in }

fn plan_swapping(columns: [Text], identifying: [Text]) -> Plan {
  Plan {
    identifying,
    bundles: columns.map(name => List.filled(1, Field.category(name))),
    groups: [],
  }
}

// Expects `pick` to give just these answers over many seeds, each about as often.
fn expect_even(answers: [Int], table: Table, plan: Plan, pick: fn(Outcome) -> Int) {
  picks = List.filled_by(100 * answers.size, seed => pick(protect(table, plan, "{seed}")))
  expect Set.of(picks).keys().sorted() == answers
  for answer in answers { expect 70 < picks.count(picked => picked == answer) < 130 }
}

test "equally rare rows are equally likely to go without a partner" {
  table = table_of(["town,job", "Ayr,vet", "Rye,cook", "Ely,nun"])
  plan = plan_swapping(["town"], identifying: ["town", "job"])
  expect_even([0, 1, 2], table, plan, outcome => {
    outcome.risky.filter(listed => listed.reason is :no_partner)[0].row
  })
}

test "a risky partner is no likelier than a common one" {
  table = table_of(["town", "Uig", "Ayr", "Ayr", "Rye", "Rye", "Rye"])
  plan = plan_swapping(["town"], identifying: ["town"])
  expect_even([1, 2, 3, 4, 5], table, plan, outcome => outcome.swaps[0].second)
}

test "a risky row tries the identifying bundles in a random order" {
  table = table_of(["town,pet,job", "Ayr,cat,vet", "Rye,dog,cook"])
  plan = plan_swapping(["town", "pet", "job"], identifying: ["town", "job"])
  expect_even([0, 2], table, plan, outcome => outcome.swaps[0].bundle)
}

test "a row that the extra rate picks tries all the bundles alike" {
  table = table_of(["town,pet", "Ayr,cat", "Rye,dog"])
  plan = Plan {
    ..plan_swapping(["town", "pet"], identifying: ["town"]),
    min_crowd: 1,
    extra_rate: 1.0,
  }

  expect_even([0, 1], table, plan, outcome => outcome.swaps[0].bundle)
}

test "a household draws evenly among those of its make-up" {
  table = table_of([
    "home,town", "A,Uig", "A,Uig", "B,Ayr", "C,Ayr", "B,Ayr", "C,Ayr", "D,Rye", "D,Rye", "E,Rye",
  ])
  plan = Plan { ..plan_swapping(["town"], identifying: ["town"]), household: "home" }
  expect_even([2, 3, 6], table, plan, outcome => outcome.swaps[0].second)
}

test "the extra rate picks a large household as often as a small one" {
  size = each(1, 5)
  table = Table {
    columns: ["home", "town"],
    rows: List.filled_by(2000 * size, row => ["{row % 2000}", "town {row % 20}"]),
  }

  plan = Plan {
    ..plan_swapping(["town"], identifying: ["town"]),
    household: "home",
    extra_rate: 0.1,
  }

  // A tenth are picked, but about a tenth of those have been taken as partners by then.
  expect 140 < protect(table, plan, "seed").swaps.size / size < 220
}

// There are far too many ways to pair these rows for two seeds to agree by chance.
fn swaps_by(seed: [u8]) -> List<Swap> {
  table = Table { columns: ["town"], rows: List.filled_by(24, row => ["town {row}"]) }
  protect(table, plan_swapping(["town"], identifying: ["town"]), seed).swaps
}

test "a seed repeats its draw, and each of its bytes matters" {
  var seed = [u8(7); 32]
  first = swaps_by(seed)
  expect swaps_by(seed) == first
  seed[each(0..32)] = 8
  expect swaps_by(seed) != first
}

test "different seeds give different draws" {
  expect Set.of(List.filled_by(300, seed => "{swaps_by("{seed}")}")).size == 300
}

test "an empty seed is refused, since anyone could repeat its draw" {
  expect swaps_by([]) fails :empty_seed
  plan = plan_swapping(["town"], identifying: ["town"])
  expect protect(table_of(["town"]), plan, []) fails :empty_seed
  expect protect(table_of(["job"]), plan, []) fails :unknown_column("town")
}

// One row in Oban, and then one in Wick for each way to give five answers from 1 to 5.
fn every_five_answers(first_answer: Str) -> Table {
  var table = table_of(["town,q0,q1,q2,q3,q4", "Oban,{first_answer},1,1,1,1"])
  for way in 0..3125 {
    table.rows.push(["Wick"] + [1, 5, 25, 125, 625].map(place => "{1 + way / place % 5}"))
  }

  table
}

fn town_with_five_answers() -> Plan {
  Plan {
    identifying: ["town"],
    bundles: [[Field.category("town")] + List.filled_by(5, k => Field.number("q{k}", 1))],
    groups: [],
    missing: [MissingCodes { column: "q0", codes: ["-9"] }],
  }
}

// Each of its many calls copies the table once, which `stet test` remarks on.
test "a row with five linked answers draws evenly among those that are near in them all" {
  set_time_limit(120s)
  table = every_five_answers("1")
  near = row_numbers(table)[1..].filter(row => table.rows[row][1..].all(answer => answer <= "2"))
  expect near.size == 32

  var times_drawn = Map<Int, Int>()
  for seed in 0..20 * near.size {
    outcome = protect(table, town_with_five_answers(), "{seed}")
    expect pairs_in(outcome) is [(0, _)] and risks_in(outcome) == [(0, :traits_moved)]
    times_drawn.increment(outcome.swaps[0].second)
  }

  expect times_drawn.keys().sorted() == near
  expect times_drawn.all((_, times) => 7 < times < 33)
}

test "one missing answer among five linked ones leaves a row without a partner" {
  table = every_five_answers("-9")
  outcome = protect(table, town_with_five_answers(), "{each(0..5)}")
  expect outcome.table == table and risks_in(outcome) == [(0, :no_partner)]
}
