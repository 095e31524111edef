// Checks that a plan which names thousands of columns takes about as long as reading them does.
import recordswap { Field, Outcome, Plan, Table }

fn main() {
  questions = questions_up_to(7500)
  table = table_for(questions)
  var linked = Plan {
    identifying: ["town", "job"],
    bundles: [(["job"] + questions).map(name => Field.category(name))],
    groups: [],
  }

  for (min_crowd, fewest, most) in [(3, 99, 100), (1, 0, 0)] {
    linked.min_crowd = min_crowd
    (outcome, took) = timed(table, linked)
    Console.print("7,500 linked columns: {outcome.swaps.size} swaps in {took}")
    ensure(fewest <= outcome.swaps.size <= most, "nearly every risky row is swapped, and no other")
    ensure(took < 5s, "it takes under 5 seconds")
  }
}

fn questions_up_to(count: Size) -> List<Text> { List.filled_by(count, k => "q{k}") }

fn table_for(questions: [Text]) -> Table {
  Table {
    columns: ["town", "job"] + questions,
    rows: List.filled_by(200, i => {
      ["{i % 10}", "{i % 67}"] + List.filled_by(questions.size, k => "{(i * k + i / 3) % 3}")
    }),
  }
}

fn timed(table: Table, plan: Plan) -> (Outcome, Duration) {
  start = Clock.monotonic()
  outcome = recordswap.protect(table, plan, "a seed for a test")
  (outcome, Clock.monotonic() - start)
}

fn ensure(holds: Bool, rule: Str) {
  if not holds { panic("expected that {rule}") }
}
