// Checks that a plan which names thousands of columns takes about as long as reading them does.
import recordswap { Field, MissingCodes, Plan, Table }
import ./shared/timing { ensure, timed, timed_against }

// A plan may take this many times as long as one that names none of the questions. They take up to
// about 8.
const max_ratio = 20.0

// What a plan can make of the questions.
type Role = linked_categories | linked_numbers | linked_coded_numbers | grouping | matching

fn main() {
  check_widest()
  for role in Role.all {
    for do_identify in [false, true] {
      for has_households in [false, true] { check_role(role, do_identify, has_households) }
    }
  }
}

fn check_widest() {
  questions = questions_up_to(7500)
  table = table_for(questions)
  var linked = Plan {
    identifying: ["town", "job"],
    bundles: [(["job"] + questions).map(name => Field.category(name))],
    groups: [],
  }

  for (min_crowd, fewest, most) in [(3, 99, 100), (1, 0, 0)] {
    linked.min_crowd = min_crowd
    (outcome, took) = timed(table, linked)
    Console.print("7,500 linked columns: {outcome.swaps.size} swaps in {took}")
    ensure(fewest <= outcome.swaps.size <= most, "nearly every risky row is swapped, and no other")
    ensure(took < 5s, "it takes under 5 seconds")
  }
}

fn check_role(role: Role, do_identify: Bool, has_households: Bool) {
  questions = questions_up_to(2000)
  var table = table_for(questions)
  easy = Plan { identifying: ["town", "job"], bundles: [[Field.category("job")]], groups: [] }
  var plan = copy easy
  match role {
    :linked_categories => plan.bundles[0].extend(questions.map(name => Field.category(name)))
    :linked_numbers | :linked_coded_numbers =>
      plan.bundles[0].extend(questions.map(name => Field.number(name, 1)))
    :grouping => plan.groups = questions
    :matching => plan.matching = questions
  }

  if role is :linked_coded_numbers {
    plan.missing = questions.map(column => MissingCodes { column, codes: ["0", "NA"] })
  }

  if do_identify { plan.identifying.extend(questions) }
  if has_households {
    // Each row gets a twin to live with.
    table.columns.push("home")
    for home, edit row in table.rows { row.push("{home}") }
    table.rows.append(copy table.rows)
    plan.household = "home"
  }

  // These runs are short, so one pause could spoil the first try.
  name = "{role}, identifying: {do_identify}, households: {has_households}"
  outcome = timed_against(name, table, plan, easy, max_ratio, tries: 2)
  ensure(outcome.swaps.size > table.rows.size / 3, "most rows are swapped")
}

fn questions_up_to(count: Size) -> List<Text> { List.filled_by(count, k => "q{k}") }

fn table_for(questions: [Text]) -> Table {
  Table {
    columns: ["town", "job"] + questions,
    rows: List.filled_by(200, i => {
      ["{i % 10}", "{i % 67}"] + List.filled_by(questions.size, k => "{(i * k + i / 3) % 3}")
    }),
  }
}
