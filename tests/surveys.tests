// Random tables, with plans to protect them.
import random
import recordswap { Field, MissingCodes, Plan, Table }
import ./cells { household_of, is_code, row_numbers }

const columns = ["region", "sex", "town", "code", "job", "age", "income", "hours"]

pub fn random_survey(seed: u32, has_households: Bool, has_codes: Bool) -> (Table, Plan) {
  var rng = random.new(seed)
  var table = random_table(edit rng)
  var plan = random_plan(edit rng)
  if has_households { add_households(edit table, edit plan, edit rng) }
  if has_codes { add_codes(edit table, edit plan, edit rng) }
  (table, plan)
}

// Up to 63 rows, with few enough values that rows often tie. Some numbers are blank.
fn random_table(edit rng: random.Rng) -> Table {
  spreads = columns.map(_ => [1, 2, 3, 3, 6, 30][rng.below(6)])
  rows = List.filled_by(rng.below(64), _ => {
    List.filled_by(columns.size, at => {
      value = rng.below(if at < 2 { min(spreads[at], 2) } else { spreads[at] })
      if rng.below(12) == 0 { "" } else { "{value * value - 5}" }
    })
  })

  Table { columns: columns.map(name => "{name}"), rows }
}

fn random_plan(edit rng: random.Rng) -> Plan {
  fields = [
    Field.category("town"),
    Field.category("code"),
    Field.number("age", 1 + rng.below(3)),
    Field.number("income", 1 + rng.below(8)),
  ]

  names: List<Text> = ["region", "town", "job", "age", "hours"]
  group_names: List<Text> = ["region", "sex"]
  Plan {
    identifying: rng.sample(names, 1 + rng.below(4)),
    bundles: rng.sample(fields, 1 + rng.below(4)).group_by(_ => rng.below(3)).values(),
    groups: rng.sample(group_names, rng.below(3)),
    numbers: ["age", "income", "hours"],
    min_crowd: 1 + rng.below(4),
    extra_rate: [0.0, 0.0, 0.2, 1.0][rng.below(4)],
  }
}

// Adds matching columns to a survey, and usually households, whose rows are scattered.
fn add_households(edit table: Table, edit plan: Plan, edit rng: random.Rng) {
  table.columns.push("stage")
  for edit row in table.rows {
    row.push(if rng.below(2) == 0 { "adult" } else { "child" })
  }

  choices: List<List<Text>> = [[], [], ["stage"], ["stage"], ["stage", "sex"], ["hours"]]
  plan.matching = choices[rng.below(choices.size)]
  if rng.below(8) == 0 { return }

  shared = plan.groups + plan.bundles.flat_map(bundle => bundle).map(field => field.column)

  // Most households are about one size, or few would have the same make-up.
  home_count = 1 + table.rows.size / (2 + rng.below(3))
  var homes = row_numbers(table).map(row => if rng.below(10) == 0 { row } else { row % home_count })
  rng.shuffle(edit homes)
  var first_in = Map<Int, List<Text>>()
  for position, edit row in table.rows {
    home = homes[position]
    first = first_in.get_or_insert(home, row)
    for at, name in table.columns {
      if shared.has(name) { row[at] = first[at] }
    }

    row.push("{home}")
  }

  table.columns.push("home")
  plan.household = "home"
}

// Gives the columns of numbers some codes, which are real values in other columns. Some households'
// blanks become NA, and some codes gain a fraction of 0.
fn add_codes(edit table: Table, edit plan: Plan, edit rng: random.Rng) {
  choices: List<Text> = ["-5", "-4.0", " -1 ", "4", "NA"]
  for column in plan.numbers + plan.numbers {
    plan.missing.push(MissingCodes { column, codes: rng.sample(choices, rng.below(4)) })
  }

  heads = row_numbers(table).map(row => household_of(table, plan, row)[0])
  for at, name in table.columns {
    if not plan.numbers.has(name) { continue }
    says_na = row_numbers(table).map(_ => rng.below(2) == 0)
    for position, edit row in table.rows {
      (respelled, is_picked) = if row[at] == "" {
        ("NA", says_na[heads[position]])
      } else {
        ("{row[at]}.0", rng.below(2) == 0)
      }

      if is_picked and is_code(respelled, name, plan) { row[at] = respelled }
    }
  }
}
