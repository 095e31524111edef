// Protects a small survey. The table for release goes to standard output as CSV, and the
// confidential report goes to standard error.
import csv
import recordswap { Field, Outcome, Plan, Table }

const survey_csv: Str = embed "survey.csv"

fn main() {
  lines = csv.rows(survey_csv, ',')
  table = Table { columns: lines[0], rows: lines[1..] }
  plan = Plan {
    identifying: ["town", "job"],
    bundles: [
      [Field.category("town"), Field.category("postcode")],
      [Field.number("income", rank_limit: 2)],
    ],
    groups: ["region"],
    numbers: ["age"],
  }

  outcome = recordswap.protect(table, plan, seed: Random.bytes(32))
  print_table(outcome.table)
  log_report(outcome)
}

// The rows are sorted, since in their old order a row's neighbors could give away its true town.
fn print_table(table: Table) {
  var writer = csv.Writer.for_programs(',', line_ending: :lf)
  writer.write_row(table.columns)
  for row in table.rows.sorted() { writer.write_row(row) }
  Console.print(writer.take_text().trim_suffix("\n"))
}

fn log_report(outcome: Outcome) {
  for risky in outcome.risky {
    Log.line("row {risky.row} is still risky: {risky.reason.explanation}")
  }

  for changed in outcome.damage.changed_cells {
    Log.line("cells changed in {changed.column}: {changed.count}")
  }

  for shift in outcome.damage.counts {
    Log.line("rows misplaced in {shift.first} by {shift.second}: {shift.rows_misplaced}")
  }

  for shift in outcome.damage.means {
    Log.line("mean {shift.number} by {shift.category}: off by {shift.average_shift.to_fixed(1)}")
  }

  for shift in outcome.damage.correlations {
    if shift.before is some(before) and shift.after is some(after) {
      Log.line(
        "r of {shift.first} and {shift.second}: {before.to_fixed(2)}, now {after.to_fixed(2)}"
      )
    }
  }
}
