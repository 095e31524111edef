// Compares the reported damage with statistics that are worked out from the two tables' text.
import random
import recordswap { Table, protect }
import ./cells { cell, cells, row_numbers, rows_with }
import ./model { Run, random_run }
import ./surveys { random_survey }

fn is_close(a: F64, b: F64) -> Bool { (a - b).abs() < 1e-9 }

fn mean_of(numbers: [Int]) -> F64 { F64(numbers.sum()) / F64(numbers.size) }

// How far off each count is, in the table of counts of two columns.
fn count_shifts(before: Table, after: Table, names: [Text]) -> List<Int> {
  seen = row_numbers(before).flat_map(row => [cells(before, row, names), cells(after, row, names)])
  Set.of(seen).map(values => {
    (rows_with(after, names, values).size - rows_with(before, names, values).size).abs()
  })
}

fn numbers_where(table: Table, number: Text, category: Text, value: Text) -> List<Int> {
  rows_with(table, [category], [value]).filter_map(row => cell(table, row, number).to_int())
}

// The textbook formula, in exact whole numbers until the last step.
fn correlation(table: Table, first: Text, second: Text) -> F64? {
  pairs = row_numbers(table).filter_map(row => {
    (try cell(table, row, first).to_int(), try cell(table, row, second).to_int())
  })

  x = pairs.sum(pair => pair.0)
  y = pairs.sum(pair => pair.1)
  xx = pairs.size * pairs.sum(pair => pair.0 * pair.0) - x * x
  yy = pairs.size * pairs.sum(pair => pair.1 * pair.1) - y * y
  xy = pairs.size * pairs.sum(pair => pair.0 * pair.1) - x * y
  if xx == 0 or yy == 0 { none } else { F64(xy) / (F64(xx) * F64(yy)).sqrt() }
}

test "the changed cells and the counts are as reported" (seed: u32) {
  Run { table, outcome, .. } = random_run(seed)
  for name in table.columns {
    reported = outcome.damage.changed_cells.first_where(changed => changed.column == name)
    expect (reported?.count else 0)
      == row_numbers(table).count(row => cell(table, row, name) != cell(outcome.table, row, name))
  }

  for reported in outcome.damage.counts {
    shifts = count_shifts(table, outcome.table, [reported.first, reported.second])
    expect 2 * reported.rows_misplaced == shifts.sum()
    expect reported.largest_shift == (shifts.max() else 0)
  }
}

test "the means are as reported" (seed: u32) {
  Run { table, outcome, .. } = random_run(seed)
  for reported in outcome.damage.means {
    var weighted = 0.0, weight = 0, largest = 0.0, incomparable = 0
    for value in Set.of(row_numbers(table).map(row => cell(table, row, reported.category))) {
      before = numbers_where(table, reported.number, reported.category, value)
      after = numbers_where(outcome.table, reported.number, reported.category, value)
      if before.is_empty() != after.is_empty() { incomparable += 1 }
      if before.is_empty() or after.is_empty() { continue }

      shift = (mean_of(after) - mean_of(before)).abs()
      weighted += shift * F64(before.size)
      weight += before.size
      largest = max(largest, shift)
      if reported.worst is some(worst) and worst.value == value {
        expect is_close(worst.before, mean_of(before)) and is_close(worst.after, mean_of(after))
      }
    }

    expect is_close(reported.average_shift, if weight == 0 { 0.0 } else { weighted / F64(weight) })
    expect is_close(
      reported.worst.map(worst => (worst.after - worst.before).abs()) else 0.0,
      largest,
    )
    expect (reported.worst is none) == (largest == 0.0)
    expect reported.incomparable == incomparable
  }
}

test "the correlations are as reported" (seed: u32) {
  Run { table, outcome, .. } = random_run(seed)
  for reported in outcome.damage.correlations {
    for (version, given) in [(table, reported.before), (outcome.table, reported.after)] {
      if correlation(version, reported.first, reported.second) is some(expected) {
        expect given is some(value) and is_close(value, expected)
      } else {
        expect given is none
      }
    }
  }
}

test "any two columns that the report leaves out are undamaged" (seed: u32) {
  Run { table, outcome, .. } = random_run(seed)
  reported = outcome.damage.counts.map(shift => (shift.first, shift.second))
    + outcome.damage.means.map(shift => (shift.number, shift.category))
    + outcome.damage.correlations.map(shift => (shift.first, shift.second))
  for at, first in table.columns {
    for second in table.columns[at + 1..] {
      if reported.has((first, second)) or reported.has((second, first)) { continue }
      expect count_shifts(table, outcome.table, [first, second]).sum() == 0
    }
  }
}

test "how numbers are spelled changes neither the swaps nor the damage" (seed: u32) {
  (table, plan) = random_survey(seed, has_households: each(false, true), has_codes: false)
  var rng = random.new(seed), respelled = copy table
  for at, name in table.columns {
    if not plan.numbers.has(name) { continue }
    for edit row in respelled.rows {
      number = row[at]
      row[at] = if number == "" {
        " "
      } else {
        [number, " {number}.0", "{number}0e-1"][rng.below(3)]
      }
    }
  }

  plain = protect(table, plan, "{seed}")
  outcome = protect(respelled, plan, "{seed}")
  expect outcome.swaps == plain.swaps and outcome.risky == plain.risky
  expect outcome.damage == plain.damage
}
