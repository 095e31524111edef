// Measures what the swaps did to the statistics that weren't protected.
import math
import ./following { are_comparable }
import ./plan { Plan }
import ./promises { changes_in, counts_changed_cells, has_changed }
import ./roles { Role }
import ./survey { Column, Survey }
import ./table { Table }
import ./terms { is_swapped }

// There's an entry for every two columns that the swaps could pull apart. The others are exact: two
// that aren't swapped, two in one bundle, and any column against one that defines the groups.
pub data Damage {
  changed_cells: List<ChangedCells> = [],
  counts: List<CountShift> = [],
  means: List<MeanShift> = [],
  correlations: List<CorrelationShift> = [],
}

// How many rows have another value in a swapped column.
pub data ChangedCells { column: Text, count: Int }

// The damage to the table of counts of one category by another.
pub data CountShift {
  first: Text,
  second: Text,
  // How many rows would have to move to another cell to restore the true counts.
  rows_misplaced: Int,
  // The most that any one count is off by.
  largest_shift: Int,
}

// The damage to a number's mean within each value of a category. Missing answers are left out.
pub data MeanShift {
  number: Text,
  category: Text,
  // How far the means moved, weighted by how many numbers were behind each true mean.
  average_shift: F64,
  // The mean that moved furthest, if any did.
  worst: MovedMean?,
  // How many values have a mean in only one of the two tables. The shifts leave those out.
  incomparable: Int,
}

pub data MovedMean { value: Text, before: F64, after: F64 }

// Pearson's correlation, over the rows that have both numbers. It's none if either never varies.
pub data CorrelationShift { first: Text, second: Text, before: F64?, after: F64? }

// One column, before and after the swaps.
data Versions { before: read Column, after: read Column, position: Int }

// How many numbers there are, and their mean, which is NaN if there are none.
data Mean { value: F64, count: Int }

// `before` and `after` are the surveys of the original `table` and the `released` one.
pub fn measure(
  table: Table,
  before: Survey,
  after: Survey,
  plan: ProofOnly<Plan>,
  released: ProofOnly<Table>,
) -> Damage {
  proved require are_comparable(before, after, table, released, plan)
  claim counts_changed_cells(result.changed_cells, plan, table, released)

  var damage = Damage {
    changed_cells: changed_cells(before, after, plan, proof_only(table), released),
  }

  for at in 0..table.columns.size {
    role = before.columns[at].role
    first = Versions { before: before.columns[at], after: after.columns[at], position: at }
    for other in at + 1..table.columns.size {
      if not could_come_apart(role, before.columns[other].role) { continue }
      second = Versions {
        before: before.columns[other],
        after: after.columns[other],
        position: other,
      }

      match (first.before.numbers is none, second.before.numbers is none) {
        (true, true) => damage.counts.push(count_shift(first, second))
        (true, false) => damage.means.push(mean_shift(second, first, table))
        (false, true) => damage.means.push(mean_shift(first, second, table))
        (false, false) => damage.correlations.push(correlation_shift(first, second))
      }
    }
  }

  damage
}

fn could_come_apart(first: Role, second: Role) -> Bool {
  first.bundle != second.bundle and not first.is_grouping and not second.is_grouping
}

fn changed_cells(
  before: Survey,
  after: Survey,
  plan: ProofOnly<Plan>,
  table: ProofOnly<Table>,
  released: ProofOnly<Table>,
) -> List<ChangedCells> {
  proved require are_comparable(before, after, table, released, plan)
  claim counts_changed_cells(result, plan, table, released)

  var listed = List<ChangedCells>()
  for at, column in before.columns {
    invariant every entry in listed {
      is_swapped(entry.column, plan) and any done, name in table.columns {
        entry.column == name and entry.count == changes_in(done, plan, table, released)
      }
    }

    invariant every done in 0..at {
      if is_swapped(table.columns[done], plan) {
        listed.any(entry => entry.column == table.columns[done])
      }
    }

    if column.role.bundle is none { continue }
    var count = 0
    for row, value in column.values.of_row {
      invariant count
        == range_list(0, row).count(done => has_changed(done, at, plan, table, released))

      if after.columns[at].values.of_row[row] != value { count += 1 }
    }

    listed.push(ChangedCells { column: column.name, count })
  }

  listed
}

fn count_shift(first: Versions, second: Versions) -> CountShift {
  var shifts = Map<(Int, Int), Int>()
  for row in 0..first.before.values.of_row.size {
    old_cell = (first.before.values.of_row[row], second.before.values.of_row[row])
    new_cell = (first.after.values.of_row[row], second.after.values.of_row[row])
    if old_cell == new_cell { continue }
    shifts.get_or_insert(old_cell, 0) -= 1
    shifts.get_or_insert(new_cell, 0) += 1
  }

  var rows_misplaced = 0, largest_shift = 0
  for _, shift in shifts {
    if shift > 0 { rows_misplaced += shift }
    largest_shift = max(largest_shift, shift.abs())
  }

  CountShift { first: first.before.name, second: second.before.name, rows_misplaced, largest_shift }
}

fn mean_shift(number: Versions, category: Versions, table: Table) -> MeanShift {
  before = means_by(number.before, category.before)
  after = means_by(number.after, category.after)
  classes = List.filled_by(before.size, class => class)
  comparable = classes.filter(class => before[class].count > 0 and after[class].count > 0)
  total = comparable.sum(class => before[class].count)

  // The shifts are halved, since one between huge means of opposite signs wouldn't fit in a float.
  var half_average = 0.0, half_largest = 0.0, worst_class: Int? = none
  for class in comparable {
    half_shift = (after[class].value / 2.0 - before[class].value / 2.0).abs()
    half_average += half_shift * (F64(before[class].count) / F64(total))
    if half_shift > half_largest {
      half_largest = half_shift
      worst_class = class
    }
  }

  MeanShift {
    number: number.before.name,
    category: category.before.name,
    average_shift: 2.0 * half_average,
    worst: worst_class.map(class => {
      row = category.before.values.of_row.find(class) else panic("every class has a row")
      MovedMean {
        value: table.rows[row][category.position],
        before: before[class].value,
        after: after[class].value,
      }
    }),
    incomparable: classes.count(class => (before[class].count > 0) != (after[class].count > 0)),
  }
}

// The number's mean for each class of the category.
fn means_by(number: Column, category: Column) -> List<Mean> {
  numbers = number.numbers else panic("only a column of numbers has means")
  var by_class = List.filled(category.values.count, List<F64>())
  for row, class in category.values.of_row {
    if numbers[row] is some(value) { by_class[class].push(value) }
  }

  by_class.map(values => Mean { value: mean_of(values), count: values.size })
}

// The sum is exact, so that a mean doesn't seem to move when its numbers only change places.
fn mean_of(numbers: [F64]) -> F64 {
  count = F64(numbers.size)
  total = math.exact_sum(numbers)
  mean = if total.is_finite() { total / count } else { math.exact_sum(numbers.map(x => x / count)) }
  if numbers.is_empty() { return mean }

  // Rounding can take the mean just past all the numbers, even to infinity.
  (low, high) = range_of(numbers)
  mean.clamp(low, high)
}

// The least and the greatest of at least one number.
fn range_of(numbers: [F64]) -> (F64, F64) {
  var low = numbers[0], high = numbers[0]
  for number in numbers {
    low = min(low, number)
    high = max(high, number)
  }

  (low, high)
}

fn correlation_shift(first: Versions, second: Versions) -> CorrelationShift {
  CorrelationShift {
    first: first.before.name,
    second: second.before.name,
    before: correlation(first.before, second.before),
    after: correlation(first.after, second.after),
  }
}

fn correlation(first: Column, second: Column) -> F64? {
  first_numbers = first.numbers else panic("only columns of numbers are correlated")
  second_numbers = second.numbers else panic("only columns of numbers are correlated")
  var xs = List<F64>(), ys = List<F64>()
  for row, number in first_numbers {
    if number is some(x) and second_numbers[row] is some(y) {
      xs.push(x)
      ys.push(y)
    }
  }

  if xs.all(x => x == xs[0]) or ys.all(y => y == ys[0]) { return none }
  center(edit xs)
  center(edit ys)

  // Rounding can take a perfect correlation just past 1.
  (math.dot(xs, ys) / (math.dot(xs, xs) * math.dot(ys, ys)).sqrt()).clamp(-1.0, 1.0)
}

// Gives the numbers a mean of 0. They're scaled too, so that no square is too large or too small
// for a float. They mustn't all be equal.
fn center(edit numbers: [F64]) {
  // Scaling rounds, so any large part that the numbers share has to go first.
  (low, high) = range_of(numbers)
  middle = low / 2.0 + high / 2.0
  for edit number in numbers { number -= middle }

  var scale = 0.0
  for number in numbers { scale = max(scale, number.abs()) }
  for edit number in numbers { number /= scale }
  mean = math.sum(numbers) / F64(numbers.size)
  for edit number in numbers { number -= mean }
}
