// Ranks the numbers of a column within each protected group.
import ./classes { Classes }
import ./plan { Plan }
import ./survey { Survey }
import ./table { Table }
import ./terms { adds_to_rank, number_in, rank_of }

// Each row's rank in a column of numbers, or none for a missing answer.
pub fn ranks_of(
  survey: Survey,
  name: Text,
  plan: ProofOnly<Plan>,
  table: ProofOnly<Table>,
) -> List<Int?> {
  proved require survey.describes(table, plan)
  claim table.columns.has(name) and result.size == table.rows.size
  claim every at, column in table.columns {
    if column == name {
      every row, cells in table.rows {
        if number_in(cells[at], name, plan) is none {
          result[row] is none
        } else {
          result[row] is some(rank) and rank == rank_of(cells, at, table, plan)
        }
      }
    }
  }

  at = survey.columns.find_where(column => column.name == name)
    else panic("the plan's names were checked")
  numbers = survey.columns[at].numbers else panic("a field with a limit holds numbers")
  prove survey.columns[at].describes(table, at, plan)
  prove every row in 0..table.rows.size {
    if numbers[row] is some(value) {
      count_below(value, survey.groups.of_row[row], numbers, survey.groups)
        == rank_of(table.rows[row], at, table, plan)
    }
  } by {
    count_same(
      range_list(0, numbers.size),
      other => is_first_below(
        other,
        numbers[row] else 0.0,
        survey.groups.of_row[row],
        numbers,
        survey.groups,
      ),
      other => adds_to_rank(other, table.rows[row], at, table, plan),
    )
  }

  ranks_in_groups(numbers, survey.groups)
}

// Returns each row's rank: how many different numbers in its group are smaller than its own. A
// missing answer has no rank.
fn ranks_in_groups(numbers: [F64?], groups: Classes) -> List<Int?> {
  proved require groups.of_row.size == numbers.size
  proved require every number in numbers { number == number }  // No number is NaN.
  claim result.size == numbers.size
  claim every row, number in numbers {
    if number is some(value) {
      result[row] is some(rank) and rank == count_below(value, groups.of_row[row], numbers, groups)
    } else {
      result[row] is none
    }
  }

  entries = in_ascending_order(numbers)
  var ranks = List<Int?>.filled(numbers.size, none)
  var largest_seen = List<F64?>.filled(groups.count, none)
  var distinct_seen = List.filled(groups.count, 0)
  for done, (value, row) in entries {
    invariant ranks.size == numbers.size
    invariant every at, number in numbers {
      if number is none { ranks[at] is none }
    }

    // The rows that are done have their ranks.
    invariant every at in 0..done {
      ranks[entries[at].1] is some(rank)
        and rank == count_below(entries[at].0, groups.of_row[entries[at].1], numbers, groups)
    }

    // Each group knows its largest number so far, and how many different ones go up to that.
    invariant every at in 0..done {
      largest_seen.get(groups.of_row[entries[at].1]) is some(some(largest))
        and entries[at].0 <= largest
    }

    invariant largest_seen.size == distinct_seen.size
    invariant every group, seen in largest_seen {
      if seen is some(largest) {
        distinct_seen[group] == count_below(largest, group, numbers, groups) + 1
          and any at in 0..done {
            entries[at].0 == largest and groups.of_row[entries[at].1] == group
          }
      } else {
        distinct_seen[group] == 0
      }
    }

    group = groups.of_row[row]
    previous = largest_seen[group]

    // The group has no number between the previous one and this, so the rank goes up by one at
    // most.
    prove every other, number in numbers {
      if number is some(smaller) and smaller < value and groups.of_row[other] == group {
        previous is some(largest) and smaller <= largest
      }
    }

    prove if previous is some(largest) and largest != value {
      count_below(value, group, numbers, groups) == count_below(largest, group, numbers, groups) + 1
    } by {
      next_number_up(previous else value, value, group, numbers, groups)
    }

    prove if previous is some(largest) and largest == value {
      count_below(value, group, numbers, groups) == count_below(largest, group, numbers, groups)
    }

    prove if previous is none { count_below(value, group, numbers, groups) == 0 }

    if previous != value { distinct_seen[group] += 1 }
    largest_seen[group] = value
    ranks[row] = distinct_seen[group] - 1
  }

  ranks
}

// Each number with its row, smallest first.
fn in_ascending_order(numbers: [F64?]) -> List<(F64, Int)> {
  proved require every number in numbers { number == number }
  claim every entry in result { 0 <= entry.1 < numbers.size and numbers[entry.1] == entry.0 }
  claim every row, number in numbers {
    number is none or any entry in result { entry.1 == row }
  }

  claim every at, entry in result {
    every before in 0..at { result[before].0 <= entry.0 }
  }

  var entries = List<(F64, Int)>()
  for row, number in numbers {
    if number is some(value) { entries.push((value, row)) }
  }

  entries.sort_by(((value, _)) => value)
  entries
}

// How many different numbers in the group are less than `value`.
spec fn count_below(value: F64, group: Int, numbers: [F64?], groups: Classes) -> Int {
  range_list(0, numbers.size).count(row => is_first_below(row, value, group, numbers, groups))
}

// The row is the first in the group to have its number, and that's less than `value`.
spec fn is_first_below(row: Int, value: F64, group: Int, numbers: [F64?], groups: Classes) -> Bool {
  0 <= row < numbers.size
    and numbers[row] is some(number)
    and number < value
    and groups.of_row.get(row) == group
    and not any earlier in 0..row { has_number(earlier, number, group, numbers, groups) }
}

spec fn has_number(row: Int, value: F64, group: Int, numbers: [F64?], groups: Classes) -> Bool {
  0 <= row < numbers.size and numbers[row] == value and groups.of_row.get(row) == group
}

// If the group has `low`, and nothing between that and `high`, then `high` is one rank up.
proof fn next_number_up(low: F64, high: F64, group: Int, numbers: [F64?], groups: Classes) {
  require low < high, groups.of_row.size == numbers.size
  require any row in 0..numbers.size { has_number(row, low, group, numbers, groups) }
  require every row, number in numbers {
    if number is some(value) and value < high and groups.of_row[row] == group { value <= low }
  }

  claim count_below(high, group, numbers, groups) == count_below(low, group, numbers, groups) + 1

  rows = range_list(0, numbers.size)
  if rows.find_where(row => has_number(row, low, group, numbers, groups)) is some(first) {
    count_differs_at(
      rows,
      first,
      row => is_first_below(row, high, group, numbers, groups),
      row => is_first_below(row, low, group, numbers, groups),
    )
  }
}
