import ./classes { Classes }

// Returns each row's rank: how many different numbers in its group are smaller than its own. A
// blank has no rank.
pub fn ranks_in_groups(numbers: [F64?], groups: Classes) -> List<Int?> {
  var entries = List<(F64, Int)>()
  for row, number in numbers {
    if number is some(value) { entries.push((value, row)) }
  }

  entries.sort_by(((value, _)) => value)

  var ranks = List<Int?>.filled(numbers.size, none)
  var largest_seen = List<F64?>.filled(groups.count, none)
  var distinct_seen = List.filled(groups.count, 0)
  for (value, row) in entries {
    group = groups.of_row[row]
    if largest_seen[group] != value { distinct_seen[group] += 1 }
    largest_seen[group] = value
    ranks[row] = distinct_seen[group] - 1
  }

  ranks
}
