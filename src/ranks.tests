test "equal numbers share a rank, and other groups' numbers don't count" {
  groups = Classes { of_row: [0, 0, 0, 1, 0, 1, 0], count: 2 }
  numbers: List<F64?> = [10.0, -1.5, 10.0, 10.0, 900.0, 20.0, none]
  expected: List<Int?> = [1, 0, 1, 0, 2, 1, none]
  expect ranks_in_groups(numbers, groups) == expected
}

test "a rank counts the smaller numbers in the group" (rows: List<(Bool, i8?)>) {
  groups = Classes.by_key(rows.size, row => rows[row].0)
  ranks = ranks_in_groups(rows.map(row => row.1.map(number => F64(number))), groups)
  for at, (group, number) in rows {
    in_group = rows.filter_map(other => if other.0 == group { other.1 } else { none })
    expect ranks[at] == number.map(own => Set.of(in_group.filter(other => other < own)).size)
  }
}
