// The plain version, which tests every row.
fn suitable_rows(axes: [Axis], is_free: [Bool], row: Int) -> List<Int> {
  List.filled_by(is_free.size, other => other).filter(other => {
    is_free[other] and axes.all(axis => match axis.demand {
      :within(limit) => (axis.values[row] - axis.values[other]).abs() <= limit
      :different => axis.values[row] != axis.values[other]
    })
  })
}

// Every row that a draw could return, once for each way of drawing it.
fn Pool.drawable_rows(self, row: Int) -> List<Int> {
  var finds = List<Find>(), rows = List<Int>()
  @search(0, @axes.map(axis => axis.values[row]), edit finds)
  for find in finds {
    match find {
      :row(other) => rows.push(other)
      :node(node) => for skip in 0..@size_of(find) { rows.push(@free_row(node, skip)) }
    }
  }

  rows.sorted()
}

test "the tree finds just the rows that a scan does, as the pool empties" (seed: u32, size: u8) {
  var dice = Dice.new("{seed}"), is_free = List.filled(size, true)
  axes = List.filled_by(1 + dice.below(4), _ => {
    spread = [1, 2, 5, 40, 300][dice.below(5)]
    demands: List<Demand> = [:different, :within(0), :within(3), :within(Int.max_value())]
    Axis { values: List.filled_by(size, _ => dice.below(spread)), demand: demands[dice.below(4)] }
  })

  var pool = Pool.new(size, axes), rows = List.filled_by(size, row => row)
  dice.shuffle(edit rows)
  for row in rows {
    expected = suitable_rows(axes, is_free, row)
    expect pool.drawable_rows(row) == expected
    drawn = pool.draw(row, edit dice)
    expect if drawn is some(partner) { expected.has(partner) } else { expected.is_empty() }
    pool.remove(row)
    is_free[row] = false
  }
}

test "each suitable row is drawn about as often, across several nodes" {
  values = List.filled_by(200, row => row)
  pool = Pool.new(200, [Axis { values, demand: :within(30) }, Axis { values, demand: :different }])
  var dice = Dice.new("fair"), times_drawn = Map<Int?, Int>()
  for _ in 0..24_000 { times_drawn.increment(pool.draw(90, edit dice)) }
  expect times_drawn.size == 60 and times_drawn.all((_, times) => 320 < times < 480)
}
