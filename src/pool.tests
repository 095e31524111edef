// The plain version, which tests every row.
fn suitable_rows(axes: [Axis], is_free: [Bool], row: Int) -> List<Int> {
  List.filled_by(is_free.size, other => other).filter(other => {
    is_free[other] and axes.all(axis => match axis.demand {
      :within(limit) => (axis.values[row] - axis.values[other]).abs() <= limit
      :different => axis.values[row] != axis.values[other]
    })
  })
}

// Every row that could be picked after a search at this grain, once for each way of picking it.
fn Pool.drawable_rows(self, row: Int, grain: Int) -> List<Int> {
  var rows = List<Int>()
  for find in @shortlist(@axes.map(axis => axis.values[row]), grain).finds {
    match find {
      :row(other) => rows.push(other)
      :node(node) => for skip in 0..@size_of(find) { rows.push(@free_row(node, skip)) }
    }
  }

  rows.sorted()
}

test "the tree finds just the rows that a scan does, as the pool empties" (seed: u32, size: u8) {
  var dice = Dice.new("{seed}"), is_free = List.filled(size, true)
  axes = List.filled_by(1 + dice.below(4), _ => {
    spread = [1, 2, 5, 40, 300][dice.below(5)]
    demands: List<Demand> = [:different, :within(0), :within(3), :within(Int.max_value())]
    Axis { values: List.filled_by(size, _ => dice.below(spread)), demand: demands[dice.below(4)] }
  })

  var pool = Pool.new(size, axes), rows = List.filled_by(size, row => row)
  dice.shuffle(edit rows)
  for row in rows {
    expected = suitable_rows(axes, is_free, row)
    expect pool.drawable_rows(row, 0) == expected
    rough = pool.drawable_rows(row, dice.below(100))
    expect rough.filter(other => expected.has(other)) == expected
    expect rough.all(other => is_free[other])
    drawn = pool.draw(row, edit dice)
    expect if drawn is some(partner) { expected.has(partner) } else { expected.is_empty() }
    pool.remove(row)
    is_free[row] = false
  }
}

test "each suitable row is drawn about as often, across several nodes" {
  values = List.filled_by(200, row => row)
  pool = Pool.new(200, [Axis { values, demand: :within(30) }, Axis { values, demand: :different }])
  var dice = Dice.new("fair"), times_drawn = Map<Int?, Int>()
  for _ in 0..24_000 { times_drawn.increment(pool.draw(90, edit dice)) }
  expect times_drawn.size == 60 and times_drawn.all((_, times) => 320 < times < 480)
}

test "each suitable row is drawn about as often, when the pool is large enough for guesses" {
  // With the narrow window most guesses miss, so the draws end at every grain.
  limit = each(4, 150)
  values = List.filled_by(5000, row => row)
  axes = [Axis { values, demand: :within(limit) }, Axis { values, demand: :different }]
  var pool = Pool.new(5000, axes), is_free = List.filled(5000, true)

  // Below the row that draws, only one row in four is left.
  for row in 0..2500 {
    if row % 4 == 0 { continue }
    pool.remove(row)
    is_free[row] = false
  }

  expected = suitable_rows(axes, is_free, 2500)
  var dice = Dice.new("fair"), times_drawn = Map<Int, Int>()
  for _ in 0..200 * expected.size { times_drawn.increment(pool.draw(2500, edit dice) else -1) }
  expect times_drawn.keys().sorted() == expected
  expect times_drawn.all((_, times) => 145 < times < 255)
}

test "once the free rows are all alike, even the roughest search finds nothing" {
  values = List.filled_by(1000, row => Int(row % 10 == 0))
  var pool = Pool.new(1000, [Axis { values, demand: :different }])
  for row in 0..1000 by 10 {
    expect pool.drawable_rows(1, 1000).has(row)
    pool.remove(row)
  }

  expect pool.drawable_rows(1, 1000).is_empty()
}
