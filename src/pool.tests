import ./axes { Demand }
import ./scan { few_axes, suitable_for }
import ./sieve { sieve_size }

fn Pool.sifted(self, own: [Int]) -> List<Int> {
  sieves = @sieves else panic("the pool has sieves")
  sieves.sift(@tree, own)
}

test "a draw finds a partner just if a scan does, as the pool empties" (seed: u32, size: u8) {
  var dice = Dice.new("{seed}"), is_free = List.filled(size, true)
  axes = few_axes(size, edit dice)
  var pool = Pool.new(size, axes), households = List.filled_by(size, household => household)
  dice.shuffle(edit households)
  for household in households {
    expected = suitable_for(axes, is_free, household)
    drawn = pool.draw(household, edit dice)
    expect if drawn is some(partner) { expected.has(partner) } else { expected.is_empty() }
    pool.remove(household)
    is_free[household] = false
  }
}

test "each suitable household is drawn about as often, across several nodes" {
  values = List.filled_by(200, household => household)
  pool = Pool.new(200, [Axis { values, demand: :within(30) }, Axis { values, demand: :different }])
  var dice = Dice.new("fair"), times_drawn = Map<Int?, Int>()
  for _ in 0..24_000 { times_drawn.increment(pool.draw(90, edit dice)) }
  expect times_drawn.size == 60 and times_drawn.all((_, times) => 320 < times < 480)
}

test "each suitable household is drawn about as often, when the pool is large enough for guesses" {
  // With the narrow window most guesses miss, so the draws end at every grain.
  limit = each(4, 150)
  values = List.filled_by(5000, household => household)
  axes = [Axis { values, demand: :within(limit) }, Axis { values, demand: :different }]
  var pool = Pool.new(5000, axes), is_free = List.filled(5000, true)

  // Below the household that draws, only one household in four is left.
  for household in 0..2500 {
    if household % 4 == 0 { continue }
    pool.remove(household)
    is_free[household] = false
  }

  expected = suitable_for(axes, is_free, 2500)
  var dice = Dice.new("fair"), times_drawn = Map<Int, Int>()
  for _ in 0..200 * expected.size { times_drawn.increment(pool.draw(2500, edit dice) else -1) }
  expect times_drawn.keys().sorted() == expected
  expect times_drawn.all((_, times) => 145 < times < 255)
}

fn many_axes(size: Size, edit dice: Dice) -> List<Axis> {
  List.filled_by(7 + dice.below(6), _ => {
    spread = [1, 2, 5, 33, 1000][dice.below(5)]
    limits = [0, 1, spread / 3, spread / 2, Int.max_value()]
    demand = if dice.below(5) == 0 { Demand.different } else { :within(limits[dice.below(5)]) }
    Axis { values: List.filled_by(size, _ => dice.below(spread)), demand }
  })
}

test "the sieves pass each free household that suits once, and no household that's taken" (
  seed: u32,
) {
  var dice = Dice.new("{seed}")
  size = if dice.below(20) == 0 { 2 * sieve_size + dice.below(3) - 1 } else { 1 + dice.below(600) }
  axes = many_axes(size, edit dice)

  // The pool gets sieves however few of these axes have rank limits.
  tree = Tree.new(size, axes)
  var pool = Pool { sieves: Sieves.new(tree), tree }, is_free = List.filled(size, true)
  for _ in 0..10 {
    household = dice.below(size)
    expected = suitable_for(axes, is_free, household)
    sifted = pool.sifted(axes.map(axis => axis.values[household]))
    passed = Set.of(sifted)
    expect passed.size == sifted.size and sifted.all(other => is_free[other])
    expect expected.all(other => passed.has(other))
    drawn = pool.draw(household, edit dice)
    expect if drawn is some(partner) { expected.has(partner) } else { expected.is_empty() }

    for other in 0..size {
      if not is_free[other] or dice.below(4) > 0 { continue }
      pool.remove(other)
      is_free[other] = false
    }
  }
}

test "each suitable household is drawn about as often, when the draws end in several sieves" {
  // So few households suit that nearly every guess misses. The sieves let a few others through.
  size = 2 * sieve_size + 500
  var dice = Dice.new("fair")
  var axes = List.filled_by(14, _ => {
    Axis { values: List.filled_by(size, _ => dice.below(5)), demand: :within(1) }
  })

  axes.push(Axis { values: List.filled_by(size, _ => dice.below(1000)), demand: :within(300) })
  axes.push(Axis { values: List.filled_by(size, _ => dice.below(3)), demand: :different })

  // Household 0 draws. It's in the middle of the other axes, and some households are made to be
  // like it.
  for edit axis in axes[..14] { axis.values[0] = 2 }
  axes[14].values[0] = 500
  for edit axis in axes[..12] {
    for household in 0..size by 400 { axis.values[household] = 2 }
  }

  pool = Pool.new(size, axes)
  expected = suitable_for(axes, List.filled(size, true), 0)
  own = axes.map(axis => axis.values[0])
  expect pool.tree.shortlist(own, size / grain_step).finds.size > max_tree_finds
  expect 5 < expected.size < pool.sifted(own).size
  expect Set.of(
    expected.map(household => pool.tree.order.find(household).map(at => at / sieve_size))
  ).size > 1

  var times_drawn = Map<Int, Int>()
  for _ in 0..200 * expected.size { times_drawn.increment(pool.draw(0, edit dice) else -1) }
  expect times_drawn.keys().sorted() == expected
  expect times_drawn.all((_, times) => 145 < times < 255)
}

test "a pool has sieves from five rank limits on, whatever its other axes" {
  (limits, others) = (each(4, 5), each(0, 9))
  demands = List.filled(limits, Demand.within(1))
    + List.filled(others, Demand.within(0))
    + List.filled(others, Demand.different)
  pool = Pool.new(2, demands.map(demand => Axis { values: [0, 1], demand }))
  expect (pool.sieves is not none) == (limits == 5)
}
