import ./scan { few_axes, suitable_for }

// Every household that could be picked after a search at this grain, once for each way of picking
// it.
fn Tree.drawable_by(self, household: Int, grain: Int) -> List<Int> {
  var households = List<Int>()
  for find in @shortlist(@axes.map(axis => axis.values[household]), grain).finds {
    match find {
      :household(other) => households.push(other)
      :node(node) => for skip in 0..@size_of(find) { households.push(@free_household(node, skip)) }
    }
  }

  households.sorted()
}

test "the tree finds just the households that a scan does, as it empties" (seed: u32, size: u8) {
  var dice = Dice.new("{seed}"), is_free = List.filled(size, true)
  axes = few_axes(size, edit dice)
  var tree = Tree.new(size, axes), households = List.filled_by(size, household => household)
  dice.shuffle(edit households)
  for household in households {
    expected = suitable_for(axes, is_free, household)
    expect tree.drawable_by(household, 0) == expected
    rough = tree.drawable_by(household, dice.below(100))
    expect rough.filter(other => expected.has(other)) == expected
    expect rough.all(other => is_free[other])
    tree.remove(household)
    is_free[household] = false
  }
}

test "once the free households are all alike, even the roughest search finds nothing" {
  values = List.filled_by(1000, household => Int(household % 10 == 0))
  var tree = Tree.new(1000, [Axis { values, demand: :different }])
  for household in 0..1000 by 10 {
    expect tree.drawable_by(1, 1000).has(household)
    tree.remove(household)
  }

  expect tree.drawable_by(1, 1000).is_empty()
}
