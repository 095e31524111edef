// A fair draw among the free households that suit a given one.
//
// A wide rank limit cuts through many of the tree's nodes, but then many households suit. So a draw
// starts with guesses among a few large nodes, and only searches more finely while those miss.
//
// With many rank limits, finer searches skip next to nothing. Sieves then take over from the tree.
import ./axes { Axis, are_matched }
import ./dice { Dice }
import ./sieve { Sieves }
import ./tree { Tree, max_leaf_size }

// How much finer each search is than the last. Any step above 1 gives a fair draw.
const grain_step = 16

// These are only for speed. A pool has sieves if more than a few of its axes have rank limits, and
// a draw turns to them once a search finds more than a few nodes.
const max_tree_limits = 4
const max_tree_finds = 4

// Sifting is slow if many households suit, so a draw first spends about as long on guesses.
const sifted_per_guess = 2048

pub type Pool { pub readonly tree: Tree, sieves: Sieves? }

pub spec fn Pool.is_valid(self, count: Int) -> Bool {
  @tree.is_valid(count) and if @sieves is some(sieves) { sieves.are_for(@tree.order, @tree.axes) }
}

// Returns a pool in which every household is free.
pub fn Pool.new(count: Size, take axes: List<Axis>) -> Pool {
  proved require every axis in axes { axis.values.size == count }
  claim result.is_valid(count) and result.tree.axes == old axes
  claim every household in 0..count { result.tree.is_free(household) }

  tree = Tree.new(count, axes)
  limits = tree.axes.count(axis => axis.demand is :within(limit) and limit > 0)
  sieves = if limits > max_tree_limits { Sieves.new(tree) } else { none }
  Pool { tree, sieves }
}

// Takes a free household out of the pool.
pub fn Pool.remove(edit self, household: Int) {
  proved require @is_valid(@tree.size())
  claim @is_valid((old @tree).size()) and @tree.axes == old @tree.axes
  claim every other in 0..@tree.size() {
    @tree.is_free(other) == (other != household and (old @tree).is_free(other))
  }

  @tree.remove(household)
}

// Returns a free household that meets every demand, each equally likely, or none if there's none.
pub fn Pool.draw(self, household: Int, edit dice: Dice) -> Int? {
  proved require @is_valid(@tree.size()), 0 <= household < @tree.size()
  claim if result is some(partner) {
    @tree.is_free(partner) and are_matched(household, partner, @tree.axes)
  }

  claim if result is none {
    every other in 0..@tree.size() {
      not (@tree.is_free(other) and are_matched(household, other, @tree.axes))
    }
  }

  own = @tree.axes.map(axis => axis.values[household])

  // A rough search offers each suitable household once, so a guess that suits is a fair draw.
  // Making one guess for each find costs about as much as the search did.
  var grain = @tree.order.size / grain_step
  while grain > max_leaf_size {
    rough = @tree.shortlist(own, grain)
    if rough.finds.is_empty() { return none }

    will_sift = rough.finds.size > max_tree_finds and @sieves is not none
    extra_guesses = if will_sift { rough.size() / sifted_per_guess } else { 0 }
    for _ in 0..rough.finds.size + extra_guesses {
      guess = @tree.pick(rough, edit dice)
      if @tree.suits(guess, own) { return guess }
    }

    if will_sift and @sieves is some(sieves) {
      return @draw_from(sieves.sift(@tree, own), own, edit dice)
    }

    grain /= grain_step
  }

  exact = @tree.shortlist(own, 0)
  if exact.finds.is_empty() { none } else { @tree.pick(exact, edit dice) }
}

// Tries the households in a random order, so each that suits is as likely to be the first.
fn Pool.draw_from(self, take households: List<Int>, own: [Int], edit dice: Dice) -> Int? {
  proved require own.size == @tree.axes.size
  claim if result is some(household) {
    (old households).has(household) and @tree.meets(household, own)
  }

  claim if result is none {
    every household in old households { not @tree.meets(household, own) }
  }

  while not households.is_empty() {
    invariant every household in old households {
      households.has(household) or not @tree.meets(household, own)
    }

    household = households.swap_remove(dice.below(households.size))
    if @tree.suits(household, own) { return household }
  }

  none
}
