// The households that are still free to be swapped, and a fair draw among those that suit a given
// household.
//
// Testing every free household would take quadratic time when most are unsuitable. So they are kept
// in a k-d tree. A node knows its bounds and how many of its households are free, so a draw takes
// or skips most nodes whole.
//
// A wide rank limit still cuts through many nodes, but then many households suit. So a draw starts
// with guesses among a few large nodes, and only searches more finely while those miss.
//
// With many axes, finer searches skip next to nothing. Sieves then take over from the tree.
import ./axes { Axis, Fit, Span, are_matched, empty_span, meets_all }
import ./dice { Dice }
import ./sieve { Sieve }

part proofs/pool

const max_leaf_size = 16

// How much finer each search is than the last. Any step above 1 gives a fair draw.
const grain_step = 16

// These are only for speed. A pool has sieves if it has more axes than four numbers need, and a
// draw turns to them once a search finds more than a few nodes.
const max_tree_axes = 6
const max_tree_finds = 4

// How many households a sieve is for.
const sieve_size = 8192

// Sifting is slow if many households suit, so a draw first spends about as long on guesses.
const sifted_per_guess = 2048

// A node has the households in `order[from..to]`. Unless it's a leaf, the next node has the first
// half of them, and the node at `right` has the rest. The root is node 0.
data Node { from: Int, to: Int, free: Int, right: Int? }

pub type Pool {
  pub readonly axes: List<Axis>,
  order: List<Int>,
  position_of: List<Int>,  // Where each household is in `order`.
  is_free_at: List<Bool>,  // By position in `order`.
  nodes: List<Node> = [],
  spans: List<Span> = [],    // For each node in turn, one for each axis.
  sieves: List<Sieve> = [],  // None, or one for each `sieve_size` households of `order`.
}

// One household, or all the free households of a node.
type Find = household(Int) | node(Int)

// What a search found. `ends` counts the households up to the end of each find.
data Shortlist { finds: List<Find>, ends: List<Int> }

pub spec fn Pool.is_free(self, household: Int) -> Bool {
  @position_of.get(household) is some(position) and @is_free_at.get(position) == true
}

// Returns a pool in which every household is free.
pub fn Pool.new(count: Size, take axes: List<Axis>) -> Pool {
  proved require every axis in axes { axis.values.size == count }
  claim result.is_valid(count) and result.axes == old axes
  claim every household in 0..count { result.is_free(household) }

  var pool = Pool {
    axes,
    order: List.filled_by(count, household => household),
    position_of: List.filled(count, 0),
    is_free_at: List.filled(count, true),
  }

  if count > 0 { pool.add_node(0, count, 0) }
  for position, household in pool.order {
    invariant every done in 0..position { pool.position_of[pool.order[done]] == done }

    pool.position_of[household] = position
  }

  if pool.axes.size > max_tree_axes { pool.sieves = sieves_for(pool.order, pool.axes) }
  pool
}

fn sieves_for(order: [Int], axes: [Axis]) -> List<Sieve> {
  claim are_sieves_of(result, order, axes)

  var sieves = List<Sieve>()
  for at in 0..order.size.ceil_div(sieve_size) {
    sieves.push(Sieve.new(order[at * sieve_size..min((at + 1) * sieve_size, order.size)], axes))
  }

  sieves
}

// Takes a free household out of the pool.
pub fn Pool.remove(edit self, household: Int) {
  require @is_free_at[@position_of[household]]
  proved require @is_valid(@size())
  claim @is_valid((old self).size()) and @axes == old @axes
  claim every other in 0..@size() {
    @is_free(other) == (other != household and (old self).is_free(other))
  }

  position = @position_of[household]
  @is_free_at[position] = false
  var node = 0, path = List<Int>()
  loop {
    invariant 0 <= node < @nodes.size and @nodes[node].from <= position < @nodes[node].to

    // Only the counts change, and only in nodes that have this household.
    invariant every at, now in @nodes {
      now.from == (old @nodes)[at].from
        and now.to == (old @nodes)[at].to
        and now.right == (old @nodes)[at].right
        and (now.free == (old @nodes)[at].free
          or (at < node
            and now.from <= position < now.to
            and now.free == (old @nodes)[at].free - 1))
    }

    @nodes[node].free -= 1
    path.push(node)
    right = @nodes[node].right else break
    node = if position < @nodes[right].from { node + 1 } else { right }
  }

  // The households that are left over tend to be alike, and a search can only skip those that it
  // knows are. The other axes gain too little from this to pay for it.
  for at in 0..@axes.size {
    if @axes[at].demand is :different { @tighten(path, at) }
  }
}

// Fits the spans on one axis to the households that are still free, from the end of `path` up.
fn Pool.tighten(edit self, path: [Int], at: Int) {
  proved require @is_valid(@size()), 0 <= at < @axes.size
  proved require every node in path { 0 <= node < @nodes.size }
  claim @is_valid(@size()) and identical(self, Pool { ..old self, spans: @spans })

  for node in reverse path {
    // If a node's span stays as it is, so do those above it.
    span = @free_span(node, at)
    if span == @spans_of(node)[at] { return }
    @spans[node * @axes.size + at] = span
  }
}

// The span of the node's free households on one axis, given that its children's are up to date.
fn Pool.free_span(self, node: Int, at: Int) -> Span {
  proved require @is_valid(@size()), 0 <= node < @nodes.size, 0 <= at < @axes.size
  claim every position in @nodes[node].from..@nodes[node].to {
    if @is_free_at[position] { result.holds(@axes[at].values.get(@order[position])) }
  }

  Node { from, to, right, .. } = @nodes[node]
  if right is some(second_half) {
    return @spans_of(node + 1)[at].joined(@spans_of(second_half)[at])
  }

  var span = empty_span
  for position in from..to {
    value = @axes[at].values[@order[position]]
    if @is_free_at[position] { span = span.joined(Span { low: value, high: value }) }
  }

  span
}

// Returns a free household that meets every demand, each equally likely, or none if there is no
// such household.
pub fn Pool.draw(self, household: Int, edit dice: Dice) -> Int? {
  proved require @is_valid(@size()), 0 <= household < @size()
  claim if result is some(partner) { @is_free(partner) and are_matched(household, partner, @axes) }
  claim if result is none {
    every other in 0..@size() {
      not (@is_free(other) and are_matched(household, other, @axes))
    }
  }

  own = @axes.map(axis => axis.values[household])

  // Every suitable household is once among a rough search's households, so a guess that suits is a
  // fair draw. Making one guess for each find costs about as much as the search did.
  var grain = @order.size / grain_step
  while grain > max_leaf_size {
    rough = @shortlist(own, grain)
    if rough.finds.is_empty() { return none }

    will_sift = rough.finds.size > max_tree_finds and not @sieves.is_empty()
    extra_guesses = if will_sift { rough.size() / sifted_per_guess } else { 0 }
    for _ in 0..rough.finds.size + extra_guesses {
      guess = @pick(rough, edit dice)
      if @suits(guess, own) { return guess }
    }

    if will_sift { return @draw_from(@sifted(own), own, edit dice) }
    grain /= grain_step
  }

  exact = @shortlist(own, 0)
  if exact.finds.is_empty() { none } else { @pick(exact, edit dice) }
}

// The free households that pass the sieves, among which are all that suit.
fn Pool.sifted(self, own: [Int]) -> List<Int> {
  proved require @is_valid(@size()), @sieves.size > 0, own.size == @axes.size
  claim every household in result { @is_free(household) }
  claim every position, household in @order {
    if @is_free_at[position] and @meets(household, own) { result.has(household) }
  }

  var households = List<Int>()
  for at, sieve in @sieves {
    places = sieve.sift(own, proof_only(households_of_sieve(at, @order)), proof_only(@axes))
    for done, place in places {
      invariant every household in households { @is_free(household) }
      invariant every position, household in @order {
        if @is_free_at[position]
            and @meets(household, own)
            and (position < at * sieve_size or places[..done].has(position - at * sieve_size)) {
          households.has(household)
        }
      }

      position = at * sieve_size + place
      if @is_free_at[position] { households.push(@order[position]) }
    }
  }

  households
}

// Tries the households in a random order, so each that suits is as likely to be the first.
fn Pool.draw_from(self, take households: List<Int>, own: [Int], edit dice: Dice) -> Int? {
  proved require own.size == @axes.size
  claim if result is some(household) { (old households).has(household) and @meets(household, own) }
  claim if result is none {
    every household in old households { not @meets(household, own) }
  }

  while not households.is_empty() {
    invariant every household in old households {
      households.has(household) or not @meets(household, own)
    }

    household = households.swap_remove(dice.below(households.size))
    if @suits(household, own) { return household }
  }

  none
}

// The free households that suit a household whose values are `own`. Unless `grain` is 0, it may
// have others.
fn Pool.shortlist(self, own: [Int], grain: Int) -> Shortlist {
  proved require @is_valid(@size()), @size() > 0, own.size == @axes.size
  claim every find in result.finds { @is_good(find, own, grain) }
  claim if result.finds.is_empty() {
    every other in 0..@size() { not (@is_free(other) and @meets(other, own)) }
  }

  var finds = List<Find>()
  @search(0, own, grain, edit finds)

  var ends = List<Int>(), total = 0
  for find in finds {
    total += @size_of(find)
    ends.push(total)
  }

  Shortlist { finds, ends }
}

// Returns one of the list's households, each equally likely.
fn Pool.pick(self, list: Shortlist, edit dice: Dice) -> Int {
  proved require @is_valid(@size())
  proved require every find in list.finds {
    if find is :node(node) { 0 <= node < @nodes.size }
  }

  claim any find in list.finds { @offers(find, result) }

  drawn = dice.below(list.size())
  at = list.ends.partition_point(end => end <= drawn)
  match list.finds[at] {
    :household(household) => household
    :node(node) => @free_household(node, list.ends[at] - 1 - drawn)
  }
}

// Adds a node for the households in `order[from..to]`, and then all the nodes below it.
fn Pool.add_node(edit self, from: Int, to: Int, depth: Int) {
  proved require 0 <= from < to <= @order.size, @spans.size == @nodes.size * @axes.size
  proved require @is_free_at.size == @order.size
  decreases to - from
  claim @axes == old @axes and @position_of == old @position_of and @is_free_at == old @is_free_at
  claim is_reordered_within(from, to, old @order, @order)
  claim @nodes.size > old @nodes.size and @spans.size == @nodes.size * @axes.size
  claim (old @nodes).is_prefix_of(@nodes) and (old @spans).is_prefix_of(@spans)
  claim @nodes[old @nodes.size].from == from and @nodes[old @nodes.size].to == to
  claim every added in old @nodes.size..@nodes.size {
    from <= @nodes[added].from and @nodes[added].to <= to and @is_sound(added)
  }

  node = @nodes.size
  @nodes.push(Node { from, to, free: to - from, right: none })
  for axis in @axes { @spans.push(axis.span_of(@order[from..to])) }
  if to - from <= max_leaf_size { return }

  if @axis_to_split(node, depth) is some(axis) {
    values = @axes[axis].values
    @order[from..to].sort_by_int(household => values[household])
  }

  middle = from + (to - from) / 2
  @add_node(from, middle, depth + 1)
  @nodes[node].right = @nodes.size
  @add_node(middle, to, depth + 1)
}

// Any choice gives the same partners, so this is only for speed. It cuts a node down to the size of
// a search's window first, and then lets the axes take turns. It's none if all the households are
// alike.
fn Pool.axis_to_split(self, node: Int, depth: Int) -> Int? {
  spans = @spans_of(node)
  windows = List.filled_by(@axes.size, at => @axes[at].demand.windows_across(spans[at]))
  widest = try windows.find_max_by(count => count)
  if windows[widest] >= 1.0 { return widest }

  varying = List.filled_by(@axes.size, at => at).filter(at => spans[at].low < spans[at].high)
  if varying.is_empty() { none } else { varying[depth % varying.size] }
}

// Adds the node's free households that suit a household whose values are `own`. Where a node has no
// more than `grain` free households and some may suit, it adds them all.
fn Pool.search(self, node: Int, own: [Int], grain: Int, edit finds: List<Find>) {
  proved require @is_valid(@size()), 0 <= node < @nodes.size, own.size == @axes.size
  claim finds.size >= old finds.size
  claim if every find in old finds { @is_good(find, own, grain) } {
    every find in finds { @is_good(find, own, grain) }
  }

  claim if finds.size == old finds.size {
    every position in @nodes[node].from..@nodes[node].to {
      not (@is_free_at[position] and @meets(@order[position], own))
    }
  }

  Node { from, to, free, right } = @nodes[node]
  if free == 0 { return }

  match @fit_of(node, own) {
    :nobody => {}
    :everybody => finds.push(:node(node))
    :somebody if free <= grain => finds.push(:node(node))
    :somebody => if right is some(second_half) {
      // allow(may-not-terminate): each level halves the households, so the tree is under 64 levels deep.
      @search(node + 1, own, grain, edit finds)
      @search(second_half, own, grain, edit finds)
    } else {
      for position in from..to {
        household = @order[position]
        if @is_free_at[position] and @suits(household, own) { finds.push(:household(household)) }
      }
    }
  }
}

fn Pool.fit_of(self, node: Int, own: [Int]) -> Fit {
  proved require @is_sound(node), own.size == @axes.size
  claim every position in @nodes[node].from..@nodes[node].to {
    if @is_free_at[position] {
      if @meets(@order[position], own) { result is not :nobody } else { result is not :everybody }
    }
  }

  var fit = Fit.everybody
  for at, span in @spans_of(node) {
    invariant if fit is :everybody {
      every position in @nodes[node].from..@nodes[node].to {
        not @is_free_at[position] or every done in 0..at {
          @axes[done].values.get(@order[position]) is some(value)
            and @axes[done].demand.is_met(own[done], value)
        }
      }
    }

    match @axes[at].demand.fit(own[at], span) {
      :nobody => return :nobody
      :somebody => fit = :somebody
      :everybody => {}
    }
  }

  fit
}

fn Pool.suits(self, household: Int, own: [Int]) -> Bool {
  proved require own.size == @axes.size
  claim result == @meets(household, own)

  for at, axis in @axes {
    if not axis.demand.allows(own[at], axis.values[household]) { return false }
  }

  true
}

// Returns the node's free household that has `skipped` other free households before it.
fn Pool.free_household(self, top: Int, skipped: Int) -> Int {
  proved require @is_valid(@size()), 0 <= top < @nodes.size
  claim any position in @nodes[top].from..@nodes[top].to {
    @is_free_at[position] and @order[position] == result
  }

  var node = top, skip = skipped
  while @nodes[node].right is some(right) {
    invariant @nodes[top].from <= @nodes[node].from and @nodes[node].to <= @nodes[top].to

    free_in_left = @nodes[node + 1].free
    if skip < free_in_left {
      node += 1
    } else {
      node = right
      skip -= free_in_left
    }
  }

  for position in @nodes[node].from..@nodes[node].to {
    if not @is_free_at[position] { continue }
    if skip == 0 { return @order[position] }
    skip -= 1
  }

  panic("a node's count is the number of its free households")
}

// How many households the list has. It mustn't be empty.
fn Shortlist.size(self) -> Int { @ends[@ends.size - 1] }

fn Pool.size_of(self, find: Find) -> Int {
  match find {
    :household(_) => 1
    :node(node) => @nodes[node].free
  }
}

fn Pool.spans_of(self, node: Int) -> [Span] { @spans[node * @axes.size..(node + 1) * @axes.size] }
