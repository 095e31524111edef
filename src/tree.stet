// The households that are still free, kept in a k-d tree, since testing them all for each draw
// would take quadratic time. A node knows its bounds and how many of its households are free, so a
// search takes or skips most nodes whole.
import ./axes { Axis, Fit, Span, empty_span, meets_all }
import ./dice { Dice }

part proofs/tree

pub const max_leaf_size = 16

// A node has the households in `order[from..to]`. Unless it's a leaf, the next node has the first
// half of them, and the node at `right` has the rest. The root is node 0.
data Node { from: Int, to: Int, free: Int, right: Int? }

pub type Tree {
  pub readonly axes: List<Axis>,
  pub readonly order: List<Int>,
  position_of: List<Int>,               // Where each household is in `order`.
  pub readonly is_free_at: List<Bool>,  // By position in `order`.
  nodes: List<Node> = [],
  spans: List<Span> = [],  // For each node in turn, one for each axis.
}

// One household, or all the free households of a node.
pub type Find = household(Int) | node(Int)

// What a search found. `ends` counts the households up to the end of each find.
pub data Shortlist { finds: List<Find>, ends: List<Int> }

pub spec fn Tree.is_free(self, household: Int) -> Bool {
  @position_of.get(household) is some(position) and @is_free_at.get(position) == true
}

// Returns a tree in which every household is free.
pub fn Tree.new(count: Size, take axes: List<Axis>) -> Tree {
  proved require every axis in axes { axis.values.size == count }
  claim result.is_valid(count) and result.axes == old axes
  claim every household in 0..count { result.is_free(household) }

  var tree = Tree {
    axes,
    order: List.filled_by(count, household => household),
    position_of: List.filled(count, 0),
    is_free_at: List.filled(count, true),
  }

  if count > 0 { tree.add_node(0, count, 0) }
  for position, household in tree.order {
    invariant every done in 0..position { tree.position_of[tree.order[done]] == done }

    tree.position_of[household] = position
  }

  tree
}

// Takes a free household out of the tree.
pub fn Tree.remove(edit self, household: Int) {
  require @is_free_at[@position_of[household]]
  proved require @is_valid(@size())
  claim @is_valid((old self).size()) and @axes == old @axes and @order == old @order
  claim every other in 0..@size() {
    @is_free(other) == (other != household and (old self).is_free(other))
  }

  position = @position_of[household]
  @is_free_at[position] = false
  var node = 0, path = List<Int>()
  loop {
    invariant 0 <= node < @nodes.size and @nodes[node].from <= position < @nodes[node].to

    // Only the counts change, and only in nodes that have this household.
    invariant every at, now in @nodes {
      now.from == (old @nodes)[at].from
        and now.to == (old @nodes)[at].to
        and now.right == (old @nodes)[at].right
        and (now.free == (old @nodes)[at].free
          or (at < node
            and now.from <= position < now.to
            and now.free == (old @nodes)[at].free - 1))
    }

    @nodes[node].free -= 1
    path.push(node)
    right = @nodes[node].right else break
    node = if position < @nodes[right].from { node + 1 } else { right }
  }

  // The households that are left over tend to be alike, and a search can only skip those that it
  // knows are. The other axes gain too little from this to pay for it.
  for at in 0..@axes.size {
    if @axes[at].demand is :different { @tighten(path, at) }
  }
}

// Fits the spans on one axis to the households that are still free, from the end of `path` up.
fn Tree.tighten(edit self, path: [Int], at: Int) {
  proved require @is_valid(@size()), 0 <= at < @axes.size
  proved require every node in path { 0 <= node < @nodes.size }
  claim @is_valid(@size()) and identical(self, Tree { ..old self, spans: @spans })

  for node in reverse path {
    // If a node's span stays as it is, so do those above it.
    span = @free_span(node, at)
    if span == @spans_of(node)[at] { return }
    @spans[node * @axes.size + at] = span
  }
}

// The span of the node's free households on one axis, given that its children's are up to date.
fn Tree.free_span(self, node: Int, at: Int) -> Span {
  proved require @is_valid(@size()), 0 <= node < @nodes.size, 0 <= at < @axes.size
  claim every position in @nodes[node].from..@nodes[node].to {
    if @is_free_at[position] { result.holds(@axes[at].values.get(@order[position])) }
  }

  Node { from, to, right, .. } = @nodes[node]
  if right is some(second_half) {
    return @spans_of(node + 1)[at].joined(@spans_of(second_half)[at])
  }

  var span = empty_span
  for position in from..to {
    value = @axes[at].values[@order[position]]
    if @is_free_at[position] { span = span.joined(Span { low: value, high: value }) }
  }

  span
}

// The free households that suit a household whose values are `own`. Unless `grain` is 0, it may
// have others.
pub fn Tree.shortlist(self, own: [Int], grain: Int) -> Shortlist {
  proved require @is_valid(@size()), @size() > 0, own.size == @axes.size
  claim every find in result.finds { @is_good(find, own, grain) }
  claim if result.finds.is_empty() {
    every other in 0..@size() { not (@is_free(other) and @meets(other, own)) }
  }

  var finds = List<Find>()
  @search(0, own, grain, edit finds)

  var ends = List<Int>(), total = 0
  for find in finds {
    total += @size_of(find)
    ends.push(total)
  }

  Shortlist { finds, ends }
}

// Returns one of the list's households, each equally likely.
pub fn Tree.pick(self, list: Shortlist, edit dice: Dice) -> Int {
  proved require @is_valid(@size())
  proved require every find in list.finds {
    if find is :node(node) { 0 <= node < @nodes.size }
  }

  claim any find in list.finds { @offers(find, result) }

  drawn = dice.below(list.size())
  at = list.ends.partition_point(end => end <= drawn)
  match list.finds[at] {
    :household(household) => household
    :node(node) => @free_household(node, list.ends[at] - 1 - drawn)
  }
}

// Adds a node for the households in `order[from..to]`, and then all the nodes below it.
fn Tree.add_node(edit self, from: Int, to: Int, depth: Int) {
  proved require 0 <= from < to <= @order.size, @spans.size == @nodes.size * @axes.size
  proved require @is_free_at.size == @order.size
  decreases to - from
  claim @axes == old @axes and @position_of == old @position_of and @is_free_at == old @is_free_at
  claim is_reordered_within(from, to, old @order, @order)
  claim @nodes.size > old @nodes.size and @spans.size == @nodes.size * @axes.size
  claim (old @nodes).is_prefix_of(@nodes) and (old @spans).is_prefix_of(@spans)
  claim @nodes[old @nodes.size].from == from and @nodes[old @nodes.size].to == to
  claim every added in old @nodes.size..@nodes.size {
    from <= @nodes[added].from and @nodes[added].to <= to and @is_sound(added)
  }

  node = @nodes.size
  @nodes.push(Node { from, to, free: to - from, right: none })
  for axis in @axes { @spans.push(axis.span_of(@order[from..to])) }
  if to - from <= max_leaf_size { return }

  if @axis_to_split(node, depth) is some(axis) {
    values = @axes[axis].values
    @order[from..to].sort_by_int(household => values[household])
  }

  middle = from + (to - from) / 2
  @add_node(from, middle, depth + 1)
  @nodes[node].right = @nodes.size
  @add_node(middle, to, depth + 1)
}

// Any choice gives the same partners, so this is only for speed. It cuts a node down to the size of
// a search's window first, and then lets the axes take turns. It's none if all the households are
// alike.
fn Tree.axis_to_split(self, node: Int, depth: Int) -> Int? {
  spans = @spans_of(node)
  windows = List.filled_by(@axes.size, at => @axes[at].demand.windows_across(spans[at]))
  widest = try windows.find_max_by(count => count)
  if windows[widest] >= 1.0 { return widest }

  varying = List.filled_by(@axes.size, at => at).filter(at => spans[at].low < spans[at].high)
  if varying.is_empty() { none } else { varying[depth % varying.size] }
}

// Adds the node's free households that suit a household whose values are `own`. Where a node has no
// more than `grain` free households and some may suit, it adds them all.
fn Tree.search(self, node: Int, own: [Int], grain: Int, edit finds: List<Find>) {
  proved require @is_valid(@size()), 0 <= node < @nodes.size, own.size == @axes.size
  claim finds.size >= old finds.size
  claim if every find in old finds { @is_good(find, own, grain) } {
    every find in finds { @is_good(find, own, grain) }
  }

  claim if finds.size == old finds.size {
    every position in @nodes[node].from..@nodes[node].to {
      not (@is_free_at[position] and @meets(@order[position], own))
    }
  }

  Node { from, to, free, right } = @nodes[node]
  if free == 0 { return }

  match @fit_of(node, own) {
    :nobody => {}
    :everybody => finds.push(:node(node))
    :somebody if free <= grain => finds.push(:node(node))
    :somebody => if right is some(second_half) {
      // allow(may-not-terminate): each level halves the households, so the tree is under 64 levels deep.
      @search(node + 1, own, grain, edit finds)
      @search(second_half, own, grain, edit finds)
    } else {
      for position in from..to {
        household = @order[position]
        if @is_free_at[position] and @suits(household, own) { finds.push(:household(household)) }
      }
    }
  }
}

fn Tree.fit_of(self, node: Int, own: [Int]) -> Fit {
  proved require @is_sound(node), own.size == @axes.size
  claim every position in @nodes[node].from..@nodes[node].to {
    if @is_free_at[position] {
      if @meets(@order[position], own) { result is not :nobody } else { result is not :everybody }
    }
  }

  var fit = Fit.everybody
  for at, span in @spans_of(node) {
    invariant if fit is :everybody {
      every position in @nodes[node].from..@nodes[node].to {
        not @is_free_at[position] or every done in 0..at {
          @axes[done].values.get(@order[position]) is some(value)
            and @axes[done].demand.is_met(own[done], value)
        }
      }
    }

    match @axes[at].demand.fit(own[at], span) {
      :nobody => return :nobody
      :somebody => fit = :somebody
      :everybody => {}
    }
  }

  fit
}

pub fn Tree.suits(self, household: Int, own: [Int]) -> Bool {
  proved require own.size == @axes.size
  claim result == @meets(household, own)

  for at, axis in @axes {
    if not axis.demand.allows(own[at], axis.values[household]) { return false }
  }

  true
}

// Returns the node's free household that has `skipped` other free households before it.
fn Tree.free_household(self, top: Int, skipped: Int) -> Int {
  proved require @is_valid(@size()), 0 <= top < @nodes.size
  claim any position in @nodes[top].from..@nodes[top].to {
    @is_free_at[position] and @order[position] == result
  }

  var node = top, skip = skipped
  while @nodes[node].right is some(right) {
    invariant @nodes[top].from <= @nodes[node].from and @nodes[node].to <= @nodes[top].to

    free_in_left = @nodes[node + 1].free
    if skip < free_in_left {
      node += 1
    } else {
      node = right
      skip -= free_in_left
    }
  }

  for position in @nodes[node].from..@nodes[node].to {
    if not @is_free_at[position] { continue }
    if skip == 0 { return @order[position] }
    skip -= 1
  }

  panic("a node's count is the number of its free households")
}

// How many households the list has. It mustn't be empty.
pub fn Shortlist.size(self) -> Int { @ends[@ends.size - 1] }

fn Tree.size_of(self, find: Find) -> Int {
  match find {
    :household(_) => 1
    :node(node) => @nodes[node].free
  }
}

fn Tree.spans_of(self, node: Int) -> [Span] { @spans[node * @axes.size..(node + 1) * @axes.size] }
