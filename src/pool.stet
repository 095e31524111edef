// The rows that are still free to be swapped, and a fair draw among those that suit a given row.
//
// Testing every free row would take quadratic time when most are unsuitable. So each row is a
// point, with one axis for each demand on a partner, and the points are kept in a k-d tree. A node
// knows its bounds and how many of its rows are free, so a draw takes or skips most nodes whole.
import ./dice { Dice }

const max_leaf_size = 16

// How a partner's value has to compare with the row's own.
pub type Demand = within(Int) | different

// A value for each row. None is negative.
pub data Axis { values: List<Int>, demand: Demand }

// The least and the greatest value that some rows have on an axis.
data Span { low: Size, high: Size }

// A node has the rows in `order[from..to]`. Unless it's a leaf, the next node has the first half of
// them, and the node at `right` has the rest. The root is node 0.
data Node { from: Int, to: Int, free: Int, right: Int? }

pub type Pool {
  axes: List<Axis>,
  order: List<Int>,
  position_of: List<Int>,  // Where each row is in `order`.
  is_free_at: List<Bool>,  // By position in `order`.
  nodes: List<Node> = [],
  spans: List<Span> = [],  // For each node in turn, one for each axis.
}

// How many of some rows meet a demand, as far as their bounds can tell.
type Fit = no_row | some_rows | every_row

// One suitable row, or a node whose free rows are all suitable.
type Find = row(Int) | node(Int)

// Returns a pool in which every row is free.
pub fn Pool.new(row_count: Size, take axes: List<Axis>) -> Pool {
  var pool = Pool {
    axes,
    order: List.filled_by(row_count, row => row),
    position_of: List.filled(row_count, 0),
    is_free_at: List.filled(row_count, true),
  }

  if row_count > 0 { pool.add_node(0, row_count, 0) }
  for position, row in pool.order { pool.position_of[row] = position }
  pool
}

// Takes a free row out of the pool.
pub fn Pool.remove(edit self, row: Int) {
  require @is_free_at[@position_of[row]]

  position = @position_of[row]
  @is_free_at[position] = false
  var node = 0
  loop {
    @nodes[node].free -= 1
    right = @nodes[node].right else return
    node = if position < @nodes[right].from { node + 1 } else { right }
  }
}

// Returns a free row that meets every demand, each equally likely, or none if there is no such row.
pub fn Pool.draw(self, row: Int, edit dice: Dice) -> Int? {
  own = @axes.map(axis => axis.values[row])
  var finds = List<Find>()
  @search(0, own, edit finds)
  if finds.is_empty() { return none }

  var skip = dice.below(finds.sum(find => @size_of(find)))
  for find in finds {
    if skip < @size_of(find) {
      partner = match find {
        :row(other) => other
        :node(node) => @free_row(node, skip)
      }

      // A mistake in the tree mustn't reach a released table.
      if not @suits(partner, own) { panic("the tree only finds suitable rows") }
      return partner
    }

    skip -= @size_of(find)
  }

  panic("the draw is less than the number of rows that were found")
}

fn Pool.add_node(edit self, from: Int, to: Int, depth: Int) {
  decreases to - from

  node = @nodes.size
  @nodes.push(Node { from, to, free: to - from, right: none })
  for axis in @axes { @spans.push(axis.span_of(@order[from..to])) }
  if to - from <= max_leaf_size { return }

  if @axis_to_split(node, depth) is some(axis) {
    values = @axes[axis].values
    @order[from..to].sort_by_int(row => values[row])
  }

  middle = from + (to - from) / 2
  @add_node(from, middle, depth + 1)
  @nodes[node].right = @nodes.size
  @add_node(middle, to, depth + 1)
}

// Any choice gives the same partners, so this is only for speed. It cuts a node down to the size of
// a search's window first, and then lets the axes take turns. It's none if all the rows are alike.
fn Pool.axis_to_split(self, node: Int, depth: Int) -> Int? {
  spans = @spans_of(node)
  windows = List.filled_by(@axes.size, at => @axes[at].demand.windows_across(spans[at]))
  widest = try windows.find_max_by(count => count)
  if windows[widest] >= 1.0 { return widest }

  varying = List.filled_by(@axes.size, at => at).filter(at => spans[at].low < spans[at].high)
  if varying.is_empty() { none } else { varying[depth % varying.size] }
}

// Adds the node's free rows that suit a row whose values are `own`.
fn Pool.search(self, node: Int, own: [Int], edit finds: List<Find>) {
  Node { from, to, free, right } = @nodes[node]
  if free == 0 { return }

  match @fit_of(node, own) {
    :no_row => {}
    :every_row => finds.push(:node(node))
    :some_rows => if right is some(second_half) {
      // allow(may-not-terminate): each level halves the rows, so the tree is under 64 levels deep.
      @search(node + 1, own, edit finds)
      @search(second_half, own, edit finds)
    } else {
      for position in from..to {
        row = @order[position]
        if @is_free_at[position] and @suits(row, own) { finds.push(:row(row)) }
      }
    }
  }
}

fn Pool.fit_of(self, node: Int, own: [Int]) -> Fit {
  var fit = Fit.every_row
  for at, span in @spans_of(node) {
    match @axes[at].demand.fit(own[at], span) {
      :no_row => return :no_row
      :some_rows => fit = :some_rows
      :every_row => {}
    }
  }

  fit
}

fn Pool.suits(self, row: Int, own: [Int]) -> Bool {
  for at, axis in @axes {
    if not axis.demand.allows(own[at], axis.values[row]) { return false }
  }

  true
}

// Returns the node's free row that has `skipped` other free rows before it.
fn Pool.free_row(self, top: Int, skipped: Int) -> Int {
  var node = top, skip = skipped
  while @nodes[node].right is some(right) {
    free_in_left = @nodes[node + 1].free
    if skip < free_in_left {
      node += 1
    } else {
      node = right
      skip -= free_in_left
    }
  }

  for position in @nodes[node].from..@nodes[node].to {
    if not @is_free_at[position] { continue }
    if skip == 0 { return @order[position] }
    skip -= 1
  }

  panic("a node's count is the number of its free rows")
}

fn Pool.size_of(self, find: Find) -> Int {
  match find {
    :row(_) => 1
    :node(node) => @nodes[node].free
  }
}

fn Pool.spans_of(self, node: Int) -> [Span] { @spans[node * @axes.size..(node + 1) * @axes.size] }

fn Axis.span_of(self, rows: [Int]) -> Span {
  var low = @values[rows[0]], high = @values[rows[0]]
  for row in rows {
    low = min(low, @values[row])
    high = max(high, @values[row])
  }

  Span { low, high }
}

fn Demand.allows(self, own: Size, other: Size) -> Bool {
  match self {
    :within(limit) => (own - other).abs() <= limit
    :different => own != other
  }
}

fn Demand.fit(self, own: Size, span: Span) -> Fit {
  // A node is only taken or skipped whole if that's right for every value within its bounds.
  claim every other in span.low..=span.high {
    if @allows(own, other) { result is not :no_row } else { result is not :every_row }
  }

  match self {
    :within(limit) => {
      if span.low - own > limit or own - span.high > limit { return :no_row }
      if own - span.low <= limit and span.high - own <= limit { :every_row } else { :some_rows }
    }
    :different => {
      if own < span.low or own > span.high { return :every_row }
      if span.low == span.high { :no_row } else { :some_rows }
    }
  }
}

// How many searches' windows fit side by side in the span.
fn Demand.windows_across(self, span: Span) -> F64 {
  match self {
    :within(limit) => F64(span.high - span.low) / (2.0 * F64(limit) + 1.0)
    :different => 0.0
  }
}
