// What keeps a tree true to its households. Nothing here is built.
part of tree

pub spec fn Tree.size(self) -> Int { @order.size }

// Each of the households has one position, the root has them all, and every node is
// sound.
pub spec fn Tree.is_valid(self, count: Int) -> Bool {
  @order.size == count
    and @position_of.size == count
    and @is_free_at.size == count
    and (every axis in @axes { axis.values.size == count })
    and (every position, household in @order { @position_of.get(household) == position })
    and (every household, position in @position_of { @order.get(position) == household })
    and (count == 0 or (@nodes.size > 0 and @nodes[0].from == 0 and @nodes[0].to == count))
    and (every node in 0..@nodes.size { @is_sound(node) })
}

// The node's children share out its households, and its spans and its count miss none that are
// free. A count that was too high could only cause a panic or an uneven draw.
spec fn Tree.is_sound(self, node: Int) -> Bool {
  0 <= node < @nodes.size
    and 0 <= @nodes[node].from < @nodes[node].to <= @order.size
    and @is_free_at.size == @order.size
    and @nodes[node].free
      >= @is_free_at[@nodes[node].from..@nodes[node].to].count(is_free => is_free)
    and is_split(node, @nodes)
    and is_bounded(node, @nodes[node].from, @nodes[node].to, @order, @is_free_at, @spans, @axes)
}

spec fn is_split(node: Int, nodes: [Node]) -> Bool {
  0 <= node < nodes.size
    and if nodes[node].right is some(right) {
      node + 1 < right < nodes.size
        and nodes[node + 1].from == nodes[node].from
        and nodes[node + 1].to == nodes[right].from
        and nodes[right].to == nodes[node].to
    }
}

spec fn is_bounded(
  node: Int,
  from: Int,
  to: Int,
  order: [Int],
  is_free_at: [Bool],
  spans: [Span],
  axes: [Axis],
) -> Bool {
  0 <= node
    and (node + 1) * axes.size <= spans.size
    and 0 <= from
    and to <= order.size
    and to <= is_free_at.size
    and every at, axis in axes {
      every position in from..to {
        if is_free_at[position] {
          spans[node * axes.size + at].holds(axis.values.get(order[position]))
        }
      }
    }
}

// The household meets the demands of one whose values are `own`.
pub spec fn Tree.meets(self, household: Int, own: [Int]) -> Bool {
  meets_all(household, own, @axes)
}

// The household could be picked from this find.
pub spec fn Tree.offers(self, find: Find, household: Int) -> Bool {
  match find {
    :household(found) => household == found
    :node(node) => 0 <= node < @nodes.size and any position in @nodes[node].from..@nodes[node].to {
      @is_free_at.get(position) == true and @order.get(position) == household
    }
  }
}

// Any household that's picked from this find is free, and if the search was exact, suitable.
pub spec fn Tree.is_good(self, find: Find, own: [Int], grain: Int) -> Bool {
  match find {
    :household(household) => @is_free(household) and @meets(household, own)
    :node(node) => 0 <= node < @nodes.size
      and (grain > 0 or every position in @nodes[node].from..@nodes[node].to {
        @order.get(position) is some(household)
          and if @is_free(household) { @meets(household, own) }
      })
  }
}

// Only the households in `from..to` changed places, and only with each other.
spec fn is_reordered_within(from: Int, to: Int, before: [Int], after: [Int]) -> Bool {
  0 <= from <= to <= before.size
    and after.size == before.size
    and (every position, household in after {
      from <= position < to or household == before[position]
    })
    and is_permutation(after[from..to], before[from..to])
}
