// What a pairing has settled so far, and what its pools stand for. Nothing here is built.
part of pairing

// The demands are as they were, and a row that was swapped still is.
spec fn Pairing.follows(self, earlier: Pairing) -> Bool {
  @pools.size == earlier.pools.size
    and (every at, pool in @pools { pool.axes == earlier.pools[at].axes })
    and @is_swapped.size == earlier.is_swapped.size
    and every row, was_swapped in earlier.is_swapped {
      if was_swapped { @is_swapped[row] }
    }
}

// The row is swapped, or none of these bundles has a free partner for it.
spec fn Pairing.is_settled(self, row: Int, bundles: [Int]) -> Bool {
  0 <= row < @is_swapped.size
    and (@is_swapped[row] or every bundle in bundles {
      0 <= bundle < @pools.size and every other, is_swapped in @is_swapped {
        is_swapped or not are_matched(row, other, @pools[bundle].axes)
      }
    })
}

// Two rows match on these axes exactly if they suit each other for the bundle.
spec fn are_demands_of(axes: [Axis], bundle: [Field], table: Table, plan: Plan) -> Bool {
  (every axis in axes { axis.values.size == table.rows.size }) and every row in 0..table.rows.size {
    every other in 0..table.rows.size {
      are_matched(row, other, axes) == are_suited(row, other, bundle, table, plan)
    }
  }
}
