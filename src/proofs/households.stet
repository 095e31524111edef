// What the lists of members stand for, and why equal lists of kinds mean one make-up. Nothing here
// is built.
part of households

pub spec fn Pair.involves(self, household: Int) -> Bool {
  household == @chooser or household == @partner
}

pub spec fn no_household_is_paired_twice(pairs: [Pair]) -> Bool {
  every i, pair in pairs {
    pair.chooser != pair.partner and every j in 0..i {
      not pairs[j].involves(pair.chooser) and not pairs[j].involves(pair.partner)
    }
  }
}

// The member who stands for the household.
pub spec fn Households.head(self, household: Int) -> Int { @members.get(household)?.get(0) else -1 }

pub spec fn Households.describes(self, table: Table, plan: Plan) -> Bool {
  @lists_members(table, plan) and @has_peers(table, plan) and @lines_up_peers(table, plan)
}

// Each household has its own rows, and those that match are in the table's order.
pub spec fn Households.lists_members(self, table: Table, plan: Plan) -> Bool {
  @of_row.size == table.rows.size
    and are_members(@members, @of_row)
    and (every a in 0..table.rows.size {
      every b in 0..table.rows.size {
        (@of_row[a] == @of_row[b]) == in_same_household(a, b, table, plan)
      }
    })
    and every rows in @members {
      every place, row in rows {
        every earlier in 0..place {
          rows[earlier] != row
            and if do_match(rows[earlier], row, table, plan) { rows[earlier] < row }
        }
      }
    }
}

pub spec fn Households.has_peers(self, table: Table, plan: Plan) -> Bool {
  @peers.of_row.size == @members.size and every a in 0..@members.size {
    every b in 0..@members.size {
      @peers.has_together(a, b) == are_peers(@head(a), @head(b), table, plan)
    }
  }
}

spec fn Households.lines_up_peers(self, table: Table, plan: Plan) -> Bool {
  every a, own in @members {
    every b, others in @members {
      if @peers.has_together(a, b) {
        own.size == others.size
          and every place, row in own { do_match(row, others[place], table, plan) }
      }
    }
  }
}

// Each household's score is the least of its members' crowds.
pub spec fn Households.are_scores(self, scores: [Int], crowds: [Int]) -> Bool {
  scores.size == @members.size and every household, rows in @members {
    (any row in rows { crowds.get(row) == scores[household] }) and every row in rows {
      crowds.get(row) is some(crowd) and scores[household] <= crowd
    }
  }
}

// The swaps are those of each pair's members, place by place.
pub spec fn Households.are_paired_off(self, swaps: [Swap], pairs: [Pair]) -> Bool {
  (every swap in swaps {
    any pair in pairs { @is_swap_of(swap, pair) }
  })
    and every pair in pairs {
      @members.get(pair.chooser) is some(rows) and every place in 0..rows.size {
        any swap in swaps { @is_swap_at(place, swap, pair) }
      }
    }
}

pub spec fn Households.is_swap_of(self, swap: Swap, pair: Pair) -> Bool {
  @members.get(pair.chooser) is some(rows)
    and any place in 0..rows.size { @is_swap_at(place, swap, pair) }
}

spec fn Households.is_swap_at(self, place: Int, swap: Swap, pair: Pair) -> Bool {
  @members.get(pair.chooser)?.get(place) == swap.first
    and @members.get(pair.partner)?.get(place) == swap.second
    and swap.bundle == pair.bundle
}

// Each member of a paired household is in one of that pair's swaps.
pub proof fn Households.members_follow(
  self,
  swaps: [Swap],
  pairs: [Pair],
  table: Table,
  plan: Plan,
) {
  require @describes(table, plan), @are_paired_off(swaps, pairs)
  require every pair in pairs { @peers.has_together(pair.chooser, pair.partner) }
  claim every pair in pairs {
    every row, household in @of_row {
      (if household == pair.chooser {
        any swap in swaps { swap.first == row and @is_between(swap, pair) }
      })
        and if household == pair.partner {
          any swap in swaps { swap.second == row and @is_between(swap, pair) }
        }
    }
  } by {
    @member_follows(row, pair, swaps, pairs, table, plan)
  }

  claim every swap in swaps {
    any pair in pairs { @is_between(swap, pair) }
  }
}

proof fn Households.member_follows(
  self,
  row: Int,
  pair: Pair,
  swaps: [Swap],
  pairs: [Pair],
  table: Table,
  plan: Plan,
) {
  require @describes(table, plan), @are_paired_off(swaps, pairs)
  require pairs.has(pair), @peers.has_together(pair.chooser, pair.partner), 0 <= row < @of_row.size
  claim if @of_row[row] == pair.chooser {
    any swap in swaps { swap.first == row and @is_between(swap, pair) }
  }

  claim if @of_row[row] == pair.partner {
    any swap in swaps { swap.second == row and @is_between(swap, pair) }
  }
}

// The swap is of the pair's bundle, between a member of each of its households.
pub spec fn Households.is_between(self, swap: Swap, pair: Pair) -> Bool {
  @of_row.get(swap.first) == pair.chooser
    and @of_row.get(swap.second) == pair.partner
    and swap.bundle == pair.bundle
}

pub proof fn Households.stay_whole(self, swaps: [Swap], pairs: [Pair], table: Table, plan: Plan) {
  require @describes(table, plan), @are_paired_off(swaps, pairs)
  require every pair in pairs { @peers.has_together(pair.chooser, pair.partner) }
  claim keep_households_whole(swaps, table, plan)

  @members_follow(swaps, pairs, table, plan)
}

pub proof fn Households.pair_in_order(
  self,
  swaps: [Swap],
  pairs: [Pair],
  table: Table,
  plan: Plan,
) {
  require @describes(table, plan), @are_paired_off(swaps, pairs)
  require every pair in pairs { @peers.has_together(pair.chooser, pair.partner) }
  claim pair_like_members(swaps, table, plan)

  prove every swap in swaps {
    every other in swaps {
      do_match(swap.first, swap.second, table, plan)
        and if other.is_alongside(swap, table, plan)
            and do_match(other.first, swap.first, table, plan) {
              (other.first < swap.first) == (other.second < swap.second)
            }
    }
  } by {
    @two_swaps_are_in_order(swap, other, pairs, table, plan)
  }
}

proof fn Households.two_swaps_are_in_order(
  self,
  swap: Swap,
  other: Swap,
  pairs: [Pair],
  table: Table,
  plan: Plan,
) {
  require @describes(table, plan)
  require every pair in pairs { @peers.has_together(pair.chooser, pair.partner) }
  require any pair in pairs { @is_swap_of(swap, pair) }
  require any pair in pairs { @is_swap_of(other, pair) }
  claim do_match(swap.first, swap.second, table, plan)
  claim if other.is_alongside(swap, table, plan)
      and do_match(other.first, swap.first, table, plan) {
    (other.first < swap.first) == (other.second < swap.second)
  }

  prove do_match(swap.first, swap.second, table, plan)
  prove do_match(other.first, other.second, table, plan)

  if other.is_alongside(swap, table, plan) and do_match(other.first, swap.first, table, plan) {
    prove do_match(other.second, swap.second, table, plan)
    prove do_match(swap.second, other.second, table, plan)
      and do_match(swap.first, other.first, table, plan)
  }
}

// Each row is in the list of its household, and in no other.
spec fn are_members(members: [List<Int>], of_row: [Int]) -> Bool {
  (every row, household in of_row {
    0 <= household < members.size and members[household].has(row)
  })
    and every household, rows in members {
      rows.size > 0 and every row in rows { 0 <= row < of_row.size and of_row[row] == household }
    }
}

// The rows are in order of kind, and then of position.
spec fn is_lined_up(rows: [Int], kinds: [Int]) -> Bool {
  (every row in rows { 0 <= row < kinds.size }) and every place, row in rows {
    every earlier in 0..place {
      kinds[rows[earlier]] < kinds[row]
        or (kinds[rows[earlier]] == kinds[row] and rows[earlier] < row)
    }
  }
}

// Rows are of one kind exactly if they agree in the matching columns.
spec fn are_kinds_of(kinds: [Int], table: Table, plan: Plan) -> Bool {
  kinds.size == table.rows.size and every a in 0..kinds.size {
    every b in 0..kinds.size { (kinds[a] == kinds[b]) == do_match(a, b, table, plan) }
  }
}

// The rows are those of the first one's household, lined up.
spec fn is_household(rows: [Int], kinds: [Int], table: Table, plan: Plan) -> Bool {
  rows.size > 0 and is_lined_up(rows, kinds) and every row in 0..table.rows.size {
    rows.has(row) == in_same_household(row, rows[0], table, plan)
  }
}

spec fn kinds_of(rows: [Int], kinds: [Int]) -> [Int] { rows.map(row => kinds.get(row) else -1) }

// Two sorted lists of kinds are equal exactly if they have each kind as often.
proof fn same_kinds_same_make_up(
  own: [Int],
  others: [Int],
  kinds: [Int],
  table: Table,
  plan: Plan,
) {
  require are_kinds_of(kinds, table, plan)
  require is_household(own, kinds, table, plan), is_household(others, kinds, table, plan)
  claim (kinds_of(own, kinds) == kinds_of(others, kinds))
    == have_same_make_up(own[0], others[0], table, plan)

  a = kinds_of(own, kinds)
  b = kinds_of(others, kinds)
  prove every example in 0..table.rows.size {
    a.count_of(kinds[example]) == members_like(example, own[0], table, plan)
      and b.count_of(kinds[example]) == members_like(example, others[0], table, plan)
  } by {
    // Each list has a kind once for each member who is of it.
    kinds_count_members(example, own, kinds, table, plan)
    kinds_count_members(example, others, kinds, table, plan)
  }

  if have_same_make_up(own[0], others[0], table, plan) {
    prove every place, row in own { a.count_of(a[place]) == b.count_of(a[place]) }
    prove every place, row in others { a.count_of(b[place]) == b.count_of(b[place]) }

    // The lists have the same kinds, and there's only one way to sort those.
    prove is_permutation(a, b)
    permutation_sorted(a, b, (x, y) => x < y)
  }
}

proof fn kinds_count_members(example: Int, rows: [Int], kinds: [Int], table: Table, plan: Plan) {
  require are_kinds_of(kinds, table, plan), is_household(rows, kinds, table, plan)
  require 0 <= example < table.rows.size
  claim kinds_of(rows, kinds).count_of(kinds[example])
    == members_like(example, rows[0], table, plan)

  count_distinct_rows(rows, kinds[example], kinds)
}

// Counting along a list of different rows is the same as counting the table's rows that it has.
proof fn count_distinct_rows(rows: [Int], kind: Int, kinds: [Int]) {
  require every place, row in rows {
    0 <= row < kinds.size and every earlier in 0..place { rows[earlier] != row }
  }

  claim kinds_of(rows, kinds).count_of(kind)
    == range_list(0, kinds.size).count(row => rows.has(row) and kinds.get(row) == kind)

  last = rows.last() else return
  rest = rows[..rows.size - 1]
  count_distinct_rows(rest, kind, kinds)
  count_differs_at(
    range_list(0, kinds.size),
    last,
    row => rows.has(row) and kinds.get(row) == kind,
    row => rest.has(row) and kinds.get(row) == kind,
  )
}
