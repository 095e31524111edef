// The words that the claims use for a table and a plan, defined on the caller's own cells. Those
// for an outcome are in promises.stet. Nothing here is built, and nothing here calls the package's
// code, so a slip in that code can't change what they mean.
import decimal { Unbounded }
import ./plan { Field, Plan }
import ./table { Table }

part proofs/terms

// A program could hold this text, as it does every cell and code. A proof's texts can be longer,
// so each word that hands one to Stet's library asks this first. Otherwise its claims are proved
// here, but not in a program that adds the package (slow/release.sh).
spec fn is_storable(text: Text) -> Bool { text.size <= Size.max_items() }

// The real number that a cell of this column spells, if it does.
pub spec fn number_in(cell: Text, column: Text, plan: Plan) -> F64? {
  if not is_storable(cell) or is_missing(cell, column, plan) { return none }
  cell.trim().to_float()
}

pub spec fn is_missing(cell: Text, column: Text, plan: Plan) -> Bool {
  is_storable(cell) and (cell.is_blank() or is_coded(cell, column, plan))
}

pub spec fn is_coded(cell: Text, column: Text, plan: Plan) -> Bool {
  opaque

  any code in codes_of(column, plan) { matches_code(cell, code) }
}

// Those of the column's codes that the cell matches. A blank has none, even if a code is blank too.
pub spec fn codes_in(cell: Text, column: Text, plan: Plan) -> [Text] {
  opaque

  if not is_storable(cell) or cell.is_blank() { return [] }
  codes_of(column, plan).filter(code => matches_code(cell, code))
}

// The codes in all the entries of the plan that name this column.
pub spec fn codes_of(column: Text, plan: Plan) -> [Text] {
  plan.missing.filter(entry => entry.column == column).flat_map(entry => entry.codes)
}

// A number matches by value, which is exact from 2^53 on. Any other code matches by spelling.
pub spec fn matches_code(cell: Text, code: Text) -> Bool {
  if not is_storable(cell) or not is_storable(code) { return false }
  if code.trim().to_float() is some(number) {
    cell.trim().to_float() == number
      and (number.abs() < 9_007_199_254_740_992.0
        or Unbounded.read(cell.trim()) == Unbounded.read(code.trim()))
  } else {
    cell.trim() == code.trim()
  }
}

pub spec fn is_numeric(column: Text, plan: Plan) -> Bool {
  plan.numbers.has(column) or any bundle in plan.bundles {
    any field in bundle { field.column == column and field.rank_limit is not none }
  }
}

pub spec fn is_swapped(column: Text, plan: Plan) -> Bool {
  plan.bundles.any(bundle => bundle.any(field => field.column == column))
}

// There's no reason to refuse this table and plan.
pub spec fn is_acceptable(table: Table, plan: Plan) -> Bool {
  makes_sense(plan, table)
    and has_readable_numbers(table, plan)
    and names_every_household(table, plan)
    and has_whole_households(table, plan)
    and tells_long_numbers_apart(table, plan)
}

// The table is well formed, and the plan can be carried out on it.
pub spec fn makes_sense(plan: Plan, table: Table) -> Bool {
  table.is_rectangular()
    and are_distinct(table.columns)
    and plan.identifying.size > 0
    and plan.bundles.size > 0
    and (every bundle in plan.bundles { bundle.size > 0 })
    and (every name in plan.identifying + plan.groups + plan.numbers { table.columns.has(name) })
    and (if plan.household is some(name) { table.columns.has(name) })
    and (every name in plan.matching { table.columns.has(name) })
    and (every entry in plan.missing {
      table.columns.has(entry.column) and is_numeric(entry.column, plan)
    })
    and are_distinct(plan.bundles.flat_map(bundle => bundle).map(field => field.column))
    and every bundle in plan.bundles {
      every field in bundle {
        table.columns.has(field.column)
          and not plan.groups.has(field.column)
          and plan.household != field.column
          and not plan.matching.has(field.column)
          and if plan.numbers.has(field.column) { field.rank_limit is not none }
      }
    }
}

pub spec fn are_distinct(names: [Text]) -> Bool {
  every at, name in names {
    every before in 0..at { names[before] != name }
  }
}

// Each cell in a column of numbers is a number or a missing answer.
pub spec fn has_readable_numbers(table: Table, plan: Plan) -> Bool {
  every at, name in table.columns {
    if is_numeric(name, plan) { is_readable(at, name, table, plan) }
  }
}

pub spec fn is_readable(at: Int, name: Text, table: Table, plan: Plan) -> Bool {
  every cells in table.rows {
    cells.get(at) is some(cell)
      and (is_missing(cell, name, plan) or number_in(cell, name, plan) is not none)
  }
}

// No cell in the household column is blank.
pub spec fn names_every_household(table: Table, plan: Plan) -> Bool {
  every at, name in table.columns {
    if plan.household == name {
      every cells in table.rows { cells.get(at) is some(cell) and not cell.is_blank() }
    }
  }
}

// The members of each household are in one group, and agree in every swapped field.
pub spec fn has_whole_households(table: Table, plan: Plan) -> Bool {
  every a, first in table.rows {
    every b, second in table.rows {
      if in_same_household(a, b, table, plan) {
        can_live_together(first, second, table.columns, plan)
      }
    }
  }
}

pub spec fn can_live_together(a: [Text], b: [Text], columns: [Text], plan: Plan) -> Bool {
  in_same_group(a, b, columns, plan) and every at, name in columns {
    if is_swapped(name, plan) { same_value(a[at], b[at], name, plan) }
  }
}

// In a column of numbers, long ones only count as the same if they're spelled the same.
pub spec fn tells_long_numbers_apart(table: Table, plan: Plan) -> Bool {
  every at, name in table.columns {
    if is_numeric(name, plan) { has_no_clash(at, name, table, plan) }
  }
}

pub spec fn has_no_clash(at: Int, name: Text, table: Table, plan: Plan) -> Bool {
  every first in table.rows {
    every second in table.rows {
      first.get(at) is some(a) and second.get(at) is some(b) and not do_clash(a, b, name, plan)
    }
  }
}

// The cells count as one number of at least 2^53 in size, but they're spelled differently.
spec fn do_clash(a: Text, b: Text, column: Text, plan: Plan) -> Bool {
  number_in(a, column, plan) is some(number)
    and number_in(b, column, plan) == number
    and number.abs() >= 9_007_199_254_740_992.0
    and a.trim() != b.trim()
}

// Numbers are compared by value, and categories by spelling. Each of a column's codes is a value of
// its own, and a blank is one more.
pub spec fn same_value(a: Text, b: Text, column: Text, plan: Plan) -> Bool {
  if is_numeric(column, plan) {
    number_in(a, column, plan) == number_in(b, column, plan)
      and codes_in(a, column, plan) == codes_in(b, column, plan)
  } else {
    a == b
  }
}

// Two rows have the same values in all the named columns.
pub spec fn agree_on(names: [Text], a: [Text], b: [Text], columns: [Text], plan: Plan) -> Bool {
  a.size == columns.size and b.size == columns.size and every at, name in columns {
    if names.has(name) { same_value(a[at], b[at], name, plan) }
  }
}

// Groups go by spelling, even in a column of numbers.
pub spec fn in_same_group(a: [Text], b: [Text], columns: [Text], plan: Plan) -> Bool {
  a.size == columns.size and b.size == columns.size and every at, name in columns {
    if plan.groups.has(name) { a[at] == b[at] }
  }
}

// Households go by spelling too. Without a household column, each row is a household of one.
pub spec fn in_same_household(a: Int, b: Int, table: Table, plan: Plan) -> Bool {
  0 <= a < table.rows.size
    and 0 <= b < table.rows.size
    and if plan.household is none {
      a == b
    } else {
      every at, name in table.columns {
        if plan.household == name { table.rows[a].get(at) == table.rows[b].get(at) }
      }
    }
}

// The rows agree in all the matching columns.
pub spec fn do_match(a: Int, b: Int, table: Table, plan: Plan) -> Bool {
  table.rows.get(a) is some(first)
    and table.rows.get(b) is some(second)
    and agree_on(plan.matching, first, second, table.columns, plan)
}

// How many members of `row`'s household match the row at `example`.
pub spec fn members_like(example: Int, row: Int, table: Table, plan: Plan) -> Int {
  range_list(0, table.rows.size).count(
    member => in_same_household(member, row, table, plan) and do_match(member, example, table, plan)
  )
}

// The two rows' households have as many members of each kind, so they can be paired off to match.
pub spec fn have_same_make_up(a: Int, b: Int, table: Table, plan: Plan) -> Bool {
  opaque

  every example in 0..table.rows.size {
    members_like(example, a, table, plan) == members_like(example, b, table, plan)
  }
}

// The rows share a group, and their households have one make-up.
pub spec fn are_peers(a: Int, b: Int, table: Table, plan: Plan) -> Bool {
  table.rows.get(a) is some(first)
    and table.rows.get(b) is some(second)
    and in_same_group(first, second, table.columns, plan)
    and have_same_make_up(a, b, table, plan)
}

// How many of the table's rows have the values that `cells` has in all the named columns.
pub spec fn crowd_by(names: [Text], cells: [Text], table: Table, plan: Plan) -> Int {
  table.rows.count(other => agree_on(names, other, cells, table.columns, plan))
}

// How many of the table's rows have the identifying values that `cells` has.
pub spec fn crowd_of(cells: [Text], table: Table, plan: Plan) -> Int {
  crowd_by(plan.identifying, cells, table, plan)
}

// A swap divides the identifying columns into two parts: those in its bundle, and the rest.
pub spec fn exchanged_part(bundle: [Field], plan: Plan) -> [Text] {
  plan.identifying.filter(name => bundle.any(field => field.column == name))
}

pub spec fn kept_part(bundle: [Field], plan: Plan) -> [Text] {
  plan.identifying.filter(name => not bundle.any(field => field.column == name))
}

// Each row's score is its crowd.
pub spec fn are_crowds_of(scores: [Int], table: Table, plan: Plan) -> Bool {
  scores.size == table.rows.size
    and every row, cells in table.rows { scores[row] == crowd_of(cells, table, plan) }
}

// A row's rank in the column at `at`: how many different numbers in its group are less than its
// own. Each number is counted at the first row of the group that has it.
pub spec fn rank_of(cells: [Text], at: Int, table: Table, plan: Plan) -> Int {
  range_list(0, table.rows.size).count(row => adds_to_rank(row, cells, at, table, plan))
}

// The row at `row` is the first in the group of `cells` to have some smaller number.
pub spec fn adds_to_rank(row: Int, cells: [Text], at: Int, table: Table, plan: Plan) -> Bool {
  table.is_rectangular()
    and 0 <= row < table.rows.size
    and 0 <= at < table.columns.size
    and in_same_group(table.rows[row], cells, table.columns, plan)
    and number_in(cells[at], table.columns[at], plan) is some(own)
    and number_in(table.rows[row][at], table.columns[at], plan) is some(number)
    and number < own
    and not any earlier in 0..row {
      in_same_group(table.rows[earlier], cells, table.columns, plan)
        and number_in(table.rows[earlier][at], table.columns[at], plan) == number
    }
}

// Two rows' households may exchange this bundle: they have one make-up and share a group, the
// exchange would change them, and no number would move too far. Any member can speak for a
// household, since they all agree in its group and its swapped fields.
pub spec fn are_suited(row: Int, partner: Int, bundle: [Field], table: Table, plan: Plan) -> Bool {
  table.rows.get(row) is some(a)
    and table.rows.get(partner) is some(b)
    and not in_same_household(row, partner, table, plan)
    and have_same_make_up(row, partner, table, plan)
    and in_same_group(a, b, table.columns, plan)
    and (any at, name in table.columns {
      counts_as_change(name, bundle, plan) and not same_value(a[at], b[at], name, plan)
    })
    and every field in bundle { are_near(a, b, field, table, plan) }
}

// Some household would suit this row's, whether or not it's free.
pub spec fn has_suitable_partner(row: Int, table: Table, plan: Plan) -> Bool {
  any partner in 0..table.rows.size {
    any bundle in plan.bundles { are_suited(row, partner, bundle, table, plan) }
  }
}

// A swap has to change one of the bundle's identifying columns, or if it has none, any of its
// columns.
pub spec fn counts_as_change(column: Text, bundle: [Field], plan: Plan) -> Bool {
  (any field in bundle { field.column == column })
    and (plan.identifying.has(column)
      or not any field in bundle { plan.identifying.has(field.column) })
}

// If the field has a rank limit, then both rows have a missing answer there, or numbers within it.
pub spec fn are_near(a: [Text], b: [Text], field: Field, table: Table, plan: Plan) -> Bool {
  a.size == table.columns.size
    and b.size == table.columns.size
    and every at, name in table.columns {
      if name == field.column and field.rank_limit is some(limit) {
        (number_in(a[at], name, plan) is none) == (number_in(b[at], name, plan) is none)
          and -limit <= rank_of(a, at, table, plan) - rank_of(b, at, table, plan) <= limit
      }
    }
}
