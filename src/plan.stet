// What the caller asks for, and the check that it makes sense for their table.
import ./problem { Problem }
import ./table { Table }
import ./terms { are_distinct, is_numeric, makes_sense }

// How many ranks a number may move. A rank is a place among the different numbers in a group.
pub type RankLimit = Int where it >= 1

// A column to swap. It holds numbers if it has a rank limit.
pub data Field { column: Text, rank_limit: RankLimit? }

// A field whose values have no order, so that any of them may replace any other.
pub fn Field.category(column: Str) -> Field { Field { column, rank_limit: none } }

// A field whose numbers may only be replaced by those within `rank_limit` ranks.
pub fn Field.number(column: Str, rank_limit: RankLimit) -> Field { Field { column, rank_limit } }

// The codes that stand for a missing answer in a column of numbers, such as -9 or NA. A number
// matches a cell by value, and any other code by spelling. Spaces around either are ignored.
pub data MissingCodes { column: Text, codes: List<Text> }

pub type CrowdSize = Int where it >= 1

pub type Probability = F64 where 0.0 <= it <= 1.0

pub data Plan {
  // The columns that an outsider could know about a respondent.
  identifying: List<Text>,
  // The fields to swap, in bundles of linked fields. Two households exchange one whole bundle.
  bundles: List<List<Field>>,
  // Rows that agree on all these columns form a protected group. With none, the table is one group.
  groups: List<Text>,
  // Columns that hold numbers and aren't swapped. Any other column is taken as a category.
  numbers: List<Text> = [],
  // A row is risky if fewer rows than this, itself included, have its identifying values.
  min_crowd: CrowdSize = 3,
  // The chance that a household with no risky row looks for a partner too, so that a reader can't
  // be sure of a common row either.
  extra_rate: Probability = 0.0,
  // Rows with the same cell in this column form a household. Without it, each row is one.
  household: Text? = none,
  // Two households only trade if their members can be paired off to agree in all these columns.
  // They don't change the groups or the ranks.
  matching: List<Text> = [],
  // A cell that matches one of its column's codes is a missing answer, as a blank is. Each code is
  // still a value of its own.
  missing: List<MissingCodes> = [],
}

// Fails unless the table is well formed and the plan can be carried out on it.
internal fn Plan.check(self, table: Table) fails Problem {
  claim succeeds == makes_sense(self, table)

  if first_repeat(table.columns) is some(name) { fail :repeated_column(name) }
  if table.rows.find_where(row => row.size != table.columns.size) is some(row) {
    fail :wrong_cell_count(row)
  }

  if @identifying.is_empty() { fail :no_identifying_columns }
  if @bundles.is_empty() or @bundles.any(bundle => bundle.is_empty()) { fail :no_fields_to_swap }

  swapped = @fields().map(field => field.column)
  for name in @identifying + swapped + @groups + @numbers + @matching {
    if not table.columns.has(name) { fail :unknown_column(name) }
  }

  prove every name in swapped { table.columns.has(name) }
  prove every field in @fields() { table.columns.has(field.column) }
  if @household is some(name) and not table.columns.has(name) { fail :unknown_column(name) }
  if first_repeat(swapped) is some(name) { fail :repeated_field(name) }
  for field in @fields() {
    // Partners agree on their group's columns, so such a field would silently never change.
    if @groups.has(field.column) { fail :swaps_group_column(field.column) }
    if @numbers.has(field.column) and field.rank_limit is none {
      fail :number_without_limit(field.column)
    }

    if @household == field.column { fail :swaps_household_column(field.column) }
    if @matching.has(field.column) { fail :swaps_matching_column(field.column) }
  }

  for entry in @missing {
    if not table.columns.has(entry.column) { fail :unknown_column(entry.column) }
    if not @holds_numbers(entry.column) { fail :codes_for_category(entry.column) }
  }
}

internal fn Plan.is_risky(self, crowd: Int) -> Bool { crowd < @min_crowd }

internal fn Plan.holds_numbers(self, column: Text) -> Bool {
  claim result == is_numeric(column, self)

  @numbers.has(column)
    or @bundles.any(
      bundle => bundle.any(field => field.column == column and field.rank_limit is not none)
    )
}

// The fields of all the bundles.
fn Plan.fields(self) -> List<Field> { @bundles.flat_map(bundle => bundle) }

fn first_repeat(names: [Text]) -> Text? {
  claim (result is none) == are_distinct(names)

  var seen = Set<Text>()
  for at, name in names {
    invariant every other: Text {
      seen.has(other) == any before in 0..at { names[before] == other }
    }

    if seen.has(name) { return name }
    seen.add(name)
  }

  none
}
