// Why a table, a plan or a seed is refused. Rows count from 0. A problem never holds a cell's
// value, since that's confidential and problems end up in logs.
pub type Problem =
  | repeated_column(Text)
  | wrong_cell_count(row: Int)
  | no_identifying_columns
  | no_fields_to_swap
  | unknown_column(Text)
  | repeated_field(Text)
  | swaps_group_column(Text)
  | swaps_household_column(Text)
  | swaps_matching_column(Text)
  | number_without_limit(Text)
  | codes_for_category(Text)
  | not_a_number(row: Int, column: Text)
  | blank_household(row: Int, column: Text)
  | household_differs(row: Int, column: Text)
  | long_numbers_clash(row: Int, column: Text)
  | empty_seed

pub Problem is Shown {
  fn text(self) -> Text {
    match self {
      :repeated_column(name) => "the table has two columns called {name}"
      :wrong_cell_count(row) => "the row at index {row} doesn't have one cell for each column"
      :no_identifying_columns => "the plan has no identifying columns"
      :no_fields_to_swap => "the plan needs at least one bundle, and a field in each"
      :unknown_column(name) => "the table has no column called {name}"
      :repeated_field(name) => "{name} is in the plan's bundles twice"
      :swaps_group_column(name) => "{name} defines the protected groups, so it can't be swapped"
      :swaps_household_column(name) => "{name} defines the households, so it can't be swapped"
      :swaps_matching_column(name) => "{name} is a matching column, so it can't be swapped"
      :number_without_limit(name) => "{name} holds numbers, so it needs a rank limit to be swapped"
      :codes_for_category(name) =>
        "{name} has codes for a missing answer, but isn't one of the plan's columns of numbers"
      :not_a_number(row, name) => "{name} is neither a number nor blank in the row at index {row}"
      :blank_household(row, name) =>
        "{name} defines the households, but is blank in the row at index {row}"
      :household_differs(row, name) =>
        "{name} in the row at index {row} differs from the first row of its household"
      :long_numbers_clash(row, name) =>
        "{name} in the row at index {row} is too long to tell from an earlier number"
      :empty_seed => "the seed is empty, so anyone could repeat the draw"
    }
  }
}
