fn message_for(problem: Problem) -> Text { "{problem}" }

test message_for {
  :repeated_column("age")       => "the table has two columns called age"
  :wrong_cell_count(4)          => "the row at index 4 doesn't have one cell for each column"
  :no_identifying_columns       => "the plan has no identifying columns"
  :no_fields_to_swap            => "the plan needs at least one bundle, and a field in each"
  :repeated_field("age")        => "age is in the plan's bundles twice"
  :swaps_group_column("age")    => "age defines the protected groups, so it can't be swapped"
  :swaps_household_column("id") => "id defines the households, so it can't be swapped"
  :swaps_matching_column("age") => "age is a matching column, so it can't be swapped"
  :number_without_limit("age")  => "age holds numbers, so it needs a rank limit to be swapped"
  :codes_for_category("job")    => "job has codes for a missing answer, but isn't one of the plan's columns of numbers"
  :not_a_number(4, "age")       => "age is neither a number nor blank in the row at index 4"
  :blank_household(4, "id")     => "id defines the households, but is blank in the row at index 4"
  :household_differs(4, "age")  => "age in the row at index 4 differs from the first row of its household"
  :long_numbers_clash(4, "id")  => "id in the row at index 4 is too long to tell from an earlier number"
  :empty_seed                   => "the seed is empty, so anyone could repeat the draw"
}
