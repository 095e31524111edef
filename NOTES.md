# Notes

## Open questions about the spec
None.

## Rules that must always hold
1. Every column keeps exactly the same values within each protected group.
2. Linked fields move together, and nothing else in the table moves.
3. No row is swapped twice.
4. No number moves further than its rank limit.
5. A risky row with no suitable partner is always listed.
6. A risky row is never left unswapped while a suitable household is free.
7. The damage that's reported is the real difference between the two tables.
8. A risky row is off the list only if it was swapped, its identifying values were split, and each
   part is shared by at least `min_crowd` rows of the returned table.
9. The list has just the rows that the five reasons describe, each once and in order.
10. Two different whole numbers in one column, written as plain digits, never count as one.
11. A household is never split. Either all its members exchange one bundle with one other household,
    or none is swapped.
12. Within each group, each value of a swapped field keeps its number of households of each make-up,
    and so its number of people.
13. A real number is never replaced by a missing answer, nor a missing answer by a real number.
14. A code never counts in a rank, a mean or a correlation.
15. A row's score, its place on the list and the changed cells tell apart any two different codes,
    and a code from a blank.
16. A program that follows README.md can be shipped, and the order of the rows that it releases says
    nothing of the input's order.

A missing answer is a cell in a column of numbers that's blank, or matches one of that column's codes.

Without a `household` column, each row is a household of one. A suitable partner is another
household that meets the conditions for a row, and has the same make-up: their members can be paired
off so that each pair agrees in all the `matching` columns.

## Other rules that a user would notice
- A pair exchanges one bundle, so unlinked fields never move in the same swap.
- Equal numbers share a rank, so ranks don't depend on the order of the rows. They ignore distance.
- Two codes that match the same cells, such as -9 and -9.0, are one code. All blanks are one value.
- A code of 2^53 or more in size only matches a cell of exactly its value, however that's spelled. A
  neighbor that rounds to the same float is a real number. A missing answer never clashes.
- Pairing is greedy. A row can be listed because an earlier household took its only partner, even if
  another pairing would have served both.
- A risky household may be another's partner, and is no likelier to be drawn than a common one.
- A pair of households' swaps are next to each other, with the one that chose as `first`.
- The words that explain `:traits_moved` say "its partner's row" for any row of that household.
- The damage still has an entry for a matching column against a swapped one, though it can't shift.
- A partner needn't split a rare combination. If it doesn't, the row is listed.
- A swapped row is judged alike whether it chose or was chosen. One that wasn't risky is never listed
  for a rare part.
- Categories, groups and households go by exact spelling, and a blank category is a value like any
  other. So does a group's or a household's column that's one of the plan's `numbers`, and
  a code there names a group or a household like any other cell.
- Numbers are compared by value, so 30 and 30.0 are the same. Spaces around one are ignored, and it
  keeps its spelling when it moves.
- A column of numbers may have blanks and its own codes, but any other text is refused.
- Long numbers clash even if they're in different groups, or are one number spelled two ways, such as
  1e17 and 100000000000000000. The refusal names the leftmost column with a clash, and its first row
  that clashes with an earlier one. Any other fault in the table or the plan is reported first.
- An empty seed is refused even if no row needs a partner, but a fault in the table or the plan is
  reported first.
- A seed repeats its draw within one version of the package, and may give another in the next.
- A plan is refused if it has no identifying column or no field to swap, swaps a field twice, swaps a
  column that defines the groups, or swaps one of its `numbers` as a category.
- A column that `missing` names is checked even if its list of codes is empty. A blank code or a
  repeated one changes nothing.
- A cell that isn't a number is reported before any fault in the households. Next comes the first
  blank household cell, and then the first row that differs from its household's first, with its
  leftmost such column.
- A refusal names the row and the column, and never a cell's value.
