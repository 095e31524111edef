# Notes

## Open questions about the spec
None.

## Rules that must always hold
README.md says what a household, a make-up, a suitable partner and a missing answer are.

1. Every column keeps exactly the same values within each protected group.
2. Linked fields move together, and nothing else in the table moves.
3. No row is swapped twice, and no number moves further than its rank limit.
4. A household is never split. Either all its members exchange one bundle with one other household of
   the same make-up, or none is swapped. So within each group, each value of a swapped field keeps
   its number of households of each make-up, and its number of people.
5. A risky row is never left unswapped while a suitable household is free.
6. The list of risky rows has just those that the five reasons describe, each once and in order. So
   a risky row with no suitable partner is always listed. One is off the list only if a swap split
   its identifying values, and each part is shared by at least `min_crowd` rows of the returned table.
7. The damage that's reported is the real difference between the two tables.
8. A missing answer is never taken for a real number. Neither replaces the other, and a code never
   counts in a rank, a mean or a correlation.
9. Two different whole numbers in one column, written as plain digits, never count as one. Nor do two
   different codes, or a code and a blank, in a score, the list of risky rows or the changed cells.
10. A program that follows README.md can be shipped, and the order of the rows that it releases says
    nothing of the input's order.

## Other rules that a user would notice
- Pairing is greedy. A row can be listed because an earlier household took its only partner, even if
  another pairing would have served both.
- A pair of households' swaps are next to each other, with the one that chose as `first`.
- A seed repeats its draw within one version of the package, and may give another in the next.
- A blank category is a value like any other. A code in a column that defines the groups or the
  households names one, like any other cell.
- Two codes that match the same cells, such as -9 and -9.0, are one code, and all blanks are one
  value. A blank code or a repeated one changes nothing.
- A column that `missing` names is checked even if its list of codes is empty.
- Long numbers clash even if they're in different groups, or are one number spelled two ways, such as
  1e17 and 100000000000000000.
- A plan is refused if it has no identifying column or no field to swap, swaps a field twice, swaps a
  column that defines the groups, or swaps one of its `numbers` as a category.
- A refusal names the row and the column, and never a cell's value. Of several faults, it gives the
  first in this order:
  1. A malformed table, or a plan that doesn't fit it.
  2. A cell that isn't a number.
  3. The first blank household cell.
  4. The first row that differs from its household's first, with its leftmost such column.
  5. The leftmost column with a clash, and its first row that clashes with an earlier one.
  6. An empty seed, which is refused even if no row needs a partner.
