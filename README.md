# recordswap
An office that publishes the rows of a survey may worry that a rare combination of traits, such as a
town's only judge, points to one respondent. This Stet package protects such a table before release,
by exchanging values between similar rows at random. It concentrates on the rare rows, and keeps the
totals of the groups that you choose exact. It returns the altered table, the damage to other
statistics, and the rows that are still risky.

**It gives no formal privacy guarantee.** Remove names and other direct identifiers first.

## Protecting a table
Add the package to a Stet program with `stet add DIR local/recordswap`, where DIR is this folder.
Then give `protect` your table, a plan and a secret seed. Put this example in the program's
src/main.stet, and `stet run` prints the lines below it.

```stet
import local/recordswap { Field, Plan, Table }

fn main() {
  table = Table {
    columns: ["region", "town", "postcode", "job", "income"],
    rows: [
      ["north", "Oban", "PA34", "judge", "120000"],
      ["north", "Wick", "KW1", "fisher", "27000"],
      ["isles", "Uig", "IV51", "doctor", "91000"],
    ],
  }

  plan = Plan {
    identifying: ["town", "job"],
    bundles: [
      [Field.category("town"), Field.category("postcode")],  // These two are linked.
      [Field.number("income", rank_limit: 2)],
    ],
    groups: ["region"],
  }

  outcome = recordswap.protect(table, plan, seed: Random.bytes(32))
  for row in outcome.table.rows.sorted() { Console.print(row.join(",")) }
  for risky in outcome.risky { Console.print("row {risky.row}: {risky.reason.explanation}") }
}
```
```text
isles,Uig,IV51,doctor,91000
north,Oban,PA34,fisher,27000
north,Wick,KW1,judge,120000
row 0: some of its identifying values are still together, and are rare by themselves
row 1: some of its identifying values are still together, and are rare by themselves
row 2: no suitable partner was left, so it's unchanged
```

The judge and the fisher have traded their towns and postcodes, so the north has the same towns and
incomes as before. The doctor is alone in the isles, and has nobody to trade with. In a table this
small, all three rows are still risky.

Ship your program with `stet release`. The first release takes about a minute, since it proves many
of the package's claims again.

[demo/main.stet](demo/main.stet) does the same for a CSV file, and prints the damage too. That file,
[demo/survey.csv](demo/survey.csv), is built into the demo, which reads no other. Build it with
`stet build demo/main.stet -o tmp/demo`, and then run `tmp/demo`.

## What to release
Release only `outcome.table`, with its rows sorted. The rest of the outcome says which rows to trust,
and the seed repeats the draw, so keep both secret. Release one draw only, since comparing two shows
what was swapped.

**The order of the rows can undo the swaps.** `outcome.table` keeps your order, and in a file that's
sorted by place, a row's neighbors give away its true town. So sort the rows by their released cells,
as text, from the leftmost column on, as `rows.sorted()` does above. The report's row numbers still
count your input's rows, and not the sorted ones.

**Remove or replace any serial number that follows the old order,** such as a respondent's or a
household's. A reader could sort by it, and get that order back.

## The plan
| Field | What it says |
|-|-|
| `identifying` | The columns that an outsider could know. They're compared exactly, so put fine-grained numbers in bands first. |
| `bundles` | The fields to swap. Those in one bundle are linked. Partners exchange one whole bundle. |
| `groups` | Rows that agree on all these columns form a protected group. With none, the table is one group. |
| `numbers` | Columns of numbers that aren't swapped, so that their damage is given as means and correlations. |
| `min_crowd` | A row is risky if its crowd is smaller than this. It's 3 by default. |
| `extra_rate` | The chance, from 0 to 1, that a household which isn't risky looks for a partner too, whatever its size. It's 0 by default. |
| `household` | The column that says which rows live together. Without it, each row is a household of one. |
| `matching` | Columns that partners have to agree in, member by member. They don't change the groups or the ranks. |
| `missing` | The codes that stand for a missing answer in each column of numbers, such as -9 or NA. |

`protect` and `crowds` fail with a `Problem` if the table is malformed, or the plan doesn't fit it.

## How rows are paired
A row's score is its *crowd*: how many rows in the table have its identifying values, itself
included. `recordswap.crowds(table, plan)` gives the scores without swapping anything.

Rows are paired by household, and unless you name a [household column](#households), each row is a
household of one. A household's score is its rarest member's, and it's risky if any member is. The
households choose their partners in three rounds, and one that has been swapped takes no further part.

1. All the risky households, rarest first, try the bundles that have an identifying column.
2. Only then do the risky households that are left, again rarest first, try the other bundles.
3. The households that `extra_rate` picks try all the bundles alike.

So a bundle with no identifying column is a last resort. If the rarest household has to wait for the
second round, commoner ones may have taken all its partners by then. To move a field in every swap,
put it in one bundle with the rest.

In its turn, a household tries that round's bundles in a random order. At the first that offers any
*suitable* partners, it draws evenly among them, whether or not they're risky. Those are the other
households that:
- have the same [make-up](#households)
- are in its group, and haven't been swapped
- are within the rank limit for every number in the bundle. Ranks count the different numbers in the
  group, so equal numbers share a rank. With a limit of 1, a number can become the next one up or
  down, however far away that is. A missing answer only pairs with another, whether coded or blank
- differ from it in one of the bundle's identifying columns, or in any of its columns if it has none
  of those.

Every member exchanges the same bundle, risky or not, with a member of the other household who
agrees in the matching columns. Where several agree, the earliest rows go together, then the next.

## What comes back
`outcome.table` is the altered table. `outcome.swaps` has the pairs of rows, and `outcome.crowds` has
the scores. Rows count from 0, in the input's order.

`outcome.damage` has the number of `changed_cells` in each swapped column. For every two columns
that the swaps could pull apart, it has the shift in their `counts` (two categories), `means` (a
number by a category) or `correlations` (two numbers). [src/damage.stet](src/damage.stet) defines
each measure.

`outcome.risky` lists the rows that are still risky for one of these reasons. A swapped row is judged
alike whether it chose or was chosen.

| Reason | What happened |
|-|-|
| `:no_partner` | It's risky, and no suitable partner was left. |
| `:traits_kept` | It's risky and was swapped, but none of its identifying values changed. |
| `:traits_moved` | It's risky and was swapped, but its identifying values are all together on its partner's row, or another row of that household. |
| `:crowd_shrank` | It wasn't risky, but its identifying values are still together, and are now rare. |
| `:part_rare` | It's risky and was swapped, which split its identifying values, but one part of them is rare by itself. |

A swap divides the identifying columns into two parts: those in the exchanged bundle, and the rest.
A part is rare if fewer than `min_crowd` rows of the whole returned table have the respondent's true
values in all its columns. The judge above has another town, but is listed as the only judge. With
many identifying columns, expect most risky rows to stay listed.

**A row that isn't listed may still be recognized.** The list only counts the identifying values
all together, and in those two parts. So it doesn't see:
- A part that's rare within its group, or beside a column that you didn't call identifying. One of
  three judges may be the only one in the north, and still has her true income.
- A rare mix of the two parts. If a bundle links town and age, and partners are the same age, the
  row keeps both its job and its age.
- A crowd whose rows all have the same secret, or that an outsider can rule out one by one.
- That a change is only one of spelling, as from `Oban ` to `Oban`. Tidy the spellings first.

## Households
Rows with the same cell in the `household` column, by exact spelling, form a household, wherever
they are in the table. It moves whole, and only trades with one of the same *make-up*: their members
can be paired off so that each pair agrees in all the `matching` columns. With none of those, they
only need the same size. So each town below keeps its adults and its children.

```stet
import local/recordswap { Field, Plan, Table }

fn main() {
  table = Table {
    columns: ["home", "town", "stage"],
    rows: [
      ["A", "Oban", "adult"],
      ["A", "Oban", "child"],
      ["B", "Wick", "adult"],
      ["B", "Wick", "adult"],
      ["C", "Wick", "child"],
      ["C", "Wick", "adult"],
    ],
  }

  plan = Plan {
    identifying: ["town", "stage"],
    bundles: [[Field.category("town")]],
    groups: [],
    household: "home",
    matching: ["stage"],  // So A can trade with C, but not with B.
  }

  outcome = recordswap.protect(table, plan, seed: Random.bytes(32))
  for row in outcome.table.rows.sorted() { Console.print(row.join(",")) }
  for risky in outcome.risky { Console.print("row {risky.row}: {risky.reason.name}") }
}
```
```text
A,Wick,adult
A,Wick,child
B,Wick,adult
B,Wick,adult
C,Oban,adult
C,Oban,child
row 0: traits_moved
row 1: traits_moved
row 4: traits_moved
```

**A household's members, taken together, may identify it though no row is rare.** Scores only count
rows, so a town's only family of nine may be neither swapped nor listed.

**Replace the household numbers before release if they reveal an address, or follow the old order.**
They're never swapped, so they would give away the true town.

Both calls refuse a household or matching column that's in a bundle, a blank household cell, and
members who differ in a swapped field or in a column that defines the groups. So a plan with
households can't swap something personal, such as age.

## Missing answers
Name your codes for a missing answer in `missing`. Otherwise a code such as -9 is a number like any
other. Here the -9 can only trade with the NA, and never with the lowest real income.

```stet
import local/recordswap { Field, MissingCodes, Plan, Table }

fn main() {
  table = Table {
    columns: ["town", "income"],
    rows: [["Oban", "-9"], ["Wick", "100"], ["Wick", "200"], ["Wick", "NA"]],
  }

  plan = Plan {
    identifying: ["town"],
    bundles: [[Field.category("town"), Field.number("income", rank_limit: 1)]],
    groups: [],
    missing: [MissingCodes { column: "income", codes: ["-9", "NA"] }],
  }

  outcome = recordswap.protect(table, plan, seed: Random.bytes(32))
  for row in outcome.table.rows.sorted() { Console.print(row.join(",")) }
  for swap in outcome.swaps { Console.print("row {swap.first} traded with row {swap.second}") }
}
```
```text
Oban,-9
Wick,100
Wick,200
Wick,NA
row 0 traded with row 3
```

A cell that matches one of its column's codes is a *missing answer*, as a blank is. It has no rank,
only pairs with another missing answer, and is left out of the means and correlations. It keeps its
spelling in the returned table. Groups and households still go by exact spelling.

Each of a column's codes is a value of its own, and a blank is one more. Cells that match the same
code are one value. So the only -8 among many -9s is rare, and a -8 that becomes -9 is a changed
cell. Partners with those two differ, and don't agree in a matching column. Nor do a household's
members agree in a swapped field.

## What's proved, and what isn't
The claims are on `protect` and `crowds`, in [recordswap.stet](recordswap.stet). They speak of your
own cells and plan, in words that are defined without any of the package's code, in
[src/promises.stet](src/promises.stet) and [src/terms.stet](src/terms.stet).

**These are proved** for every table, plan and seed. Wherever they compare values, they tell apart
any two different codes, and a code from a blank.
- A call is always refused for these reasons, and never for another:
  - The table is malformed, or the plan doesn't fit it.
  - A column of numbers has two that [clash](#fine-points), or a cell that's neither a number nor a missing answer.
  - A household cell is blank, or members differ in a swapped field or a column that defines the
    groups.
  - `protect` gets an empty seed.
- Every column keeps exactly the same cells, with their spellings, within each protected group.
- A swapped row has its partner's cells for one whole bundle, and every other cell is unchanged.
- No row is swapped twice, and every pair is suitable, as it's defined above.
- A household is never split. Either all its members exchange one bundle with one other household,
  or none is swapped. In the returned table, they still agree in every swapped field.
- Partners agree in the matching columns. Where several members do, the earliest rows go together.
- Within each group, each value of a swapped field keeps its number of households of each make-up,
  and its number of people.
- Each number in the returned table is within its rank limit of the true one, and a code never counts
  in a rank.
- A real number is never replaced by a missing answer, nor a missing answer by a real number.
- A row's score is the number of rows that have its identifying values.
- A risky row is never left unswapped while a suitable household is free. If `extra_rate` is 0,
  every pair of households has a risky row in it.
- `outcome.risky` has just the rows that the five reasons describe, judged by the returned table,
  each once, in order and with its reason. So a risky row with no suitable partner is always listed.
- A risky row is off the list only if a swap split its identifying values, so that no row of either
  household has them all. Each of the two parts, and so each value alone, is then shared by at least
  `min_crowd` rows of the returned table.
- `changed_cells` has every swapped column, with the number of rows whose value there changed.

**The proofs have these limits.**
- They don't show that an unlisted row is safe. [What comes back](#what-comes-back) says how one may
  still be recognized.
- They cover the calls that return or fail. It's only tested that a call ends, and doesn't panic.
- The `counts`, `means` and `correlations` are measured on values that are proved to be those of
  your table and the returned one, with no number for a code. The measuring is only tested.
- They rely on Stet's library to say which cells are blank, and what number a cell or a code spells.
- They take numbers as 64-bit floats. Below 2^53, two that only differ past about 16 digits count as
  one number, in scores, in ranks and in matching a code. A code of 2^53 or more in size only matches
  its exact value, so a cell that rounds it to fewer digits is a real number.

**Two rules are also checked on every call:** no row is swapped twice, and partners share a group.
`protect` would panic rather than return a table that broke either.

**These are only tested:**
- The `counts`, `means` and `correlations`, and which pairs of columns get them, mostly on random
  surveys against a plain model. That includes leaving the missing answers out.
- The order of choosing: the three rounds, the rarest households first in each of the first two, and
  ties at random.
- That draws are even and depend on the whole seed, and how many households `extra_rate` picks.
  Nothing shows that a draw can't be predicted without the seed. That rests on SHA-256 and SipHash.
- That different whole numbers in plain digits never count as one. For real numbers from 2^53 on,
  that follows from the proved refusal. Otherwise it rests on how Stet's library reads a number.
- The speed, for bundles of up to four numbers, scales of up to 40 answers, thousands of linked
  columns, and households with one number.
- That a program which adds the package can be released. The gate leaves that test out, so run
  [slow/release.sh](slow/release.sh) after any change to the claims, their proofs or the proved code.
- That the examples here and the demo release the same lines, whatever the order of the rows.
- Which `Problem` a refusal gives, and its words.

## Fine points
**The seed.** `protect` refuses an empty seed. It accepts any other, however easy it is to guess, so
use `Random.bytes(32)`.

**Values.** Categories are compared by exact spelling, and numbers by value, so 30 and 30.0 are the
same. Spaces around a number are ignored, and it keeps its spelling when it moves. A column of
numbers may have blanks and its own codes, but any other text is refused.

**Long numbers.** Numbers are read as 64-bit floats, which hold about 16 digits. Two real numbers in
one column *clash* if they count as the same number, it's 9,007,199,254,740,992 (2^53) or more in
size, and they're spelled differently, apart from the spaces around them. Both calls refuse such a
table. So two different whole numbers in plain digits never count as one, but smaller numbers that
differ only past about 16 digits still do.

**Codes.** A code applies to its own column alone, and a column that's named twice has all those
codes. One that's a number matches a cell by value, so -9 covers -9.0, and any other by exact
spelling. Spaces around a code or a cell are ignored. Both calls refuse codes for a column that isn't
in the table, or isn't one of the plan's columns of numbers, swapped or not.

**Matching columns.** The damage has an entry for a matching column against a swapped one, though it
can't shift.

## Speed
A million rows of eight columns, nearly all of them risky, took 2 to 11 seconds and about 1 GB. With
each column identifying and in a bundle of its own, it took 23. Many numbers in one bundle are
slower: six took up to 40 seconds, and ten unrelated ones with wide limits took 75. Linking 20
answers from 1 to 5 took under a second for 50,000 rows, 4 seconds for 200,000, and about a minute
and 2 GB for a million. Linking 7,500 columns of 200 rows took half a second.
Households take about as long as single rows, even if one has half a million members.

## Working on the package
`protect`, in [recordswap.stet](recordswap.stet), takes these steps. The modules are in src/, and
their longer proofs are in src/proofs/.

| Step | Modules |
|-|-|
| It checks the plan, and reads the table into a survey. | `plan`, `roles`, `reading`, `numbers`, `refusals`, `survey` |
| It scores the rows. | `scoring` |
| It works out what each household demands of a partner. | `households`, `ranks`, `demands`, `axes` |
| It draws the partners. | `pairing`, `pool`, `tree`, `sieve`, `dice` |
| It checks the swaps, and makes them. | `swaps`, `following` |
| It reports the risky rows and the damage. | `risk`, `damage` |

Check a change with `stet prove --thorough` and `stet test --thorough --scripts`. The tests in tests/
are filed by feature, and the programs in test/ time large tables and run the examples above.
[NOTES.md](NOTES.md) has the rules that must always hold.
