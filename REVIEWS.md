# Reviews

## 2027-01-09, at 9445cf0
One bug, in speed. I saw no wrong answer, lost value or panic.

### Bug: linking the answers of a long scale takes minutes, where seconds would do
**Input.** A survey has 20 questions that are answered from 1 to 5, with -9 for no answer. They're
linked with town in one bundle, as README.md advises for fields that should move in every swap. Each
has the smallest rank limit, 1, and the code -9. `id` and `town` identify, so every row is risky.
There are no groups, and any seed will do. This Python makes the rows, whose columns are `id`, `town`
and `q0` to `q19`:

```python
import random
r = random.Random(1)
for id in range(200_000):
    mood = r.randrange(3)
    town = f"t{r.randrange(200)}"
    answers = ["-9" if r.random() < 0.05 else str(1 + mood + r.randrange(3)) for _ in range(20)]
    print(id, town, *answers, sep=",")
```

**The right answer** is about 71,000 swaps, in seconds. A plain Python script paired the same rows by
the same rules, with even draws, and made 71,156 swaps in 6 s. `protect` itself takes 1.4 s on this
table if only four of the questions are linked.

**What it did.** `protect` made 71,139 swaps in **223 s**. It took 11 s for 50,000 rows and 52 s for
100,000, so twice the rows take over four times as long. A like survey of 200,000 rows with no
missing answers took 115 s, and 400,000 rows with 12 unrelated answers took 119 s. README.md only
warns of minutes for a million rows, with unrelated numbers and wide limits.

### For the owner to decide
README.md or NOTES.md names each of these gaps. I saw each in a run, with `min_crowd` at 3.

1. **Naming codes can take away a row's protection.** Town and age identify, and town is swapped. The
   rows are `Oban, -8`, `Oban, -9` twice and `Wick, -9` three times. With no codes, row 0 scores 1,
   and is swapped and listed. With the codes -8 and -9, it scores 3, and is released as it was,
   unlisted and still the only -8. This is the open question in NOTES.md.
2. **A code that's replaced by another isn't reported.** With town and income linked, `Oban, -8` and
   `Wick, -9` swap, and the damage has no changed cell of income. If the codes mean "refused" and
   "not asked", the counts of each by any unlinked column can shift with no report.
3. **A long code misses another printing of the same float.** With the code
   -340282346638528859811704183484516925440, the cell -3.4028234663852886e38 counted as a real number,
   and traded with an income of 100. Both spell the lowest 32-bit float, which files use for "no data".
4. **A change of spelling counts as protection.** The only judge in `Oban ` (with a space) became
   `Oban, judge` with her true pay. She was unlisted, since both spellings and her job were common.
5. **An unlisted row can be unique in its group, or in a mix of its two parts.** The north's only
   judge kept her pay and was unlisted, since the south had three. With town and age linked, so was
   the only judge aged 90, whose partner was 90 too.
6. **Only rows are counted.** A town's only family of nine was neither swapped nor listed. Nor were a
   town's only three rows, which all had the same illness.
7. **A code in the household column makes a household.** Two strangers in one town, whose household
   was -9, counted as a household of two, and so couldn't trade with the single people who were free.

I also saw three that an earlier ticket chose to keep. Greedy pairing left two of four rows unpaired,
9,000,000 traded with 20,000 at a rank limit of 1, and three numbers that differ only in the 20th
digit counted as one, and went unlisted.

### What I tried, and found right
- 6,000 random tables of up to 300 rows, against a separate model in exact fractions. They mixed
  codes, blanks, ties, households, matching columns, groups and the largest limits. I compared the
  scores, each group's values, the rank limits, where the missing answers are, and all the damage,
  including the pairs of columns that it leaves out.
- 34 odd pairs of a code and a cell: other spellings, `NA` with odd spaces, both sides of 2^53, and
  the largest float.
- 6,000 seeds for one coded row with 300 suitable partners. The draws were even.
- 18 other shapes at 100,000 and 400,000 rows, none of which took over 5 s. They had many ties, sorted
  rows, one large town, no partners, fine matching columns, 10,000 codes or huge numbers, and one had
  300 columns and a tenth of the rows. A million rows with four linked, coded numbers took 11 s.
- The demo, and README.md's three examples from another project. The examples print what's shown.
