# Reviews

## 2027-01-09, second review, at 32f7276
Two new bugs: a program that calls `protect` can't be released, and a very wide bundle takes minutes.
I saw no wrong answer, lost value or panic. The code hasn't changed since the first review, below, so
its bug is still open.

### Bug 1: a program that adds the package and calls `protect` can't be released
**Input.** Follow README.md in a new project, with DIR as this folder. I used stet 20270105-b000e3838.

```sh
stet new caller tool && cd caller
stet add DIR local/recordswap
rm src/main.tests   # Then put README.md's first example in src/main.stet.
stet release
```

**The right answer** is a released program in out/. SPEC.md asks for "a package that other programs
import", and `stet release` is how a Stet program ships. This one has no claim of its own.

**What it did.** It exited with 1 and built nothing. All seven claims that it names are the package's:

```text
release: FAILED: 7 claims aren't proved (deps/local.recordswap/src/damage.stet:61,
deps/local.recordswap/src/households.stet:94, deps/local.recordswap/src/proofs/terms.stet:6 and 4 more).
```

It failed every time, on an idle machine too, and so did `stet prove` and `stet prove --thorough` in
the caller. These all work, which is why it's easy to miss:
- In the caller, `stet run`, `stet build` and `stet prove deps`.
- In this project, `stet prove --thorough`, `stet release`, and a release of the demo or of the same
  example from a subfolder.
- A release of a caller that only uses `crowds`, or that adds the sample from `stet new DIR package`.

The example releases with the package as it was at 425e998, and fails with it at b05707a, 845c29e,
bd53d4e and c60e405. I didn't establish whether the package or the toolchain is at fault.

### Bug 2: linking thousands of columns takes minutes, even for 200 rows
**Input.** A table has 200 rows, and the columns `town`, `job` and `q0` to `q7499`, as a long panel
survey or a set of genetic markers might. `town` and `job` identify. The one bundle links `job` with
every `q`, all as categories. There are no groups, and any seed will do.

```python
for i in range(200):
    print(f"t{i % 10}", f"j{i % 67}", *((i * q + i // 3) % 3 for q in range(7500)), sep=",")
```

**The right answer** is 100 swaps, in about a second. With `town` alone in the bundle, `protect` takes
0.23 s on this table, and makes as many swaps and as many entries of damage.

**What it did.** It took **315 s**. It took 9 s with 2,500 such columns and 86 s with 5,000, so twice
the columns take over eight times as long. Unlike the first review's bug, this needs no numbers and no
search for partners: 5,000 columns still took 86 s with `min_crowd` at 1, when nothing is swapped.

### For the owner to decide
1. **The order of the rows can undo the swaps, and README.md doesn't warn of it.** The returned table
   keeps its order, as recordswap.stet says, and survey files are often sorted by place. I sorted
   20,000 rows by their 50 towns, let town and job identify, and swapped town. Of 767 risky rows, 744
   came off the list. Taking the commonest town among each row and the three on either side, in
   `outcome.table` alone, gave back the true town of **742 of those 744**. README.md says to release
   that table, and warns that household numbers can give away the town, but never says to shuffle.
2. **The rarest row doesn't always choose first.** Town identifies. One bundle links town with age,
   and another has pay, both at a rank limit of 1. The rows are `Oban, (blank), 100`, `Wick, 30, 100`
   twice, `Uig, 31, 200` twice and `Uig, 31, 100`. Row 0 is the rarest, and can only trade pay. For 101
   of 300 seeds, the Wick rows took both its partners, and it was listed as `:no_partner`. README.md
   reads as if each household tries all its bundles before a commoner one chooses. In fact, all the
   risky ones try the identifying bundles first. A test asks for that, so it looks deliberate.

### What I tried, and found right
- 4,000 random tables with households, matching columns, codes and several bundles. A separate model
  recomputed the list of risky rows, which the first review didn't, and reached all five reasons. It
  also replayed the swaps, and found that nobody chose out of turn, given the order in item 2. At an
  `extra_rate` of 1, no suitable pair was left.
- 3,000 long codes and cells, spelled with signs, points, exponents and up to 400 zeros of padding.
  Each matched its own value, and never the next whole number.
- 511 random shapes of 100,000 rows with one to four linked numbers, none of which took over 1.3 s.
  They had towns or groups that follow the numbers, heaped and opposed numbers, mixed limits,
  households and extra swaps.
- Wide tables with many bundles, which are slow but stayed under a minute. With 50,000 rows, 1,000
  numbers of which 100 are swapped took 35 s, and 200 identifying columns, each in a bundle, took 50 s.

## 2027-01-09, at 9445cf0
One bug, in speed. I saw no wrong answer, lost value or panic.

### Bug: linking the answers of a long scale takes minutes, where seconds would do
**Input.** A survey has 20 questions that are answered from 1 to 5, with -9 for no answer. They're
linked with town in one bundle, as README.md advises for fields that should move in every swap. Each
has the smallest rank limit, 1, and the code -9. `id` and `town` identify, so every row is risky.
There are no groups, and any seed will do. This Python makes the rows, whose columns are `id`, `town`
and `q0` to `q19`:

```python
import random
r = random.Random(1)
for id in range(200_000):
    mood = r.randrange(3)
    town = f"t{r.randrange(200)}"
    answers = ["-9" if r.random() < 0.05 else str(1 + mood + r.randrange(3)) for _ in range(20)]
    print(id, town, *answers, sep=",")
```

**The right answer** is about 71,000 swaps, in seconds. A plain Python script paired the same rows by
the same rules, with even draws, and made 71,156 swaps in 6 s. `protect` itself takes 1.4 s on this
table if only four of the questions are linked.

**What it did.** `protect` made 71,139 swaps in **223 s**. It took 11 s for 50,000 rows and 52 s for
100,000, so twice the rows take over four times as long. A like survey of 200,000 rows with no
missing answers took 115 s, and 400,000 rows with 12 unrelated answers took 119 s. README.md only
warns of minutes for a million rows, with unrelated numbers and wide limits.

### For the owner to decide
README.md or NOTES.md names each of these gaps. I saw each in a run, with `min_crowd` at 3.

1. **Naming codes can take away a row's protection.** Town and age identify, and town is swapped. The
   rows are `Oban, -8`, `Oban, -9` twice and `Wick, -9` three times. With no codes, row 0 scores 1,
   and is swapped and listed. With the codes -8 and -9, it scores 3, and is released as it was,
   unlisted and still the only -8. This is the open question in NOTES.md.
2. **A code that's replaced by another isn't reported.** With town and income linked, `Oban, -8` and
   `Wick, -9` swap, and the damage has no changed cell of income. If the codes mean "refused" and
   "not asked", the counts of each by any unlinked column can shift with no report.
3. **A long code misses another printing of the same float.** With the code
   -340282346638528859811704183484516925440, the cell -3.4028234663852886e38 counted as a real number,
   and traded with an income of 100. Both spell the lowest 32-bit float, which files use for "no data".
4. **A change of spelling counts as protection.** The only judge in `Oban ` (with a space) became
   `Oban, judge` with her true pay. She was unlisted, since both spellings and her job were common.
5. **An unlisted row can be unique in its group, or in a mix of its two parts.** The north's only
   judge kept her pay and was unlisted, since the south had three. With town and age linked, so was
   the only judge aged 90, whose partner was 90 too.
6. **Only rows are counted.** A town's only family of nine was neither swapped nor listed. Nor were a
   town's only three rows, which all had the same illness.
7. **A code in the household column makes a household.** Two strangers in one town, whose household
   was -9, counted as a household of two, and so couldn't trade with the single people who were free.

I also saw three that an earlier ticket chose to keep. Greedy pairing left two of four rows unpaired,
9,000,000 traded with 20,000 at a rank limit of 1, and three numbers that differ only in the 20th
digit counted as one, and went unlisted.

### What I tried, and found right
- 6,000 random tables of up to 300 rows, against a separate model in exact fractions. They mixed
  codes, blanks, ties, households, matching columns, groups and the largest limits. I compared the
  scores, each group's values, the rank limits, where the missing answers are, and all the damage,
  including the pairs of columns that it leaves out.
- 34 odd pairs of a code and a cell: other spellings, `NA` with odd spaces, both sides of 2^53, and
  the largest float.
- 6,000 seeds for one coded row with 300 suitable partners. The draws were even.
- 18 other shapes at 100,000 and 400,000 rows, none of which took over 5 s. They had many ties, sorted
  rows, one large town, no partners, fine matching columns, 10,000 codes or huge numbers, and one had
  300 columns and a tenth of the rows. A million rows with four linked, coded numbers took 11 s.
- The demo, and README.md's three examples from another project. The examples print what's shown.
