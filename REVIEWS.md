# Reviews

## 2027-01-07, at 6bc1808
I found one bug, in the use of memory, and no wrong verdict or suggestion.

### Bug: after a long loop, memory grows as registers times mutants
This is the listing of many registers from the ticket on steps saved, with a loop in front:

    { printf 'input n\nagain: add i, i, 1\nblt i, n, again\n'
      seq 10000 | sed 's/.*/set r&, &\noutput r&/'; echo halt; } > p.asm
    for k in $(seq 8); do echo "t$k: 20000000 -> $(seq -s ' ' 10000)"; done > t.cases
    tmp/main p.asm t.cases --steps 50000000

**The right answer** is a report in tens of megabytes. Rule 8 of NOTES.md says that memory doesn't
grow as registers times mutants, and makes no exception for long tests. With the loop moved to just
before `halt`, the same tests take 39 MB.

**What it did:** it peaked at **7,853 MB** on four cores, and at 1,577 MB on one, for a run of a few
seconds. The report came out, but a smaller machine would have run out of memory. With one test,
twice the registers and mutants take four times the memory:

| Registers | 1,250 | 2,500 | 5,000 | 10,000 |
|-|-|-|-|-|
| The loop turns once | 13 MB | 14 MB | 14 MB | 21 MB |
| It turns 20 million times | 34 MB | 108 MB | 405 MB | 1,584 MB |

Nested calls do the same. After that loop, D calls deep and then D / 2 `output` lines take 104, 393
and 1,542 MB for a D of 5,000, 10,000 and 20,000. If the loop turns once, they take 16 to 18 MB.

It needs a test of millions of steps, and so a raised `--steps`. With a million turns, one test on
10,000 registers takes 143 MB.

### For the owner to decide
- **A suggested test can still carry unread inputs, and nothing says why.** This is the open
  question in NOTES.md. `input a / output a / blt a, 0, done / input b / done: halt`, with
  `t: 0 7 8 -> 0` and `--suggest 100`, gives `-1 7 -> -1`, where the ticket asks for `-1 -> -1`.
  Someone who checks it by hand would take the 7 for clutter. It happened in 2% of my random
  programs, and in none of 3,415 tests suggested for the statement sample from subsets of its cases.
- **A suggestion may catch a mutant only by the step limit, and doesn't say so.**
  `input n / again: add i, i, 1 / blt i, n, again / output 7 / halt`, with `t: 3 -> 7` and
  `--suggest 100 --steps 19`, suggests `8 -> 7` for `ble i, n, again`. That mutant prints the right
  answer two steps later, so the test stops catching it if the limit is raised. The rules allow it.
- **News of a failing test can wait for a later test that never halts.**
  `input n / again: blt n, 0, again / output n / halt`, with `a: 1 -> 2`, `b: -1 -> 0` and
  `--steps 10000000000`, names `a` at once on one core, and after 47 s on four. I don't call it a
  bug, since a passing run under that limit takes as long.

### What I tried, and found right
- 34,000 small random programs, with loops, calls, memory, extreme values, unread inputs and tight
  step limits, against a separate model written from the documents. It compared every row of the
  report, the steps alone, and the whole output of `--suggest`, including where each test ends.
  All ran with `--verify`, as did 800 new seeds of test/random_programs.py.
- Four rounds of appending the statement sample's suggestions to the file being read, with `>>`.
- The limits: calls 65,536 deep and one more, all of memory, 140,000 registers, 70,000 constants, a
  million tests, and suggestions with 65,535 to 65,537 outputs.
- Odd text: an empty listing, signs, separators, tabs, byte-order marks, Latin-1, control characters,
  colons and `#` in names, and two tests on a line. Also bad options, pipes as files, and full or
  closed output.

## 2027-01-07, a second review, at aef8456
I found one more bug, in speed, and no wrong verdict, count or suggestion. The code hasn't changed
since the review above, so its bug is still open too.

### Bug: a chain of fee rules takes minutes when every rule applies
Each rule has a threshold, a rate and a cap, as in the ticket on tuning, and the amounts are above
every threshold. It needs no options.

    { echo 'input amount'
      seq 19000 | sed 's/.*/blt amount, &0, s&\ndiv fee, amount, 200\nmin fee, fee, 25\nadd total, total, fee\ns&:/'
      printf 'output total\nhalt\n'; } > p.asm
    for k in $(seq 200001 200100); do echo "t$k: $k -> 475000"; done > t.cases
    tmp/main p.asm t.cases --survivors

**The right answer** is this report in about two seconds. README.md says that a machine which has
split off "skips any stretch in which it would only repeat the original". The same tests take
**2.2 s** on the same listing with a jump to the next line after every 100th rule, which does
nothing, and leaves "Steps run" within 1%:

    sed -E 's/^s([0-9]*00):$/& jump j\1\nj\1:/' p.asm > j.asm
    tmp/main j.asm t.cases --survivors

**What it did:** it took **381 s** on four cores, and printed nothing meanwhile.

It shows at the ticket's own size too. These are for the rules of `chain` in test/loads.py, whose
thresholds are random and below 1,000,000, with the `store` lines left out, and 100 tests:

| Rules | 5,000 | 10,000 | 19,000 |
|-|-|-|-|
| Amounts from 900,000, so one rule in ten doesn't apply | 0.19 s | 0.41 s | 0.82 s |
| Amounts from 1,000,000, so all apply | 7.5 s | 36 s | 158 s |

On those 5,000 rules, `--suggest 100` takes 0.6 s and 28 s. With the rules sorted by threshold, as
tiers would be, even the amounts from 900,000 take 4 s. With its `store` lines, the chain is quick
for both sets of amounts, so README.md's timing of it doesn't show this.

### For the owner to decide
- **Each pass over a large table takes another copy of it.** A listing with 100 loops, one after
  another, that each store to every 32nd word of 960,000, peaks at 888 MB on one test of 9 million
  steps. With 25 loops it's 247 MB, though the machine's whole memory is 8 MB. No rule forbids it.
- **Short tests pay for registers that they never use.** Take 20,000 routines of five lines, and
  5,000 tests that each call the same 64, spread through the listing. That takes 0.4 s if the
  routines share three registers, and 7.6 s if each has its own three. README.md only warns of the
  registers that are "in use".
- **A test can be left out with no warning but the count of tests.** Two tests on one line are
  accepted if the first has a mistyped input: `a: 1,000 -> 2 b: 7 -> 7` is one test with a long
  name. A test after a comment that ends in U+2028 or U+0085, which some editors show as a new
  line, is part of the comment. Both follow the rules as written.

### What I tried, and found right
- 2,650 larger random programs against a new, separate model. It compared each row's line, test and
  ending, the steps alone, and also "Steps run" and "Machines split off", which the first review
  left out. It didn't check the previews. They had nested loops, up to 77,000 registers, about
  32,768 constants, calls up to the depth limit, totals near 2^62 and 2^63, and tight step limits.
  For 2,089 of them, I appended the output of `--suggest` and checked rule 9.
- 150 files of up to 2,000 small and large tests, with none or several failing, on one to four
  cores. The output never varied, and the first failing test was always the one named.
- A cases file of 4.4 GB, a test with 20 million inputs, and the largest `--steps` and `--suggest`.
- Swapped files, a folder, a link, a file name that isn't UTF-8, NULs, no-break spaces, a byte-order
  mark in mid-file, names of no width, and piping the suggestions back in for more.
