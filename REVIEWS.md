# Reviews

## 2027-01-07, at 6bc1808
I found one bug, in the use of memory, and no wrong verdict or suggestion.

### Bug: after a long loop, memory grows as registers times mutants
This is the listing of many registers from the ticket on steps saved, with a loop in front:

    { printf 'input n\nagain: add i, i, 1\nblt i, n, again\n'
      seq 10000 | sed 's/.*/set r&, &\noutput r&/'; echo halt; } > p.asm
    for k in $(seq 8); do echo "t$k: 20000000 -> $(seq -s ' ' 10000)"; done > t.cases
    tmp/main p.asm t.cases --steps 50000000

**The right answer** is a report in tens of megabytes. Rule 8 of NOTES.md says that memory doesn't
grow as registers times mutants, and makes no exception for long tests. With the loop moved to just
before `halt`, the same tests take 39 MB.

**What it did:** it peaked at **7,853 MB** on four cores, and at 1,577 MB on one, for a run of a few
seconds. The report came out, but a smaller machine would have run out of memory. With one test,
twice the registers and mutants take four times the memory:

| Registers | 1,250 | 2,500 | 5,000 | 10,000 |
|-|-|-|-|-|
| The loop turns once | 13 MB | 14 MB | 14 MB | 21 MB |
| It turns 20 million times | 34 MB | 108 MB | 405 MB | 1,584 MB |

Nested calls do the same. After that loop, D calls deep and then D / 2 `output` lines take 104, 393
and 1,542 MB for a D of 5,000, 10,000 and 20,000. If the loop turns once, they take 16 to 18 MB.

It needs a test of millions of steps, and so a raised `--steps`. With a million turns, one test on
10,000 registers takes 143 MB.

### For the owner to decide
- **A suggested test can still carry unread inputs, and nothing says why.** This is the open
  question in NOTES.md. `input a / output a / blt a, 0, done / input b / done: halt`, with
  `t: 0 7 8 -> 0` and `--suggest 100`, gives `-1 7 -> -1`, where the ticket asks for `-1 -> -1`.
  Someone who checks it by hand would take the 7 for clutter. It happened in 2% of my random
  programs, and in none of 3,415 tests suggested for the statement sample from subsets of its cases.
- **A suggestion may catch a mutant only by the step limit, and doesn't say so.**
  `input n / again: add i, i, 1 / blt i, n, again / output 7 / halt`, with `t: 3 -> 7` and
  `--suggest 100 --steps 19`, suggests `8 -> 7` for `ble i, n, again`. That mutant prints the right
  answer two steps later, so the test stops catching it if the limit is raised. The rules allow it.
- **News of a failing test can wait for a later test that never halts.**
  `input n / again: blt n, 0, again / output n / halt`, with `a: 1 -> 2`, `b: -1 -> 0` and
  `--steps 10000000000`, names `a` at once on one core, and after 47 s on four. I don't call it a
  bug, since a passing run under that limit takes as long.

### What I tried, and found right
- 34,000 small random programs, with loops, calls, memory, extreme values, unread inputs and tight
  step limits, against a separate model written from the documents. It compared every row of the
  report, the steps alone, and the whole output of `--suggest`, including where each test ends.
  All ran with `--verify`, as did 800 new seeds of test/random_programs.py.
- Four rounds of appending the statement sample's suggestions to the file being read, with `>>`.
- The limits: calls 65,536 deep and one more, all of memory, 140,000 registers, 70,000 constants, a
  million tests, and suggestions with 65,535 to 65,537 outputs.
- Odd text: an empty listing, signs, separators, tabs, byte-order marks, Latin-1, control characters,
  colons and `#` in names, and two tests on a line. Also bad options, pipes as files, and full or
  closed output.
