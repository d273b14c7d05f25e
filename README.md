# mutants

Would your tests notice a wrong comparison or an off-by-one constant? This command tells you, for a
program in a small bytecode, such as a bank's fee routine. It invents many faults of that kind,
called *mutants*, and runs your tests on them. A test *catches* a mutant if the mutant fails it.
A mutant that no test catches is a *survivor*, and may show a gap in your tests.

It's quick because it runs each test once for all the mutants. A copy-on-write machine splits off
only where a mutant computes something different, and mutants that agree stay on one machine. A
machine that has split off also skips any stretch in which it would only repeat the original.

## Running it
Give it a listing of the program and a file of tests. These commands build it, and list the
survivors of a fee routine that has four tests:

    stet build -o tmp/mutants
    tmp/mutants samples/fee.asm samples/fee.cases --survivors

The second command prints this:

    Survived, changed a value unnoticed
    line  original              mutant                first changed in
       9  div fee, amount, 200  div fee, amount, 199  capped

    Survived, never changed a value
    line  original                      mutant
       4  ble amount, 0, refuse         beq amount, 0, refuse
       4  ble amount, 0, refuse         blt amount, 0, refuse
       4  ble amount, 0, refuse         ble amount, -1, refuse
       4  ble amount, 0, refuse         ble amount, 1, refuse
       4  ble amount, 0, refuse         nop
       7  set fee, 0                    nop
       8  blt amount, 10000, surcharge  ble amount, 10000, surcharge
       8  blt amount, 10000, surcharge  blt amount, 9999, surcharge
       8  blt amount, 10000, surcharge  blt amount, 10001, surcharge
      13  beq is_foreign, 0, done       ble is_foreign, 0, done

    Survived, never reached
    line  original   mutant
      18  output -1  output -2
      18  output -1  output 0
      18  output -1  nop
      19  halt       nop

    Tests                                 4
    Mutants                              66
    Caught                               51  77.2%
    Survived, changed a value unnoticed   1   1.5%
    Survived, never changed a value      10  15.1%
    Survived, never reached               4   6.0%

    Steps if each mutant ran alone      1,588
    Steps run                             177
    Steps saved                         1,411  88.8%
    Previews of a mutant's instruction    197
    Machines split off                     38

Without `--survivors`, the report begins with a table of the 51 mutants that were caught. It names
the first test that caught each one, and says how, as in `printed 2501, not 2500`. For a larger
example, run it on samples/statement.asm and samples/statement.cases.

A mutant that was never reached needs a test that runs its line. One that never changed a value
usually needs a test at a boundary, and one that went unnoticed needs a test whose output depends on
the value. Some survivors do just what the original does, and no test can catch those.

"Steps run" counts every step of each machine from where it split off, including those that it
skipped. So it's never less than the steps that were really taken, apart from those of `--verify`.
No step is replayed: a machine starts from a copy of the state in which it split off. Making that
copy isn't a step, though it takes longer the more registers the test has written, and the deeper
its calls are.

| Option | What it does |
|-|-|
| `--steps N` | Sets the most steps that the program or a mutant may take in one test. The default is 100,000. |
| `--suggest N` | Prints new tests in place of the report, after trying up to N variations of yours. See below. |
| `--survivors` | Leaves out the list of mutants that were caught. |
| `--verify` | Also runs each mutant alone, on a separate, simple machine. It checks each verdict, including a survivor's class, and the steps that running alone takes. |

The exit code is 0 with a report or suggestions, even if mutants survive. It's 1 if the unchanged
program fails a test, 2 for bad input, 3 if the output couldn't be written, and 4 if `--verify`
disagrees. If its reader stops early, as `head` does, it ends quietly with 141.

## Suggesting tests
With `--suggest`, the command looks for new tests that would catch the survivors:

    tmp/mutants samples/fee.asm samples/fee.cases --suggest 12

That prints two tests, which you can check and then append to the cases file:

    # Suggested tests. Their outputs are what the program prints now, so check each one.

    # From small, with input 2 changed from 0 to -1. It catches:
    #   line 13: ble is_foreign, 0, done
    suggested 1: 5000 -1 -> 300

    # From typical, with input 1 changed from 12000 to 11999. It catches:
    #   line 9: div fee, amount, 199
    suggested 2: 11999 0 -> 59

    # Variations tried: 12 of 133
    # Variations skipped: 0
    # Survivors caught: 2 of 15

With `--suggest 1000` it tries all 133, and prints seven tests that catch 14 of the 15 survivors.

A variation is one of your tests with one input changed: to a constant in the listing, to a constant
plus or minus one, or by one. Round 1 tries each input's nearest such value, test by test and left
to right, round 2 its second nearest, and so on. The lower value comes first on a tie. The search
stops after N variations, or once every survivor is caught. A variation is skipped if the unchanged
program crashes or runs out of steps on it, though it counts as tried.

A suggested test's inputs end at the last one that the unchanged program reads, or at the changed
one if that's later. It keeps more only where a survivor reads further, and crashing for lack of
them would make the lists wrong or another test needless.

With the same `--steps`, the report will name each suggested test for just the mutants listed above
it. None is needless: without any one of them, some mutant would survive again.

**The survivors that remain may still be catchable,** even when every variation has been tried. A
test may need two inputs changed, more inputs, or a value that's nowhere in the listing.

`--survivors` changes nothing here. `--verify` checks your tests' verdicts as usual, and then runs
the survivors alone on each suggested test, to check its outputs, its list and that it's needed.

## The files
A test case is a line such as `foreign: 12000 1 -> 360`: a name, the inputs and the outputs. The
program passes if it prints exactly those outputs and halts. In both files, `#` begins a comment,
and a line may end with LF, CR LF or CR. Either file is refused if it has U+0085, U+2028 or U+2029
anywhere, even in a comment, since some editors show those as new lines. A file with no tests is
refused too.

A test's name is all that comes before the last colon on its line. It's refused, as more than one
test on a line, if it has a colon and a later arrow with a digit or only blanks between them. So
`a: 1,000 -> 2 b: 7 -> 7` is refused, and `tier: gold -> silver` is a good name. Two joined lines
still pass for one test with a long name if the first has lost its colon or its arrow, as in
`a 1 -> 2 b: 7 -> 7` and `a: 1 > 2 b: 7 -> 7`, or has inputs without a digit, as in
`a: one -> 2 b: 7 -> 7`. A line that's joined to the end of a comment is part of the comment.

A listing has one instruction on each line, which may begin with `label:`. Below, `r` is a register,
which can have any name, and `a` and `b` are registers or constants. Values are signed 64-bit
integers. The registers and the 1,048,576 words of memory start at zero.

| Instruction | What it does |
|-|-|
| `set r, a` | r = a |
| `add r, a, b`, `sub`, `mul`, `div`, `rem`, `min`, `max` | r = a + b, and so on. `div` rounds toward zero, and `rem` has a's sign. |
| `beq a, b, label`, `bne`, `blt`, `ble`, `bgt`, `bge` | Jumps if a = b, ≠, <, ≤, > or ≥. |
| `jump label`, `call label`, `ret` | Calls share the registers, and nest up to 65,536 deep. |
| `load r, a`, `store a, b` | r = memory[a], and memory[a] = b |
| `input r`, `output a` | Reads the test's next input, or prints a value. |
| `nop`, `halt` | Does nothing, or ends the run. |

The machine crashes on overflow, division by zero, an address out of range, a read past the inputs,
a `ret` with no call, calls nested too deeply, or running past the last instruction.

A mutant changes one instruction. It uses another arithmetic operator or comparison, moves a constant
up or down by one, swaps the operands of `sub`, `div` or `rem`, always takes a branch, or skips the
instruction.

## What's proved, and what's tested
You can rely on these, which are proved for any program, tests and step limit:
- **Every verdict is the one that the mutant would get if it ran alone.** That covers the first test
  that catches it and how, or else its class as a survivor, and the first test in which it changed a
  value.
- **There are verdicts only if your unchanged program passes every test.** If it's said to fail one,
  it really ends in that way on that test, and passes every earlier one.
- **Every mutant has just one small fault.** It moves at most one operand, and only a constant. No
  mutant is the same as the original, and every instruction but `nop` has at least one.
- **`--suggest` judges the survivors rightly.** Given a test and some survivors, it finds just those
  that would fail the test alone. That the lists which it then prints are right is only tested.
- **A suggested test takes its inputs from the start of its variation,** in order. That they include
  the changed one is checked on every run, and printing them is only tested.

"Steps run" is never less than the steps that were really taken. That's checked on every run, and
the command would panic sooner than print a smaller number. The exact counts are only tested, and
so is "Steps saved", which also depends on the steps if each mutant ran alone.

The proofs stop in three places:
- They begin after the files are read, and end before anything is printed.
- They can't follow `parallel.work_through`, which spreads the work over the cores. So the proof
  about a whole run is of a loop that does the same work in any order. That the command does just
  what that loop does is only tested.
- They cover the runs that finish. That the command doesn't panic or hang is only tested.

### What's only tested
- Tests check the exact counts in the report, and that no counted step or split is needless. They
  compare random programs, some with many registers or deep calls, with a separate, plain machine.
  That runs every mutant by itself, and also shares runs with no shortcuts. Every count has to match
  exactly, in whatever order the work finishes. test/large.py compares whole reports on one core and
  on more.
- Those same tests, and examples of each instruction, check that the machine in the proofs does what
  the table of instructions says. They run the code that's proved to match it.
- Tests check which mutants are invented, how the report is printed, and how the files are read. Of
  the reading, only the trick that takes up to seven digits at once is proved: any number that it
  gives is the one that they spell.
- Tests check that memory depends on the largest test, and not on the order of small and large ones,
  and that it doesn't grow as mutants times registers or calls. test/memory.py measures that on
  tests of millions of steps, and checks that memory levels off as a test makes more passes over a
  table.
- test/growth.py checks that a step costs about the same with thousands of pages, registers or
  calls, and that short tests don't pay for registers that they never use.
- Tests check that the steps really taken on a chain of fee rules grow in step with the rules, with
  or without jumps between them.
- Tests check which variations `--suggest` tries, skips, keeps and drops, which survivors it looks
  for, where a test's inputs end, and its output. Random programs are compared with a plain search
  that follows the rules word for word. Other tests append the suggestions and then remove each in
  turn. test/suggestions.py does that for the statement sample, and checks that memory doesn't grow
  with the number tried.
- `--verify` is only tested, and its machine shares no code with the one that it checks. It has the
  same parsed files and list of mutants, and doesn't check the steps run, the previews or the number
  of machines split off. test/random_programs.py runs it on programs with up to 90 tests of
  thousands of steps each.

### What the proofs rest on
The proofs compare the code that the command runs with a model. That's a plain machine
(src/proofs/model.stet), and the verdict that a mutant gets by running alone on it
(src/proofs/alone.stet). The claims about a whole run are in src/proofs/schedules.stet, and those
about `--suggest` are in src/tester.stet and src/trimming.stet.

Below, a *fork* is a machine that has split off, and a *job* is some work that's given to one core.
A test whose record would take too much memory is recorded in *parts*. These are proved too:
- The verdicts are right in whatever order the jobs finish, and each job counts every step that it
  takes for a report.
- A write changes its own word of memory and no other, and a read finds that word.
- A fork starts in just the state that its parent had, whatever ran on its core before, and takes
  no step to get there. Splitting leaves the parent as it was, and a fork's fault isn't left in the
  program for the next machine.
- Mutants of an instruction stay on one machine just when their steps have the same result. None is
  lost or doubled in a split.
- Each step is the model's step, even in the machine's fast loop. That loop never passes a branch at
  which mutants on one machine would disagree, or takes a fork past the step limit.
- A fork that skips steps ends as it would have by running them all, and after as many steps.
- A fork that waits from one part to the next goes on in just the state that it had.

These are checked on every run, and the command would panic if one were false. The proofs rely on
all but the last:
- No test is missed, repeated or taken out of order, and a mutant is left out of a test only if an
  earlier one caught it.
- The original's record of a test covers the point at which each fork starts, and a fork never skips
  backward in it.
- A fork that waits goes on in the very next part, with the same mutants.
- The program names only its own registers.
- For `--suggest`, the unchanged program passes each variation that isn't skipped, and dropping the
  needless ones leaves every caught survivor with a test.

## Speed
These figures are for the full report, on four cores. `slow/timings.py` generates the loads and times them.

| Load | Mutants | Tests | Time | Memory |
|-|-|-|-|-|
| A bank's listing, with 40 routines like the statement sample | 52,685 | 5,000 | 0.4 s | 29 MB |
| A chain of 5,000 fee rules | 190,003 | 100 | 0.14 s | 51 MB |

A mutant that loops forever still runs for its whole step limit. `--verify` takes no shortcuts, so
it's far too slow for loads of this size.

`--suggest` does the same analysis, and then tries the variations on one core. The statement
sample's 35,060 take 0.3 s. The bank's listing takes about 10 s for 100,000, and the chain 12 s for
10,000, both in about the memory of their reports.
