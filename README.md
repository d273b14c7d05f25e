# mutants

Would your tests notice a wrong comparison or an off-by-one constant? This command invents such
small faults, called mutants, in a bytecode program, and reports which test catches each one.

It runs each test once for all the mutants. A copy-on-write machine splits off only where a mutant
computes something different, and mutants that agree stay on one machine. A machine that has split
off also skips any stretch in which it would only repeat the original.

    stet build -o tmp/mutants
    tmp/mutants samples/fee.asm samples/fee.cases
    tmp/mutants samples/statement.asm samples/statement.cases --survivors --verify

The first run prints this, with most of the rows left out here:

    Caught
    line  original                      mutant                        test     how
      10  min fee, fee, 2500            min fee, fee, 2501            capped   printed 2501, not 2500

    Survived, changed a value unnoticed
    line  original              mutant                first changed in
       9  div fee, amount, 200  div fee, amount, 199  capped

    Survived, never changed a value
    line  original                      mutant
       8  blt amount, 10000, surcharge  ble amount, 10000, surcharge

    Survived, never reached
    line  original   mutant
      18  output -1  output 0

    Steps if each mutant ran alone      1,588
    Steps run                             177
    Steps saved                         1,411  88.8%

A mutant that was never reached needs a test that runs its line. One that never changed a value
usually needs a test at a boundary, and one that went unnoticed needs a test whose output depends on
the value. Some survivors do just what the original does, and no test can catch those.

"Steps run" counts every step of each machine from where it split off, including those that it
skipped. So the real saving is usually larger than the report says.

| Option | |
|-|-|
| `--steps N` | The most steps that the program or a mutant may take in one test. The default is 100,000. |
| `--survivors` | Leaves out the list of mutants that were caught. |
| `--verify` | Also runs each mutant alone, on a separate, simple machine. It checks which test catches it and how, each survivor's class, and the steps that running alone takes. |

The exit code is 0 with a report, even if mutants survive. It's 1 if the unchanged program fails a
test, 2 for bad input, 3 if the report couldn't be written, and 4 if `--verify` disagrees.

## The files
A test case is a line such as `foreign: 12000 1 -> 360`: a name, the inputs and the outputs. The
program passes if it prints exactly those outputs and halts. In both files, `#` begins a comment.

A listing has one instruction on each line, which may begin with `label:`. Below, `r` is a register,
which can have any name, and `a` and `b` are registers or constants. Values are signed 64-bit
integers. The registers and the 1,048,576 words of memory start at zero.

| Instruction | What it does |
|-|-|
| `set r, a` | r = a |
| `add r, a, b`, `sub`, `mul`, `div`, `rem`, `min`, `max` | r = a + b, and so on. `div` rounds toward zero, and `rem` has a's sign. |
| `beq a, b, label`, `bne`, `blt`, `ble`, `bgt`, `bge` | Jumps if a = b, ≠, <, ≤, > or ≥. |
| `jump label`, `call label`, `ret` | Calls share the registers, and nest up to 65,536 deep. |
| `load r, a`, `store a, b` | r = memory[a], and memory[a] = b |
| `input r`, `output a` | Reads the test's next input, or prints a value. |
| `nop`, `halt` | Does nothing, or ends the run. |

The machine crashes on overflow, division by zero, an address out of range, a read past the inputs,
a `ret` with no call, calls nested too deeply, or running past the last instruction.

A mutant changes one instruction. It uses another arithmetic operator or comparison, moves a constant
up or down by one, swaps the operands of `sub`, `div` or `rem`, always takes a branch, or skips the
instruction.

## What's proved, and what's tested
Proved:
- After a machine's ordinary write, that word of its memory has the value written. The fast loop
  writes by a path of its own, which is only tested.
- The table that previews a mutant of a branch says that it jumps just when its comparison holds.
  Combining those tables for a branch's riders, and using them in the fast loop, is only tested.

The language itself keeps a machine from changing the recording of the original's run, which is all
that machines share.

Only tested:
- That a write changes no other word, and that a fork starts in its parent's state, with nothing
  left over from the last machine that ran on its core.
- That two instructions have the same preview, which is what the machine expects them to do, just
  when they have the same result. At a split, the mutants that leave are those whose preview differs
  from the machine's own code, and none is lost or doubled.
- That whole runs give each mutant the verdict that it gets alone, whatever steps it skips, that
  survivors are in the right class, and that no counted step or fork is needless. Random programs
  are compared with a separate, plain machine, which runs every mutant by itself and also shares
  runs with no shortcuts. Every count has to match exactly.
- That the report is the same in whatever order the cores finish their work.
- What each instruction does, which mutants are invented, reading the files, and the report.

Checked on every run: the unchanged program passes every test.

## Speed
These are for the full report, on four cores. `slow/timings.py` generates the loads and times them.

| Load | Mutants | Tests | Time | Memory |
|-|-|-|-|-|
| A bank's listing, with 40 routines like the statement sample | 52,685 | 5,000 | 0.4 s | 29 MB |
| A chain of 5,000 fee rules | 190,003 | 100 | 0.14 s | 47 MB |

A mutant that loops forever still runs for its whole step limit. `--verify` takes no shortcuts, so
it's far too slow for loads of this size.
