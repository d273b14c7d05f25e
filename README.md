# mutants

Would your tests notice a wrong comparison or an off-by-one constant? This command invents such
small faults, called mutants, in a bytecode program, and reports which test catches each one.

It runs each test once for all the mutants. A copy-on-write machine splits off only where a mutant
computes something different, and mutants that agree stay on one machine.

    stet build -o tmp/mutants
    tmp/mutants samples/fee.asm samples/fee.cases
    tmp/mutants samples/statement.asm samples/statement.cases --survivors --verify

The first run prints this, with most of the rows left out here:

    Caught
    line  original                      mutant                        test     how
      10  min fee, fee, 2500            min fee, fee, 2501            capped   printed 2501, not 2500

    Survived, changed a value unnoticed
    line  original              mutant                first changed in
       9  div fee, amount, 200  div fee, amount, 199  capped

    Survived, never changed a value
    line  original                      mutant
       8  blt amount, 10000, surcharge  ble amount, 10000, surcharge

    Survived, never reached
    line  original   mutant
      18  output -1  output 0

    Steps if each mutant ran alone      1,588
    Steps run                             177
    Steps saved                         1,411  88.8%

A mutant that was never reached needs a test that runs its line. One that never changed a value
usually needs a test at a boundary, and one that went unnoticed needs a test whose output depends on
the value. Some survivors do just what the original does, and no test can catch those.

| Option | |
|-|-|
| `--steps N` | The most steps that the program or a mutant may take in one test. The default is 100,000. |
| `--survivors` | Leaves out the list of mutants that were caught. |
| `--verify` | Also runs each mutant alone, and checks which test catches it, how, and the steps that takes. |

The exit code is 0 with a report, even if mutants survive. It's 1 if the unchanged program fails a
test, 2 for bad input, 3 if the report couldn't be written, and 4 if `--verify` disagrees.

## The files
A test case is a line such as `foreign: 12000 1 -> 360`: a name, the inputs and the outputs. The
program passes if it prints exactly those outputs and halts. In both files, `#` begins a comment.

A listing has one instruction on each line, which may begin with `label:`. Below, `r` is a register,
which can have any name, and `a` and `b` are registers or constants. Values are signed 64-bit
integers. The registers and the 1,048,576 words of memory start at zero.

| Instruction | What it does |
|-|-|
| `set r, a` | r = a |
| `add r, a, b`, `sub`, `mul`, `div`, `rem`, `min`, `max` | r = a + b, and so on. `div` rounds toward zero, and `rem` has a's sign. |
| `beq a, b, label`, `bne`, `blt`, `ble`, `bgt`, `bge` | Jumps if a = b, ≠, <, ≤, > or ≥. |
| `jump label`, `call label`, `ret` | Calls share the registers, and nest up to 65,536 deep. |
| `load r, a`, `store a, b` | r = memory[a], and memory[a] = b |
| `input r`, `output a` | Reads the test's next input, or prints a value. |
| `nop`, `halt` | Does nothing, or ends the run. |

The machine crashes on overflow, division by zero, an address out of range, a read past the inputs,
a `ret` with no call, calls nested too deeply, or running past the last instruction.

A mutant changes one instruction. It uses another arithmetic operator or comparison, moves a constant
up or down by one, swaps the operands of `sub`, `div` or `rem`, always takes a branch, or skips the
instruction.

## What's proved, and what's tested
Proved:
- A write changes its own word of memory and no other. A fork starts in its parent's state, and
  forking leaves that state as it was. (Each machine is a separate value, so the language itself
  keeps a write to one from reaching another.)
- Two instructions with the same preview, which is what the machine expects them to do, really have
  the same result. So a mutant that shares one step gets what it would have got alone.
- At a split, the mutants that stay have the same preview as the machine's own code, those that leave
  have another, and none is lost or doubled.

Only tested:
- That whole runs give each mutant the verdict that it gets alone, that survivors are in the right
  class, and that no step or fork is needless. Random programs are compared with a separate, plain
  machine that runs every mutant by itself, and the counts of steps and forks have to match exactly.
- What each instruction does, which mutants are invented, reading the files, and the report.

Checked on every run: the unchanged program passes every test.

## Speed
On four cores, the 1,308 mutants of the statement sample take a few hundredths of a second. A
generated program with 76,003 mutants and 100 tests takes 2.5 s and 36 MB, where running each mutant
alone takes about 24 s. One with 380,003 mutants takes a minute and 145 MB.
