# Notes

## Open questions about the spec
- **Do the steps that a fork replays count as run?** Here they don't, though they aren't really
  saved. A fork only replays if the program has written thousands of registers, or is thousands of
  calls deep. With 60,000 registers, one report gave a saving of 99.6%, which would be 95.3% with
  them. Counting them could make the report differ from run to run, as the checkpoints depend on the
  order of the jobs. Doing without them would take registers and calls that are copied on write.
- **Which bytecode?** SPEC.md names none. The program has a small register machine of its own, and
  reads its bytecode as a text listing, so that the report can point to a line.
- **Is a mutant that crashes or runs out of steps caught?** Here it is, and the report says how.
- **What if several tests would catch a mutant?** The report names the first in the file, and later
  tests don't run that mutant.
- **Saved compared with what?** With running the original on every test, and each mutant alone from
  the start of each test, until one catches it.
- **Do the steps that a fork skips count as run?** Here they do, so the report gives what sharing
  alone saves, and doesn't depend on the shortcuts or the number of cores.

## Rules that must always hold
1. Every verdict is the one that I'd get by running that mutant alone, under the same step limit.
2. A machine that splits off never changes another's memory.
3. A survivor is in the right class: never reached, never changed a value, or changed one that no
   test noticed.
4. Each test runs once. A mutant splits off only when it computes something different, and mutants
   that agree stay together.
5. The steps that the report says were saved really were saved, apart from those that a fork
   replays from a checkpoint to get to its starting state. See the first question above.
6. No mutant gets a verdict from a test that my unchanged program fails.

## Other rules
- A run ends at its first wrong or extra output, whether it's shared or alone.
- Each instruction is one step, including `halt` and one that crashes. A run may use its whole limit,
  and a fork counts the steps that it inherited.
- A mutant changes a value when it leaves a register, a word of memory, the next instruction, the
  calls, the input or the output different from the original's, or crashes. Writing what's already
  there, or jumping to the next instruction, is no change.
- Machines that have split are counted apart to the end, even if their states come to agree.
- Previews aren't counted as steps, so the report gives their number beside the saving. That's one
  for each rider at each visit to its instruction, however the program works them out.
- Percentages round down.
- A listing that reads a register which no instruction writes is refused, and so are two tests with
  one name. A test may leave inputs unread, and can't expect a crash.
- A test's name may have colons and arrows. But one like `tier: 1 -> 2`, which would be a test by
  itself, is refused, since that's what two tests on one line look like.
- With no tests, every mutant is never reached.
- If the unchanged program fails several tests, only the first is named.
