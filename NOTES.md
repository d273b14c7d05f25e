# Notes

## Open questions about the spec
None.

## Rules that must always hold
1. Every verdict is the one that I'd get by running that mutant alone, under the same step limit.
2. A machine that splits off never changes another's memory.
3. A survivor is in the right class: never reached, never changed a value, or changed one that no
   test noticed.
4. Each test runs once. A mutant splits off only when it computes something different, and mutants
   that agree stay together.
5. The steps that the report says were saved really were saved. "Steps run" is never less than the
   steps that were taken, on any machine and for any purpose, apart from those of `--verify`.
6. No mutant gets a verdict from a test that my unchanged program fails.
7. The same files and options always give the same report, with any number of cores.
8. Memory doesn't grow as registers or calls times mutants, however long a test runs.
9. If I append the output of `--suggest` to my cases file and use the same step limit, the file is
   accepted, the unchanged program passes, and each listed mutant is reported as caught by the test
   that it's listed under. No other survivor is caught.
10. Removing any one suggested test lets some mutant survive again.
11. The same files and options always give the same suggestions, with any number of cores.
12. Memory doesn't grow with the number of variations tried, and a small N stays quick however many
    there are.
13. A suggested test's inputs are the first inputs of its variation, in order, and always include
    the one that was changed.

## Other rules
- The bytecode is the program's own, read as a text listing.
- A mutant that crashes or runs out of steps is caught. One that loops forever may use its whole
  limit.
- The report names the first test in the file that catches a mutant, and later tests don't run it.
- The saving is measured against running the original on every test, and each mutant alone from the
  start of each test, until one catches it.
- Steps that a fork skips count as run.
- A run ends at its first wrong or extra output, whether it's shared or alone.
- Each instruction is one step, including `halt` and one that crashes. A run may use its whole limit,
  and a fork counts the steps that it inherited.
- A mutant changes a value when it leaves a register, a word of memory, the next instruction, the
  calls, the input or the output different from the original's, or crashes. Writing what's already
  there, or jumping to the next instruction, is no change.
- Machines that have split are counted apart to the end, even if their states come to agree.
- Previews aren't counted as steps, so the report gives their number beside the saving. That's one
  for each rider at each visit to its instruction, however the program works them out.
- Percentages round down.
- A listing that reads a register which no instruction writes is refused, and so are two tests with
  one name. A test can't expect a crash.
- A test may leave inputs unread, since a routine that refuses early rightly does so.
- The digits and blanks of the rule for a test's name are ASCII's. A false line ending is reported
  before any other mistake in its file.
- A cases file with no tests is refused, with any options, and so is one that has only comments and
  blank lines. A mistake in the listing is reported first.
- Files have no size limit.
- Memory levels off as a test makes more passes over a table.
- A test doesn't take longer for registers that it never writes.
- The report shows each control character in a name as U+FFFD, so two names may look the same.
- If the unchanged program fails several tests, only the first is named. That news may wait for a
  later test's step limit.
- The listing's constants, for `--suggest`, are the numbers written as operands, even in lines that
  no test reaches. Inputs that a test leaves unread are varied too.
- A suggested test's inputs end at the last one that the unchanged program reads, or at the changed
  one if that's later. It keeps the fewest further inputs that rules 9 and 10 need. The tests are
  chosen on their whole inputs, and then shortened from first to last. So if either of two could be
  shortened but not both, it's the earlier.
- A suggestion may catch a mutant only by the step limit, and doesn't say so.
- The N of `--suggest` has to fit in 64 bits, like that of `--steps`.
- A suggested test passes over a name only if my file has exactly that name. Its number has no
  commas, and nor do values, lines or the position of an input.
- Rules 4 and 5 are about my tests and their report. A variation isn't one of my tests, and runs
  once to find its outputs and again to judge the survivors. One that's kept runs a few more times.
