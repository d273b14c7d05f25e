# Notes

## Open questions about the spec
None.

## Rules that must always hold
1. Every verdict is the one that I'd get by running that mutant alone, under the same step limit.
   So each survivor is in the right class: never reached, never changed a value, or changed one that
   no test noticed.
2. No mutant gets a verdict from a test that my unchanged program fails.
3. A machine that splits off never changes another's memory.
4. Each of my tests runs once. A mutant splits off only when it computes something different, and
   mutants that agree stay together.
5. The steps that the report says were saved really were saved. "Steps run" is never less than the
   steps that were taken for the report, on any machine and for any purpose, apart from those of
   `--verify`.
6. The same files and options always give the same report or suggestions, with any number of cores.
7. Memory doesn't grow as registers or calls times mutants, however long a test runs. Nor does it
   grow with the number of variations tried.
8. `--suggest` with a small N stays quick, however many variations there are.
9. If I append the output of `--suggest` to my cases file and use the same step limit, the file is
   accepted, the unchanged program passes, and each listed mutant is reported as caught by the test
   that it's listed under. No other survivor is caught.
10. Removing any one suggested test lets some mutant survive again.
11. A suggested test's inputs are the first inputs of its variation, in order, and always include
    the one that was changed.

## Other rules

### The files
- Files have no size limit.
- A listing that reads a register which no instruction writes is refused, and so are two tests with
  one name.
- A test can't expect a crash. It may leave inputs unread, since a routine that refuses early
  rightly does so.
- The digits and blanks of the rule for a test's name are ASCII's.
- A cases file that has only comments and blank lines has no tests, and is refused with any options.
- A mistake in the listing is reported before a lack of tests, and a false line ending before any
  other mistake in its file.

### Running
- Each instruction is one step, including `halt` and one that crashes. A run may use its whole limit,
  and a fork counts the steps that it inherited.
- A run ends at its first wrong or extra output, whether it's shared or alone.
- A mutant that crashes or runs out of steps is caught. Once a test has caught a mutant, later tests
  don't run it.
- A mutant changes a value when it leaves a register, a word of memory, the next instruction, the
  calls, the input or the output different from the original's, or crashes. Writing what's already
  there, or jumping to the next instruction, is no change.
- If the unchanged program fails several tests, only the first is named. That news may wait for a
  later test's step limit.

### The report
- The saving is measured against running the original on every test, and each mutant alone from the
  start of each test, until one catches it.
- Machines that have split are counted apart to the end, even if their states come to agree.
- Previews aren't counted as steps, so the report gives their number beside the saving. That's one
  for each rider at each visit to its instruction, however the program works them out.
- Percentages round down.
- Each control character in a name is shown as U+FFFD, so two names may look the same.

### Suggestions
- The N of `--suggest` has to fit in 64 bits, like that of `--steps`.
- The listing's constants are the numbers written as operands, even in lines that no test reaches.
  Inputs that a test leaves unread are varied too.
- A variation isn't one of my tests, so rule 4 doesn't cover it. It runs once to find its outputs
  and again to judge the survivors. One that's kept runs a few more times.
- A suggested test keeps the fewest unread inputs that rules 9 to 11 need. The tests are chosen on
  their whole inputs, and then shortened from first to last. So if either of two could be shortened
  but not both, it's the earlier.
- A suggestion may catch a mutant only by the step limit, and doesn't say so.
- A suggested test passes over a name only if my file has exactly that name. Its number has no
  commas, and nor do values, lines or the position of an input.
