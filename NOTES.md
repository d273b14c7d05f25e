# Notes

## Open questions about the spec
- **Which bytecode?** SPEC.md names none. The program has a small register machine of its own, and
  reads its bytecode as a text listing, so that the report can point to a line.
- **Is a mutant that crashes or runs out of steps caught?** Here it is, and the report says how.
- **What if several tests would catch a mutant?** The report names the first in the file, and later
  tests don't run that mutant.
- **Saved compared with what?** With running the original on every test, and each mutant alone from
  the start of each test, until one catches it.

## Rules that must always hold
1. Every verdict is the one that I'd get by running that mutant alone, under the same step limit.
2. A machine that splits off never changes another's memory.
3. A survivor is in the right class: never reached, never changed a value, or changed one that no
   test noticed.
4. Each test runs once. A mutant splits off only when it computes something different, and mutants
   that agree stay together.
5. The steps that the report says were saved really were saved.
6. No mutant gets a verdict from a test that my unchanged program fails.
