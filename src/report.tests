import random
import ./cases
import ./generated
import ./listing
import ./numbers { Numbers }
import ./plain_report
import ./verdicts { Verdict }

test describe {
  :passed           => "passed"
  :extra_output(-1) => "printed an extra -1"
}

// Only a bug could make --verify print these, so no test of the whole command reaches them.
test "a mismatch says what disagreed" {
  program = listing.parse("\nhalt")
  tests = cases.parse("quiet: ->")
  results = analysis.analyze(program, tests, 9)
  report = Report { program, cases: tests, analysis: results }
  expect report.describe_mismatch(:verdict(0))
    == "the mutant 'nop' on line 2 gets another verdict when it runs alone"
  expect report.describe_mismatch(:steps_alone(3)) == "running alone took 3 steps, not 2"
}

// The verdicts are made up, so that any name can be in any table.
fn expect_plain_tables(program: Program, names: [Text], choices: [(u8, u8, Ending)]) {
  tests = names.map(name => Case { name, inputs: Numbers.of([]), outputs: [] })
  var results = analysis.analyze(program, [], 9)
  for id in 0..results.mutants.count() {
    (class, case, ending) = choices[id % choices.size]
    kinds: List<Verdict> = [
      :caught(Int(case) % names.size, ending),
      :unnoticed(Int(case) % names.size),
      :never_changed,
      :never_reached,
    ]
    results.verdicts.set(id, kinds[class % 4])
  }

  var text = List<u8>()
  Report { program, cases: tests, analysis: results }.write(false, bytes => text.extend(bytes))
  expect text.utf8_lossy()
    .starts_with(plain_report.tables(program, tests, results.verdicts.list()) + "Tests ")
}

test "the tables are the plain ones" (
  seed: u64,
  names: List<Text>,
  choices: List<(u8, u8, Ending)>,
) {
  var rng = random.new(seed)
  expect_plain_tables(generated.program(edit rng), names + ["a"], choices + [(0, 0, :out_of_steps)])
}

test "odd names line up as in a plain table" {
  name = each(
    "\u{200e}",
    "a \u{200e}",
    "\u{301}",
    "a\tb\u{1b}",
    "口座の明細",
    "👩\u{200d}\u{200e}💻 at work",
  )
  expect_plain_tables(
    listing.parse("add a, a, 1"),
    [name, "b"],
    [(0, 0, :passed), (0, 1, :passed), (1, 0, :passed)],
  )
}

test "so does a table of many chunks" {
  program = listing.parse("#\n".repeat(9000) + "ret\n".repeat(1100) + "output -1000000")
  expect_plain_tables(program, ["a"], [(0, 0, :out_of_steps), (3, 0, :passed), (0, 0, :passed)])
}
