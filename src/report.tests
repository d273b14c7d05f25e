import ./cases
import ./listing

test describe {
  :passed           => "passed"
  :extra_output(-1) => "printed an extra -1"
}

// Only a bug could make --verify print these, so no test of the whole command reaches them.
test "a mismatch says what disagreed" {
  program = listing.parse("\nhalt")
  tests = cases.parse("quiet: ->")
  results = analysis.analyze(program, tests, 9)
  report = Report { program, cases: tests, analysis: results }
  expect report.describe_mismatch(:verdict(0))
    == "the mutant 'nop' on line 2 gets another verdict when it runs alone"
  expect report.describe_mismatch(:steps_alone(3)) == "running alone took 3 steps, not 2"
}
