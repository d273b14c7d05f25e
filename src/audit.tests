import ./listing

const echo = listing.parse("input a\noutput a\nhalt\nret")
const echo_cases = cases.parse("zero: 0 -> 0\nfive: 5 -> 5")

test "a true analysis passes" {
  expect check(echo, echo_cases, 9, analysis.analyze(echo, echo_cases, 9)) succeeds
}

test "a wrong verdict is found" {
  var results = analysis.analyze(echo, echo_cases, 9)
  expect results.verdicts.get(0) == :caught(1, :wrong_output(0, 5))
  expect results.verdicts.get(3) == :never_reached

  wrong: Verdict = each(:caught(0, :wrong_output(0, 5)), :caught(1, :out_of_steps), :never_changed)
  results.verdicts.set(0, wrong)
  expect check(echo, echo_cases, 9, results) fails :verdict(0)
}

test "a survivor that's reported as caught is found" {
  var results = analysis.analyze(echo, echo_cases, 9)
  results.verdicts.set(3, :caught(0, :out_of_steps))
  expect check(echo, echo_cases, 9, results) fails :verdict(3)
}

test "a wrong count of steps is found" {
  var results = analysis.analyze(echo, echo_cases, 9)
  results.steps_alone += 1
  expect check(echo, echo_cases, 9, results) fails :steps_alone(24)
}
