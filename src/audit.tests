import ./listing

const echo = listing.parse("input a\noutput a\nhalt\nret")
const echo_cases = cases.parse("zero: 0 -> 0\nfive: 5 -> 5")

test "a true analysis passes" {
  expect check(echo, echo_cases, 9, analysis.analyze(echo, echo_cases, 9)) succeeds
}

test "a wrong verdict is found" {
  var results = analysis.analyze(echo, echo_cases, 9)
  expect results.verdicts.get(0) == :caught(1, :wrong_output(0, 5))
  expect results.verdicts.get(3) == :never_reached

  wrong: Verdict = each(:caught(0, :wrong_output(0, 5)), :caught(1, :out_of_steps), :never_changed)
  results.verdicts.set(0, wrong)
  expect check(echo, echo_cases, 9, results) fails :verdict(0)
}

test "a survivor that's reported as caught is found" {
  var results = analysis.analyze(echo, echo_cases, 9)
  results.verdicts.set(3, :caught(0, :out_of_steps))
  expect check(echo, echo_cases, 9, results) fails :verdict(3)
}

test "a survivor in the wrong class is found, and so is the wrong test for its first change" {
  program = listing.parse("input a\nset b, a\nset c, 0\nhalt\nret")
  tests = cases.parse("zero: 0 ->\nfive: 5 ->\nsix: 6 ->")
  var results = analysis.analyze(program, tests, 9)
  (id, right) = each(
    (0, Verdict.unnoticed(0)),
    (1, Verdict.unnoticed(1)),
    (4, Verdict.never_changed),
    (6, Verdict.never_reached),
  )

  expect results.verdicts.get(id) == right
  given: Verdict = each(:unnoticed(0), :unnoticed(1), :unnoticed(2), :never_changed, :never_reached)
  results.verdicts.set(id, given)
  if given == right {
    expect check(program, tests, 9, results) succeeds
  } else {
    expect check(program, tests, 9, results) fails :verdict(found) and found == id
  }
}

test "a test that the original fails is found" {
  results = analysis.analyze(echo, echo_cases, 9)
  expect check(echo, cases.parse("zero: 0 -> 0\nfive: 5 -> 6"), 9, results) fails :original_fails(1)
}

test "a wrong count of steps is found" {
  var results = analysis.analyze(echo, echo_cases, 9)
  results.steps_alone += 1
  expect check(echo, echo_cases, 9, results) fails :steps_alone(24)
}
