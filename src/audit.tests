import ./listing

const echo = listing.parse("input a\noutput a\nhalt\nret")
const echo_cases = cases.parse("zero: 0 -> 0\nfive: 5 -> 5")

test "a true analysis passes" {
  expect check(echo, echo_cases, 9, analysis.analyze(echo, echo_cases, 9)) succeeds
}

test "a wrong verdict is found" {
  var results = analysis.analyze(echo, echo_cases, 9)
  expect results.verdicts.get(0) == :caught(1, :wrong_output(0, 5))
  expect results.verdicts.get(3) == :never_reached

  wrong: Verdict = each(:caught(0, :wrong_output(0, 5)), :caught(1, :out_of_steps), :never_changed)
  results.verdicts.set(0, wrong)
  expect check(echo, echo_cases, 9, results) fails :verdict(0)
}

test "a survivor that's reported as caught is found" {
  var results = analysis.analyze(echo, echo_cases, 9)
  results.verdicts.set(3, :caught(0, :out_of_steps))
  expect check(echo, echo_cases, 9, results) fails :verdict(3)
}

test "a survivor in the wrong class is found, and so is the wrong test for its first change" {
  program = listing.parse("input a\nset b, a\nset c, 0\nhalt\nret")
  tests = cases.parse("zero: 0 ->\nfive: 5 ->\nsix: 6 ->")
  var results = analysis.analyze(program, tests, 9)
  (id, right) = each(
    (0, Verdict.unnoticed(0)),
    (1, Verdict.unnoticed(1)),
    (4, Verdict.never_changed),
    (6, Verdict.never_reached),
  )

  expect results.verdicts.get(id) == right
  given: Verdict = each(:unnoticed(0), :unnoticed(1), :unnoticed(2), :never_changed, :never_reached)
  results.verdicts.set(id, given)
  if given == right {
    expect check(program, tests, 9, results) succeeds
  } else {
    expect check(program, tests, 9, results) fails :verdict(found) and found == id
  }
}

test "a test that the original fails is found" {
  results = analysis.analyze(echo, echo_cases, 9)
  expect check(echo, cases.parse("zero: 0 -> 0\nfive: 5 -> 6"), 9, results) fails :original_fails(1)
}

test "a wrong count of steps is found" {
  var results = analysis.analyze(echo, echo_cases, 9)
  results.steps_alone += 1
  expect check(echo, echo_cases, 9, results) fails :steps_alone(24)
}

const sharing = listing.parse("input a\ninput b\ndiv c, a, b\nblt c, 5, end\noutput c\nend: halt")
const sharing_cases = cases.parse("one: 9 1 -> 9")

test "true suggestions pass, and a list with a survivor too many or too few is found" {
  results = analysis.analyze(sharing, sharing_cases, 9)
  var found = suggestions.find(sharing, sharing_cases, 9, results, 100)
  expect check_suggestions(results, found) succeeds

  (first, second) = (copy found.tests[0].mutants, copy found.tests[1].mutants)
  (at, caught) = each((0, copy first[1..]), (0, first + second), (1, first + second))
  found.tests[at].mutants = caught
  expect check_suggestions(results, found) fails BadSuggestion { variation, flaw: :wrong_list }
    and variation == found.tests[at].variation
}

test "a needless suggestion is found, though it's the first to catch what it lists" {
  program = listing.parse(
    "input n\nagain: ble n, 0, done\nadd sum, sum, 10\nsub n, n, 1\n"
      + "jump again\ndone: output sum\nhalt"
  )
  tests = cases.parse("none: 0 -> 0")
  results = analysis.analyze(program, tests, 12)
  once = suggestions.find(program, tests, 12, results, 2).tests[1]
  var found = suggestions.find(program, tests, 12, results, 3)
  found.tests[1].mutants.retain(id => not once.mutants.has(id))
  found.tests.insert(1, once)
  expect check_suggestions(results, found) fails BadSuggestion { variation, flaw: :needless }
    and variation == once.variation
}

test "a suggestion is checked as it's printed, so one that's cut too short is found" {
  program = listing.parse("input a\noutput a\nblt a, 0, end\ninput b\nend: halt")
  tests = cases.parse("zero: 0 7 8 -> 0")
  results = analysis.analyze(program, tests, 9)
  var found = suggestions.find(program, tests, 9, results, 100)
  expect check_suggestions(results, found) succeeds

  found.tests[0].input_count = 1
  expect check_suggestions(results, found) fails BadSuggestion { flaw: :wrong_list, .. }
}
