import random
import ./audit
import ./listing
import ./plain_suggestions { Example, Kept }

fn expect_plain_suggestions(example: Example, most_tried: Int) {
  Example { program, cases, step_limit } = example
  results = analysis.analyze(program, cases, step_limit)
  found = find(program, cases, step_limit, results, most_tried)
  expected = example.search(most_tried)
  expect found.tally == Tally { tried: expected.tried, skipped: expected.skipped }
  expect audit.check_suggestions(results, found) succeeds
  expect found.survivor_count == example.survivors().size
  expect found.tests.map(test => Kept { variation: test.variation, caught: test.mutants })
    == plain_suggestions.first_catches(plain_suggestions.without_needless(expected.kept))
}

test "the suggestions are the plain ones" (seed: u64) {
  var rng = random.new(seed)
  expect_plain_suggestions(Example.random(edit rng), rng.between(1, 80))
}

// Each rule prints for a range of inputs, so what the variations catch overlaps in many ways.
fn ranges(seed: u64) -> Example {
  var rng = random.new(seed)
  rules = List.filled_by(rng.between(2, 5), n => {
    low = rng.below(12)
    "blt a, {low + 1}, past{n}\nbgt a, {low + rng.between(1, 8)}, past{n}\noutput 0\npast{n}:"
  })

  program = listing.parse("input a\n{rules.join("\n")}\nhalt")
  Example { program, cases: cases.parse("low: 0 ->\nhigh: 30 ->"), step_limit: 100 }
}

test "so are those of rules that overlap" (seed: u64, most_tried: u8) {
  expect_plain_suggestions(ranges(seed), 1 + most_tried % 30)
}

fn catchers(program: Program, cases: [Case], step_limit: StepLimit) -> List<Size?> {
  verdicts = analysis.analyze(program, cases, step_limit).verdicts.list()
  verdicts.map(verdict => if verdict is :caught(case, _) { case } else { none })
}

test "the new tests catch just what they list, and each is needed" (seed: u64, has_ranges: Bool) {
  var rng = random.new(seed)
  example = if has_ranges { ranges(seed) } else { Example.random(edit rng) }
  Example { program, cases, step_limit } = example
  results = analysis.analyze(program, cases, step_limit)
  var expected = catchers(program, cases, step_limit), all = copy cases
  find(program, cases, step_limit, results, rng.between(1, 200)).each_test((suggestion, test) => {
    for id in suggestion.mutants { expected[id] = all.size }
    all.push(test)
  })

  expect catchers(program, all, step_limit) == expected
  for at in cases.size..all.size {
    without = catchers(program, all[..at] + all[at + 1..], step_limit)
    expect without.count(case => case is none) > expected.count(case => case is none)
  }
}
