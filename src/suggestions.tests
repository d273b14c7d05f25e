import random
import ./audit
import ./listing
import ./numbers { Numbers }
import ./plain
import ./plain_suggestions { Example, Kept }

fn expect_plain_suggestions(example: Example, most_tried: Int) {
  Example { program, cases, step_limit } = example
  results = analysis.analyze(program, cases, step_limit)
  found = find(program, cases, step_limit, results, most_tried)
  expected = example.search(most_tried)
  expect found.tally == Tally { tried: expected.tried, skipped: expected.skipped }
  expect audit.check_suggestions(results, found) succeeds
  expect found.survivor_count == example.survivors().size

  needed = plain_suggestions.without_needless(expected.kept)
  expect found.tests.map(test => Kept { variation: test.variation, caught: test.mutants })
    == plain_suggestions.first_catches(needed)

  var printed = List<List<Int>>()
  found.each_test((_, test) => printed.push(test.inputs.list()))
  expect printed == example.printed_inputs(needed)
}

test "the suggestions are the plain ones" (seed: u64) {
  var rng = random.new(seed)
  expect_plain_suggestions(Example.random(edit rng), rng.between(1, 80))
}

// Each rule prints for a range of inputs, so what the variations catch overlaps in many ways.
fn ranges(seed: u64) -> Example {
  var rng = random.new(seed)
  rules = List.filled_by(rng.between(2, 5), n => {
    low = rng.below(12)
    "blt a, {low + 1}, past{n}\nbgt a, {low + rng.between(1, 8)}, past{n}\noutput 0\npast{n}:"
  })

  program = listing.parse("input a\n{rules.join("\n")}\nhalt")
  Example { program, cases: cases.parse("low: 0 ->\nhigh: 30 ->"), step_limit: 100 }
}

test "so are those of rules that overlap" (seed: u64, most_tried: u8) {
  expect_plain_suggestions(ranges(seed), 1 + most_tried % 30)
}

// It often stops reading early, so that its mutants may read further and still print the same.
fn early_exits(seed: u64) -> Example {
  var rng = random.new(seed)
  size = rng.between(3, 8)
  lines = List.filled_by(size, at => {
    register = ["a", "a", "b"][rng.below(3)]
    comparison = ["blt", "bgt", "beq"][rng.below(3)]
    "l{at}: " + match rng.below(7) {
      0..=2 => "{comparison} {register}, {rng.below(6)}, l{rng.between(at + 1, size)}"
      3..=4 => "input b"
      5 => "input spare\ninput spare"
      else => "output {register}"
    }
  })

  program = listing.parse("input a\ninput b\n{lines.join("\n")}\nl{size}: halt")
  tests = List.filled_by(rng.between(1, 2), _ => {
    inputs = Numbers.of(List.filled_by(2 + 2 * size, _ => rng.below(6)))
    plain.record(program.code, Case { name: "", inputs, outputs: [] }, 100)
  })

  Example { program, cases: tests, step_limit: 100 }
}

test "so are those of programs that leave inputs unread" (seed: u64, most_tried: u8) {
  expect_plain_suggestions(early_exits(seed), 1 + Int(most_tried))
}

fn catchers(program: Program, cases: [Case], step_limit: StepLimit) -> List<Size?> {
  verdicts = analysis.analyze(program, cases, step_limit).verdicts.list()
  verdicts.map(verdict => if verdict is :caught(case, _) { case } else { none })
}

test "the new tests catch just what they list, and each is needed" (seed: u64, kind: u8) {
  var rng = random.new(seed)
  example = match kind % 3 {
    0 => Example.random(edit rng)
    1 => ranges(seed)
    else => early_exits(seed)
  }

  Example { program, cases, step_limit } = example
  results = analysis.analyze(program, cases, step_limit)
  var expected = catchers(program, cases, step_limit), all = copy cases
  find(program, cases, step_limit, results, rng.between(1, 200)).each_test((suggestion, test) => {
    for id in suggestion.mutants { expected[id] = all.size }
    all.push(test)
  })

  expect catchers(program, all, step_limit) == expected
  for at in cases.size..all.size {
    without = catchers(program, all[..at] + all[at + 1..], step_limit)
    expect without.count(case => case is none) > expected.count(case => case is none)
  }
}
