import random
import ./listing
import ./plain_suggestions { Example, Kept }
import ./plain_variations

test "it finds the first variation that catches each mutant" (seed: u64) {
  var rng = random.new(seed)
  example = Example.random(edit rng)
  Example { program, cases, step_limit } = example
  mutants = mutation.invent(program.code)
  subject = Subject { program, cases, mutants, step_limit }
  var sieve = Sieve.new(subject, example.survivors())
  for variation in plain_variations.list(program, cases).first_items(40) { sieve.add(variation) }

  expected = example.search(40)
  expect sieve.tally == Tally { tried: expected.tried, skipped: expected.skipped }
  expect sieve.catchers.map(each => Kept { variation: each.variation, caught: each.mutants })
    == plain_suggestions.first_catches(expected.kept)
}

test "asking what some inputs would catch drops nothing, and isn't counted" {
  program = listing.parse("input n\noutput n\nhalt")
  mutants = mutation.invent(program.code)
  tests = cases.parse("a: 0 -> 0")
  var sieve = Sieve.new(Subject { program, cases: tests, mutants, step_limit: 9 }, [0, 1])
  expect sieve.caught_by([5]) == [0, 1]
  expect sieve.caught_by([0]) == [1]
  expect sieve.caught_by([]) fails :crashed(:no_input)

  sieve.drop([1])
  expect sieve.caught_by([5]) == [0]
  expect sieve.living.keys() == [0] and sieve.tally == Tally {}
}

// It takes 3 + 2 * n steps. Mutant 0 of each of these programs skips the input.
const countdown =
  listing.parse("input n\nbeq n, 0, end\nagain: sub n, n, 1\nbne n, 0, again\nend: halt")

// It never halts if n is negative.
const echo = listing.parse("input n\noutput n\nagain: blt n, 0, again\nhalt")

fn tally_of(program: Program, step_limit: StepLimit, values: [Int]) -> Tally {
  tests = cases.parse("a: 0 ->")
  mutants = mutation.invent(program.code)
  var sieve = Sieve.new(Subject { program, cases: tests, mutants, step_limit }, [0])
  for value in values { sieve.add(Variation { case: 0, input: 0, value }) }
  sieve.tally
}

test "a variation gets the whole step limit" {
  expect tally_of(countdown, 20_003, [1, 10_000, 1, 10_001, 1]) == Tally { tried: 5, skipped: 1 }
}

test "an endless variation after the last catch isn't waited for, or counted" {
  expect tally_of(echo, Int.max_value(), [0, 5, 6, -1]) == Tally { tried: 2, skipped: 0 }
}
