import random
import ./analysis { Analysis }
import ./generated
import ./listing
import ./mutation
import ./plain

fn listed(caught: [Caught]) -> List<(Address, RiderSet)> {
  caught.map(each => (each.address, each.mutants)).sorted()
}

test "each of its mutants is caught by the test that an analysis names" (seed: u64) {
  var rng = random.new(seed)
  prelude = if rng.below(8) == 0 { generated.large_prelude(edit rng) } else { "" }
  program = generated.long_program(edit rng, prelude)
  step_limit = 300 + prelude.count("\n")
  var tests = List<Case>()
  for _ in 0..6 {
    var case = generated.unrecorded_case(edit rng)
    if plain.record_halting(program.code, edit case, step_limit) is not none { tests.push(case) }
  }

  Analysis { mutants, verdicts, .. } = analysis.analyze(program, tests, step_limit)
  setup = Setup.new(program, mutants, step_limit)
  chosen = List.filled_by(program.code.size, _ => RiderSet(rng.below(1 << 12)))
  var tester = Tester.new(setup, chosen)
  for index, case in tests {
    var found = List.filled(program.code.size, RiderSet(0))
    caught = tester.run(setup, case)
    expect tester.run(setup, case) == caught
    expect listed(tester.run(setup, case, generated.small_room(edit rng))) == listed(caught)
    for each in caught {
      found[each.address] ^= each.mutants
      tester.drop(setup, each.address, each.mutants)
    }

    for address in 0..program.code.size {
      for rider in 0..mutants.at(address).size {
        verdict = verdicts.get(mutants.first_id(address) + rider)
        expect has(found[address], rider)
          == (has(chosen[address], rider) and verdict is :caught(first, _) and first == index)
      }
    }
  }
}

test "a test that the original fails catches nothing" {
  program = listing.parse("output 1\nhalt")
  mutants = mutation.invent(program.code)
  setup = Setup.new(program, mutants, 9)
  var tester = Tester.new(setup, [1, 0])
  tests = cases.parse("wrong: -> 2\nright: -> 1")
  expect tester.run(setup, tests[0]) fails :wrong_output(1, 2)
  expect tester.run(setup, tests[1]) == [Caught { address: 0, mutants: 1 }]
}
