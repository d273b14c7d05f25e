import random
import ./generated
import ./listing
import ./plain

test "a run ends as the plain machine's does, after as many steps" (seed: u64) {
  var rng = random.new(seed)
  program = generated.program(edit rng)
  step_limit = rng.between(1, 80)
  case = generated.case(edit rng, program, step_limit)
  (history, ending) = plain.run(program.code, case, step_limit)

  var machine = Solo.new(program.register_names.size)
  expect machine.run_to(none, program.code, case, step_limit) == ending
  expect machine.steps == history.size
}

test "calls nest 65,536 deep, and no deeper" {
  (code, case) = (listing.parse("again: call again").code, cases.parse("quiet: ->")[0])
  var machine = Solo.new(1)
  expect machine.run_to(none, code, case, 65_536) == :out_of_steps
  expect machine.run_to(none, code, case, 65_537) == :crashed(:calls_too_deep)
}
