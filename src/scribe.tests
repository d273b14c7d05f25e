import random
import ./generated
import ./listing
import ./mutation
import ./plain

test "it finds what the plain machine prints and reads, whatever it ran before" (seed: u64) {
  var rng = random.new(seed)
  program = if seed % 2 == 0 {
    generated.program(edit rng)
  } else {
    generated.long_program(edit rng)
  }

  mutants = mutation.invent(program.code)
  var scribe = Scribe.new(Setup.new(program, mutants, 1))
  for _ in 0..6 {
    limit = rng.between(1, 150)
    case = generated.case(edit rng, program, limit)
    (history, ending) = plain.run(program.code, case, limit)
    before = scribe.odometer()
    if ending == :passed {
      expect scribe.test_for(case.inputs.list(), limit) == Case { ..case, name: "" }
    } else {
      expect scribe.test_for(case.inputs.list(), limit) fails found and found == ending
    }

    expect scribe.odometer() - before == history.size
    if ending == :passed {
      expect scribe.inputs_read(case.inputs.list(), limit) == history.last()?.inputs_read
    }
  }
}

test "a run may use its whole limit, and print any number of outputs" {
  program = listing.parse("input n\nagain: output i\nadd i, i, 1\nblt i, n, again\nhalt")
  mutants = mutation.invent(program.code)
  var scribe = Scribe.new(Setup.new(program, mutants, 1))
  count = each(1, most_unsure_outputs - 1, most_unsure_outputs, most_unsure_outputs + 1)
  expect scribe.test_for([count], 3 * count + 1) fails :out_of_steps
  expect scribe.test_for([count], 3 * count + 2).outputs == List.filled_by(count, i => i)
}
