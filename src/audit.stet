// Checks an analysis the slow way, by running each mutant alone from the start of each test.
import parallel
import ./analysis { Analysis }
import ./bytecode { Instruction, Program }
import ./cases { Case }
import ./machine { Ending, Machine, StepLimit }
import ./verdicts { Verdict }
import ./mutation { Mutant, MutantId }

pub type Mismatch = verdict(MutantId) | steps_alone(Int)

data SoloRun { caught: Verdict?, steps: Int }

// A machine is costly to make, so each runs this many mutants, one after another.
const batch_size = 64

// It checks which test catches each mutant and how, but not the classes of the survivors.
pub fn check(program: Program, cases: [Case], step_limit: StepLimit, analysis: Analysis) {
  mutants = analysis.mutants.list(program.code)
  batches = mutants.chunks(batch_size).list()
  runs = parallel
    .map(batches, batch => {
      var machine = Machine.new(program.register_names.size)
      batch.map(mutant => run_alone(edit machine, program.code, mutant, cases, step_limit))
    })
    .flatten()

  for id, run in runs {
    verdict = analysis.verdicts.get(id)
    agrees = if verdict is :caught(_, _) { run.caught == verdict } else { run.caught is none }
    if not agrees { fail Mismatch.verdict(id) }
  }

  var machine = Machine.new(program.register_names.size)
  steps = run_alone(edit machine, program.code, none, cases, step_limit).steps
    + runs.sum(run => run.steps)
  if steps != analysis.steps_alone { fail Mismatch.steps_alone(steps) }
}

// With no mutant, it runs the original.
fn run_alone(
  edit machine: Machine,
  code: [Instruction],
  mutant: Mutant?,
  cases: [Case],
  step_limit: StepLimit,
) -> SoloRun {
  var steps = 0
  for index, case in cases {
    machine.restart()
    ending = finish(edit machine, code, mutant, case, step_limit)
    steps += machine.steps
    if ending != :passed { return SoloRun { caught: :caught(index, ending), steps } }
  }

  SoloRun { caught: none, steps }
}

fn finish(
  edit machine: Machine,
  code: [Instruction],
  mutant: Mutant?,
  case: Case,
  step_limit: StepLimit,
) -> Ending {
  stop = mutant?.address else 0
  loop {
    if machine.run_to(stop, code, case, step_limit) is some(ending) { return ending }
    instruction = mutant?.instruction else code[stop]
    if machine.step(instruction, case) is some(ending) { return ending }
  }
}
