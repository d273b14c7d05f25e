// Runs the tests, and gives each mutant its verdict.
part proofs/schedules

import cores
import parallel
import ./agenda { Agenda }
import ./bytecode { Program }
import ./cases { Case }
import ./forks { Work }
import ./jobs { Job, OriginalFails, Pace }
import ./machine { StepLimit }
import ./mutation { Mutants }
import ./proofs/alone
import ./proofs/model { Run }
import ./setup { Setup }
import ./verdicts { Verdicts }

// `steps_alone` is what it would take to run the original on every test, and each mutant by itself
// on each test until one caught it. `steps_taken` is what the machines really took. It depends on
// the order of the jobs, so the report mustn't show it.
pub data Analysis {
  mutants: Mutants,
  verdicts: Verdicts,
  work: Work,
  steps_alone: Int,
  steps_taken: Int,
} where steps_taken <= work.steps

// `analyze_in_order` has the claims about its result. Keep the two in step.
pub fn analyze(program: Program, cases: [Case], step_limit: StepLimit) -> Analysis {
  mutants = mutation.invent(program.code)
  setup = Setup.new(program, mutants, step_limit)
  finished = parallel.work_through(
    Agenda.new(setup, cases.size, Pace {}),
    at_once: max(cores.count(), 1),
    next: (edit agenda) => agenda.next(setup, cases),
    run: (take job) => job.run(setup, cases),
    finish: (edit agenda, take done) => agenda.finish(done, setup, cases),
  )

  conclude(finished, setup, cases)
}

fn conclude(take agenda: Agenda, setup: Setup, cases: [Case]) -> Analysis {
  spec is_valid = (old agenda).is_true(setup, cases)

  // Every mutant has the verdict that it gets alone, and each survivor is in the right class.
  claim if is_valid and succeeds {
    identical(result.mutants, setup.mutants) and result.verdicts.are_right(setup, cases)
  }

  // There are verdicts only if the unchanged program passes every test, and a failure is its first.
  claim if is_valid and succeeds { alone.original_passes(setup, cases, cases.size) }
  claim if is_valid and fails failure {
    failure.is_true(setup, cases) and alone.original_passes(setup, cases, failure.case)
  }

  if agenda.first_failure(setup, cases) is some(failure) { fail failure }
  (original_steps, steps_taken) = (agenda.original_steps, agenda.steps_taken())
  (verdicts, groups) = agenda.close(setup, cases)
  var work = Work { steps: original_steps }
  for group in groups { work.add(group.work()) }
  Analysis {
    mutants: setup.mutants,
    verdicts,
    work,
    steps_alone: original_steps + groups.sum(group => group.steps_alone),
    steps_taken,
  }
}
