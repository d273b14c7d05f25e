// Runs the tests, and gives each mutant its verdict.
import cores
import parallel
import ./agenda { Agenda, Pace }
import ./bytecode { Address, Program }
import ./cases { Case }
import ./forks { Work }
import ./machine { StepLimit }
import ./mutation { Mutants }
import ./recording { Setup }
import ./verdicts { Verdicts }

// `steps_alone` is what it would take to run the original on every test, and each mutant by itself
// on each test until one caught it.
pub data Analysis { mutants: Mutants, verdicts: Verdicts, work: Work, steps_alone: Int }

pub fn analyze(program: Program, cases: [Case], step_limit: StepLimit) -> Analysis {
  mutants = mutation.invent(program.code)
  setup = Setup.new(program, mutants, step_limit)
  finished = parallel.work_through(
    Agenda.new(setup, cases.size, Pace {}),
    at_once: max(cores.count(), 1),
    next: (edit agenda) => agenda.next(),
    run: (take job) => job.run(setup, cases),
    finish: (edit agenda, take done) => agenda.finish(done, setup),
  )

  conclude(finished, setup)
}

fn conclude(take agenda: Agenda, setup: Setup) -> Analysis {
  if agenda.failure is some(failure) { fail failure }
  groups = agenda.take_groups()
  for at in 0..setup.code.size {
    address = Address(at)
    if groups[recording.group_of(address)].was_reached(address) {
      agenda.verdicts.note_reached(setup.mutants.first_id(at), setup.mutants.first_id(at + 1))
    }
  }

  var work = Work { steps: agenda.original_steps }
  for group in groups { work.add(group.work()) }
  Analysis {
    mutants: setup.mutants,
    verdicts: take agenda.verdicts,
    work,
    steps_alone: agenda.original_steps + groups.sum(group => group.steps_alone),
  }
}
