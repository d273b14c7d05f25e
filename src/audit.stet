// Checks an analysis the slow way, by running each mutant alone from the start of each test.
import parallel
import ./analysis { Analysis }
import ./bytecode { Program }
import ./cases { Case }
import ./machine { Ending, StepLimit }
import ./mutation { Mutant, MutantId }
import ./solo { Solo }
import ./verdicts { Verdict }

pub type Mismatch = original_fails(case: Size) | verdict(MutantId) | steps_alone(Int)

data Judged { verdict: Verdict = :never_reached, steps: Int = 0 }

// It checks every part of each verdict, and the steps that running alone takes.
pub fn check(program: Program, cases: [Case], step_limit: StepLimit, analysis: Analysis) {
  var steps = 0
  for index, case in cases {
    var machine = Solo.new(program.register_names.size)
    if machine.run_to(none, program.code, case, step_limit) != :passed {
      fail Mismatch.original_fails(index)
    }

    steps += machine.steps
  }

  mutants = analysis.mutants.list(program.code)
  for id, judged in parallel.map(mutants, mutant => judge(program, mutant, cases, step_limit)) {
    if judged.verdict != analysis.verdicts.get(id) { fail Mismatch.verdict(id) }
    steps += judged.steps
  }

  if steps != analysis.steps_alone { fail Mismatch.steps_alone(steps) }
}

fn judge(program: Program, mutant: Mutant, cases: [Case], step_limit: StepLimit) -> Judged {
  var judged = Judged {}
  for index, case in cases {
    var run = Run { program, mutant, case, step_limit }
    var machine = Solo.new(program.register_names.size)
    ending = run.finish(edit machine, has_changed: judged.verdict is :unnoticed(_))
    judged.steps += machine.steps
    if ending != :passed { return Judged { ..judged, verdict: :caught(index, ending) } }
    if run.changed_a_value {
      judged.verdict = :unnoticed(index)
    } else if run.was_reached and judged.verdict == :never_reached {
      judged.verdict = :never_changed
    }
  }

  judged
}

// One mutant on one test.
type Run {
  program: read Program,
  mutant: read Mutant,
  case: read Case,
  step_limit: StepLimit,
  was_reached: Bool = false,
  changed_a_value: Bool = false,
}

// It doesn't look for a change if an earlier test has seen one.
fn Run.finish(edit self, edit machine: Solo, has_changed: Bool) -> Ending {
  if @run_to_mutant(edit machine) is some(ending) { return ending }
  @was_reached = true
  if not has_changed and @run_beside_original(edit machine) is some(ending) { return ending }
  loop {
    if @run_to_mutant(edit machine) is some(ending) { return ending }
    if machine.step(@mutant.instruction, @case) is some(ending) { return ending }
  }
}

// Runs until the test ends, or returns none as soon as the mutant has changed a value.
fn Run.run_beside_original(edit self, edit machine: Solo) -> Ending? {
  var twin = copy machine
  original = @program.code[@mutant.address]
  loop {
    (ending, differs) = machine.step_beside(@mutant.instruction, edit twin, original, @case)
    @changed_a_value = differs
    if differs or ending is not none { return ending }
    if @run_to_mutant(edit machine) is some(last) { return last }
    _ = @run_to_mutant(edit twin)
  }
}

fn Run.run_to_mutant(self, edit machine: Solo) -> Ending? {
  machine.run_to(Int(@mutant.address), @program.code, @case, @step_limit)
}
