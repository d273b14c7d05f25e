// Checks an analysis the slow way, by running each mutant alone from the start of each test.
import parallel
import ./analysis { Analysis }
import ./bytecode { Program }
import ./cases { Case }
import ./machine { Ending, StepLimit }
import ./mutation { Mutant, MutantId }
import ./solo { Solo }
import ./suggestions { Suggestions }
import ./variations { Variation }
import ./verdicts { Verdict }

pub type Mismatch = original_fails(case: Size) | verdict(MutantId) | steps_alone(Int)

data Judged { verdict: Verdict = :never_reached, steps: Int = 0 }

// It checks every part of each verdict, and the steps that running alone takes.
pub fn check(program: Program, cases: [Case], step_limit: StepLimit, analysis: Analysis) {
  var steps = 0
  for index, case in cases {
    var machine = Solo.new(program.register_names.size)
    if machine.run_to(none, program.code, case, step_limit) != :passed {
      fail Mismatch.original_fails(index)
    }

    steps += machine.steps
  }

  mutants = analysis.mutants.list(program.code)
  for id, judged in parallel.map(mutants, mutant => judge(program, mutant, cases, step_limit)) {
    if judged.verdict != analysis.verdicts.get(id) { fail Mismatch.verdict(id) }
    steps += judged.steps
  }

  if steps != analysis.steps_alone { fail Mismatch.steps_alone(steps) }
}

pub table Flaw   | message: Str {
  original_fails | "fails when the unchanged program runs alone"
  wrong_list     | "catches other survivors than it lists, when each runs alone"
  needless       | "is needless when each survivor runs alone"
}

pub data BadSuggestion { variation: Variation, flaw: Flaw }

// It checks that the original passes each suggested test, that the test lists just the survivors
// that it's the first to catch, and that it's the only one to catch some survivor.
pub fn check_suggestions(analysis: Analysis, found: Suggestions) {
  (program, step_limit) = (found.subject.program, found.subject.step_limit)
  var survivors = List<Survivor>()
  for id, mutant in analysis.mutants.list(program.code) {
    if analysis.verdicts.get(id) is not :caught(_, _) { survivors.push(Survivor { id, mutant }) }
  }

  found.each_test((suggestion, test) => {
    variation = suggestion.variation
    var machine = Solo.new(program.register_names.size)
    if machine.run_to(none, program.code, test, step_limit) != :passed {
      fail BadSuggestion { variation, flaw: :original_fails }
    }

    tests: List<Case> = [test]
    are_caught = parallel.map(survivors, survivor => {
      survivor.catchers.size < 2
        and judge(program, survivor.mutant, tests, step_limit).verdict is :caught(_, _)
    })

    var caught = List<MutantId>()
    for at, edit survivor in survivors {
      if not are_caught[at] { continue }
      if survivor.catchers.is_empty() { caught.push(survivor.id) }
      survivor.catchers.push(variation)
    }

    if caught != suggestion.mutants { fail BadSuggestion { variation, flaw: :wrong_list } }
  })

  needed = Set.of(survivors.filter(each => each.catchers.size == 1).map(each => each.catchers[0]))
  if found.tests.first_where(test => not needed.has(test.variation)) is some(test) {
    fail BadSuggestion { variation: test.variation, flaw: :needless }
  }
}

// `catchers` has the first two suggestions that catch it.
data Survivor { id: MutantId, mutant: Mutant, catchers: List<Variation> = [] }

fn judge(program: Program, mutant: Mutant, cases: [Case], step_limit: StepLimit) -> Judged {
  var judged = Judged {}
  for index, case in cases {
    var run = Run { program, mutant, case, step_limit }
    var machine = Solo.new(program.register_names.size)
    ending = run.finish(edit machine, has_changed: judged.verdict is :unnoticed(_))
    judged.steps += machine.steps
    if ending != :passed { return Judged { ..judged, verdict: :caught(index, ending) } }
    if run.changed_a_value {
      judged.verdict = :unnoticed(index)
    } else if run.was_reached and judged.verdict == :never_reached {
      judged.verdict = :never_changed
    }
  }

  judged
}

// One mutant on one test.
type Run {
  program: read Program,
  mutant: read Mutant,
  case: read Case,
  step_limit: StepLimit,
  was_reached: Bool = false,
  changed_a_value: Bool = false,
}

// It doesn't look for a change if an earlier test has seen one.
fn Run.finish(edit self, edit machine: Solo, has_changed: Bool) -> Ending {
  if @run_to_mutant(edit machine) is some(ending) { return ending }
  @was_reached = true
  if not has_changed and @run_beside_original(edit machine) is some(ending) { return ending }
  loop {
    if @run_to_mutant(edit machine) is some(ending) { return ending }
    if machine.step(@mutant.instruction, @case) is some(ending) { return ending }
  }
}

// Runs until the test ends, or returns none as soon as the mutant has changed a value.
fn Run.run_beside_original(edit self, edit machine: Solo) -> Ending? {
  var twin = copy machine
  original = @program.code[@mutant.address]
  loop {
    (ending, differs) = machine.step_beside(@mutant.instruction, edit twin, original, @case)
    @changed_a_value = differs
    if differs or ending is not none { return ending }
    if @run_to_mutant(edit machine) is some(last) { return last }
    _ = @run_to_mutant(edit twin)
  }
}

fn Run.run_to_mutant(self, edit machine: Solo) -> Ending? {
  machine.run_to(Int(@mutant.address), @program.code, @case, @step_limit)
}
