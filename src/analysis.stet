// Runs the tests in order, and gives each mutant its verdict.
import ./bytecode { Program }
import ./cases { Case }
import ./machine { Ending, Machine, StepLimit }
import ./mutation { Mutant }
import ./shared_run { Setup, Site, Work }

// A case is named by its position, and is the first one that caught the mutant or saw it differ.
pub type Verdict =
  | caught(case: Size, ending: Ending)
  | unnoticed(case: Size)
  | never_changed
  | never_reached

// `steps_alone` is what it would take to run the original on every test, and each mutant by itself
// on each test until one caught it.
pub data Analysis { mutants: List<Mutant>, verdicts: List<Verdict>, work: Work, steps_alone: Int }

pub data OriginalFails { case: Size, ending: Ending }

pub fn analyze(program: Program, cases: [Case], step_limit: StepLimit) -> Analysis {
  mutants = mutation.invent(program.code).list(program.code)
  var sites = List.filled(program.code.size, Site {})
  for id, mutant in mutants { sites[mutant.address].riders.push(id) }

  // A mutant has no verdict here until it has split off.
  var verdicts = List<Verdict?>.filled(mutants.size, none)
  var alive = mutants.size, work = Work {}, steps_alone = 0
  for index, case in cases {
    setup = Setup { code: program.code, mutants, case, step_limit }
    run = shared_run.run(setup, Machine.new(program), edit sites)
    if run.ending != :passed { fail OriginalFails { case: index, ending: run.ending } }

    splits = run.findings.splits
    stayed = alive - splits.sum(split => split.mutants.size)
    steps_alone += (1 + stayed) * run.steps + splits.sum(split => split.mutants.size * split.steps)
    work.add(run.findings.work)
    for split in splits {
      for id in split.mutants {
        if split.ending == :passed {
          verdicts[id] = verdicts[id] else Verdict.unnoticed(index)
          sites[mutants[id].address].riders.push(id)  // It rides again in the next test.
        } else {
          verdicts[id] = :caught(index, split.ending)
          alive -= 1
        }
      }
    }
  }

  Analysis {
    verdicts: List.filled_by(mutants.size, id => {
      verdicts[id] else verdict_without_split(sites[mutants[id].address])
    }),
    mutants,
    work,
    steps_alone,
  }
}

fn verdict_without_split(site: Site) -> Verdict {
  if site.was_reached { :never_changed } else { :never_reached }
}
