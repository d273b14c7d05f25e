// The proof that a whole analysis is right. Only tests call this.
//
// A proof can't follow parallel.work_through, so this makes the same calls as `analyze` does, in
// any order that work_through might choose.
part of analysis

// Every mutant has the verdict that it gets alone, each survivor is in the right class, and the
// unchanged program passes every test.
pub spec fn Analysis.is_right(
  self,
  program: Program,
  cases: [Case],
  step_limit: StepLimit,
) -> Bool {
  setup = Setup {
    code: program.code,
    mutants: @mutants,
    register_count: program.register_names.size,
    step_limit,
  }

  @verdicts.are_right(setup, cases) and alone.original_passes(setup, cases, cases.size)
}

// Each of the choices takes another job if it's none, and otherwise says which one to finish. Once
// they run out, it takes and finishes one job at a time.
pub fn analyze_in_order(
  program: Program,
  cases: [Case],
  step_limit: StepLimit,
  pace: Pace,
  choices: [u8?],
) -> Analysis {
  claim if succeeds { result.is_right(program, cases, step_limit) }

  // There's a failure only if it really ends in that way on that test, and passes all before it.
  claim if fails OriginalFails { case, ending } {
    ending != :passed
      and cases.get(case) is some(test)
      and Run { code: program.code, case: test }.outcome(step_limit).0 == ending
      and every index, earlier in cases {
        index >= case or Run { code: program.code, case: earlier }.outcome(step_limit).0 == :passed
      }
  }

  mutants = mutation.invent(program.code)
  setup = Setup.new(program, mutants, step_limit)
  var agenda = Agenda.new(setup, cases.size, pace), jobs = List<Job>(), turn = 0
  loop {
    invariant agenda.is_true(setup, cases) and every job in jobs { job.is_true(setup, cases) }

    choice = if turn < choices.size { choices[turn] } else { 0 }
    turn += 1
    if (jobs.is_empty() or choice is none) and agenda.next(setup, cases) is some(job) {
      jobs.push(job)
    } else if jobs.is_empty() {
      return conclude(agenda, setup, cases)
    } else {
      job = jobs.swap_remove(Int(choice else 0) % jobs.size)
      agenda.finish(job.run(setup, cases), setup, cases)
    }
  }
}
