// What jobs and their results keep true, for claims to use. None of this is built.
//
// Each of these is true or false by itself, so it doesn't matter in what order the jobs finish.
part of jobs

// Whether the unchanged program really ends in that way.
pub spec fn OriginalFails.is_true(self, setup: Setup, cases: [Case]) -> Bool {
  @ending != :passed
    and cases.get(@case) is some(case)
    and setup.original(case).outcome(setup.step_limit).0 == @ending
}

pub spec fn Batch.is_true(self, setup: Setup, cases: [Case]) -> Bool {
  every at, recording in @recordings { is_recording(recording, setup, cases, @first_case + at) }
}

pub spec fn Part.is_true(self, setup: Setup, cases: [Case]) -> Bool {
  cases.get(@case) is some(test) and @recording.is_part_of(setup, test, setup.layout())
}

// Whether nothing is left over from its last job.
pub spec fn Worker.is_true(self, setup: Setup, cases: [Case]) -> Bool {
  not @recorder.is_paused() and @can_record(setup, cases, 0)
}

// Whether it's ready for any test or the rest of this one, and has dropped only mutants that are
// caught.
spec fn Worker.can_record(self, setup: Setup, cases: [Case], case: Int) -> Bool {
  (if @recorder.is_paused() {
    cases.get(case) is some(test) and @recorder.can_record(setup, @rig, test)
  } else {
    @recorder.is_ready(setup, @rig)
  })
    and @rig.machine.registers.layout() == setup.layout()
    and every address: Address, rider: Int {
      if address < setup.code.size
          and setup.mutants.changes_at(address).get(rider) is some(change) {
        @recorder.carries(address, rider)
          or alone.is_caught(setup, cases, address, change, @caught_before)
      }
    }
}

pub spec fn Worker.can_resume(self, setup: Setup, cases: [Case], case: Int) -> Bool {
  @recorder.is_paused() and @can_record(setup, cases, case)
}

pub spec fn Task.is_true(self, setup: Setup, cases: [Case]) -> Bool {
  match self {
    :record(_, _, _, catches, caught_before) => every each in catches {
      each.is_true(setup, cases, caught_before)
    }
    :resume(_, _) => true
    :judge(group, batches) => group.is_true(setup, cases, group.judged, [])
      and every batch in batches { batch.is_true(setup, cases) }
    :run_part(group, part) =>
      group.is_true(setup, cases, group.judged, []) and part.is_true(setup, cases)
  }
}

spec fn Outcome.is_true(self, setup: Setup, cases: [Case]) -> Bool {
  match self {
    :recorded(batch, failure) =>
      batch.is_true(setup, cases) and (failure is not some(first) or first.is_true(setup, cases))
    :paused(batch, part) => batch.is_true(setup, cases) and part.is_true(setup, cases)
    :ran_part(group) => group.is_true(setup, cases, group.judged, [])
    :judged(group, first_case, news) => group.is_true(setup, cases, first_case, news)
  }
}

// Whether its worker is fit for what comes next.
spec fn Outcome.leaves(self, worker: Worker, setup: Setup, cases: [Case]) -> Bool {
  :paused(_, part) = self else return worker.is_true(setup, cases)
  worker.can_resume(setup, cases, part.case)
}

// The part of "Steps run" that it holds.
spec fn Job.steps_counted(self) -> Int {
  match @task {
    :record(_, _, _, _, _) => 0
    :resume(_, _) => @worker?.rig.machine.steps else 0
    :judge(group, _) | :run_part(group, _) => group.work().steps
  }
}

spec fn Outcome.steps_counted(self) -> Int {
  match self {
    :recorded(batch, _) => batch.recordings.sum(recording => recording.steps)
    :paused(batch, part) =>
      batch.recordings.sum(recording => recording.steps) + part.recording.steps
    :ran_part(group) | :judged(group, _, _) => group.work().steps
  }
}

pub spec fn Job.is_true(self, setup: Setup, cases: [Case]) -> Bool {
  setup.mutants.suit(setup.code)
    and @task.is_true(setup, cases)
    and if @task is :resume(case, _) {
      @worker is some(worker) and worker.can_resume(setup, cases, case)
    } else {
      @worker is not some(worker) or worker.is_true(setup, cases)
    }
}

pub spec fn Done.is_true(self, setup: Setup, cases: [Case]) -> Bool {
  @outcome.is_true(setup, cases) and @outcome.leaves(@worker, setup, cases)
}
