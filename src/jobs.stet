// Does one job on one core, which is to record some tests or to run a group's forks on them.
// src/agenda.stet chooses the jobs.
part proofs/promises

import ./budgets { Room }
import ./bytecode { Address }
import ./cases { Case }
import ./forks { Trial }
import ./group { Group, News, is_recording }
import ./machine { Ending }
import ./proofs/alone
import ./recorder { Recorder }
import ./recording { Recording }
import ./rig { Rig }
import ./setup { Setup }
import ./verdicts { Caught }

pub data OriginalFails { case: Size, ending: Ending }

// Larger batches need fewer jobs, but take more memory and carry more mutants that are already
// caught. `bytes` is what a batch aims for, and it's cut short once it passes twice that. `waiting`
// is how many may be under way. Half as many will do if they're far larger, since each then keeps
// the cores busy for longer.
pub data Pace { bytes: Int = 200_000, waiting: Int = 10, room: Room = Room {} }

// The recordings of some tests in a row.
pub data Batch { first_case: Size, recordings: List<Recording> }

// One test's recording, as far as it got before it was out of room.
pub data Part { case: Size, recording: Frozen<Recording> }

pub type Task =
  | record(first_case: Size, end: Size, Pace, catches: List<Caught>, caught_before: Size)
  | resume(case: Size, Pace)
  | judge(Group, List<Frozen<Batch>>)
  | run_part(Group, Part)

// A part is of the test after the batch. The news is of the tests that the group has judged from
// `first_case` on.
pub type Outcome =
  | recorded(Batch, OriginalFails?)
  | paused(Batch, Part)
  | ran_part(Group)
  | judged(Group, first_case: Size, List<News>)

// A job that has no worker makes one.
pub data Job { worker: Worker?, task: Task }
pub data Done { worker: Worker, outcome: Outcome }

// What a job needs that's too costly to make each time. It has been told of `catches_known`, which
// are all from the tests before `caught_before`.
pub type Worker {
  rig: Rig,
  recorder: Recorder,
  pub readonly catches_known: Size = 0,
  caught_before: Size = 0,
}

fn Worker.new(setup: Setup) -> Worker {
  claim result.odometer() == 0
  claim if setup.mutants.suit(setup.code) {
    every cases: List<Case> { result.is_true(setup, cases) }
  }

  var rig = Rig.new(setup)
  recorder = Recorder.new(setup, edit rig)
  Worker { rig, recorder }
}

pub fn Worker.odometer(self) -> Int { @rig.machine.odometer() }

pub fn Job.run(take self, setup: Setup, cases: [Case]) -> Done {
  claim if @is_true(setup, cases) { result.is_true(setup, cases) }

  // It counts every step that it takes, unless the original fails a test and there's no report.
  claim if @is_true(setup, cases) and result.outcome is not :recorded(_, some(_)) {
    result.worker.odometer() - (@worker?.odometer() else 0)
      <= result.outcome.steps_counted() - @steps_counted()
  }

  var worker = take @worker else Worker.new(setup)
  outcome = match take @task {
    :record(first_case, end, pace, catches, caught_before) => {
      worker.retire(setup, cases, catches, caught_before)
      worker.record(setup, cases, first_case, end, pace)
    }
    :resume(case, pace) => worker.record(setup, cases, case, case + 1, pace)
    :judge(group, batches) => worker.judge(setup, cases, group, batches)
    :run_part(group, part) => worker.run_part(setup, cases, group, part)
  }

  Done { worker, outcome }
}

// Drops the mutants that were caught, so that later recordings don't carry them.
fn Worker.retire(edit self, setup: Setup, cases: [Case], catches: [Caught], caught_before: Size) {
  require @caught_before <= caught_before
  spec is_valid = (old self).is_true(setup, cases)
    and every each in catches { each.is_true(setup, cases, caught_before) }
  claim @caught_before == caught_before and if is_valid { @is_true(setup, cases) }

  @caught_before = caught_before
  for each in catches {
    @recorder.retire(setup, edit @rig, each.address, each.mutants)
  }

  @catches_known += catches.size
}

// It stops short if the original fails a test or pauses, or the batch grows too large. If the
// first test was paused, it goes on with that.
fn Worker.record(
  edit self,
  setup: Setup,
  cases: [Case],
  first_case: Size,
  end: Size,
  pace: Pace,
) -> Outcome {
  require @caught_before <= first_case < end
  spec is_valid = (old self).can_record(setup, cases, first_case)
  spec counted = if (old @recorder).is_paused() { old @rig.machine.steps } else { 0 }
  claim if is_valid {
    result.is_true(setup, cases) and result.leaves(self, setup, cases)
  }

  claim if is_valid and result is not :recorded(_, some(_)) {
    @odometer() - (old self).odometer() <= result.steps_counted() - counted
  }

  var batch = Batch { first_case, recordings: [] }, bytes = 0
  for case in first_case..end {
    invariant case > first_case or identical(self, old self)
    invariant if is_valid {
      @can_record(setup, cases, case)
        and (case == first_case or not @recorder.is_paused())
        and batch.is_true(setup, cases)
        and batch.recordings.size == case - first_case
        and (case == first_case
          or @odometer() - (old self).odometer()
            <= batch.recordings.sum(each => each.steps) - counted)
    }

    recording = @recorder.record(setup, edit @rig, cases[case], pace.room) catch ending {
      return :recorded(batch, OriginalFails { case, ending })
    }

    if not recording.is_whole {
      return :paused(batch, Part { case, recording: Frozen.of(recording) })
    }

    prove if is_valid { is_recording(recording, setup, cases, case) }
    bytes += recording.bytes()
    batch.recordings.push(recording)
    if bytes > 2 * pace.bytes { break }
  }

  :recorded(batch, none)
}

fn Worker.run_part(
  edit self,
  setup: Setup,
  cases: [Case],
  take group: Group,
  part: Part,
) -> Outcome {
  spec is_valid = (old self).is_true(setup, cases)
    and (old group).is_true(setup, cases, old group.judged, [])
    and part.is_true(setup, cases)
  claim if is_valid { @is_true(setup, cases) and result.is_true(setup, cases) }
  claim if is_valid {
    @odometer() - (old self).odometer() <= result.steps_counted() - (old group).work().steps
  }

  trial = Trial { setup, case: cases[part.case], recording: part.recording.value }
  group.run_part(trial, part.case, edit @rig)
  :ran_part(group)
}

fn Worker.judge(
  edit self,
  setup: Setup,
  cases: [Case],
  take group: Group,
  batches: [Frozen<Batch>],
) -> Outcome {
  spec is_valid = (old self).is_true(setup, cases)
    and (old group).is_true(setup, cases, old group.judged, [])
    and every batch in batches { batch.is_true(setup, cases) }
  claim if is_valid { @is_true(setup, cases) and result.is_true(setup, cases) }
  claim if is_valid {
    @odometer() - (old self).odometer() <= result.steps_counted() - (old group).work().steps
  }

  first_case = group.judged
  var news = List<News>()
  for batch in batches {
    invariant if is_valid {
      @is_true(setup, cases)
        and group.is_true(setup, cases, first_case, news)
        and group.counts_steps(old group, @rig, old @rig)
    }

    for at, recording in batch.recordings {
      case = batch.first_case + at
      group.judge(Trial { setup, case: cases[case], recording }, case, edit @rig, edit news)
    }
  }

  :judged(group, first_case, news)
}
