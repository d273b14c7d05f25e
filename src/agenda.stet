// Keeps every core busy, by recording the next tests while the groups judge the earlier ones.
//
// Jobs may finish in any order. The results are still the same, because each group sees the
// recordings in the order of the tests, and ignores the mutants in them that it has caught since.
import ./bytecode { Address }
import ./cases { Case }
import ./forks { Trial }
import ./group { Group, News }
import ./lineup { RiderSet }
import ./machine { Ending }
import ./recording { Recorder, Recording, Rig, Setup, group_count }
import ./verdicts { Verdicts }

pub data OriginalFails { case: Size, ending: Ending }

// Larger batches need fewer jobs, but take more memory and carry more mutants that are already
// caught. `bytes` is what a batch aims for, and `waiting` is how many may be under way. Half as
// many will do if they're far larger than that, since each then keeps the cores busy for longer.
pub data Pace { bytes: Int = 200_000, waiting: Int = 10 }

// The recordings of some tests in a row. They stop short if the original fails one.
type Batch { number: Size, first_case: Size, recordings: List<Recording> }

type Catch = (Address, RiderSet)

// What a job needs that's too costly to make each time. It has been told of `catches_known`.
type Worker { rig: Rig, recorder: Recorder, catches_known: Size = 0 }

fn Worker.new(setup: Setup) -> Worker {
  var rig = Rig.new(setup)
  recorder = Recorder.new(setup, edit rig)
  Worker { rig, recorder }
}

type Task =
  | record(number: Size, first_case: Size, count: Size, catches: List<Catch>)
  | judge(Group, List<Frozen<Batch>>)

type Outcome = recorded(Batch, OriginalFails?) | judged(Group, batches: Size, List<News>)

pub type Job { worker: Worker?, task: Task }
pub type Done { worker: Worker, outcome: Outcome }

// A group is none while a job has it.
type Turn { group: Group?, next_batch: Size = 0 }

pub type Agenda {
  pace: Pace,
  case_count: Size,
  next_case: Size = 0,
  batch_size: Size = 1,
  most_waiting: Int,
  // From the oldest that some group still needs. A batch is none while it's being recorded.
  batches: Deque<Frozen<Batch>?> = Deque(),
  batches_dropped: Size = 0,
  turns: List<Turn>,
  idle: List<Worker> = [],
  catches: List<Catch> = [],
  pub readonly failure: OriginalFails? = none,
  pub readonly original_steps: Int = 0,
  pub verdicts: Verdicts,
}

pub fn Agenda.new(setup: Setup, case_count: Size, pace: Pace) -> Agenda {
  turns = List.filled_by(group_count, number => Turn { group: Group.new(setup, number) })
  Agenda {
    pace,
    case_count,
    most_waiting: pace.waiting.ceil_div(2),
    turns,
    verdicts: Verdicts.new(setup.mutants.count()),
  }
}

// Call it when no job is under way.
pub fn Agenda.take_groups(edit self) -> List<Group> {
  var groups = List<Group>()
  for edit turn in @turns {
    groups.push(turn.group.take() else panic("a job still has a group"))
  }

  groups
}

// Judging comes first, since it frees memory and finds the mutants that needn't be recorded.
pub fn Agenda.next(edit self) -> Job? {
  if @failure is not none { return none }
  if @next_to_judge() is some(task) { return Job { worker: @idle.pop(), task } }
  if @next_case == @case_count or @batches.size >= @most_waiting { return none }

  worker = @idle.pop()
  catches = copy @catches[worker?.catches_known else 0..]
  (number, first_case) = (@batches_dropped + @batches.size, @next_case)
  count = min(@batch_size, @case_count - first_case)
  @next_case += count
  @batches.push_back(none)
  Job { worker, task: :record(number, first_case, count, catches) }
}

// Gives the group that's furthest behind all the batches that are ready for it.
fn Agenda.next_to_judge(edit self) -> Task? {
  number = try @turns.find_min_by(turn => (turn.group is none, turn.next_batch))
  edit turn = @turns[number]
  var ready = List<Frozen<Batch>>()
  for at in turn.next_batch - @batches_dropped..@batches.size {
    ready.push(@batches[at] else break)
  }

  if ready.is_empty() { return none }
  :judge(try turn.group.take(), ready)
}

pub fn Job.run(take self, setup: Setup, cases: [Case]) -> Done {
  var worker = take @worker else Worker.new(setup)
  outcome = match take @task {
    :record(number, first_case, count, catches) => {
      for (address, caught) in catches {
        worker.recorder.retire(setup, edit worker.rig, address, caught)
      }

      worker.catches_known += catches.size
      worker.record(setup, cases[first_case..first_case + count], Batch {
        number,
        first_case,
        recordings: [],
      })
    }
    :judge(group, batches) => worker.judge(setup, cases, group, batches)
  }

  Done { worker, outcome }
}

fn Worker.record(edit self, setup: Setup, cases: [Case], take batch: Batch) -> Outcome {
  for at, case in cases {
    recording = @recorder.record(setup, edit @rig, case) catch ending {
      failure = OriginalFails { case: batch.first_case + at, ending }
      return :recorded(batch, failure)
    }

    batch.recordings.push(recording)
  }

  :recorded(batch, none)
}

fn Worker.judge(
  edit self,
  setup: Setup,
  cases: [Case],
  take group: Group,
  batches: [Frozen<Batch>],
) -> Outcome {
  var news = List<News>()
  for batch in batches {
    for at, recording in batch.recordings {
      case = batch.first_case + at
      group.judge(Trial { setup, case: cases[case], recording }, case, edit @rig, edit news)
    }
  }

  :judged(group, batches.size, news)
}

pub fn Agenda.finish(edit self, take done: Done, setup: Setup) {
  @idle.push(take done.worker)
  match take done.outcome {
    // Every earlier test has been handed out by now, so the first failure will be among those seen.
    :recorded(_, some(failure)) => if not (@failure is some(known) and known.case < failure.case) {
      @failure = failure
    }
    :recorded(batch, none) => @add_batch(batch)
    :judged(group, batches, news) => {
      for item in news {
        @verdicts.note(setup.mutants, item)
        if item.ending != :passed { @catches.push((item.address, item.mutants)) }
      }

      edit turn = @turns[group.number]
      turn = Turn { group, next_batch: turn.next_batch + batches }
      while @turns.all(other => other.next_batch > @batches_dropped) {
        _ = @batches.pop_front()
        @batches_dropped += 1
      }
    }
  }
}

// It grows slowly, as a few small tests don't show that the next are small too.
fn Agenda.add_batch(edit self, take batch: Batch) {
  @original_steps += batch.recordings.sum(recording => recording.steps)
  bytes = batch.recordings.sum(recording => recording.bytes())
  @batch_size = (@pace.bytes * batch.recordings.size / bytes).clamp(1, @batch_size + 1)
  @most_waiting = if bytes > 4 * @pace.bytes { @pace.waiting.ceil_div(2) } else { @pace.waiting }
  at = batch.number - @batches_dropped
  @batches[at] = Frozen.of(batch)
}
