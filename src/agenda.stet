// Keeps every core busy, by recording the next tests while the groups judge the earlier ones.
//
// Jobs may finish in any order. The results are still the same, because each group sees the
// recordings in the order of the tests, and ignores the mutants in them that it has caught since.
part proofs/promises

import ./bytecode { Address }
import ./cases { Case }
import ./forks { Trial }
import ./group { Group, News, as_news, is_recording, latest }
import ./lineup { RiderSet, has }
import ./machine { Ending }
import ./mutation { Change }
import ./proofs/alone
import ./recording { Recorder, Recording, Rig, Setup, group_count, group_of }
import ./verdicts { Verdict, Verdicts }

pub data OriginalFails { case: Size, ending: Ending }

// Larger batches need fewer jobs, but take more memory and carry more mutants that are already
// caught. `bytes` is what a batch aims for, and `waiting` is how many may be under way. Half as
// many will do if they're far larger than that, since each then keeps the cores busy for longer.
pub data Pace { bytes: Int = 200_000, waiting: Int = 10 }

// The recordings of some tests in a row. They stop short if the original fails one.
type Batch { number: Size, first_case: Size, recordings: List<Recording> }

// Some mutants that were caught by a test that has already been handed out.
data Catch { address: Address, mutants: RiderSet }

// What a job needs that's too costly to make each time. It has been told of `catches_known`, which
// are all from the tests before `first_case`.
type Worker { rig: Rig, recorder: Recorder, catches_known: Size = 0, first_case: Size = 0 }

fn Worker.new(setup: Setup) -> Worker {
  claim if setup.mutants.suit(setup.code) {
    every cases: List<Case> { result.is_true(setup, cases) }
  }

  var rig = Rig.new(setup)
  recorder = Recorder.new(setup, edit rig)
  Worker { rig, recorder }
}

type Task =
  | record(number: Size, first_case: Size, count: Size, catches: List<Catch>)
  | judge(Group, List<Frozen<Batch>>)

// The news is of the tests that the group has judged from `first_case` on.
type Outcome =
  | recorded(Batch, OriginalFails?)
  | judged(Group, first_case: Size, batches: Size, List<News>)

pub type Job { worker: Worker?, task: Task }
pub type Done { worker: Worker, outcome: Outcome }

// A group is none while a job has it. The verdicts have its news of the tests before `next_case`.
type Turn { group: Group?, next_batch: Size = 0, next_case: Size = 0 }

pub type Agenda {
  pace: Pace,
  case_count: Size,
  next_case: Size = 0,
  batch_size: Size = 1,
  most_waiting: Int,
  // From the oldest that some group still needs. A batch is none while it's being recorded.
  batches: Deque<Frozen<Batch>?> = Deque(),
  batches_dropped: Size = 0,
  turns: List<Turn>,
  idle: List<Worker> = [],
  catches: List<Catch> = [],
  pub readonly failure: OriginalFails? = none,
  pub readonly original_steps: Int = 0,
  pub verdicts: Verdicts,
}

pub fn Agenda.new(setup: Setup, case_count: Size, pace: Pace) -> Agenda {
  proved require setup.mutants.suit(setup.code)
  claim every cases: List<Case> { result.is_true(setup, cases) }

  turns = List.filled_by(group_count, number => Turn { group: Group.new(setup, number) })
  Agenda {
    pace,
    case_count,
    most_waiting: pace.waiting.ceil_div(2),
    turns,
    verdicts: Verdicts.new(setup.mutants.count()),
  }
}

// Call it when no job is under way. It returns the verdicts, and the groups that found them.
pub fn Agenda.close(take self, setup: Setup, cases: [Case]) -> (Verdicts, List<Group>) {
  spec is_valid = (old self).is_true(setup, cases)
  claim if is_valid {
    alone.original_passes(setup, cases, cases.size) and result.0.are_right(setup, cases)
  }

  spec turns = @turns
  spec heard = @verdicts
  var groups = List<Group>()
  for number in 0..group_count {
    invariant groups.size == number and @turns.size == turns.size
    invariant every at, turn in @turns { at < number or identical(turn, turns[at]) }
    invariant every at, group in groups {
      at < turns.size
        and identical(turns[at].group, some(group))
        and turns[at].next_case == cases.size
    }

    if @turns[number].next_case != cases.size { panic("a group has missed a test") }
    groups.push(@turns[number].group.take() else panic("a job still has a group"))
  }

  var verdicts = take @verdicts
  for done in 0..setup.code.size {
    invariant every address: Address, rider: Int {
      id = setup.mutants.id(address, rider)
      if 0 <= rider < setup.mutants.changes_at(address).size {
        verdicts.of(id)
          == if address < done
              and groups[group_of(address)].has_reached(address)
              and heard.of(id) == :never_reached {
                Verdict.never_changed
              } else {
                heard.of(id)
              }
      }
    }

    (at, first) = (Address(done), setup.mutants.first_id(done))
    prove every address: Address, rider: Int {
      id = setup.mutants.id(address, rider)
      if 0 <= rider < setup.mutants.changes_at(address).size {
        0 <= id < setup.mutants.count()
          and (address == done) == (first <= id < first + setup.mutants.changes_at(done).size)
      }
    } by {
      setup.mutants.ids_are_apart(address, rider)
    }

    if groups[group_of(at)].was_reached(at) {
      verdicts.note_reached(first, first + setup.mutants.at(done).size)
    }
  }

  prove every address: Address, rider: Int, change: Change {
    if is_valid
        and address < setup.code.size
        and setup.mutants.changes_at(address).get(rider) == change {
      groups[group_of(address)].has(setup, address, rider, change)
        and groups[group_of(address)].knows_reached(setup, cases, cases.size)
    }
  }

  prove if is_valid { turns[0].is_true(setup, cases, 0) }
  (verdicts, groups)
}

// Judging comes first, since it frees memory and finds the mutants that needn't be recorded.
pub fn Agenda.next(edit self, setup: Setup, cases: [Case]) -> Job? {
  claim if (old self).is_true(setup, cases) {
    @is_true(setup, cases) and (result is not some(job) or job.is_true(setup, cases))
  }

  if @failure is not none { return none }
  if @next_to_judge(setup, cases) is some(task) { return Job { worker: @idle.pop(), task } }
  if @next_case == @case_count or @batches.size >= @most_waiting { return none }

  worker = @idle.pop()
  catches = copy @catches[worker?.catches_known else 0..]
  (number, first_case) = (@batches_dropped + @batches.size, @next_case)
  count = min(@batch_size, @case_count - first_case)
  @next_case += count
  @batches.push_back(none)
  Job { worker, task: :record(number, first_case, count, catches) }
}

// Gives the group that's furthest behind all the batches that are ready for it.
fn Agenda.next_to_judge(edit self, setup: Setup, cases: [Case]) -> Task? {
  claim if (old self).is_true(setup, cases) {
    @is_true(setup, cases) and (result is not some(task) or task.is_true(setup, cases))
  }

  spec is_valid = @is_true(setup, cases)
  number = try @turns.find_min_by(turn => (turn.group is none, turn.next_batch))
  edit turn = @turns[number]
  var ready = List<Frozen<Batch>>()
  for at in turn.next_batch - @batches_dropped..@batches.size {
    invariant if is_valid {
      every batch in ready { batch.is_true(setup, cases) }
    }

    ready.push(@batches[at] else break)
  }

  if ready.is_empty() { return none }
  :judge(try turn.group.take(), ready)
}

pub fn Job.run(take self, setup: Setup, cases: [Case]) -> Done {
  claim if @is_true(setup, cases) { result.is_true(setup, cases) }

  var worker = take @worker else Worker.new(setup)
  outcome = match take @task {
    :record(number, first_case, count, catches) => {
      worker.retire(setup, cases, catches, first_case)
      worker.record(setup, cases, Batch { number, first_case, recordings: [] }, count)
    }
    :judge(group, batches) => worker.judge(setup, cases, group, batches)
  }

  Done { worker, outcome }
}

// Gets it ready to record the tests from `first_case` on, by dropping what earlier ones caught.
fn Worker.retire(edit self, setup: Setup, cases: [Case], catches: [Catch], first_case: Size) {
  require @first_case <= first_case
  spec is_valid = (old self).is_true(setup, cases)
    and every each in catches { each.is_true(setup, cases, first_case) }
  claim @first_case == first_case and if is_valid { @is_true(setup, cases) }

  @first_case = first_case
  for each in catches {
    @recorder.retire(setup, edit @rig, each.address, each.mutants)
  }

  @catches_known += catches.size
}

fn Worker.record(
  edit self,
  setup: Setup,
  cases: [Case],
  take batch: Batch,
  count: Size,
) -> Outcome {
  spec first_case = old batch.first_case
  spec is_valid = (old self).is_true(setup, cases)
    and old @first_case == first_case
    and (old batch).recordings.is_empty()
  claim if is_valid { @is_true(setup, cases) and result.is_true(setup, cases) }

  for case in batch.first_case..batch.first_case + count {
    invariant if is_valid {
      @is_true(setup, cases)
        and batch.is_true(setup, cases)
        and batch.recordings.size == case - first_case
    }

    recording = @recorder.record(setup, edit @rig, cases[case]) catch ending {
      return :recorded(batch, OriginalFails { case, ending })
    }

    prove if is_valid { is_recording(recording, setup, cases, case) }
    batch.recordings.push(recording)
  }

  :recorded(batch, none)
}

fn Worker.judge(
  edit self,
  setup: Setup,
  cases: [Case],
  take group: Group,
  batches: [Frozen<Batch>],
) -> Outcome {
  spec is_valid = (old self).is_true(setup, cases)
    and (old group).is_true(setup, cases, old group.judged, [])
    and every batch in batches { batch.is_true(setup, cases) }
  claim if is_valid { @is_true(setup, cases) and result.is_true(setup, cases) }

  first_case = group.judged
  var news = List<News>()
  for batch in batches {
    invariant if is_valid {
      @is_true(setup, cases) and group.is_true(setup, cases, first_case, news)
    }

    for at, recording in batch.recordings {
      case = batch.first_case + at
      group.judge(Trial { setup, case: cases[case], recording }, case, edit @rig, edit news)
    }
  }

  :judged(group, first_case, batches.size, news)
}

pub fn Agenda.finish(edit self, take done: Done, setup: Setup, cases: [Case]) {
  claim if (old self).is_true(setup, cases) and done.is_true(setup, cases) {
    @is_true(setup, cases)
  }

  @idle.push(take done.worker)
  match take done.outcome {
    // Every earlier test has been handed out by now, so the first failure will be among those seen.
    :recorded(_, some(failure)) => if not (@failure is some(known) and known.case < failure.case) {
      @failure = failure
    }
    :recorded(batch, none) => @add_batch(batch)
    :judged(group, first_case, batches, news) => {
      @take_back(setup, cases, group, first_case, batches, news)
      @drop_batches(setup, cases)
    }
  }
}

fn Agenda.take_back(
  edit self,
  setup: Setup,
  cases: [Case],
  take group: Group,
  first_case: Size,
  batches: Size,
  news: [News],
) {
  require @turns[group.number].next_case == first_case and news.all(item => item.case < @next_case)
  spec is_valid =
    (old self).is_true(setup, cases) and (old group).is_true(setup, cases, first_case, news)
  claim if is_valid { @is_true(setup, cases) }

  for done, item in news {
    invariant if is_valid {
      every each in @catches { each.is_true(setup, cases, @next_case) }
    }

    invariant every address: Address, rider: Int {
      id = setup.mutants.id(address, rider)
      if is_valid and 0 <= rider < setup.mutants.changes_at(address).size {
        @verdicts.of(id) == (latest(news[..done], address, rider) else (old @verdicts).of(id))
      }
    }

    @verdicts.note(setup.mutants, item)
    if item.ending != :passed {
      @catches.push(Catch { address: item.address, mutants: item.mutants })
    }
  }

  proof if is_valid { group.has_told(setup, cases, first_case, news) }
  edit turn = @turns[group.number]
  turn = Turn { next_batch: turn.next_batch + batches, next_case: group.judged, group }
}

// Frees those that every group has judged.
fn Agenda.drop_batches(edit self, setup: Setup, cases: [Case]) {
  claim if (old self).is_true(setup, cases) { @is_true(setup, cases) }

  while @turns.all(turn => turn.next_batch > @batches_dropped) {
    _ = @batches.pop_front()
    @batches_dropped += 1
  }
}

// It grows slowly, as a few small tests don't show that the next are small too.
fn Agenda.add_batch(edit self, take batch: Batch) {
  @original_steps += batch.recordings.sum(recording => recording.steps)
  bytes = batch.recordings.sum(recording => recording.bytes())
  @batch_size = (@pace.bytes * batch.recordings.size / bytes).clamp(1, @batch_size + 1)
  @most_waiting = if bytes > 4 * @pace.bytes { @pace.waiting.ceil_div(2) } else { @pace.waiting }
  at = batch.number - @batches_dropped
  @batches[at] = Frozen.of(batch)
}
