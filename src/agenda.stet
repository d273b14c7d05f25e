// Chooses the jobs, which src/jobs.stet does, and gathers their results. It keeps every core busy
// by recording the next tests while the groups judge the earlier ones.
//
// Jobs may finish in any order. The results are still the same, because each group sees the
// recordings in the order of the tests, and ignores the mutants in them that it has caught since.
part proofs/turns

import ./bytecode { Address }
import ./cases { Case }
import ./group { Group, News, as_news, latest }
import ./jobs { Batch, Done, Job, OriginalFails, Pace, Part, Task, Worker }
import ./lineup { has }
import ./mutation { Change }
import ./proofs/alone
import ./recording { group_count, group_of }
import ./setup { Setup }
import ./verdicts { Caught, Verdict, Verdicts }

// The tests from `first_case` up to `end`, which some group has yet to judge.
type Span { first_case: Size, end: Size, progress: Progress }

// A test is paused when it's out of room. Its worker waits until it's the next for every group to
// judge.
type Progress = unrecorded | under_way | paused(Part, Worker) | recorded(Frozen<Batch>)

// The original of a paused test goes on while the groups run up to this many of its parts.
const most_parts = 2

// A group is none while a job has it. The verdicts have its news of the tests before `next_case`.
// It has been given the parts of that test up to `part_steps`.
type Turn { group: Group?, next_case: Size = 0, part_steps: Int = 0 }

fn Turn.awaits(self, part: Part) -> Bool {
  @next_case == part.case and @part_steps < part.recording.steps
}

pub type Agenda {
  pace: Pace,
  batch_size: Size = 1,
  most_waiting: Int,
  spans: List<Span>,  // In order. They stop at the first test that the original is known to fail.
  parts: List<Part> = [],  // In order. They're of the first span's test.
  turns: List<Turn>,
  idle: List<Worker> = [],
  catches: List<Caught> = [],
  caught_before: Size = 0,  // No group has reported on this test, or a later one.
  failure: OriginalFails? = none,
  pub readonly original_steps: Int = 0,
  pub verdicts: Verdicts,
}

pub fn Agenda.new(setup: Setup, case_count: Size, pace: Pace) -> Agenda {
  proved require setup.mutants.suit(setup.code)
  claim every cases: List<Case> { result.is_true(setup, cases) }

  turns = List.filled_by(group_count, number => Turn { group: Group.new(setup, number) })
  Agenda {
    pace,
    most_waiting: pace.waiting.ceil_div(2),
    spans: if case_count == 0 {
      []
    } else {
      [Span { first_case: 0, end: case_count, progress: :unrecorded }]
    },
    turns,
    verdicts: Verdicts.new(setup.mutants.count()),
  }
}

// Call it when no job is under way. It returns the first test that the original fails, if any.
pub fn Agenda.first_failure(self, setup: Setup, cases: [Case]) -> OriginalFails? {
  claim if @is_true(setup, cases) and result is some(failure) {
    failure.is_true(setup, cases) and alone.original_passes(setup, cases, failure.case)
  }

  failure = try @failure
  if @turns[0].group?.judged != failure.case { panic("a group has missed a test") }
  failure
}

// Call it when no job is under way. It reads the odometers of all the machines that were used.
pub fn Agenda.steps_taken(self) -> Int { @idle.sum(worker => worker.odometer()) }

// Call it when no job is under way. It returns the verdicts, and the groups that found them.
pub fn Agenda.close(take self, setup: Setup, cases: [Case]) -> (Verdicts, List<Group>) {
  spec is_valid = (old self).is_true(setup, cases)
  claim if is_valid {
    alone.original_passes(setup, cases, cases.size) and result.0.are_right(setup, cases)
  }

  spec turns = @turns
  spec heard = @verdicts
  var groups = List<Group>()
  for number in 0..group_count {
    invariant groups.size == number and @turns.size == turns.size
    invariant every at, turn in @turns { at < number or identical(turn, turns[at]) }
    invariant every at, group in groups {
      at < turns.size
        and identical(turns[at].group, some(group))
        and turns[at].next_case == cases.size
    }

    if @turns[number].next_case != cases.size { panic("a group has missed a test") }
    groups.push(@turns[number].group.take() else panic("a job still has a group"))
  }

  var verdicts = take @verdicts
  for done in 0..setup.code.size {
    invariant every address: Address, rider: Int {
      id = setup.mutants.id(address, rider)
      if 0 <= rider < setup.mutants.changes_at(address).size {
        verdicts.of(id)
          == if address < done
              and groups[group_of(address)].has_reached(address)
              and heard.of(id) == :never_reached {
                Verdict.never_changed
              } else {
                heard.of(id)
              }
      }
    }

    (at, first) = (Address(done), setup.mutants.first_id(done))
    prove every address: Address, rider: Int {
      id = setup.mutants.id(address, rider)
      if 0 <= rider < setup.mutants.changes_at(address).size {
        0 <= id < setup.mutants.count()
          and (address == done) == (first <= id < first + setup.mutants.changes_at(done).size)
      }
    } by {
      setup.mutants.ids_are_apart(address, rider)
    }

    if groups[group_of(at)].was_reached(at) {
      verdicts.note_reached(first, first + setup.mutants.at(done).size)
    }
  }

  prove every address: Address, rider: Int, change: Change {
    if is_valid
        and address < setup.code.size
        and setup.mutants.changes_at(address).get(rider) == change {
      groups[group_of(address)].has(setup, address, rider, change)
        and groups[group_of(address)].knows_reached(setup, cases, cases.size)
    }
  }

  prove if is_valid { turns[0].is_true(setup, cases, 0) }
  (verdicts, groups)
}

// Judging comes first, since it frees memory and finds the mutants that needn't be recorded.
pub fn Agenda.next(edit self, setup: Setup, cases: [Case]) -> Job? {
  claim if (old self).is_true(setup, cases) {
    @is_true(setup, cases) and (result is not some(job) or job.is_true(setup, cases))
  }

  if @next_to_resume(setup, cases) is some(job) { return job }
  if (@next_part(setup, cases) else @next_to_judge(setup, cases)) is some(task) {
    return Job { worker: @idle.pop(), task }
  }

  // A paused test is as large as they get, so no later one begins.
  at = try @spans.find_where(span => span.progress is :unrecorded | :paused(_, _))
  if at >= @most_waiting or @spans[at].progress is :paused(_, _) { return none }

  first_case = @spans[at].first_case
  end = min(first_case + @batch_size, @spans[at].end)
  split(edit @spans, at, end, :under_way)
  worker = @idle.pop()
  catches = copy @catches[worker?.catches_known else 0..]
  Job { worker, task: :record(first_case, end, @pace, catches, @caught_before) }
}

// Gives the span's tests before `end` this progress, and leaves the rest to be recorded.
fn split(edit spans: List<Span>, at: Size, end: Size, take progress: Progress) {
  rest = Span { first_case: end, end: spans[at].end, progress: :unrecorded }
  (spans[at].end, spans[at].progress) = (end, progress)
  if rest.first_case < rest.end { spans.insert(at + 1, rest) }
}

// Gives the group that's furthest behind all the batches that are ready for it.
fn Agenda.next_to_judge(edit self, setup: Setup, cases: [Case]) -> Task? {
  claim if (old self).is_true(setup, cases) {
    @is_true(setup, cases) and (result is not some(task) or task.is_true(setup, cases))
  }

  spec is_valid = @is_true(setup, cases)
  number = try @turns.find_min_by(turn => (turn.group is none, turn.next_case))
  edit turn = @turns[number]
  var ready = List<Frozen<Batch>>()
  for span in @spans {
    invariant if is_valid {
      every batch in ready { batch.is_true(setup, cases) }
    }

    :recorded(batch) = span.progress else break
    if span.first_case >= turn.next_case { ready.push(batch) }
  }

  if ready.is_empty() { return none }
  :judge(try turn.group.take(), ready)
}

// A group has to run every part of a test before it's given the whole.
fn Agenda.next_part(edit self, setup: Setup, cases: [Case]) -> Task? {
  claim if (old self).is_true(setup, cases) {
    @is_true(setup, cases) and (result is not some(task) or task.is_true(setup, cases))
  }

  for part in @parts {
    for edit turn in @turns {
      if turn.awaits(part) and turn.group.take() is some(group) {
        turn.part_steps = part.recording.steps
        return :run_part(group, part)
      }
    }
  }

  none
}

fn Agenda.next_to_resume(edit self, setup: Setup, cases: [Case]) -> Job? {
  claim if (old self).is_true(setup, cases) {
    @is_true(setup, cases) and (result is not some(job) or job.is_true(setup, cases))
  }

  if @parts.size >= most_parts or @spans.first()?.progress is not some(:paused(_, _)) {
    return none
  }

  :paused(part, worker) =
    replace(edit @spans[0].progress, :under_way) else panic("the test isn't paused")
  @parts.push(part)
  Job { worker, task: :resume(part.case, @pace) }
}

pub fn Agenda.finish(edit self, take done: Done, setup: Setup, cases: [Case]) {
  claim if (old self).is_true(setup, cases) and done.is_true(setup, cases) {
    @is_true(setup, cases)
  }

  Done { worker, outcome } = take done
  match take outcome {
    // These tests aren't wanted any more. The worker is dropped, since it may be paused in one of
    // them, and there will be no report to count its steps.
    :recorded(batch, _) | :paused(batch, _) if @has_failure_before(batch.first_case) => {}
    :recorded(batch, failure) => {
      @add_batch(batch)
      if failure is some(first) { @stop_at(first) }
      @idle.push(worker)
    }
    // The worker's machine is in the middle of the test, so it stays with the span and isn't idle.
    :paused(batch, part) => {
      @add_batch(batch)
      split(edit @spans, span_at(@spans, part.case), part.case + 1, :paused(part, worker))
    }
    :ran_part(group) => {
      @take_back(group)
      @free_used()
      @idle.push(worker)
    }
    :judged(group, first_case, news) => {
      @take_news(setup, cases, group, first_case, news)
      @free_used()
      @idle.push(worker)
    }
  }
}

fn Agenda.has_failure_before(self, case: Size) -> Bool {
  @failure is some(known) and known.case < case
}

// The tests before the failure go on, as one that's still unrecorded may fail too.
fn Agenda.stop_at(edit self, failure: OriginalFails) {
  @failure = failure
  @spans.retain(span => span.first_case < failure.case)
  @parts.retain(part => part.case < failure.case)
}

// Frees the recordings that no group is waiting for.
fn Agenda.free_used(edit self) {
  @spans.retain(span => @turns.any(turn => turn.next_case < span.end))
  @parts.retain(part => @turns.any(turn => turn.awaits(part)))
}

// Takes back a group that has judged no more tests.
fn Agenda.take_back(edit self, take group: Group) {
  require @turns[group.number].next_case == group.judged

  number = group.number
  @turns[number].group = group
}

// Takes back a group that has judged the tests from `first_case` on.
fn Agenda.take_news(
  edit self,
  setup: Setup,
  cases: [Case],
  take group: Group,
  first_case: Size,
  news: [News],
) {
  require @turns[group.number].next_case == first_case
    and news.all(item => item.case < group.judged)
  spec is_valid =
    (old self).is_true(setup, cases) and (old group).is_true(setup, cases, first_case, news)
  claim if is_valid { @is_true(setup, cases) }

  @caught_before = max(@caught_before, group.judged)
  for done, item in news {
    invariant if is_valid {
      every each in @catches { each.is_true(setup, cases, @caught_before) }
    }

    invariant every address: Address, rider: Int {
      id = setup.mutants.id(address, rider)
      if is_valid and 0 <= rider < setup.mutants.changes_at(address).size {
        @verdicts.of(id) == (latest(news[..done], address, rider) else (old @verdicts).of(id))
      }
    }

    @verdicts.note(setup.mutants, item)
    if item.ending != :passed {
      @catches.push(Caught { address: item.address, mutants: item.mutants })
    }
  }

  proof if is_valid { group.has_told(setup, cases, first_case, news) }
  edit turn = @turns[group.number]
  turn = Turn { next_case: group.judged, group }
}

// The next batch grows slowly, as a few small tests don't show that the next are small too.
fn Agenda.add_batch(edit self, take batch: Batch) {
  if batch.recordings.is_empty() { return }
  @original_steps += batch.recordings.sum(recording => recording.steps)
  bytes = batch.recordings.sum(recording => recording.bytes())
  @batch_size = (@pace.bytes * batch.recordings.size / bytes).clamp(1, @batch_size + 1)
  @most_waiting = if bytes > 4 * @pace.bytes { @pace.waiting.ceil_div(2) } else { @pace.waiting }
  (at, end) = (span_at(@spans, batch.first_case), batch.first_case + batch.recordings.size)
  split(edit @spans, at, end, :recorded(Frozen.of(batch)))
}

fn span_at(spans: [Span], first_case: Size) -> Size {
  spans.find_where(span => span.first_case == first_case) else panic("a test has lost its span")
}
