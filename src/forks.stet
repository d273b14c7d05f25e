// Runs the mutants that departed from a recording.
//
// Those that left together share a machine, where one of them *leads* and the rest ride. The
// machine starts just before the step where they left, so any that disagree with their new leader
// leave again at once.
//
// A fork that comes to the end of a part is *parked* there, if it differs little from the original.
// It goes on in the next part, where it can take shortcuts again.
part proofs/trials

import ./bytecode { Address, Instruction }
import ./cases { Case }
import ./frames { Location }
import ./history { word_count }
import ./lineup { Lineup, Rider, RiderSet, has }
import ./machine { Album, Ending, Machine, Offset, Snapshot, most_steps_late }
import ./memory { SavedMemory }
import ./mutation { Change }
import ./ops { Code, Op }
import ./proofs/detours
import ./proofs/model { Run, State }
import ./proofs/traces
import ./recording { Departure, Recording, resume_checkpoint }
import ./registers { Layout, Pool }
import ./rig { Rig }
import ./setup { Setup }
import ./shortcuts { Seeker }

// Why a fork stopped running.
pub type Fate = ended(Ending) | parked(Frozen<Parked>)

// What became of a machine that split off. Its steps count from the start of the test.
pub data Split { address: Address, mutants: Lineup, fate: Fate, steps: Int }

// Call it only once the test is whole, when no fork is parked.
pub inline fn Split.ending(self) -> Ending {
  :ended(ending) = @fate else panic("a fork is still parked")
  ending
}

// How a fork differs from the original's state after `since` steps, where one part ends and the
// next begins.
pub type Parked {
  leader: Rider,
  since: Int,
  seeker: Seeker,
  offset: Offset,
  memory: SavedMemory,
  state: ProofOnly<State>,
}

// These keep a parked fork to a few kilobytes.
const most_parked_words = 128
const most_parked_pages = 8

// The work of sharing a run. A preview is not a step, so it's counted apart.
pub data Work { steps: Int = 0, previews: Int = 0, forks: Int = 0 }

pub fn Work.add(edit self, other: Work) {
  @steps += other.steps
  @previews += other.previews
  @forks += other.forks
}

pub data Findings { splits: List<Split> = [], work: Work = Work {} }

pub spec fn times_in(splits: [Split], rider: Int) -> Int {
  splits.sum(split => split.mutants.times(rider))
}

// Whether each of the riders is in just one of the splits that have been added, and no other is.
pub spec fn Findings.adds_once(self, before: Findings, riders: Lineup) -> Bool {
  every rider in 0..16 {
    times_in(@splits, rider) == times_in(before.splits, rider) + riders.times(rider)
  }
}

// Whether the count has grown by at least the steps that the rig has taken since it was `was`.
pub spec fn Findings.counts_steps(self, before: Findings, rig: Rig, was: Rig) -> Bool {
  rig.machine.odometer() - was.machine.odometer() <= @work.steps - before.work.steps
}

// How far a departure's riders got in the earlier parts of a test. The splits that have ended are
// kept in order with those that are parked, since that order decides who leads in the next test.
pub type Headway { address: Address, riders: Lineup, splits: List<Split> }
  claim every rider in 0..16 { times_in(@splits, rider) == @riders.times(rider) }

pub fn Headway.new(address: Address, riders: Lineup, take splits: List<Split>) -> Headway {
  proved require every rider in 0..16 { times_in(splits, rider) == riders.times(rider) }

  Headway { address, riders, splits }
}

pub data Trial { setup: read Setup, case: read Case, recording: read Recording }

// The state in which riders left a fork.
type Saved {
  snapshot: Snapshot,
  album: Album,
  memory: SavedMemory,
  seeker: Seeker,
  state: ProofOnly<State>,
}

type Branching { riders: Lineup, saved: Saved }

// A fork starts where its mutants left the original or another fork, or where it was parked.
type Start = departure | branching(read Saved) | parked(read Parked)

// Runs the riders, and the forks that split off from theirs. If they left in an earlier part, they
// go on from their headway. A fork's split comes after those of its own forks. The machine's memory
// has to have inherited the recording's history.
pub inline fn Trial.run(
  self,
  edit rig: Rig,
  departure: Departure,
  riders: Lineup,
  headway: read Headway?,
  edit findings: Findings,
) {
  spec is_valid = @can_run(old rig, departure, headway) and riders.members & ~departure.riders == 0

  // No rider is lost or doubled, however often they split.
  claim findings.adds_once(old findings, riders)

  // Each of them ends as it would alone, and after as many steps.
  claim if is_valid and @are_right(departure.address, old findings.splits) {
    @are_right(departure.address, findings.splits)
  }

  // It counts every step that it takes.
  claim if is_valid { findings.counts_steps(old findings, rig, old rig) }

  // The next machine finds no patch in its ops.
  claim if is_valid { rig.is_made_of(@setup) and rig.is_like(old rig) }

  if headway is some(so_far) {
    if (so_far.address, so_far.riders.members) != (departure.address, riders.members) {
      panic("other riders were run in the last part")
    }

    @resume(edit rig, departure, so_far.splits, edit findings)
  } else {
    proof if is_valid {
      @recording.is_in_order(rig.machine.registers.layout())
      traces.came_this_far(@recording.run, @recording.steps)
      prove @can_start(rig, departure, :departure, riders)
    }

    @depart(edit rig, departure, riders, edit findings)
  }
}

// Runs riders that left in this recording.
inline fn Trial.depart(
  self,
  edit rig: Rig,
  departure: Departure,
  riders: Lineup,
  edit findings: Findings,
) {
  spec is_valid = @can_start(old rig, departure, :departure, riders)
  spec was_right = @are_right(departure.address, old findings.splits)
  claim findings.adds_once(old findings, riders)
  claim if is_valid and was_right { @are_right(departure.address, findings.splits) }
  claim if is_valid { findings.counts_steps(old findings, rig, old rig) }
  claim if is_valid { rig.is_made_of(@setup) and rig.is_like(old rig) }

  if shortcuts.is_dead_store(@recording, departure) {
    prove every change: Change {
      run = @alone(departure.address, change)
      if is_valid and run.has(@recording.run.after(departure.steps)) {
        run.outcome(@setup.step_limit) == (Ending.passed, @recording.steps)
      }
    } by {
      layout = rig.machine.registers.layout()
      @recording.is_in_order(layout)
      traces.came_this_far(@recording.run, @recording.steps)
      shortcuts.dead_store_passes(@setup, @recording, layout, departure, change)
      outcome_of_pass(@alone(departure.address, change), @recording.steps, @setup.step_limit)
    }

    @pass_dead_store(departure, riders, edit findings)
  } else {
    @run_fork(edit rig, departure, :departure, riders, edit findings)
  }
}

// Splits the riders as `run_fork` would, where each fork is sure to end as the original did. Two
// mutants of a store only agree if neither changes anything.
fn Trial.pass_dead_store(self, departure: Departure, take riders: Lineup, edit findings: Findings) {
  claim findings.adds_once(old findings, riders)
  claim if departure.steps <= @recording.steps { findings.work.steps >= old findings.work.steps }
  claim if @all_end(departure.address, riders.members, (:passed, @recording.steps))
      and @are_right(departure.address, old findings.splits) {
    @are_right(departure.address, findings.splits)
  }

  leader = riders.pop_first()
  steps = @recording.steps
  findings.work.add(Work { steps: steps - departure.steps, previews: riders.size, forks: 1 })
  agreeing = if departure.idle & lineup.only(leader) == 0 { 0 } else { departure.idle }
  leaving = riders.split_off(~agreeing)
  if leaving.size > 0 { @pass_dead_store(departure, leaving, edit findings) }
  riders.push(leader)
  findings.splits.push(Split {
    address: departure.address,
    mutants: riders,
    fate: :ended(:passed),
    steps,
  })
}

// The first of the mutants leads. Each level of the recursion has fewer of the instruction's dozen
// or so mutants.
fn Trial.run_fork(
  self,
  edit rig: Rig,
  departure: Departure,
  start: Start,
  mutants: Lineup,
  edit findings: Findings,
) {
  spec is_valid = @can_start(old rig, departure, start, mutants)
  spec was_right = @are_right(departure.address, old findings.splits)
  claim findings.adds_once(old findings, mutants)
  claim if is_valid and was_right { @are_right(departure.address, findings.splits) }
  claim if is_valid { rig.is_made_of(@setup) and rig.is_like(old rig) }
  claim if is_valid { findings.counts_steps(old findings, rig, old rig) }

  seeker = @start_fork(edit rig.machine, departure, start)
  address = departure.address
  (original, inherited_steps) = (rig.code.ops[address], rig.machine.steps)
  var riders = mutants
  leader = riders.pop_first()
  var fork = Fork.new(self, address, original, leader, riders, seeker)
  prove if is_valid { fork.unpatched(rig.code) == ops.plan_of(rig.code.ops) }
  prove if is_valid {
    fork.is_true(self, rig) and fork.has(self, rig.machine.state())
  }

  // A fork that was parked has already taken its first step, and has been counted.
  var left_at_once = Lineup.empty(), ending: Ending? = none
  if start is not :parked(_) {
    findings.work.forks += 1
    left_at_once = fork.split_off(@setup, rig.machine)
    prove if is_valid {
      fork.is_true(self, rig) and fork.has(self, rig.machine.state())
    }

    ending = fork.take_first_step(self, edit rig)
  }

  prove if is_valid {
    @all_have(address, left_at_once.members, @starting_state(departure, start))
  }

  (fate, steps) = fork.run(self, edit rig, ending)
  rig.code.unmutate(address, original)
  prove if is_valid {
    rig.is_like(old rig) and rig.is_made_of(@setup) and @can_use(rig.machine)
  }

  findings.work.add(Work { steps: steps - inherited_steps, previews: fork.previews })

  // That covers its own steps, including the first, and the forks below count theirs.
  prove if is_valid { findings.counts_steps(old findings, rig, old rig) }
  if left_at_once.size > 0 {
    @run_fork(edit rig, departure, start, left_at_once, edit findings)
  }

  @conclude(edit rig, departure, fork, fate, steps, edit findings)
}

// Runs the riders that left a fork on its way, and then adds its own split.
inline fn Trial.conclude(
  self,
  edit rig: Rig,
  departure: Departure,
  fork: Fork,
  take fate: Fate,
  steps: Int,
  edit findings: Findings,
) {
  proved require fork.times(fork.rider) == 0
  spec address = departure.address
  spec is_valid = @can_use(old rig.machine)
    and (old rig).is_made_of(@setup)
    and departure.is_in(@recording)
    and fork.is_done(self, address, old fate, steps)
  spec was_right = @are_right(address, old findings.splits)
  claim every rider in 0..16 {
    times_in(findings.splits, rider)
      == times_in(old findings.splits, rider)
        + fork.times(rider)
        + if rider == fork.rider { 1 } else { 0 }
  }

  claim if is_valid and was_right { @are_right(address, findings.splits) }
  claim if is_valid { rig.is_made_of(@setup) and rig.is_like(old rig) }
  claim if is_valid { findings.counts_steps(old findings, rig, old rig) }

  for done, branching in fork.later {
    invariant every rider in 0..16 {
      times_in(findings.splits, rider)
        == times_in(old findings.splits, rider) + times_later(fork.later[..done], rider)
    }

    invariant if is_valid { rig.is_made_of(@setup) and rig.is_like(old rig) }
    invariant if is_valid and was_right { @are_right(address, findings.splits) }
    invariant if is_valid { findings.counts_steps(old findings, rig, old rig) }

    prove if is_valid {
      @can_start(rig, departure, :branching(branching.saved), branching.riders)
    }

    @run_fork(edit rig, departure, :branching(branching.saved), branching.riders, edit findings)
  }

  prove times_later(fork.later, fork.rider) >= 0
  var mutants = fork.riders
  mutants.push(fork.rider)
  split = Split { address: departure.address, mutants, fate, steps }
  prove if is_valid { @are_right(address, [split]) }
  findings.splits.push(split)
}

// Adds these splits from the last part again, once those that are parked have gone on in this one.
fn Trial.resume(
  self,
  edit rig: Rig,
  departure: Departure,
  splits: [Split],
  edit findings: Findings,
) {
  spec address = departure.address
  spec is_valid = @can_use(old rig.machine)
    and (old rig).is_made_of(@setup)
    and departure.is_in(@recording)
    and are_true(@setup, @case, address, splits)
  spec was_right = @are_right(address, old findings.splits)
  claim every rider in 0..16 {
    times_in(findings.splits, rider)
      == times_in(old findings.splits, rider) + times_in(splits, rider)
  }

  claim if is_valid and was_right { @are_right(address, findings.splits) }
  claim if is_valid { rig.is_made_of(@setup) and rig.is_like(old rig) }
  claim if is_valid { findings.counts_steps(old findings, rig, old rig) }

  for done, split in splits {
    invariant every rider in 0..16 {
      times_in(findings.splits, rider)
        == times_in(old findings.splits, rider) + times_in(splits[..done], rider)
    }

    invariant if is_valid and was_right { @are_right(address, findings.splits) }
    invariant if is_valid { rig.is_made_of(@setup) and rig.is_like(old rig) }
    invariant if is_valid { findings.counts_steps(old findings, rig, old rig) }

    if split.fate is :parked(parked) {
      var mutants = split.mutants
      mutants.move_to_front(parked.leader)
      @run_fork(edit rig, departure, :parked(parked.value), mutants, edit findings)
    } else {
      findings.splits.push(split)
    }
  }
}

inline fn Trial.start_fork(
  self,
  edit machine: Machine,
  departure: Departure,
  start: Start,
) -> Seeker {
  claim machine.registers.is_like(old machine.registers)

  // It takes no step to get there.
  claim machine.odometer() == (old machine).odometer()

  // A fork starts in its parent's state, or the one that it was parked in, whatever last ran on the
  // machine.
  claim if @can_use(old machine) and @can_leave(departure, start, machine.registers.layout()) {
    @can_use(machine)
      and machine.state() == @starting_state(departure, start)
      and (start is :parked(_) or machine.at == departure.address)
      and machine.steps < @setup.step_limit
      and result.is_past(@recording, departure.address)
  }

  spec layout = machine.registers.layout()
  spec is_valid = @can_use(machine) and @can_leave(departure, start, layout)
  proof if is_valid { @recording.is_in_order(layout) }
  match start {
    :departure => {
      checkpoint = departure.checkpoint else panic("a departure was missed in its own part")
      proof if is_valid { @recording.has_checkpoint(layout, checkpoint) }
      machine.restore(@recording.checkpoints[checkpoint], @recording.album)
      machine.memory.rewind(checkpoint)
      if machine.steps != departure.steps { panic("a departure has lost its checkpoint") }
      Seeker.new(@recording, departure)
    }
    :branching(saved) => {
      machine.restore(saved.snapshot, saved.album)
      machine.memory.restore(saved.memory)
      saved.seeker
    }
    :parked(parked) => {
      @unpark(edit machine, parked)
      parked.seeker.in_next_part(@recording, departure)
    }
  }
}

fn Trial.unpark(self, edit machine: Machine, parked: Parked) {
  require @recording.checkpoints[resume_checkpoint].steps == parked.since
  spec is_valid = @can_use(old machine) and parked.has_state(@recording.run)
  claim machine.registers.is_like(old machine.registers)
  claim machine.odometer() == (old machine).odometer()

  // It has the state that it was parked in, whatever has run on the machine since.
  claim if is_valid { @can_use(machine) and machine.state() == parked.state }

  proof if is_valid {
    @recording.has_checkpoint(machine.registers.layout(), resume_checkpoint)
  }

  machine.restore_offset(parked.offset, @recording.checkpoints[resume_checkpoint], @recording.album)
  machine.memory.restore(parked.memory.over(resume_checkpoint))
  prove if is_valid { machine.memory.contents() == parked.state.memory }
}

// All of a fork's mutants replace the same instruction, so it runs at full speed everywhere else.
type Fork {
  address: Address,
  original: Op,
  rider: Rider,  // The leader's position.
  leader: Change,
  riders: Lineup,
  seeker: Seeker,
  may_park: Bool,
  previews: Int = 0,
  later: List<Branching> = [],
}

inline fn Fork.new(
  trial: Trial,
  address: Address,
  original: Op,
  rider: Rider,
  riders: Lineup,
  seeker: Seeker,
) -> Fork {
  leader = trial.setup.mutants.at(address)[rider]
  Fork { address, original, rider, leader, riders, seeker, may_park: not trial.recording.is_whole }
}

spec fn times_later(later: [Branching], rider: Int) -> Int {
  later.sum(each => each.riders.times(rider))
}

spec fn Fork.times(self, rider: Int) -> Int { @riders.times(rider) + times_later(@later, rider) }

spec fn Fork.is_sequel_of(self, before: Fork) -> Bool {
  @address == before.address
    and @rider == before.rider
    and @leader == before.leader
    and @original == before.original
    and every rider in 0..16 { @times(rider) == before.times(rider) }
}

// The machine is at the leader's instruction, where its riders have already been previewed.
inline fn Fork.take_first_step(self, trial: Trial, edit rig: Rig) -> Ending? {
  spec start = (old rig).machine.state()
  spec is_valid = @is_true(trial, old rig)
    and @has(trial, start)
    and @agrees(trial.setup, start)
    and start.at == @address
    and start.steps < trial.setup.step_limit
  claim identical(rig.code, old rig.code)
  claim if is_valid {
    @is_true(trial, rig) and @can_undo(rig, old rig) and @is_at(trial, rig.machine, result)
  }

  claim if is_valid {
    trial.has_counted(rig.machine, old rig.machine, rig.machine.steps)
  }

  ending = rig.machine.step_changed(trial.setup.code[@address], @leader, trial.case)
  proof if is_valid { @goes_on(trial, start, rig.machine, ending) }
  ending
}

// Runs it until it ends or is parked, and returns that with its steps so far. `ending` is how its
// last step ended.
inline fn Fork.run(edit self, trial: Trial, edit rig: Rig, take ending: Ending?) -> (Fate, Int) {
  spec is_valid = (old self).is_true(trial, old rig)
    and (old self).unpatched(old rig.code) == ops.plan_of(old rig.code.ops)
    and (old self).is_at(trial, old rig.machine, old ending)
  claim @is_sequel_of(old self)
  claim if is_valid {
    @can_undo(rig, old rig)
      and @is_true(trial, rig)
      and @is_done(trial, @address, result.0, result.1)
  }

  claim if is_valid {
    trial.has_counted(rig.machine, old rig.machine, result.1) and result.1 <= trial.setup.step_limit
  }

  Trial { setup, recording, .. } = trial
  limit = setup.step_limit
  if ending is none { @patch(trial, edit rig) }
  loop {
    invariant if is_valid { @is_true(trial, rig) and @can_undo(rig, old rig) }
    invariant if is_valid {
      @is_at(trial, rig.machine, ending) and (ending is not none or @is_ready(trial, rig))
    }

    invariant if is_valid {
      trial.has_counted(rig.machine, old rig.machine, rig.machine.steps)
    }

    // A skip may have taken it past the limit.
    if ending is some(last) { return (:ended(last), min(rig.machine.steps, limit)) }
    part_end = @part_end(trial)
    due = min(@seeker.due(recording, rig.machine) else part_end, part_end)
    if rig.machine.steps != due { @sprint(trial, edit rig, due, is_exact: due == part_end) }
    if due <= rig.machine.steps < limit {
      if @try_to_skip(trial, edit rig) is some((last, steps)) { return (:ended(last), steps) }
      if @part_end(trial) <= rig.machine.steps < limit
          and @try_to_park(trial, edit rig) is some(parked) {
        return (:parked(Frozen.of(parked)), rig.machine.steps)
      }
    }

    proof if is_valid { @has_ended(trial, rig.machine.state()) }
    ending = rig.machine.obstacle(setup.code, limit) else @step(trial, edit rig)
  }
}

// The steps after which it should be parked, or else the limit.
inline fn Fork.part_end(self, trial: Trial) -> Int {
  limit = trial.setup.step_limit
  if @may_park { min(trial.recording.steps + @seeker.lead, limit) } else { limit }
}

// If it differs too much from the original, it has to run on to its end.
fn Fork.try_to_park(edit self, trial: Trial, edit rig: Rig) -> Parked? {
  spec start = old rig.machine
  spec is_valid = (old self).can_go_on(trial, old rig)
  require not trial.recording.is_whole
  claim @is_sequel_of(old self)
  claim rig.machine.steps == start.steps and rig.machine.odometer() == start.odometer()
  claim if is_valid { @can_go_on(trial, rig) and @can_undo(rig, old rig) }
  claim if is_valid and result is some(parked) {
    parked.has_state(trial.recording.run) and parked.state == rig.machine.state()
  }

  recording = trial.recording
  last = recording.last_checkpoint()
  @may_park = false
  @seeker.give_up(recording)
  edit machine = rig.machine

  // It costs time for each page to find out how it differs, so a fork that never skips runs on.
  part_steps = recording.steps - (recording.checkpoints.get(resume_checkpoint)?.steps else 0)
  if machine.memory.pages_held() > most_parked_pages and @seeker.patience > part_steps {
    return none
  }

  proof if is_valid { recording.has_checkpoint(machine.registers.layout(), last) }
  snapshot = recording.checkpoints[last]
  offset = try machine.offset_from(snapshot, recording.album, most_parked_words)
  machine.memory.catch_up(last)
  prove machine.memory.contents() == start.memory.contents()
  if machine.memory.pages_held() > most_parked_pages { return none }
  Parked {
    leader: @rider,
    since: snapshot.steps,
    seeker: @seeker,
    offset,
    memory: machine.memory.save(),
    state: proof_only(machine.state()),
  }
}

inline fn Fork.sprint(edit self, trial: Trial, edit rig: Rig, due: Int, is_exact: Bool) {
  spec is_valid = (old self).can_go_on(trial, old rig)
  claim @is_sequel_of(old self)
  claim if is_valid { @can_go_on(trial, rig) and @can_undo(rig, old rig) }
  claim if is_valid {
    trial.has_counted(rig.machine, old rig.machine, rig.machine.steps)
  }

  // A sprint only looks at its deadline between runs, so in a long one that has to be its limit.
  deadline = max(due, rig.machine.steps)
  run_ends_after = rig.machine.steps + rig.code.run_end(rig.machine.at) - rig.machine.at
  is_too_late = is_exact or run_ends_after - deadline > most_steps_late
  limit = if is_too_late { due.clamp(1, trial.setup.step_limit) } else { trial.setup.step_limit }
  rig.machine.sprint(edit rig.code, trial.case, deadline, limit)
  prove if is_valid { @has(trial, rig.machine.state()) }
  @previews += @riders.size * rig.code.take_visits(@address)
}

// Returns how the fork ends, if that's sure.
inline fn Fork.try_to_skip(edit self, trial: Trial, edit rig: Rig) -> (Ending, Int)? {
  spec is_valid = (old self).can_go_on(trial, old rig)
  claim @is_sequel_of(old self)
  claim if is_valid { @is_true(trial, rig) and @can_undo(rig, old rig) }
  claim if is_valid {
    if result is some(outcome) { @ends(trial, outcome) } else { @can_go_on(trial, rig) }
  }

  claim if is_valid {
    trial.has_counted(rig.machine, old rig.machine, result?.1 else rig.machine.steps)
  }

  steps = try @seeker.try_to_skip(trial.recording, edit rig.machine, edit rig.differences)
  limit = trial.setup.step_limit
  outcome: (Ending, Int) = if steps <= limit { (:passed, steps) } else { (:out_of_steps, limit) }
  prove every change: Change {
    run = trial.alone(@address, change)
    if detours.passes(run, steps) { run.outcome(limit) == outcome }
  } by {
    outcome_of_pass(trial.alone(@address, change), steps, limit)
  }

  outcome
}

fn Fork.step(edit self, trial: Trial, edit rig: Rig) -> Ending? {
  spec start = (old rig).machine.state()
  spec is_valid = (old self).can_go_on(trial, old rig) and start.steps < trial.setup.step_limit
  claim @is_sequel_of(old self)
  claim if is_valid {
    @is_true(trial, rig) and @can_undo(rig, old rig) and @is_ready(trial, rig)
  }

  claim if is_valid { @is_at(trial, rig.machine, result) }
  claim if is_valid {
    trial.has_counted(rig.machine, old rig.machine, rig.machine.steps)
  }

  instruction = trial.setup.code[rig.machine.at]
  ending = if rig.machine.at == @address {
    @branch(trial, edit rig)
    rig.machine.step_changed(instruction, @leader, trial.case)
  } else {
    rig.machine.step(instruction, trial.case)
  }

  proof if is_valid { @goes_on(trial, start, rig.machine, ending) }
  ending
}

// Leaves the riders that disagree at this visit for later, with the state that they left in.
inline fn Fork.branch(edit self, trial: Trial, edit rig: Rig) {
  spec start = (old rig).machine.state()
  spec is_valid = (old self).can_go_on(trial, old rig)
    and start.at == old @address
    and start.steps < trial.setup.step_limit
  claim @is_sequel_of(old self)
  claim if is_valid {
    @can_go_on(trial, rig) and @can_undo(rig, old rig) and @agrees(trial.setup, start)
  }

  // A split leaves the parent as it was.
  claim if is_valid { rig.machine.state() == start }

  leaving = @split_off(trial.setup, rig.machine)
  if leaving.size == 0 { return }
  branching = Branching { riders: leaving, saved: save(rig.machine, @seeker) }
  prove if is_valid {
    branching.is_true(trial, @address, rig.machine.registers.layout())
  }

  @later.push(branching)
  rig.code.unmutate(@address, @original)
  prove if is_valid {
    @unpatched(rig.code) == ops.plan_of(rig.code.ops) and @can_undo(rig, old rig)
  }

  prove if is_valid { @is_true(trial, rig) }
  @patch(trial, edit rig)
}

fn Fork.patch(self, trial: Trial, edit rig: Rig) {
  spec base = ops.plan_of(old rig.code.ops)
  spec is_valid = @is_true(trial, old rig) and @unpatched(old rig.code) == base
  claim if is_valid {
    @is_true(trial, rig) and @can_undo(rig, old rig) and @is_ready(trial, rig)
  }

  claim if is_valid { rig.machine.state() == (old rig).machine.state() }

  (original, changes) = (trial.setup.code[@address], trial.setup.mutants.at(@address))
  prove if is_valid {
    base[@address] == @original.plan()
      and rig.code.ops[@address].decodes(original, rig.machine.registers.pool())
  }

  rig.code.mutate(@address, original, @leader, changes, @riders.members, edit rig.machine.registers)
  spec registers = rig.machine.registers
  spec plan = ops.plan_of(rig.code.ops)
  prove every change: Change {
    if is_valid and ops.is_aboard(change, @leader, changes, @riders.members) {
      machine.keeps_to_runs(plan, false)
        and machine.stands_for(
          plan,
          false,
          trial.alone(@address, change).code,
          registers.pool(),
          registers.spare(),
        )
    }
  } by {
    patch_stands_for(
      base,
      trial.setup.code,
      registers.pool(),
      registers.spare(),
      @address,
      plan[@address],
      change.of(original),
    )
  }
}

// Removes and returns the riders that wouldn't do what the leader does.
inline fn Fork.split_off(edit self, setup: Setup, machine: Machine) -> Lineup {
  spec state = machine.state()
  claim identical(self, Fork { ..old self, riders: @riders, previews: @previews })
  claim every rider in 0..16 {
    result.times(rider) + @riders.times(rider) == (old @riders).times(rider)
  }

  claim result.size > 0 or @riders.members == old @riders.members

  // Those that stay take the leader's step, and those that leave don't.
  claim if machine.is_sound()
      and setup.is_valid(machine.registers.layout())
      and setup.code.get(@address) is some(original)
      and @leader.suits(original) {
    @agrees(setup, state) and every rider, change in setup.mutants.changes_at(@address) {
      every case: Case {
        if has(result.members, rider) {
          state.step(change.of(original), case) != state.step(@leader.of(original), case)
        }
      }
    }
  }

  if @riders.size == 0 { return Lineup.empty() }
  @previews += @riders.size
  changes = setup.mutants.at(@address)
  @riders.split_off(machine.dissent(setup.code[@address], @leader, changes, @riders.members).riders)
}

fn save(machine: Machine, seeker: Seeker) -> Saved {
  var album = Album.new()
  snapshot = machine.save(edit album)
  Saved {
    snapshot,
    album,
    memory: machine.memory.save(),
    seeker,
    state: proof_only(machine.state()),
  }
}
