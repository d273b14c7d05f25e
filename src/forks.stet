// Runs the mutants that departed from a recording.
//
// Those that left together share a machine, where one of them *leads* and the rest ride. The
// machine starts just before the step where they left, so any that disagree with their new leader
// leave again at once.
import ./bytecode { Address }
import ./cases { Case }
import ./lineup { Lineup }
import ./machine { Ending, Machine, Snapshot }
import ./memory { SavedMemory }
import ./mutation { Change }
import ./ops { Op }
import ./recording { Departure, Recording, Rig, Setup }
import ./shortcuts { Seeker }

// How a machine that split off ended. Its steps count from the start of the test.
pub data Split { address: Address, mutants: Lineup, ending: Ending, steps: Int }

// The work of sharing a run. A preview is not a step, so it's counted apart.
pub data Work { steps: Int = 0, previews: Int = 0, forks: Int = 0 }

pub fn Work.add(edit self, other: Work) {
  @steps += other.steps
  @previews += other.previews
  @forks += other.forks
}

pub data Findings { splits: List<Split> = [], work: Work = Work {} }

pub spec fn times_in(splits: [Split], rider: Int) -> Int {
  splits.sum(split => split.mutants.times(rider))
}

// Whether each of the riders is in just one of the splits that have been added, and no other is.
pub spec fn Findings.adds_once(self, before: Findings, riders: Lineup) -> Bool {
  every rider in 0..16 {
    times_in(@splits, rider) == times_in(before.splits, rider) + riders.times(rider)
  }
}

pub data Trial { setup: read Setup, case: read Case, recording: read Recording }

// The state in which riders left a fork.
type Saved { snapshot: Snapshot, words: List<Int>, memory: SavedMemory, seeker: Seeker }

type Branching { riders: Lineup, saved: Saved }

// Runs the riders, and the forks that split off from theirs. A fork's split comes after those of
// its own forks. The machine's memory has to have inherited the recording's history.
pub fn Trial.run(
  self,
  edit rig: Rig,
  departure: Departure,
  riders: Lineup,
  edit findings: Findings,
) {
  // No rider is lost or doubled, however often they split.
  claim findings.adds_once(old findings, riders)

  if shortcuts.is_dead_store(@recording, departure) {
    @pass_dead_store(departure, riders, edit findings)
  } else {
    @run_fork(edit rig, departure, none, riders, edit findings)
  }
}

// Splits the riders as `run_fork` would, where each fork is sure to end as the original did. Two
// mutants of a store only agree if neither changes anything.
fn Trial.pass_dead_store(self, departure: Departure, take riders: Lineup, edit findings: Findings) {
  claim findings.adds_once(old findings, riders)

  leader = riders.pop_first()
  steps = @recording.steps
  findings.work.add(Work { steps: steps - departure.steps, previews: riders.size, forks: 1 })
  agreeing = if departure.idle & lineup.only(leader) == 0 { 0 } else { departure.idle }
  leaving = riders.split_off(~agreeing)
  if leaving.size > 0 { @pass_dead_store(departure, leaving, edit findings) }
  riders.push(leader)
  findings.splits.push(Split {
    address: departure.address,
    mutants: riders,
    ending: :passed,
    steps,
  })
}

// Each level of the recursion has fewer of the instruction's dozen or so mutants.
fn Trial.run_fork(
  self,
  edit rig: Rig,
  departure: Departure,
  start: read Saved?,
  take riders: Lineup,
  edit findings: Findings,
) {
  claim findings.adds_once(old findings, riders)

  spec everyone = riders
  seeker = if start is some(saved) {
    rig.machine.restore(saved.snapshot, saved.words)
    rig.machine.memory.restore(saved.memory)
    saved.seeker
  } else {
    @go_to(edit rig.machine, departure)
    Seeker.new(@recording, departure)
  }

  address = departure.address
  (original, inherited_steps) = (rig.code.ops[address], rig.machine.steps)
  leader = riders.pop_first()
  var fork = Fork { address, original, leader: @setup.mutants.at(address)[leader], riders, seeker }
  left_at_once = fork.split_off(@setup, rig.machine)
  (ending, steps) = fork.run(self, edit rig)
  rig.code.unmutate(address, original)
  findings.work.add(Work { steps: steps - inherited_steps, previews: fork.previews, forks: 1 })
  if left_at_once.size > 0 {
    @run_fork(edit rig, departure, start, left_at_once, edit findings)
  }

  for done, branching in fork.later {
    invariant every rider in 0..16 {
      times_in(findings.splits, rider)
        == times_in(old findings.splits, rider)
          + left_at_once.times(rider)
          + times_later(fork.later[..done], rider)
    }

    @run_fork(edit rig, departure, branching.saved, branching.riders, edit findings)
  }

  prove times_later(fork.later, leader) >= 0 and fork.times(leader) == 0
  fork.riders.push(leader)
  findings.splits.push(Split { address, mutants: fork.riders, ending, steps })
}

fn Trial.go_to(self, edit machine: Machine, departure: Departure) {
  machine.restore(@recording.checkpoints[departure.checkpoint], @recording.words)
  machine.memory.rewind(departure.checkpoint)
  while machine.steps < departure.steps { _ = machine.step(@setup.code[machine.at], @case) }
}

// All of a fork's mutants replace the same instruction, so it runs at full speed everywhere else.
type Fork {
  address: Address,
  original: Op,
  leader: Change,
  riders: Lineup,
  seeker: Seeker,
  previews: Int = 0,
  later: List<Branching> = [],
}

spec fn times_later(later: [Branching], rider: Int) -> Int {
  later.sum(each => each.riders.times(rider))
}

spec fn Fork.times(self, rider: Int) -> Int { @riders.times(rider) + times_later(@later, rider) }

spec fn Fork.is_sequel_of(self, before: Fork) -> Bool {
  @address == before.address
    and @leader == before.leader
    and @original == before.original
    and every rider in 0..16 { @times(rider) == before.times(rider) }
}

// The machine starts at the leader's instruction, where its riders have already been previewed.
// Returns how it ended, and after how many steps.
fn Fork.run(edit self, trial: Trial, edit rig: Rig) -> (Ending, Int) {
  claim @is_sequel_of(old self)

  Trial { setup, case, recording } = trial
  limit = setup.step_limit
  var ending = rig.machine.step_changed(setup.code[@address], @leader, case)
  if ending is none { @patch(setup, edit rig) }
  loop {
    invariant @is_sequel_of(old self)

    if ending is some(last) { return (last, min(rig.machine.steps, limit)) }  // Sprints overshoot.
    due = min(@seeker.due(recording) else limit, limit)
    rig.machine.sprint(edit rig.code, case, due)
    @previews += @riders.size * rig.code.take_visits(@address)
    if due <= rig.machine.steps < limit
        and @seeker.try_to_skip(recording, edit rig.machine, edit rig.differences) is some(steps) {
      return if steps <= limit { (:passed, steps) } else { (:out_of_steps, limit) }
    }

    ending = rig.machine.obstacle(setup.code, limit) else @step(trial, edit rig)
  }
}

fn Fork.step(edit self, trial: Trial, edit rig: Rig) -> Ending? {
  claim @is_sequel_of(old self)

  instruction = trial.setup.code[rig.machine.at]
  if rig.machine.at != @address { return rig.machine.step(instruction, trial.case) }
  leaving = @split_off(trial.setup, rig.machine)
  if leaving.size > 0 {
    @later.push(Branching { riders: leaving, saved: save(rig.machine, @seeker) })
    rig.code.unmutate(@address, @original)
    @patch(trial.setup, edit rig)
  }

  rig.machine.step_changed(instruction, @leader, trial.case)
}

fn Fork.patch(self, setup: Setup, edit rig: Rig) {
  (original, changes) = (setup.code[@address], setup.mutants.at(@address))
  rig.code.mutate(@address, original, @leader, changes, @riders.members, edit rig.machine.registers)
}

// Removes and returns the riders that wouldn't do what the leader does.
inline fn Fork.split_off(edit self, setup: Setup, machine: Machine) -> Lineup {
  claim every rider in 0..16 {
    result.times(rider) + @riders.times(rider) == (old @riders).times(rider)
  }

  if @riders.size == 0 { return Lineup.empty() }
  @previews += @riders.size
  changes = setup.mutants.at(@address)
  @riders.split_off(machine.dissent(setup.code[@address], @leader, changes, @riders.members).riders)
}

fn save(machine: Machine, seeker: Seeker) -> Saved {
  var words = List<Int>()
  snapshot = machine.save(edit words)
  Saved { snapshot, words, memory: machine.memory.save(), seeker }
}
