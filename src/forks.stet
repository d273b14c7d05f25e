// Runs the mutants that departed from a recording.
//
// Those that left together share a machine, where one of them *leads* and the rest ride. The
// machine starts just before the step where they left, so any that disagree with their new leader
// leave again at once.
import ./bytecode { Address }
import ./cases { Case }
import ./lineup { Lineup }
import ./machine { Ending, Machine, Snapshot }
import ./memory { SavedMemory }
import ./mutation { Change }
import ./recording { Departure, Recording, Setup }

// How a machine that split off ended. Its steps count from the start of the test.
pub data Split { address: Address, mutants: Lineup, ending: Ending, steps: Int }

// The work of sharing a run. A preview is not a step, so it's counted apart.
pub data Work { steps: Int = 0, previews: Int = 0, forks: Int = 0 }

pub fn Work.add(edit self, other: Work) {
  @steps += other.steps
  @previews += other.previews
  @forks += other.forks
}

pub data Findings { splits: List<Split> = [], work: Work = Work {} }

pub data Trial { setup: read Setup, case: read Case, recording: read Recording }

// The state in which riders left a fork.
type Saved { snapshot: Snapshot, words: List<Int>, memory: SavedMemory }

type Branching { riders: Lineup, saved: Saved }

// Runs the riders, and the forks that split off from theirs. A fork's split comes after those of
// its own forks. The machine's memory has to have inherited the recording's history.
pub fn Trial.run(
  self,
  edit machine: Machine,
  departure: Departure,
  riders: Lineup,
  edit findings: Findings,
) {
  @run_fork(edit machine, departure, none, riders, edit findings)
}

// Each level of the recursion has fewer of the instruction's dozen or so mutants.
fn Trial.run_fork(
  self,
  edit machine: Machine,
  departure: Departure,
  start: read Saved?,
  take riders: Lineup,
  edit findings: Findings,
) {
  if start is some(saved) {
    machine.restore(saved.snapshot, saved.words)
    machine.memory.restore(saved.memory)
  } else {
    @go_to(edit machine, departure)
  }

  address = departure.address
  inherited_steps = machine.steps
  leader = riders.pop_first()
  change = @setup.mutants.at(address)[leader]
  left_at_once = @split_off(machine, change, edit riders, edit findings.work)
  var later = List<Branching>()
  ending = @run_to_end(edit machine, change, edit riders, edit later, edit findings.work)
  riders.push(leader)
  split = Split { address, mutants: riders, ending, steps: machine.steps }
  findings.work.add(Work { steps: split.steps - inherited_steps, forks: 1 })

  if left_at_once.size > 0 {
    @run_fork(edit machine, departure, start, left_at_once, edit findings)
  }

  for branching in later {
    @run_fork(edit machine, departure, branching.saved, branching.riders, edit findings)
  }

  findings.splits.push(split)
}

fn Trial.go_to(self, edit machine: Machine, departure: Departure) {
  machine.restore(@recording.checkpoints[departure.checkpoint], @recording.words)
  machine.memory.rewind(departure.checkpoint)
  while machine.steps < departure.steps { _ = machine.step(@setup.code[machine.at], @case) }
}

// The machine starts at the leader's instruction, where its riders have already been previewed.
fn Trial.run_to_end(
  self,
  edit machine: Machine,
  leader: Change,
  edit riders: Lineup,
  edit later: List<Branching>,
  edit work: Work,
) -> Ending {
  Setup { code, step_limit, .. } = @setup
  address = machine.at
  loop {
    if machine.step_changed(code[address], leader, @case) is some(ending) { return ending }
    if machine.run_to(address, code, @case, step_limit) is some(ending) { return ending }
    leaving = @split_off(machine, leader, edit riders, edit work)
    if leaving.size > 0 {
      later.push(Branching { riders: leaving, saved: save(machine) })
    }
  }
}

// Removes and returns the riders that wouldn't do what the leader does.
inline fn Trial.split_off(
  self,
  machine: Machine,
  leader: Change,
  edit riders: Lineup,
  edit work: Work,
) -> Lineup {
  if riders.size == 0 { return Lineup.empty() }
  work.previews += riders.size
  changes = @setup.mutants.at(machine.at)
  riders.split_off(machine.dissenters(@setup.code[machine.at], leader, changes, riders.members))
}

fn save(machine: Machine) -> Saved {
  var words = List<Int>()
  snapshot = machine.save(edit words)
  Saved { snapshot, words, memory: machine.memory.save() }
}
