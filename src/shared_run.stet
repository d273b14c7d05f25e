// Runs one test once, for the original program and all of its mutants together.
//
// A machine runs the code of one *leader*, and carries *riders*: mutants that would have been in
// exactly its state if they'd run alone. The first machine's leader is the original. Before a
// machine runs an instruction, it previews what each rider would do there. Those that would do
// something else leave together on a copy of the machine, where one of them leads and the rest
// ride. The copy is made before the step, so any that disagree with their new leader leave again at
// once.
import parallel
import ./bytecode { Instruction }
import ./cases { Case }
import ./machine { Ending, Machine, StepLimit, same_state }
import ./mutation { Mutant, MutantId }

pub data Setup { code: [Instruction], mutants: [Mutant], case: read Case, step_limit: StepLimit }

// How a machine that split off ended. Its steps count from the start of the test.
pub data Split { mutants: List<MutantId>, ending: Ending, steps: Int }

// The work that was really done. A preview is not a step, so it's counted apart.
pub data Work { steps: Int = 0, previews: Int = 0, forks: Int = 0 }

pub fn Work.add(edit self, other: Work) {
  @steps += other.steps
  @previews += other.previews
  @forks += other.forks
}

pub data Findings { splits: List<Split> = [], work: Work = Work {} }

fn Findings.add(edit self, take other: Findings) {
  @work.add(other.work)
  @splits.append(take other.splits)
}

// The mutants that no split names did just what the original did.
pub data SharedRun { ending: Ending, steps: Int, findings: Findings }

// An address's riders are the mutants of its instruction that the first machine carries.
pub data Site { riders: List<MutantId> = [], was_reached: Bool = false }

// A machine that's about to run the instruction which all of these mutants replace.
type Fork { machine: Machine, mutants: List<MutantId> }

// Forks wait until there are enough to keep every core busy. They keep the original's old pages
// alive meanwhile, so they can't all wait for the end of the test.
const batch_size = 64

// Marks each site that the original reaches, and removes the riders that split off.
pub fn run(setup: Setup, take machine: Machine, edit sites: [Site]) -> SharedRun {
  var findings = Findings {}, waiting = List<Fork>()
  loop {
    ending = run_original(setup, edit machine, edit sites, edit waiting, edit findings.work)
    for more in take parallel.map(waiting, fork => run_fork(setup, fork)) { findings.add(more) }
    waiting.clear()
    if ending is some(last) {
      findings.work.steps += machine.steps
      return SharedRun { ending: last, steps: machine.steps, findings }
    }
  }
}

// Runs until the test ends, or returns none when a whole batch of forks is waiting.
fn run_original(
  setup: Setup,
  edit machine: Machine,
  edit sites: [Site],
  edit waiting: List<Fork>,
  edit work: Work,
) -> Ending? {
  while waiting.size < batch_size {
    if machine.obstacle(setup.code, setup.step_limit) is some(ending) { return ending }
    original = setup.code[machine.at]
    edit site = sites[machine.at]
    site.was_reached = true
    work.previews += site.riders.size
    if split_off(edit machine, original, edit site.riders, setup.mutants) is some(fork) {
      waiting.push(fork)
    }

    if machine.step(original, setup.case) is some(ending) { return ending }
  }

  none
}

// All of a fork's mutants replace the same instruction, so it runs at full speed everywhere else.
// Each level of the recursion has fewer of that instruction's dozen or so mutants.
fn run_fork(setup: Setup, take fork: Fork) -> Findings {
  var machine = take fork.machine, riders = take fork.mutants, findings = Findings {}
  leader_id = riders.remove(0)
  leader = setup.mutants[leader_id]
  inherited_steps = machine.steps
  loop {
    findings.work.previews += riders.size
    if split_off(edit machine, leader.instruction, edit riders, setup.mutants) is some(next) {
      findings.add(run_fork(setup, next))
    }

    ending = machine.step(leader.instruction, setup.case)
      else machine.run_to(leader.address, setup.code, setup.case, setup.step_limit)
      else continue

    riders.push(leader_id)
    findings.splits.push(Split { mutants: riders, ending, steps: machine.steps })
    findings.work.add(Work { steps: machine.steps - inherited_steps, forks: 1 })
    return findings
  }
}

// Moves the riders that wouldn't do what the leader does to a new machine, if there are any.
inline fn split_off(
  edit machine: Machine,
  leader: Instruction,
  edit riders: List<MutantId>,
  mutants: [Mutant],
) -> Fork? {
  spec before = old machine
  spec wanted = before.preview(leader)
  claim same_state(machine, before)

  // Every rider that stays agrees with the leader, and every one that leaves doesn't.
  claim every id in riders { before.preview(mutants[id].instruction) == wanted }
  claim if result is some(fork) {
    every id in fork.mutants { before.preview(mutants[id].instruction) != wanted }
  }

  // No rider is lost, and those that leave take the state that they were in.
  claim match result {
    some(fork) =>
      same_state(fork.machine, before) and is_permutation(riders + fork.mutants, old riders)
    none => riders == old riders
  }

  if riders.is_empty() { return none }
  change = machine.preview(leader)
  if riders.all(id => machine.preview(mutants[id].instruction) == change) { return none }
  var staying = List<MutantId>(), leaving = List<MutantId>()
  for id in riders {
    if machine.preview(mutants[id].instruction) == change {
      staying.push(id)
    } else {
      leaving.push(id)
    }
  }

  riders = staying
  Fork { machine: machine.fork(), mutants: leaving }
}
