// The plain way to share a run, for other tests to compare with. A fork is a whole copy of a plain
// machine, it runs every one of its steps, and it ends before its parent goes on.
import ./verdicts { Verdict }
import ./bytecode { Instruction }
import ./cases { Case }
import ./machine { Ending }
import ./mutation { Mutant }
import ./plain { State }

pub data Totals {
  verdicts: List<Verdict>,
  steps_alone: Int = 0,
  steps: Int = 0,
  previews: Int = 0,
  forks: Int = 0,
}

data Setup { code: [Instruction], mutants: [Mutant], case: read Case, step_limit: Int }
data Split { mutants: List<Int>, ending: Ending, steps: Int }

// The original has to pass every test.
pub fn analyze(code: [Instruction], mutants: [Mutant], cases: [Case], step_limit: Int) -> Totals {
  var totals = Totals { verdicts: List.filled(mutants.size, Verdict.never_reached) }
  var sites = List.filled(code.size, List<Int>())
  for id, mutant in mutants { sites[mutant.address].push(id) }
  for index, case in cases {
    setup = Setup { code, mutants, case, step_limit }
    var state = State {}, steps = 0, splits = List<Split>()
    while state.ending is none {
      edit riders = sites[state.at]
      for id in riders {
        if totals.verdicts[id] == :never_reached { totals.verdicts[id] = :never_changed }
      }

      splits.append(split_off(setup, state, steps, code[state.at], edit riders, edit totals))
      state.ending = state.step(code[state.at], case)
      steps += 1
    }

    totals.steps += steps
    totals.steps_alone += (1 + sites.sum(riders => riders.size)) * steps
    for split in splits {
      totals.steps_alone += split.mutants.size * split.steps
      for id in split.mutants {
        if split.ending != :passed {
          totals.verdicts[id] = :caught(index, split.ending)
          continue
        }

        if totals.verdicts[id] == :never_changed { totals.verdicts[id] = :unnoticed(index) }
        sites[mutants[id].address].push(id)
      }
    }
  }

  totals
}

fn after(take state: State, instruction: Instruction, case: Case) -> State {
  state.ending = state.step(instruction, case)
  state
}

// Runs the riders that wouldn't do what the leader does, and returns how their machines ended.
fn split_off(
  setup: Setup,
  state: State,
  steps: Int,
  leader: Instruction,
  edit riders: List<Int>,
  edit totals: Totals,
) -> List<Split> {
  if riders.is_empty() { return [] }
  totals.previews += riders.size
  wanted = after(state, leader, setup.case)
  leaving = riders.filter(id => after(state, setup.mutants[id].instruction, setup.case) != wanted)
  riders.retain(id => not leaving.has(id))
  if leaving.is_empty() { [] } else { run_fork(setup, state, steps, leaving, edit totals) }
}

fn run_fork(
  setup: Setup,
  take state: State,
  inherited_steps: Int,
  take riders: List<Int>,
  edit totals: Totals,
) -> List<Split> {
  leader_id = riders.remove(0)
  leader = setup.mutants[leader_id]
  var steps = inherited_steps, splits = List<Split>()
  loop {
    if state.ending is some(ending) {
      totals.steps += steps - inherited_steps
      totals.forks += 1
      riders.push(leader_id)
      splits.push(Split { mutants: riders, ending, steps })
      return splits
    }

    if steps == setup.step_limit {
      state.ending = :out_of_steps
    } else if state.at == setup.code.size {
      state.ending = :crashed(:no_instruction)
    } else if state.at == leader.address {
      splits.append(split_off(setup, state, steps, leader.instruction, edit riders, edit totals))
      state.ending = state.step(leader.instruction, setup.case)
      steps += 1
    } else {
      state.ending = state.step(setup.code[state.at], setup.case)
      steps += 1
    }
  }
}
