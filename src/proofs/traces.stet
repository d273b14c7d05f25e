// What each step of a run reads and writes, and some facts about runs. None of this is built.
import ../bytecode { Instruction, Opcode, Register }
import ../history { word_count }
import ../machine { Ending }
import ../ops
import ../registers { is_small }
import ./model { Run, State }

// The word that the instruction would read or write, if it has this opcode.
pub spec fn location_in(state: State, instruction: Instruction, opcode: Opcode) -> Int? {
  location = state.value(instruction.first)
  if instruction.opcode == opcode and 0 <= location < word_count { location } else { none }
}

// Steps count from 0, so step n starts from `run.after(n)`.
pub spec fn instruction_of(run: Run, step: Int) -> Instruction {
  run.code.get(run.after(step).at) else Instruction { opcode: :nop }
}

pub spec fn loaded(run: Run, step: Int) -> Int? {
  location_in(run.after(step), instruction_of(run, step), :load)
}

pub spec fn stored(run: Run, step: Int) -> Int? {
  location_in(run.after(step), instruction_of(run, step), :store)
}

pub spec fn stores_to(run: Run, location: Int, first: Int, end: Int) -> Bool {
  any step in first..end { stored(run, step) == location }
}

// Whether it's a sum that's too large for a fork to carry a difference past.
pub spec fn is_immodest(instruction: Instruction, after: State) -> Bool {
  instruction.opcode is :add | :sub and not is_small(after.register(instruction.destination))
}

// Whether a machine that had another value in the register might take the step differently.
pub spec fn touches(run: Run, step: Int, register: Register) -> Bool {
  instruction = instruction_of(run, step)
  ops.needs(instruction, register)
    or (register == instruction.destination and is_immodest(instruction, run.after(step + 1)))
}

// A run that has taken this many steps took each of the earlier ones.
pub proof fn came_this_far(run: Run, steps: Int) {
  require run.after(steps).steps == steps
  claim every step in 0..steps {
    state = run.after(step)
    state.steps == step and state.ending is none and 0 <= state.at < run.code.size
  }

  if steps > 0 { came_this_far(run, steps - 1) }
}

pub proof fn stays_ended(run: Run, steps: Int, limit: Int) {
  require 0 <= steps <= limit, run.next(run.after(steps)) == run.after(steps)
  claim run.after(limit) == run.after(steps)
}

pub proof fn outcome_is_ending(run: Run, state: State, limit: Int) {
  require run.has(state), state.steps <= limit
  claim if state.ending is some(ending) { run.outcome(limit) == (ending, state.steps) }
  claim if state.ending is none and state.steps < limit and state.at >= run.code.size {
    run.outcome(limit) == (Ending.crashed(:no_instruction), state.steps)
  }

  if run.next(state) == state { stays_ended(run, state.steps, limit) }
}

pub proof fn outcome_is_late(run: Run, state: State, limit: Int) {
  require run.has(state), 0 <= limit <= state.steps, state.ending is none or limit < state.steps
  claim run.outcome(limit) == (Ending.out_of_steps, limit)

  came_this_far(run, state.steps)
}

// Whether the two have the same state after each of these numbers of steps.
pub spec fn agree(run: Run, other: Run, first: Int, last: Int) -> Bool {
  every steps in first..=last { run.after(steps) == other.after(steps) }
}

pub proof fn unstored_word_stays(run: Run, location: Int, first: Int, end: Int) {
  require 0 <= first <= end, not stores_to(run, location, first, end)
  claim run.after(end).word(location) == run.after(first).word(location)
  decreases end - first

  if first < end {
    unstored_word_stays(run, location, first, end - 1)
    prove stored(run, end - 1) != location
    unfold run.after(end - 1).step(instruction_of(run, end - 1), run.case)
  }
}

// Each of the ways in which a machine can tell how its run ends.
pub spec fn tells_outcome(run: Run, state: State, limit: Int) -> Bool {
  outcome = run.outcome(limit)
  if state.ending is some(ending) {
    return state.steps > limit or outcome == (ending, state.steps)
  }

  if state.steps >= limit { return outcome == (Ending.out_of_steps, limit) }
  state.at < run.code.size or outcome == (Ending.crashed(:no_instruction), state.steps)
}

pub proof fn outcome_is_known(run: Run, state: State, limit: Int) {
  require run.has(state), limit >= 0
  claim tells_outcome(run, state, limit)

  if state.steps <= limit { outcome_is_ending(run, state, limit) }
  if state.ending is none and state.steps >= limit { outcome_is_late(run, state, limit) }
}
