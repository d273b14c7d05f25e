// Why a mutant that's back in the original's place may skip ahead. None of this is built.
import ../bytecode { Instruction, Register }
import ../cases { Case }
import ../frames { Location }
import ../ops
import ../registers { is_small }
import ./model { Run, State }
import ./traces

// Whether the two could differ only in their registers, memory and steps.
pub spec fn is_in_place(fork: State, original: State) -> Bool {
  (fork.at, fork.inputs_read, fork.outputs_printed)
      == (original.at, original.inputs_read, original.outputs_printed)
    and fork.returns == original.returns
    and fork.ending == original.ending
}

// Whether the two differ at most in the instruction at this address.
pub spec fn is_variant(mutant: Run, original: Run, address: Int) -> Bool {
  mutant.case == original.case
    and mutant.code.size == original.code.size
    and every at, instruction in original.code { at == address or mutant.code[at] == instruction }
}

pub spec fn avoids(run: Run, address: Int, first: Int, end: Int) -> Bool {
  every step in first..end { run.after(step).at != address }
}

pub spec fn lead_in(register: Register, fork: State, original: State) -> Int {
  fork.register(register) - original.register(register)
}

// Whether these steps of the original's have no use for anything in which the fork differs from it
// when they begin, apart from adding to a total.
pub spec fn ignores(original: Run, fork: State, first: Int, end: Int) -> Bool {
  start = original.after(first)
  is_in_place(fork, start)
    and lead_in(0, fork, start) == 0
    and (every register: Register { is_small(lead_in(register, fork, start)) })
    and every step in first..end {
      (every register: Register {
        if traces.touches(original, step, register) { lead_in(register, fork, start) == 0 }
      })
        and (traces.loaded(original, step) is not some(location)
          or fork.word(location) == start.word(location))
    }
}

// Whether it's the original's state at `end`, with the differences that the fork had at `first`,
// less the words that the original has written since.
pub spec fn is_carried(state: State, original: Run, fork: State, first: Int, end: Int) -> Bool {
  (start, last) = (original.after(first), original.after(end))
  is_in_place(state, last)
    and state.steps == fork.steps + end - first
    and (every register: Register {
      lead_in(register, state, last) == lead_in(register, fork, start)
    })
    and every location: Location {
      if traces.stores_to(original, location, first, end) {
        state.word(location) == last.word(location)
      } else {
        state.word(location) == fork.word(location) and last.word(location) == start.word(location)
      }
    }
}

spec fn has_full_size(state: State) -> Bool {
  state.registers.size == model.register_count and state.memory.size == 1_048_576
}

// A running total can't overflow in the fork, as the original's sum and the difference are small.
proof fn repeats_step(fork: State, state: State, instruction: Instruction, case: Case) {
  spec forked = fork.step(instruction, case)
  spec next = state.step(instruction, case)
  spec written = traces.location_in(state, instruction, :store)

  require has_full_size(fork), has_full_size(state), is_in_place(fork, state)
  require state.ending is none, next.ending is not some(:crashed(_))
  require lead_in(0, fork, state) == 0, is_small(lead_in(instruction.destination, fork, state))
  require every register: Register {
    if ops.needs(instruction, register)
        or (register == instruction.destination and traces.is_immodest(instruction, next)) {
      lead_in(register, fork, state) == 0
    }
  }

  require traces.location_in(state, instruction, :load) is not some(location)
    or fork.word(location) == state.word(location)

  claim is_in_place(forked, next)
  claim every register: Register {
    lead_in(register, forked, next) == lead_in(register, fork, state)
  }

  claim every location: Location {
    if location == written {
      forked.word(location) == next.word(location)
    } else {
      forked.word(location) == fork.word(location) and next.word(location) == state.word(location)
    }
  }

  // Of the registers that it names, only a running total may differ.
  Instruction { destination, first, second, .. } = instruction
  prove lead_in(destination, fork, state) == 0 or ops.is_total(instruction, destination)
  prove lead_in(first.register, fork, state) == 0 or ops.is_total(instruction, first.register)
  prove lead_in(second.register, fork, state) == 0 or ops.is_total(instruction, second.register)
}

// Running every step ends as skipping them does.
pub proof fn skipping_is_running(
  mutant: Run,
  original: Run,
  address: Int,
  fork: State,
  first: Int,
  end: Int,
) {
  require is_variant(mutant, original, address), mutant.has(fork), 0 <= first <= end
  require original.after(end).steps == end, original.after(end).ending is not some(:crashed(_))
  require avoids(original, address, first, end), ignores(original, fork, first, end)
  claim is_carried(mutant.after(fork.steps + end - first), original, fork, first, end)
  decreases end - first

  traces.came_this_far(original, end)
  if first < end {
    skipping_is_running(mutant, original, address, fork, first, end - 1)
    (before, state) = (mutant.after(fork.steps + end - 1 - first), original.after(end - 1))
    instruction = traces.instruction_of(original, end - 1)
    prove original.after(end) == state.step(instruction, original.case)
    prove mutant.after(fork.steps + end - first) == before.step(instruction, original.case)
    repeats_step(before, state, instruction, original.case)
  }
}

pub spec fn passes(run: Run, steps: Int) -> Bool {
  run.after(steps).steps == steps and run.after(steps).ending == :passed
}
