// What it means to run a program alone, for claims to use. It's README.md's table of instructions,
// on a machine that has no pages, banks, previews or ops. None of this is built.
import ../bytecode { Instruction, Opcode, Operand, Register }
import ../cases { Case }
import ../machine { Ending }

pub const register_count = 1 << 32
const word_count = 1_048_576
const max_call_depth = 65_536

pub spec fn fits(value: Int) -> Bool { Int.min_value() <= value <= Int.max_value() }

// All that can affect the rest of a run.
pub spec data State {
  at: Int = 0,
  steps: Int = 0,
  registers: List<Int>,
  memory: List<Int>,
  returns: List<Int> = [],
  inputs_read: Int = 0,
  outputs_printed: Int = 0,
  ending: Ending? = none,
}

pub spec fn zeros(count: Int) -> [Int] {
  opaque

  claim result.size == max(count, 0) and every value in result { value == 0 }

  if count <= 0 { [] } else { zeros(count - 1) + [0] }
}

pub spec fn start() -> State {
  State { registers: zeros(register_count), memory: zeros(word_count) }
}

pub spec fn State.register(self, register: Int) -> Int { @registers.get(register) else 0 }

pub spec fn State.word(self, location: Int) -> Int { @memory.get(location) else 0 }

pub spec fn State.value(self, operand: Operand) -> Int {
  if operand.register == 0 { operand.constant } else { @register(operand.register) }
}

pub spec fn State.end(self, ending: Ending) -> State { State { ..self, ending } }

pub spec fn State.set(self, register: Register, value: Int) -> State {
  if not fits(value) { return @end(:crashed(:overflow)) }
  if register >= @registers.size { return self }
  State { ..self, registers: @registers.with_item_at(register, value) }
}

pub spec fn State.store(self, location: Int, value: Int) -> State {
  if not 0 <= location < @memory.size { return self }
  State { ..self, memory: @memory.with_item_at(location, value) }
}

pub spec fn State.input(self, register: Register, case: Case) -> State {
  value = case.inputs.item(@inputs_read) else return @end(:crashed(:no_input))
  State { ..@set(register, value), inputs_read: @inputs_read + 1 }
}

pub spec fn State.output(self, value: Int, case: Case) -> State {
  if not fits(value) { return @end(:crashed(:overflow)) }
  expected = case.outputs.get(@outputs_printed) else return @end(:extra_output(value))
  if value != expected { return @end(:wrong_output(value, expected)) }
  State { ..self, outputs_printed: @outputs_printed + 1 }
}

pub spec fn State.call(self, target: Int) -> State {
  if @returns.size == max_call_depth { return @end(:crashed(:calls_too_deep)) }
  State { ..self, at: target, returns: @returns + [@at] }
}

pub spec fn State.ret(self) -> State {
  at = @returns.last() else return @end(:crashed(:no_caller))
  State { ..self, at, returns: @returns[..@returns.size - 1] }
}

pub spec fn State.halt(self, case: Case) -> State {
  expected = case.outputs.get(@outputs_printed) else return @end(:passed)
  @end(:missing_output(expected))
}

pub spec fn jumps(opcode: Opcode, a: Int, b: Int) -> Bool {
  (a < b and opcode is :jump | :bne | :blt | :ble)
    or (a == b and opcode is :jump | :beq | :ble | :bge)
    or (a > b and opcode is :jump | :bne | :bgt | :bge)
}

// The state after a nop.
pub spec fn State.moved_on(self) -> State { State { ..self, at: @at + 1, steps: @steps + 1 } }

pub spec fn State.step(self, instruction: Instruction, case: Case) -> State {
  opaque

  claim result.steps == @steps + 1
  claim result.registers.size == @registers.size and result.memory.size == @memory.size

  Instruction { opcode, destination, target, .. } = instruction
  (a, b, next) = (@value(instruction.first), @value(instruction.second), @moved_on())
  match opcode {
    :nop => next
    :set => next.set(destination, a)
    :add => next.set(destination, a + b)
    :sub => next.set(destination, a - b)
    :mul => next.set(destination, a * b)
    :div | :rem if b == 0 => next.end(:crashed(:division_by_zero))
    :div => next.set(destination, a / b)
    :rem => next.set(destination, a % b)
    :min => next.set(destination, if a < b { a } else { b })
    :max => next.set(destination, if a < b { b } else { a })
    :beq | :bne | :blt | :ble | :bgt | :bge | :jump => if jumps(opcode, a, b) {
      State { ..next, at: target }
    } else {
      next
    }
    :call => next.call(target)
    :ret => next.ret()
    :load | :store if not 0 <= a < word_count => next.end(:crashed(:bad_location))
    :load => next.set(destination, @word(a))
    :store => next.store(a, b)
    :input => next.input(destination, case)
    :output => next.output(a, case)
    :halt => next.halt(case)
  }
}

// One program, running alone on one test.
pub spec data Run { code: List<Instruction>, case: Case }

// It stays as it is once the run has ended, or has gone past the last instruction.
pub spec fn Run.next(self, state: State) -> State {
  instruction = @code.get(state.at) else return state
  if state.ending is none { state.step(instruction, @case) } else { state }
}

pub spec fn Run.after(self, steps: Int) -> State {
  claim 0 <= result.steps <= max(steps, 0)
  claim result.registers.size == register_count and result.memory.size == word_count

  if steps <= 0 { start() } else { @next(@after(steps - 1)) }
}

// Whether the run comes to just this state.
pub spec fn Run.has(self, state: State) -> Bool { @after(state.steps) == state }

// How the run ends under a step limit, and after how many steps.
pub spec fn Run.outcome(self, limit: Int) -> (Ending, Int) {
  last = @after(limit)
  (
    last.ending else if last.steps < limit { :crashed(:no_instruction) } else { :out_of_steps },
    last.steps,
  )
}

// Whether it runs the instruction at this address.
pub spec fn Run.reaches(self, address: Int, limit: Int) -> Bool {
  any step in 0..limit { @after(step).at == address and @after(step).ending is none }
}

// Whether its state ever differs from the other's.
pub spec fn Run.differs_from(self, other: Run, limit: Int) -> Bool {
  any steps in 0..=limit { @after(steps) != other.after(steps) }
}
