// A slow and obvious machine, for other tests to compare with. It shares no code with the real one,
// and has no pages, effects or forks.
import ./bytecode { Instruction, Opcode, Operand }
import ./cases { Case }
import ./machine { Ending }

// Registers and words that hold zero are left out, so that == compares what a program could see.
pub data State {
  at: Int = 0,
  registers: Map<Int, Int> = Map(),
  words: Map<Int, Int> = Map(),
  returns: List<Int> = [],
  inputs_read: Int = 0,
  printed: List<Int> = [],
  ending: Ending? = none,
}

// Returns the state after each step, and how the run ended.
pub fn run(code: [Instruction], case: Case, step_limit: Int) -> (List<State>, Ending) {
  var history = List<State>(), state = State {}
  while history.size < step_limit {
    instruction = code.get(state.at) else return (history, :crashed(:no_instruction))
    state.ending = state.step(instruction, case)
    history.push(state)
    if state.ending is some(ending) { return (history, ending) }
  }

  (history, :out_of_steps)
}

fn put(edit cells: Map<Int, Int>, key: Int, value: Int) {
  if value == 0 { _ = cells.swap_remove(key) } else { cells[key] = value }
}

fn State.value(self, operand: Operand) -> Int {
  if operand.register == 0 { operand.constant } else { @registers.get(operand.register) else 0 }
}

pub fn State.step(edit self, instruction: Instruction, case: Case) -> Ending? {
  (a, b) = (@value(instruction.first), @value(instruction.second))
  opcode = instruction.opcode
  @at += 1
  if opcode is :load | :store and not 0 <= a < 1_048_576 { return :crashed(:bad_location) }
  if opcode is :div | :rem and b == 0 { return :crashed(:division_by_zero) }
  match opcode {
    :nop => {}
    :set => put(edit @registers, instruction.destination, a)
    :add | :sub | :mul | :div | :rem | :min | :max => {
      value = Int.of(calculate(opcode, a, b)) else return :crashed(:overflow)
      put(edit @registers, instruction.destination, value)
    }
    :beq | :bne | :blt | :ble | :bgt | :bge | :jump => if is_taken(opcode, a, b) {
      @at = instruction.target
    }
    :call => {
      if @returns.size >= 65_536 { return :crashed(:calls_too_deep) }
      @returns.push(@at)
      @at = instruction.target
    }
    :ret => @at = @returns.pop() else return :crashed(:no_caller)
    :load => put(edit @registers, instruction.destination, @words.get(a) else 0)
    :store => put(edit @words, a, b)
    :input => {
      value = case.inputs.get(@inputs_read) else return :crashed(:no_input)
      put(edit @registers, instruction.destination, value)
      @inputs_read += 1
    }
    :output => {
      @printed.push(a)
      if @printed.size > case.outputs.size { return :extra_output(a) }
      if @printed != case.outputs[..@printed.size] {
        return :wrong_output(a, case.outputs[@printed.size - 1])
      }
    }
    :halt if @printed == case.outputs => return :passed
    :halt => return :missing_output(case.outputs[@printed.size])
  }

  none
}

fn calculate(opcode: Opcode, a: i128, b: i128) -> i128 {
  match opcode {
    :add => a + b
    :sub => a - b
    :mul => a * b
    :div => a / b
    :rem => a - a / b * b
    :min => if a < b { a } else { b }
    :max => if a < b { b } else { a }
    else => panic("{opcode.name} isn't arithmetic")
  }
}

fn is_taken(opcode: Opcode, a: Int, b: Int) -> Bool {
  (a < b and opcode is :jump | :bne | :blt | :ble)
    or (a == b and opcode is :jump | :beq | :ble | :bge)
    or (a > b and opcode is :jump | :bne | :bgt | :bge)
}

// Returns the case with the outputs that the code really prints, as far as it gets.
pub fn record(code: [Instruction], take case: Case, step_limit: Int) -> Case {
  while run(code, case, step_limit).1 is :extra_output(printed) { case.outputs.push(printed) }
  case
}

// Says how many steps the code takes to halt, and adds what it prints to the case. It keeps no
// history, so it suits longer runs.
pub fn record_halting(code: [Instruction], edit case: Case, step_limit: Int) -> Int? {
  var state = State {}
  for steps in 1..=step_limit {
    match state.step(try code.get(state.at), case) {
      none => {}
      some(:extra_output(printed)) => case.outputs.push(printed)
      some(:passed) => return steps
      some(_) => return none
    }
  }

  none
}
