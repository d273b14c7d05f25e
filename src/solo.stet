// The machine that --verify runs each mutant on. It shares no code with the one that it checks, and
// has no pages, previews or ops. Every run gets a new one, so nothing is left over from another.
import ./bytecode { Instruction, Operand }
import ./cases { Case }
import ./machine { Ending }

const word_count = 1_048_576
const max_call_depth = 65_536

pub type Solo {
  pub readonly at: Int = 0,
  pub readonly steps: Int = 0,
  registers: List<Int>,
  words: Map<Int, Int> = Map(),  // Those that are left out hold zero.
  returns: List<Int> = [],
  inputs_read: Int = 0,
  outputs_printed: Int = 0,
}

pub fn Solo.new(register_count: Size) -> Solo { Solo { registers: List.filled(register_count, 0) } }

inline fn Solo.value(self, operand: Operand) -> Int {
  if operand.is_constant() { operand.constant } else { @registers[operand.register] }
}

inline fn Solo.word(self, location: Int) -> Int { @words.get(location) else 0 }

// Runs until the test ends, or returns none when it's about to run the instruction at `stop`.
pub fn Solo.run_to(edit self, stop: Int?, code: [Instruction], case: Case, limit: Int) -> Ending? {
  loop {
    if @steps >= limit { return :out_of_steps }
    if @at >= code.size { return :crashed(:no_instruction) }
    if @at == stop { return none }
    if @step(code[@at], case) is some(ending) { return ending }
  }
}

// Runs an instruction as if it were the one at the machine's address.
pub inline fn Solo.step(edit self, instruction: Instruction, case: Case) -> Ending? {
  Instruction { opcode, destination, target, .. } = instruction
  (a, b) = (@value(instruction.first), @value(instruction.second))
  @steps += 1
  @at += 1
  match opcode {
    :nop => {}
    :set => @registers[destination] = a
    :add => @registers[destination] = a.checked_add(b) else return :crashed(:overflow)
    :sub => @registers[destination] = a.checked_sub(b) else return :crashed(:overflow)
    :mul => @registers[destination] = a.checked_mul(b) else return :crashed(:overflow)
    :div | :rem if b == 0 => return :crashed(:division_by_zero)
    :div => @registers[destination] = a.checked_div(b) else return :crashed(:overflow)
    :rem => @registers[destination] = if b == -1 { 0 } else { a % b }
    :min => @registers[destination] = min(a, b)
    :max => @registers[destination] = max(a, b)
    :beq => if a == b { @at = target }
    :bne => if a != b { @at = target }
    :blt => if a < b { @at = target }
    :ble => if a <= b { @at = target }
    :bgt => if a > b { @at = target }
    :bge => if a >= b { @at = target }
    :jump => @at = target
    :call if @returns.size >= max_call_depth => return :crashed(:calls_too_deep)
    :call => @returns.push(replace(edit @at, target))
    :ret => @at = @returns.pop() else return :crashed(:no_caller)
    :load | :store if not 0 <= a < word_count => return :crashed(:bad_location)
    :load => @registers[destination] = @word(a)
    :store => @words[a] = b
    :input => {
      @registers[destination] = case.inputs.get(@inputs_read) else return :crashed(:no_input)
      @inputs_read += 1
    }
    :output => {
      expected = case.outputs.get(@outputs_printed) else return :extra_output(a)
      if a != expected { return :wrong_output(a, expected) }
      @outputs_printed += 1
    }
    :halt => return :missing_output(case.outputs.get(@outputs_printed) else return :passed)
  }

  none
}

// Has two machines that are in one state take a step each. Returns how this one's ended, and
// whether the two now differ. It only looks at the registers and words that the instructions name.
pub fn Solo.step_beside(
  edit self,
  mine: Instruction,
  edit twin: Solo,
  theirs: Instruction,
  case: Case,
) -> (Ending?, Bool) {
  locations = [@value(mine.first), @value(theirs.first)]
  ending = @step(mine, case)
  are_alike = twin.step(theirs, case) == ending
    and (@at, @inputs_read, @outputs_printed) == (twin.at, twin.inputs_read, twin.outputs_printed)
    and (@returns.size, @returns.last()) == (twin.returns.size, twin.returns.last())
    and [mine.destination, theirs.destination].all(at => @registers[at] == twin.registers[at])
    and locations.all(location => @word(location) == twin.word(location))
  (ending, not are_alike)
}
