// Runs bytecode against one test case.
//
// A step has two halves. `effect_of` works out what an instruction would do, and `apply` does it.
// That lets a caller compare what several mutants would do, before it forks anything.
part sprint

import ./bytecode { Address, Instruction, Operand, Register }
import ./cases { Case }
import ./comparisons
import ./kinds { Kind }
import ./lineup { RiderSet }
import ./memory { Location, Memory }
import ./mutation { Change }
import ./ops { Code, Op }
import ./registers { Banks, Difference, Registers, Touch, is_modest }

pub const max_call_depth = 1 << 16

pub type StepLimit = Int where it >= 1

pub table Fault    | message: Str {
  overflow         | "overflow"
  division_by_zero | "division by zero"
  bad_location     | "address out of range"
  no_input         | "no input left"
  no_caller        | "ret without a call"
  calls_too_deep   | "calls nested too deeply"
  no_instruction   | "ran past the last instruction"
}

// A run ends at its first wrong output, since nothing after that could make the test pass.
pub type Ending =
  | passed
  | wrong_output(printed: Int, expected: Int)
  | extra_output(printed: Int)
  | missing_output(expected: Int)
  | crashed(Fault)
  | out_of_steps

pub type Effect =
  | proceed
  | jump(Address)
  | set(Register, Int)
  | store(Location, Int)
  | input(Register)
  | output(Int)
  | call(Address)
  | ret
  | halt
  | crash(Fault)

pub type Machine {
  pub readonly at: Address = 0,
  pub readonly steps: Int = 0,
  pub registers: Registers,
  pub memory: Memory = Memory.new(),
  returns: List<Address> = [],
  inputs_read: Size = 0,
  outputs_printed: Size = 0,
}

pub fn Machine.new(register_count: Size) -> Machine {
  Machine { registers: Registers.new(register_count) }
}

// A machine's state, apart from its memory. Its returns and registers are in a list of words that
// many snapshots share, from `first_word` on.
pub type Snapshot {
  pub readonly at: Address = 0,
  pub readonly steps: Int = 0,
  inputs_read: Size = 0,
  outputs_printed: Size = 0,
  depth: u32 = 0,
  written: Banks = 0,
  first_word: Size = 0,
}

pub fn Machine.snapshot_size(self) -> Int { @returns.size + @registers.saved_size() }

pub inline fn Machine.save(self, edit words: List<Int>) -> Snapshot {
  first_word = words.size
  for address in @returns { words.push(address) }
  @registers.save(edit words)
  Snapshot {
    at: @at,
    steps: @steps,
    inputs_read: @inputs_read,
    outputs_printed: @outputs_printed,
    depth: u32(@returns.size),
    written: @registers.written,
    first_word,
  }
}

pub fn Machine.restore(edit self, snapshot: Snapshot, words: [Int]) {
  (@at, @steps) = (snapshot.at, snapshot.steps)
  (@inputs_read, @outputs_printed) = (snapshot.inputs_read, snapshot.outputs_printed)
  saved = words[snapshot.first_word..]
  @returns.clear()
  for address in saved[..snapshot.depth] { @returns.push(Address(address)) }
  @registers.restore(snapshot.written, saved[snapshot.depth..])
}

// Whether the two could differ only in their registers, memory and steps.
pub inline fn Machine.is_in_place_of(self, snapshot: Snapshot, words: [Int]) -> Bool {
  if @at != snapshot.at or @returns.size != snapshot.depth { return false }
  for depth, address in @returns {
    if words[snapshot.first_word + depth] != address { return false }
  }

  @inputs_read == snapshot.inputs_read and @outputs_printed == snapshot.outputs_printed
}

pub fn Machine.compare_registers(
  self,
  snapshot: Snapshot,
  words: [Int],
  edit differences: List<Difference>,
) -> Bool {
  @registers.compare(
    snapshot.written,
    words[snapshot.first_word + snapshot.depth..],
    edit differences,
  )
}

// Takes the snapshot's state, but stays `lead` steps ahead of it, and keeps these differences.
pub fn Machine.skip_to(
  edit self,
  snapshot: Snapshot,
  words: [Int],
  lead: Int,
  differences: [Difference],
) {
  @restore(snapshot, words)
  @steps += lead
  for difference in differences {
    @registers.set(difference.register, @registers.get(difference.register) + difference.amount)
  }
}

// Goes back to the start of a test.
pub fn Machine.restart(edit self) {
  @restore(Snapshot {}, [])
  @memory.rewind(0)
}

// Says why the machine can't take another step, if it can't.
pub inline fn Machine.obstacle(self, code: [Instruction], step_limit: StepLimit) -> Ending? {
  if @steps >= step_limit { return :out_of_steps }
  if @at >= code.size { return :crashed(:no_instruction) }
  none
}

// Runs an instruction as if it were the one at the machine's address.
pub inline fn Machine.step(edit self, instruction: Instruction, case: Case) -> Ending? {
  @step_changed(instruction, Change.unchanged(instruction), case)
}

pub inline fn Machine.step_changed(
  edit self,
  instruction: Instruction,
  change: Change,
  case: Case,
) -> Ending? {
  values = @values(instruction)
  if change.opcode == :load and Location.of(operands(values, change).0) is some(location) {
    @memory.note_read(location)
  }

  @apply(@effect_of(instruction, values, change), case)
}

// Says what an instruction would change, without running it. An instruction that would write what's
// already there, or jump to where it would go anyway, changes no more than a nop does.
pub inline fn Machine.preview(self, instruction: Instruction, change: Change) -> Effect {
  @preview_with(instruction, @values(instruction), change)
}

inline fn Machine.preview_with(
  self,
  instruction: Instruction,
  values: (Int, Int),
  change: Change,
) -> Effect {
  match @effect_of(instruction, values, change) {
    :set(register, value) if @registers.get(register) == value => :proceed
    :store(location, value) if @memory.read(location) == value => :proceed
    :jump(target) if target == Int(@at) + 1 => :proceed
    effect => effect
  }
}

// `idle` has those of the dissenters that would change nothing.
pub data Dissent { riders: RiderSet = 0, idle: RiderSet = 0 }

// Finds the riders that wouldn't do what the leader does. Each is a position in `changes`.
pub fn Machine.dissent(
  self,
  instruction: Instruction,
  leader: Change,
  changes: [Change],
  riders: RiderSet,
) -> Dissent {
  // Every rider that stays agrees with the leader, and every one that leaves doesn't.
  tested claim every rider in 0..changes.size {
    lineup.has(result.riders, rider)
      == (lineup.has(riders, rider)
        and @preview(instruction, changes[rider]) != @preview(instruction, leader))
  }

  values = @values(instruction)
  wanted = @preview_with(instruction, values, leader)
  var rest = riders, found = Dissent {}
  while lineup.pop_lowest(edit rest) is some(rider) {
    effect = @preview_with(instruction, values, changes[rider])
    if effect == wanted { continue }
    found.riders |= lineup.only(rider)
    if effect is :proceed { found.idle |= lineup.only(rider) }
  }

  found
}

pub inline fn Machine.value(self, operand: Operand) -> Int {
  @registers.get(operand.register) | operand.constant
}

inline fn Machine.values(self, instruction: Instruction) -> (Int, Int) {
  (@value(instruction.first), @value(instruction.second))
}

// A mutant's operands, given the original's.
inline fn operands(values: (Int, Int), change: Change) -> (Int, Int) {
  (a, b) = (values.0 + change.first, values.1 + change.second)
  if change.swaps { (b, a) } else { (a, b) }
}

inline fn Machine.effect_of(
  self,
  instruction: Instruction,
  values: (Int, Int),
  change: Change,
) -> Effect {
  Instruction { destination, target, .. } = instruction
  (a, b) = operands(values, change)
  match change.opcode {
    :nop => :proceed
    :set => :set(destination, a)
    :add => set_or_overflow(destination, a.checked_add(b))
    :sub => set_or_overflow(destination, a.checked_sub(b))
    :mul => set_or_overflow(destination, a.checked_mul(b))
    :div if b == 0 => :crash(:division_by_zero)
    :div => set_or_overflow(destination, a.checked_div(b))
    :rem if b == 0 => :crash(:division_by_zero)
    :rem => :set(destination, if b == -1 { 0 } else { a % b })  // The lowest word / -1 overflows.
    :min => :set(destination, min(a, b))
    :max => :set(destination, max(a, b))
    :beq => jump_if(a == b, target)
    :bne => jump_if(a != b, target)
    :blt => jump_if(a < b, target)
    :ble => jump_if(a <= b, target)
    :bgt => jump_if(a > b, target)
    :bge => jump_if(a >= b, target)
    :jump => :jump(target)
    :call => :call(target)
    :ret => :ret
    :load if Location.of(a) is some(location) => :set(destination, @memory.read(location))
    :store if Location.of(a) is some(location) => :store(location, b)
    :load | :store => :crash(:bad_location)
    :input => :input(destination)
    :output => :output(a)
    :halt => :halt
  }
}

inline fn set_or_overflow(destination: Register, value: Int?) -> Effect {
  if value is some(word) { :set(destination, word) } else { :crash(:overflow) }
}

inline fn jump_if(is_taken: Bool, target: Address) -> Effect {
  if is_taken { :jump(target) } else { :proceed }
}

inline fn Machine.apply(edit self, effect: Effect, case: Case) -> Ending? {
  @steps += 1
  @at += 1
  match effect {
    :proceed => {}
    :jump(target) => @at = target
    :set(register, value) => @registers.set(register, value)
    :store(location, value) => @memory.write(location, value)
    :input(register) => {
      @registers.set(register, case.inputs.get(@inputs_read) else return :crashed(:no_input))
      @inputs_read += 1
    }
    :output(printed) => {
      expected = case.outputs.get(@outputs_printed) else return :extra_output(printed)
      if printed != expected { return :wrong_output(printed, expected) }
      @outputs_printed += 1
    }
    :call(target) => {
      if @returns.size == max_call_depth { return :crashed(:calls_too_deep) }
      @returns.push(@at)
      @at = target
    }
    :ret => @at = @returns.pop() else return :crashed(:no_caller)
    :halt => {
      expected = case.outputs.get(@outputs_printed) else return :passed
      return :missing_output(expected)
    }
    :crash(fault) => return :crashed(fault)
  }

  none
}
