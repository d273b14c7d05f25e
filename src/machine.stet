// Runs bytecode against one test case.
//
// A step has two halves. `effect_of` works out what an instruction would do, and `apply` does it.
// That lets a caller compare what several mutants would do, before it forks anything.
part proofs/effects, proofs/laps, sprint

import ./bytecode { Address, Instruction, Operand, Register }
import ./cases { Case }
import ./comparisons
import ./proofs/detours
import ./frames { Location }
import ./kinds { Kind }
import ./lineup { RiderSet }
import ./memory { Memory }
import ./proofs/model { Run, State }
import ./mutation { Change }
import ./ops { Code, Op }
import ./registers {
  Difference, Layout, Pool, Registers, SavedBank, Slot, Touch, amount_of, is_modest, is_small,
}
import ./proofs/traces
import ./stacks { Stack, Stacks }

pub const max_call_depth = 1 << 16

pub type StepLimit = Int where it >= 1

pub table Fault    | message: Str {
  overflow         | "overflow"
  division_by_zero | "division by zero"
  bad_location     | "address out of range"
  no_input         | "no input left"
  no_caller        | "ret without a call"
  calls_too_deep   | "calls nested too deeply"
  no_instruction   | "ran past the last instruction"
}

// A run ends at its first wrong output, since nothing after that could make the test pass.
pub type Ending =
  | passed
  | wrong_output(printed: Int, expected: Int)
  | extra_output(printed: Int)
  | missing_output(expected: Int)
  | crashed(Fault)
  | out_of_steps

pub type Effect =
  | proceed
  | jump(Address)
  | set(Register, Int)
  | store(Location, Int)
  | input(Register)
  | output(Int)
  | call(Address)
  | ret
  | halt
  | crash(Fault)

// It's unique, so that no step can be taken on a copy, whose odometer nobody would read.
pub unique type Machine {
  pub readonly at: Address = 0,
  pub readonly steps: Int = 0,
  pub registers: Registers,
  pub memory: Memory = Memory.new(),
  returns: List<Address> = [],
  pub readonly inputs_read: Size = 0,
  outputs_printed: Size = 0,
  odometer_offset: Int = 0,
  places: List<u32> = [],  // Scratch space.
}

// All the steps that it has really taken, for whatever run. Unlike `steps`, it leaves out those
// that were inherited or skipped, and it never goes back.
pub inline fn Machine.odometer(self) -> Int { @steps + @odometer_offset }

// Changes `steps` without taking any.
inline fn Machine.set_steps(edit self, steps: Int) {
  (@steps, @odometer_offset) = (steps, @odometer() - steps)
}

// The state of the model's machine that this one stands for.
pub spec fn Machine.state(self) -> State {
  State {
    at: @at,
    steps: @steps,
    registers: @registers.contents(),
    memory: @memory.contents(),
    returns: @returns,
    inputs_read: @inputs_read,
    outputs_printed: @outputs_printed,
  }
}

// Whether the zero register holds zero.
pub spec fn Machine.is_sound(self) -> Bool { @registers.slot(0) == 0 }

pub spec fn Machine.can_run(self, instruction: Instruction) -> Bool {
  @is_sound() and instruction.fits(@registers.count())
}

// Whether it has the other's constants, and reads the same pages of the original's.
pub spec fn Machine.is_like(self, other: Machine) -> Bool {
  @registers.is_like(other.registers) and @memory.has_base_of(other.memory)
}

// Whether only its scratch space could differ.
pub spec fn Machine.is_unchanged_from(self, other: Machine) -> Bool {
  @state() == other.state()
    and @odometer() == other.odometer()
    and identical(@registers, other.registers)
    and identical(@memory, other.memory)
}

pub fn Machine.new(register_count: Size) -> Machine {
  claim result.is_sound() and result.registers.count() >= register_count
  claim result.registers.constants().is_empty()

  Machine { registers: Registers.new(register_count) }
}

// The returns and registers of many snapshots. What one has in common with the last takes no room.
pub type Album { stacks: Stacks = Stacks.new(), banks: List<SavedBank> = [] }

pub fn Album.new() -> Album { Album {} }

// Roughly how much memory it takes.
pub fn Album.bytes(self) -> Int { @stacks.bytes() + 72 * @banks.size }

pub spec fn Album.is_prefix_of(self, other: Album) -> Bool {
  @stacks.is_prefix_of(other.stacks) and @banks.is_prefix_of(other.banks)
}

// A machine's state, apart from its memory. Its returns and registers are in an album.
pub type Snapshot {
  pub readonly at: Address = 0,
  pub readonly steps: Int = 0,
  inputs_read: Size = 0,
  outputs_printed: Size = 0,
  stack: Stack = 0,
  first_bank: u32 = 0,
  end_bank: u32 = 0,
}

// That of a test's start, in any album.
pub fn Snapshot.start() -> Snapshot {
  claim result.steps == 0
    and every album: Album, layout: Layout { result.holds(album, layout, model.start()) }

  Snapshot {}
}

inline fn Album.banks_of(self, snapshot: Snapshot) -> [SavedBank] {
  @banks[snapshot.first_bank..snapshot.end_bank]
}

// Whether it has all of the state but the memory.
pub spec fn Snapshot.holds(self, album: Album, layout: Layout, state: State) -> Bool {
  (state.at, state.steps, state.inputs_read, state.outputs_printed)
      == (@at, @steps, @inputs_read, @outputs_printed)
    and state.ending is none
    and album.stacks.get(@stack) is some(callers)
    and state.returns.size == callers.size
    and (every depth, address in callers { state.returns[depth] == address })
    and state.register(0) == 0
    and @first_bank <= @end_bank <= album.banks.size
    and layout.holds(album.banks_of(self), state.registers)
}

// In words.
pub fn Machine.snapshot_size(self) -> Int { @returns.size + @registers.saved_size() }

pub inline fn Machine.save(self, edit album: Album) -> Snapshot {
  claim (old album).is_prefix_of(album) and result.steps == @steps
  claim if @is_sound() { result.holds(album, @registers.layout(), @state()) }

  first_bank = album.banks.size
  @registers.save(edit album.banks)
  @snapshot(edit album, first_bank)
}

// The same, where the album's last snapshot is from the last call, or has no registers.
pub inline fn Machine.save_changes(edit self, edit album: Album, last: Snapshot) -> Snapshot {
  require last.end_bank == album.banks.size
  claim (old album).is_prefix_of(album) and result.steps == @steps
  claim @state() == (old self).state() and @odometer() == (old self).odometer()
  claim identical(@memory, old @memory) and @registers.is_saved_from(old @registers)
  claim if (old self).is_sound() and (old self).goes_on_from(last, old album) {
    result.holds(album, @registers.layout(), @state())
  }

  first_bank = @registers.save_changes(edit album.banks, last.first_bank)
  @snapshot(edit album, first_bank)
}

pub spec fn Machine.goes_on_from(self, last: Snapshot, album: Album) -> Bool {
  last.first_bank <= last.end_bank <= album.banks.size
    and @registers.goes_on_from(album.banks_of(last))
}

inline fn Machine.snapshot(self, edit album: Album, first_bank: Size) -> Snapshot {
  Snapshot {
    at: @at,
    steps: @steps,
    inputs_read: @inputs_read,
    outputs_printed: @outputs_printed,
    stack: album.stacks.add(@returns),
    first_bank: u32(first_bank),
    end_bank: u32(album.banks.size),
  }
}

pub fn Machine.restore(edit self, snapshot: Snapshot, album: Album) {
  claim identical(@memory, old @memory) and @registers.is_like(old @registers)
  claim @odometer() == (old self).odometer()

  // It has just the state that was saved, whatever ran on it since.
  claim every state: State {
    if (old self).is_sound() and snapshot.holds(album, @registers.layout(), state) {
      @is_sound() and @state() == State { ..state, memory: @memory.contents() }
    }
  }

  @at = snapshot.at
  @set_steps(snapshot.steps)
  (@inputs_read, @outputs_printed) = (snapshot.inputs_read, snapshot.outputs_printed)
  album.stacks.copy_to(snapshot.stack, edit @returns)
  @registers.restore(album.banks_of(snapshot))
}

// Whether the two could differ only in their registers, memory and steps.
pub inline fn Machine.is_in_place_of(self, snapshot: Snapshot, album: Album) -> Bool {
  claim every layout: Layout, state: State {
    if result and snapshot.holds(album, layout, state) { detours.is_in_place(@state(), state) }
  }

  @at == snapshot.at
    and @inputs_read == snapshot.inputs_read
    and @outputs_printed == snapshot.outputs_printed
    and album.stacks.matches(snapshot.stack, @returns)
}

pub spec fn Machine.differs_by(self, differences: [Difference], other: State) -> Bool {
  every register: Register {
    amount = amount_of(differences, register)
    is_small(amount) and detours.lead_in(register, @state(), other) == amount
  }
}

pub fn Machine.compare_registers(
  edit self,
  snapshot: Snapshot,
  album: Album,
  edit differences: List<Difference>,
) -> Bool {
  claim @is_unchanged_from(old self)
  claim every state: State {
    if result and @is_sound() and snapshot.holds(album, @registers.layout(), state) {
      @differs_by(differences, state)
    }
  }

  @registers.compare(album.banks_of(snapshot), edit @places, edit differences)
}

// Takes the snapshot's state, but stays `lead` steps ahead of it, and keeps these differences.
pub fn Machine.skip_to(
  edit self,
  snapshot: Snapshot,
  album: Album,
  lead: Int,
  differences: [Difference],
) {
  claim identical(@memory, old @memory)
    and @registers.is_like(old @registers)
    and @steps == snapshot.steps + lead
    and @odometer() == (old self).odometer()
  claim every state: State {
    if (old self).is_sound() and snapshot.holds(album, @registers.layout(), state) {
      detours.is_in_place(@state(), state)
        and (@is_sound() or amount_of(differences, 0) != 0)
        and every register: Register {
          detours.lead_in(register, @state(), state) == amount_of(differences, register)
        }
    }
  }

  @restore(snapshot, album)
  @set_steps(@steps + lead)
  spec restored = @registers
  for done, difference in differences {
    invariant every register: Register {
      @registers.value(register)
        == restored.value(register) + amount_of(differences[..done], register)
    }

    @registers.set(difference.register, @registers.get(difference.register) + difference.amount)
  }
}

// A machine's state, apart from its memory, by how its registers differ from a snapshot's.
pub type Offset {
  at: Address,
  pub readonly steps: Int,
  inputs_read: Size,
  outputs_printed: Size,
  returns: List<Address>,
  differences: List<Difference>,
}

// Whether it has all of the state but the memory, given the snapshot's.
pub spec fn Offset.holds(self, base: State, state: State) -> Bool {
  (state.at, state.steps, state.inputs_read, state.outputs_printed)
      == (@at, @steps, @inputs_read, @outputs_printed)
    and state.ending is none
    and state.returns.size == @returns.size
    and (every depth, address in @returns { state.returns[depth] == address })
    and state.registers.size == model.register_count
    and state.register(0) == 0
    and every register: Register {
      detours.lead_in(register, state, base) == amount_of(@differences, register)
    }
}

// It's none if that would take more than so many returns and differences.
pub fn Machine.offset_from(edit self, snapshot: Snapshot, album: Album, most: Size) -> Offset? {
  claim @is_unchanged_from(old self)
  claim every base: State {
    if result is some(offset) and @is_sound() and snapshot.holds(album, @registers.layout(), base) {
      offset.holds(base, @state())
    }
  }

  var differences = List<Difference>()
  if not @compare_registers(snapshot, album, edit differences) { return none }
  if @returns.size + differences.size > most { return none }
  Offset {
    at: @at,
    steps: @steps,
    inputs_read: @inputs_read,
    outputs_printed: @outputs_printed,
    returns: @returns,
    differences,
  }
}

pub fn Machine.restore_offset(edit self, offset: Offset, snapshot: Snapshot, album: Album) {
  claim identical(@memory, old @memory) and @registers.is_like(old @registers)
  claim @odometer() == (old self).odometer()
  claim every base: State, state: State {
    if (old self).is_sound()
        and snapshot.holds(album, @registers.layout(), base)
        and offset.holds(base, state) {
      @is_sound() and @state() == State { ..state, memory: @memory.contents() }
    }
  } by {
    prove @state().registers == state.registers and @state().returns == state.returns
  }

  @skip_to(snapshot, album, offset.steps - snapshot.steps, offset.differences)
  (@at, @returns) = (offset.at, offset.returns)
  (@inputs_read, @outputs_printed) = (offset.inputs_read, offset.outputs_printed)
}

// Goes back to the start of a test.
pub fn Machine.restart(edit self) {
  claim @registers.is_like(old @registers) and @memory.has_no_notes()
  claim if (old self).is_sound() { @is_sound() and @state() == model.start() }

  @restore(Snapshot.start(), Album.new())
  @memory.rewind(0)
}

// Says why the machine can't take another step, if it can't.
pub inline fn Machine.obstacle(self, code: [Instruction], step_limit: StepLimit) -> Ending? {
  if @steps >= step_limit { return :out_of_steps }
  if @at >= code.size { return :crashed(:no_instruction) }
  none
}

// Whether it's where the model's machine gets by this step from the other's state.
pub spec fn Machine.has_taken(
  self,
  instruction: Instruction,
  before: Machine,
  case: Case,
  ending: Ending?,
) -> Bool {
  @is_sound()
    and State { ..@state(), ending } == before.state().step(instruction, case)
    and @memory.notes_step(before.memory, before.state(), instruction)
}

// Runs an instruction as if it were the one at the machine's address.
pub inline fn Machine.step(edit self, instruction: Instruction, case: Case) -> Ending? {
  claim @is_like(old self)
  claim if (old self).can_run(instruction) { @has_taken(instruction, old self, case, result) }

  @step_changed(instruction, Change.unchanged(instruction), case)
}

pub inline fn Machine.step_changed(
  edit self,
  instruction: Instruction,
  change: Change,
  case: Case,
) -> Ending? {
  claim @is_like(old self)
  claim if (old self).can_run(instruction) and change.suits(instruction) {
    @has_taken(change.of(instruction), old self, case, result)
  }

  values = @values(instruction)
  if change.opcode == :load and Location.of(operands(values, change).0) is some(location) {
    @memory.note_read(location)
  }

  @apply(@effect_of(instruction, values, change), case)
}

// Says what an instruction would change, without running it. An instruction that would write what's
// already there, or jump to where it would go anyway, changes no more than a nop does.
inline fn Machine.preview_with(
  self,
  instruction: Instruction,
  values: (Int, Int),
  change: Change,
) -> Effect {
  claim if @can_predict(instruction, values, change) {
    result.is_allowed(instruction)
      and not result.is_needless(@state())
      and result.is_step(@state(), change.of(instruction))
  }

  match @effect_of(instruction, values, change) {
    :set(register, value) if @registers.get(register) == value => :proceed
    :store(location, value) if @memory.read(location) == value => :proceed
    :jump(target) if target == Int(@at) + 1 => :proceed
    effect => effect
  }
}

// `idle` has those of the dissenters that would change nothing.
pub data Dissent { riders: RiderSet = 0, idle: RiderSet = 0 }

pub spec fn Dissent.is_right_about(
  self,
  rider: Int,
  state: State,
  instruction: Instruction,
  leader: Change,
  change: Change,
) -> Bool {
  every case: Case {
    alone = state.step(change.of(instruction), case)
    lineup.has(@riders, rider) == (alone != state.step(leader.of(instruction), case))
      and lineup.has(@idle, rider) == (lineup.has(@riders, rider) and alone == state.moved_on())
  }
}

// Finds the riders that wouldn't do what the leader does. Each is a position in `changes`.
pub fn Machine.dissent(
  self,
  instruction: Instruction,
  leader: Change,
  changes: [Change],
  riders: RiderSet,
) -> Dissent {
  spec state = @state()
  spec is_valid =
    @can_run(instruction) and leader.suits(instruction) and mutation.all_suit(changes, instruction)
  claim result.riders & ~riders == 0 and result.idle & ~result.riders == 0

  // A rider stays just when its step has the same result as the leader's.
  claim if is_valid {
    every rider in 0..16 {
      if lineup.has(riders, rider) {
        rider < changes.size
          and result.is_right_about(rider, state, instruction, leader, changes[rider])
      }
    }
  }

  values = @values(instruction)
  wanted = @preview_with(instruction, values, leader)
  var rest = riders, found = Dissent {}
  while lineup.pop_lowest(edit rest) is some(rider) {
    invariant rest & ~riders == 0
      and found.riders & (rest | ~riders) == 0
      and found.idle & ~found.riders == 0
    invariant if is_valid {
      every done in 0..16 {
        if lineup.has(riders, done) and not lineup.has(rest, done) {
          done < changes.size
            and found.is_right_about(done, state, instruction, leader, changes[done])
        }
      }
    }

    effect = @preview_with(instruction, values, changes[rider])
    prove if is_valid {
      every case: Case {
        (effect == wanted) == (effect.on(state, case) == wanted.on(state, case))
          and (effect is :proceed) == (effect.on(state, case) == state.moved_on())
      }
    } by {
      effects_differ(self, instruction, effect, wanted)
      effects_differ(self, instruction, effect, :proceed)
    }

    if effect == wanted { continue }
    found.riders |= lineup.only(rider)
    if effect is :proceed { found.idle |= lineup.only(rider) }
  }

  found
}

pub inline fn Machine.value(self, operand: Operand) -> Int {
  claim if @is_sound() and operand.register < @registers.count() {
    result == @state().value(operand)
  }

  @registers.get(operand.register) | operand.constant
}

inline fn Machine.values(self, instruction: Instruction) -> (Int, Int) {
  (@value(instruction.first), @value(instruction.second))
}

// A mutant's operands, given the original's.
inline fn operands(values: (Int, Int), change: Change) -> (Int, Int) {
  (a, b) = (values.0 + change.first, values.1 + change.second)
  if change.swaps { (b, a) } else { (a, b) }
}

inline fn Machine.effect_of(
  self,
  instruction: Instruction,
  values: (Int, Int),
  change: Change,
) -> Effect {
  claim if @can_predict(instruction, values, change) {
    result.is_allowed(instruction)
      and result.is_step(@state(), change.of(instruction))
      and traces.location_in(@state(), change.of(instruction), :store)
        == if result is :store(location, _) { location } else { none }
  }

  Instruction { destination, target, .. } = instruction
  (a, b) = operands(values, change)
  match change.opcode {
    :nop => :proceed
    :set => :set(destination, a)
    :add => set_or_overflow(destination, a.checked_add(b))
    :sub => set_or_overflow(destination, a.checked_sub(b))
    :mul => set_or_overflow(destination, a.checked_mul(b))
    :div if b == 0 => :crash(:division_by_zero)
    :div => set_or_overflow(destination, a.checked_div(b))
    :rem if b == 0 => :crash(:division_by_zero)
    :rem => :set(destination, if b == -1 { 0 } else { a % b })  // The lowest word / -1 overflows.
    :min => :set(destination, min(a, b))
    :max => :set(destination, max(a, b))
    :beq => jump_if(a == b, target)
    :bne => jump_if(a != b, target)
    :blt => jump_if(a < b, target)
    :ble => jump_if(a <= b, target)
    :bgt => jump_if(a > b, target)
    :bge => jump_if(a >= b, target)
    :jump => :jump(target)
    :call => :call(target)
    :ret => :ret
    :load if Location.of(a) is some(location) => :set(destination, @memory.read(location))
    :store if Location.of(a) is some(location) => :store(location, b)
    :load | :store => :crash(:bad_location)
    :input => :input(destination)
    :output => :output(a)
    :halt => :halt
  }
}

inline fn set_or_overflow(destination: Register, value: Int?) -> Effect {
  if value is some(word) { :set(destination, word) } else { :crash(:overflow) }
}

inline fn jump_if(is_taken: Bool, target: Address) -> Effect {
  if is_taken { :jump(target) } else { :proceed }
}

inline fn Machine.apply(edit self, effect: Effect, case: Case) -> Ending? {
  claim @is_like(old self) and @memory.keeps_reads_of(old @memory)
  claim @memory.notes_write(old @memory, if effect is :store(location, _) { location } else { -1 })
  claim if (old self).is_sound() and not effect.writes_zero_register() {
    @is_sound() and State { ..@state(), ending: result } == effect.on((old self).state(), case)
  }

  @steps += 1
  @at += 1
  match effect {
    :proceed => {}
    :jump(target) => @at = target
    :set(register, value) => @registers.set(register, value)
    :store(location, value) => @memory.write(location, value)
    :input(register) => {
      @registers.set(register, case.inputs.get(@inputs_read) else return :crashed(:no_input))
      @inputs_read += 1
    }
    :output(printed) => {
      expected = case.outputs.get(@outputs_printed) else return :extra_output(printed)
      if printed != expected { return :wrong_output(printed, expected) }
      @outputs_printed += 1
    }
    :call(target) => {
      if @returns.size == max_call_depth { return :crashed(:calls_too_deep) }
      @returns.push(@at)
      @at = target
    }
    :ret => @at = @returns.pop() else return :crashed(:no_caller)
    :halt => {
      expected = case.outputs.get(@outputs_printed) else return :passed
      return :missing_output(expected)
    }
    :crash(fault) => return :crashed(fault)
  }

  none
}
