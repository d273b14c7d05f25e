// The program in the form that Machine.sprint runs. Each core has a copy, and patches it.
//
// A *run* is the instructions up to and including the next one that may jump or halt.
import ./bytecode { Address, Instruction, Opcode, Operand }
import ./comparisons { Gaps }
import ./kinds { Kind }
import ./lineup { RiderSet }
import ./mutation { Change }
import ./registers { Banks, Registers, Slot, Touch, touch_of }

// Constants have slots of their own here. bgt and bge become blt and ble, by swapping.
pub data Op {
  plain_kind: Kind = :slow,     // That of the instruction by itself, with no riders.
  kind: Kind = :slow,           // For a fork.
  original_kind: Kind = :slow,  // For the original, whose riders are everywhere.
  taken: Gaps = 0,              // Where a watch jumps,
  alarms: Gaps = 0,             // and where it stops.
  destination: Slot = 0,
  first: Slot = 0,
  second: Slot = 0,
  target: Address = 0,
  banks: Banks = 0,      // Those that its run writes.
  touch: Touch = 0,      // The registers that its run reads or writes.
  visits: Int = 0,       // How often a sprint has passed a watch.
  ended_after: Int = 0,  // The original's steps when it last ended a run here, or 0 if it hasn't.
}

// The ops end with an extra slow one. `spare` is a slot for a mutant's constant.
pub type Code { pub ops: List<Op>, spare: Slot? }

pub fn Code.new(code: [Instruction], edit registers: Registers) -> Code {
  var made = Code { ops: List.filled(code.size + 1, Op {}), spare: registers.add_constant(0) }
  var constants = Map<Int, Slot>()
  for address, instruction in code {
    made.ops[address] = decode(instruction, edit registers, edit constants)
      else Op { target: instruction.target }
    made.set_kind(address, made.ops[address].plain_kind)
    made.set_original_kind(address, made.ops[address].plain_kind)
  }

  var start = 0, banks: Banks = 0, touch: Touch = 0
  for address, instruction in code {
    if instruction.destination != bytecode.zero_register {
      banks |= registers.bank_of(instruction.destination)
    }

    touch |= touched_by(instruction)
    if not ends_run(instruction.opcode) and address + 1 < code.size { continue }

    // A machine that runs off the end stops at the extra op, so that belongs to the last run.
    end = if address + 1 == code.size { code.size + 1 } else { address + 1 }
    for edit op in made.ops[start..end] { (op.banks, op.touch) = (banks, touch) }
    (start, banks, touch) = (address + 1, 0, 0)
  }

  made
}

// A vast program can run out of slots. An instruction that lacks one is left slow.
fn decode(
  instruction: Instruction,
  edit registers: Registers,
  edit constants: Map<Int, Slot>,
) -> Op? {
  Instruction { opcode, destination, first, second, target } = instruction
  var op = Op { plain_kind: kind_of(opcode), destination: try Slot.of(destination), target }
  op.set_operands(
    opcode,
    try slot_for(first, edit registers, edit constants),
    try slot_for(second, edit registers, edit constants),
  )
  op
}

fn slot_for(operand: Operand, edit registers: Registers, edit constants: Map<Int, Slot>) -> Slot? {
  if operand.constant == 0 { return Slot.of(operand.register) }
  if constants.get(operand.constant) is some(known) { return known }
  slot = try registers.add_constant(operand.constant)
  constants[operand.constant] = slot
  slot
}

// Pairs the op with the next one, and the one before with it, where they make a pair.
inline fn Code.set_kind(edit self, address: Int, kind: Kind) {
  @ops[address].kind = kind.before(@ops[address + 1].kind)
  if address > 0 { @ops[address - 1].kind = @ops[address - 1].kind.before(kind) }
}

inline fn Code.set_original_kind(edit self, address: Int, kind: Kind) {
  @ops[address].original_kind = kind.before(@ops[address + 1].original_kind)
  if address > 0 {
    @ops[address - 1].original_kind = @ops[address - 1].original_kind.before(kind)
  }
}

pub fn ends_run(opcode: Opcode) -> Bool {
  opcode.shape is :branch | :jump or opcode is :ret | :halt
}

// Adding to a running total doesn't touch it, since a fork's total stays the same distance from the
// original's. That only fails at an overflow, so the recorder looks out for immodest sums.
fn touched_by(instruction: Instruction) -> Touch {
  Instruction { opcode, destination, first, second, .. } = instruction
  used = match opcode {
    :add | :sub if destination == first.register => [second.register; 3]
    :add if destination == second.register => [first.register; 3]
    else => [destination, first.register, second.register]
  }

  var touch: Touch = 0
  for register in used {
    if register != bytecode.zero_register { touch |= touch_of(register) }
  }

  touch
}

table kind_of(opcode: Opcode) -> Kind {
  :nop         => :nop
  :set         => :set
  :add         => :add
  :sub         => :sub
  :mul         => :mul
  :div         => :div
  :rem         => :rem
  :min         => :min
  :max         => :max
  :beq         => :beq
  :bne         => :bne
  :blt or :bgt => :blt
  :ble or :bge => :ble
  :jump        => :jump
  :call        => :call
  :ret         => :ret
  :load        => :load
  :store       => :store
  :input       => :input
  :output      => :output
  :halt        => :slow
}

inline fn is_swapped(opcode: Opcode) -> Bool { opcode is :bgt | :bge }

inline fn Op.set_operands(edit self, opcode: Opcode, first: Slot, second: Slot) {
  (@first, @second) = if is_swapped(opcode) { (second, first) } else { (first, second) }
}

// Returns the kind that stops a sprint wherever a rider might not do what the leader does.
fn Op.watch(
  edit self,
  original: Opcode,
  leader: Change,
  changes: [Change],
  riders: RiderSet,
) -> Kind {
  if original.shape != :branch or @plain_kind == :slow { return :slow }
  taken = comparisons.taken_at(leader)
  var rest = riders, alarms: Gaps = 0
  while lineup.pop_lowest(edit rest) is some(rider) {
    alarms |= comparisons.taken_at(changes[rider]) ^ taken
  }

  (@taken, @alarms) = if is_swapped(original) {
    (comparisons.mirrored(taken), comparisons.mirrored(alarms))
  } else {
    (taken, alarms)
  }

  :watch
}

// Sets the riders that the original carries at this address.
pub fn Code.set_riders(
  edit self,
  address: Int,
  original: Opcode,
  changes: [Change],
  riders: RiderSet,
) {
  edit op = @ops[address]
  kind = if riders == 0 {
    op.plain_kind
  } else {
    op.watch(original, Change { opcode: original }, changes, riders)
  }

  @set_original_kind(address, kind)
}

// Whether it's a watch at which all of the original's riders agree with it just now.
pub inline fn Code.is_quiet(self, address: Address, registers: Registers) -> Bool {
  op = @ops[address]
  op.original_kind == :watch
    and registers.get(op.first).checked_sub(registers.get(op.second)) is some(gap)
    and not comparisons.has_gap(op.alarms, gap)
}

// Turns the op, which has to be the original's, into that of a fork's leader.
pub fn Code.mutate(
  edit self,
  address: Address,
  original: Opcode,
  leader: Change,
  changes: [Change],
  riders: RiderSet,
  edit registers: Registers,
) {
  edit op = @ops[address]
  kind: Kind = if riders != 0 {
    op.watch(original, leader, changes, riders)
  } else if leader.opcode == :nop and ends_run(original) {
    op.target = address + 1
    :jump  // It still has to end its run.
  } else if op.plain_kind != :slow and @spare is some(spare) {
    op.change(original, leader, spare, edit registers)
    kind_of(leader.opcode)
  } else {
    :slow
  }

  @set_kind(address, kind)
}

inline fn Op.change(
  edit self,
  original: Opcode,
  change: Change,
  spare: Slot,
  edit registers: Registers,
) {
  var first = @first, second = @second
  if is_swapped(original) != change.swaps { (first, second) = (second, first) }
  if change.first != 0 {
    registers.set_constant(spare, registers.get(first) + change.first)
    first = spare
  } else if change.second != 0 {
    registers.set_constant(spare, registers.get(second) + change.second)
    second = spare
  }

  @set_operands(change.opcode, first, second)
}

pub inline fn Code.unmutate(edit self, address: Address, original: Op) {
  @ops[address] = original
  @set_kind(address, original.plain_kind)
}

pub inline fn Code.take_visits(edit self, address: Address) -> Int {
  replace(edit @ops[address].visits, 0)
}
