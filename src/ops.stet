// The program in the form that Machine.sprint runs. Each core has a copy, and patches it.
//
// A *run* is the instructions up to and including the next one that may jump or halt.
import ./bytecode { Address, Instruction, Opcode, Operand, Register }
import ./comparisons { Gaps }
import ./lineup { RiderSet }
import ./mutation { Change }
import ./registers { Banks, Registers, Touch, touch_of }

// A sprint stops at `slow`, and leaves the step to its caller. `watch` is any branch that has
// riders, and only stops a sprint if one of them would go the other way.
pub type Kind =
  | slow
  | nop
  | set
  | add
  | sub
  | mul
  | div
  | rem
  | min
  | max
  | load
  | store
  | input
  | output
  | beq
  | bne
  | blt
  | ble
  | watch
  | jump
  | call
  | ret

// Constants have registers of their own here. bgt and bge become blt and ble, by swapping.
pub data Op {
  kind: Kind = :slow,           // For a fork.
  original_kind: Kind = :slow,  // For the original, whose riders are everywhere.
  taken: Gaps = 0,              // Where a watch jumps,
  alarms: Gaps = 0,             // and where it stops.
  destination: u32 = 0,         // A register, or an address to jump to.
  first: Register = 0,
  second: Register = 0,
  run_end: Address = 0,  // The last instruction of its run.
  banks: Banks = 0,      // Those that its run writes.
  touch: Touch = 0,      // The registers that its run reads or writes.
  visits: Int = 0,       // How often a sprint has passed a watch.
  ended_after: Int = 0,  // The original's steps when it last ended a run here, or 0 if it hasn't.
}

// The list ends with an extra slow op. `spare` is a register for a mutant's constant.
pub type Code { pub ops: List<Op>, spare: Register }

pub fn Code.new(code: [Instruction], edit registers: Registers) -> Code {
  var ops = List.filled(code.size + 1, Op {})
  for address, instruction in code {
    Instruction { opcode, destination, first, second, target } = instruction
    edit op = ops[address]
    op.decode(opcode, register_for(first, edit registers), register_for(second, edit registers))
    op.original_kind = op.kind
    op.destination = destination | target
  }

  var start = 0, banks: Banks = 0, touch: Touch = 0
  for address, instruction in code {
    if instruction.destination != bytecode.zero_register {
      banks |= registers.bank_of(instruction.destination)
    }

    touch |= touched_by(instruction)
    if not ends_run(instruction.opcode) and address + 1 < code.size { continue }
    for edit op in ops[start..address + 1] {
      (op.run_end, op.banks, op.touch) = (Address(address), banks, touch)
    }

    (start, banks, touch) = (address + 1, 0, 0)
  }

  // A machine that runs off the end stops at the extra op, so that belongs to the last run.
  if code.size > 0 { ops[code.size].banks = ops[code.size - 1].banks }
  Code { ops, spare: registers.add_constant(0) }
}

pub fn ends_run(opcode: Opcode) -> Bool {
  opcode.shape is :branch | :jump or opcode is :ret | :halt
}

// Adding to a running total doesn't touch it, since a fork's total stays the same distance from the
// original's. That only fails at an overflow, so the recorder looks out for immodest sums.
fn touched_by(instruction: Instruction) -> Touch {
  Instruction { opcode, destination, first, second, .. } = instruction
  used = match opcode {
    :add | :sub if destination == first.register => [second.register; 3]
    :add if destination == second.register => [first.register; 3]
    else => [destination, first.register, second.register]
  }

  var touch: Touch = 0
  for register in used {
    if register != bytecode.zero_register { touch |= touch_of(register) }
  }

  touch
}

fn register_for(operand: Operand, edit registers: Registers) -> Register {
  if operand.constant == 0 { operand.register } else { registers.add_constant(operand.constant) }
}

table kind_of(opcode: Opcode) -> Kind {
  :nop         => :nop
  :set         => :set
  :add         => :add
  :sub         => :sub
  :mul         => :mul
  :div         => :div
  :rem         => :rem
  :min         => :min
  :max         => :max
  :beq         => :beq
  :bne         => :bne
  :blt or :bgt => :blt
  :ble or :bge => :ble
  :jump        => :jump
  :call        => :call
  :ret         => :ret
  :load        => :load
  :store       => :store
  :input       => :input
  :output      => :output
  :halt        => :slow
}

inline fn is_swapped(opcode: Opcode) -> Bool { opcode is :bgt | :bge }

inline fn Op.decode(edit self, opcode: Opcode, first: Register, second: Register) {
  @kind = kind_of(opcode)
  (@first, @second) = if is_swapped(opcode) { (second, first) } else { (first, second) }
}

// Returns the kind that stops a sprint wherever a rider might not do what the leader does.
fn Op.watch(
  edit self,
  original: Opcode,
  leader: Change,
  changes: [Change],
  riders: RiderSet,
) -> Kind {
  if original.shape != :branch { return :slow }
  taken = comparisons.taken_at(leader)
  var rest = riders, alarms: Gaps = 0
  while lineup.pop_lowest(edit rest) is some(rider) {
    alarms |= comparisons.taken_at(changes[rider]) ^ taken
  }

  (@taken, @alarms) = if is_swapped(original) {
    (comparisons.mirrored(taken), comparisons.mirrored(alarms))
  } else {
    (taken, alarms)
  }

  :watch
}

// Sets the riders that the original carries at this address.
pub fn Code.set_riders(
  edit self,
  address: Int,
  original: Opcode,
  changes: [Change],
  riders: RiderSet,
) {
  edit op = @ops[address]
  kind = if riders == 0 {
    kind_of(original)
  } else {
    op.watch(original, Change { opcode: original }, changes, riders)
  }

  op.original_kind = kind
}

// Turns the op, which has to be the original's, into that of a fork's leader.
pub fn Code.mutate(
  edit self,
  address: Address,
  original: Opcode,
  leader: Change,
  changes: [Change],
  riders: RiderSet,
  edit registers: Registers,
) {
  edit op = @ops[address]
  if riders != 0 {
    kind = op.watch(original, leader, changes, riders)
    op.kind = kind
  } else if leader.opcode == :nop and ends_run(original) {
    (op.kind, op.destination) = (:jump, address + 1)  // It still has to end its run.
  } else {
    var first = op.first, second = op.second
    if is_swapped(original) != leader.swaps { (first, second) = (second, first) }
    if leader.first != 0 {
      registers.set_constant(@spare, registers.get(first) + leader.first)
      first = @spare
    } else if leader.second != 0 {
      registers.set_constant(@spare, registers.get(second) + leader.second)
      second = @spare
    }

    op.decode(leader.opcode, first, second)
  }
}

pub inline fn Code.unmutate(edit self, address: Address, original: Op) { @ops[address] = original }

pub inline fn Code.take_visits(edit self, address: Address) -> Int {
  replace(edit @ops[address].visits, 0)
}
