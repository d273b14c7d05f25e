// The program in the form that Machine.sprint runs. Each core has a copy, and patches it.
//
// A *run* is the instructions up to and including the next one that may jump or halt.
part proofs/plans

import ./bytecode { Address, Instruction, Opcode, Operand, Register }
import ./comparisons { Gaps, includes }
import ./kinds { Kind }
import ./lineup { RiderSet }
import ./mutation { Change }
import ./proofs/model { State }
import ./registers { Layout, Pool, Registers, Slot, Touch, has_touch, touch_of }

// Constants have slots of their own here. bgt and bge become blt and ble, by swapping.
pub data Op {
  plain_kind: Kind = :slow,     // That of the instruction by itself, with no riders.
  kind: Kind = :slow,           // For a fork.
  original_kind: Kind = :slow,  // For the original, whose riders are everywhere.
  taken: Gaps = 0,              // Where a watch jumps,
  alarms: Gaps = 0,             // and where it stops.
  destination: Slot = 0,
  first: Slot = 0,
  second: Slot = 0,
  target: Address = 0,
  touch: Touch = 0,      // The registers that its run reads or writes.
  visits: Int = 0,       // How often a sprint has passed a watch.
  ended_after: Int = 0,  // The original's steps when it last ended a run here, or 0 if it hasn't.
}

// The ops end with an extra slow one. `spare` is a slot for a mutant's constant.
pub type Code { pub ops: List<Op>, pub readonly spare: Slot?, run_ends: List<Address> }

pub fn Code.new(code: [Instruction], edit registers: Registers) -> Code {
  spec is_valid = (old registers).constants().is_empty() and all_fit(code, (old registers).layout())
  claim registers.has_values_of(old registers)
  claim if is_valid { result.is_made_of(code, registers) }
  claim every op in result.ops {
    op.ended_after == 0 and op.original_kind.first() == op.plain_kind
  }

  var made = Code {
    ops: List.filled(code.size + 1, Op {}),
    spare: registers.add_constant(0),
    run_ends: [],
  }

  var constants = Map<Int, Slot>()
  for address, instruction in code {
    invariant made.ops.size == code.size + 1 and are_paired(made.ops)
    invariant every at, op in made.ops {
      op.is_plain() and (at < address or op.plain_kind == :slow)
    }

    invariant if is_valid {
      made.has_spare(registers) and are_pooled(constants, registers)
    }

    invariant if is_valid {
      every at in 0..address { made.ops[at].decodes(code[at], registers.pool()) }
    }

    op = decode(instruction, edit registers, edit constants) else Op { target: instruction.target }
    made.set_fields(address, op)
    made.set_kind(address, op.plain_kind)
    made.set_original_kind(address, op.plain_kind)
  }

  made.mark_runs(code)
  made
}

fn Code.mark_runs(edit self, code: [Instruction]) {
  require @ops.size == code.size + 1
  claim @spare == old @spare and @ops.size == code.size + 1
  claim every at, op in @ops { op == Op { ..(old @ops)[at], touch: op.touch } }

  claim every at in 0..code.size { is_marked(@ops[at], @ops[at + 1], code[at]) }

  var start = 0, touch: Touch = 0
  for address, instruction in code {
    invariant @ops.size == code.size + 1
      and 0 <= start <= address
      and (address < code.size or start == address)

    invariant every at in 0..start { is_marked(@ops[at], @ops[at + 1], code[at]) }

    invariant start == 0 or start == code.size or ends_run(code[start - 1].opcode)
    invariant every at in start..address {
      not ends_run(code[at].opcode) and covers(touch, code[at])
    }

    touch |= touched_by(instruction)
    prove every at in start..=address { covers(touch, code[at]) }
    if not ends_run(instruction.opcode) and address + 1 < code.size { continue }

    // A machine that runs off the end stops at the extra op, so that belongs to the last run.
    end = if address + 1 == code.size { code.size + 1 } else { address + 1 }
    for at in start..end { @ops[at].touch = touch }

    @run_ends.grow_to(end, Address(address))
    (start, touch) = (address + 1, 0)
  }
}

// A vast program can run out of slots. An instruction that lacks one is left slow.
fn decode(
  instruction: Instruction,
  edit registers: Registers,
  edit constants: Map<Int, Slot>,
) -> Op? {
  claim adds_constants(old registers, old constants, registers, constants)
  claim if result is some(op) {
    op.ended_after == 0
      and op.plain_kind.second() is none
      and op.plain_kind != :watch
      and if are_pooled(old constants, old registers) and instruction.fits(registers.count()) {
        op.decodes(instruction, registers.pool())
      }
  }

  Instruction { opcode, destination, first, second, target } = instruction
  var op = Op { plain_kind: kind_of(opcode), destination: try Slot.of(destination), target }
  op.set_operands(
    opcode,
    try slot_for(first, edit registers, edit constants),
    try slot_for(second, edit registers, edit constants),
  )
  op
}

fn slot_for(operand: Operand, edit registers: Registers, edit constants: Map<Int, Slot>) -> Slot? {
  claim adds_constants(old registers, old constants, registers, constants)
  claim if result is some(slot)
      and are_pooled(old constants, old registers)
      and operand.register < registers.count() {
    holds(slot, operand, registers.pool(), none)
  }

  if operand.constant == 0 { return Slot.of(operand.register) }
  if constants.get(operand.constant) is some(known) { return known }
  slot = try registers.add_constant(operand.constant)
  constants[operand.constant] = slot
  slot
}

// Pairs the op with the next one, and the one before with it, where they make a pair.
inline fn Code.set_kind(edit self, address: Int, kind: Kind) {
  claim @replaces(old self, address, Op { ..(old @ops)[address], kind })

  @ops[address].kind = kind.before(@ops[address + 1].kind)
  if address > 0 { @ops[address - 1].kind = @ops[address - 1].kind.before(kind) }
}

inline fn Code.set_original_kind(edit self, address: Int, kind: Kind) {
  claim @replaces(old self, address, Op { ..(old @ops)[address], original_kind: kind })

  @ops[address].original_kind = kind.before(@ops[address + 1].original_kind)
  if address > 0 {
    @ops[address - 1].original_kind = @ops[address - 1].original_kind.before(kind)
  }
}

// It keeps the old op's kinds, so its pairs are still right.
inline fn Code.set_fields(edit self, address: Int, op: Op) {
  spec was = (old @ops)[address]
  claim if address < @ops.size - 1 {
    @replaces(old self, address, Op { ..op, kind: was.kind, original_kind: was.original_kind })
  }

  @ops[address] = Op { ..op, kind: @ops[address].kind, original_kind: @ops[address].original_kind }
}

// The last instruction of the run that has this address.
pub inline fn Code.run_end(self, address: Address) -> Address { @run_ends[address] }

pub fn ends_run(opcode: Opcode) -> Bool {
  opcode.shape is :branch | :jump or opcode is :ret | :halt
}

// Adding to a running total doesn't touch it, since a fork's total stays the same distance from the
// original's. That only fails at an overflow, so the recorder looks out for immodest sums.
fn touched_by(instruction: Instruction) -> Touch {
  claim every register: Register {
    if needs(instruction, register) { has_touch(result, register) }
  }

  Instruction { opcode, destination, first, second, .. } = instruction
  used = match opcode {
    :add | :sub if destination == first.register => [second.register; 3]
    :add if destination == second.register => [first.register; 3]
    else => [destination, first.register, second.register]
  }

  touch_unless_zero(used[0]) | touch_unless_zero(used[1]) | touch_unless_zero(used[2])
}

fn touch_unless_zero(register: Register) -> Touch {
  if register == bytecode.zero_register { 0 } else { touch_of(register) }
}

table kind_of(opcode: Opcode) -> Kind {
  :nop         => :nop
  :set         => :set
  :add         => :add
  :sub         => :sub
  :mul         => :mul
  :div         => :div
  :rem         => :rem
  :min         => :min
  :max         => :max
  :beq         => :beq
  :bne         => :bne
  :blt or :bgt => :blt
  :ble or :bge => :ble
  :jump        => :jump
  :call        => :call
  :ret         => :ret
  :load        => :load
  :store       => :store
  :input       => :input
  :output      => :output
  :halt        => :slow
}

inline fn is_swapped(opcode: Opcode) -> Bool { opcode is :bgt | :bge }

inline fn Op.set_operands(edit self, opcode: Opcode, first: Slot, second: Slot) {
  (@first, @second) = if is_swapped(opcode) { (second, first) } else { (first, second) }
}

// Returns the kind that stops a sprint wherever a rider might not do what the leader does.
fn Op.watch(
  edit self,
  original: Instruction,
  leader: Change,
  changes: [Change],
  riders: RiderSet,
) -> Kind {
  claim self == Op { ..old self, taken: @taken, alarms: @alarms }
  claim result == :slow or (result == :watch and original.opcode.shape == :branch)

  // Wherever no alarm stops it, a watch jumps just when the leader and each of the riders would.
  claim every pool: Pool, change: Change {
    if result == :watch
        and (old self).decodes(original, pool)
        and leader.suits(original)
        and change.suits(original)
        and is_aboard(change, leader, changes, riders) {
      @watches(change.of(original), pool)
    }
  }

  if original.opcode.shape != :branch or @plain_kind == :slow { return :slow }
  taken = comparisons.taken_at(leader)
  var rest = riders, alarms: Gaps = 0
  while lineup.pop_lowest(edit rest) is some(rider) {
    invariant every done, change in changes {
      if lineup.has(riders, done) and not lineup.has(rest, done) {
        (comparisons.taken_at(change) ^ taken) & ~alarms == 0
      }
    }

    alarms |= comparisons.taken_at(changes[rider]) ^ taken
  }

  prove every change: Change {
    if is_aboard(change, leader, changes, riders) {
      (comparisons.taken_at(change) ^ taken) & ~alarms == 0
    }
  }

  (@taken, @alarms) = if is_swapped(original.opcode) {
    (comparisons.mirrored(taken), comparisons.mirrored(alarms))
  } else {
    (taken, alarms)
  }

  prove every pool: Pool, change: Change {
    if (old self).decodes(original, pool)
        and change.suits(original)
        and is_aboard(change, leader, changes, riders) {
      @watches(change.of(original), pool)
    }
  } by {
    watch_is_right(self, original, change, taken, alarms, pool)
  }

  :watch
}

// Sets the riders that the original carries at this address.
pub fn Code.set_riders(
  edit self,
  address: Int,
  original: Instruction,
  changes: [Change],
  riders: RiderSet,
) {
  spec was = (old @ops)[address]
  claim 0 <= address < @ops.size - 1
  claim @replaces(old self, address, Op {
    ..was,
    original_kind: @ops[address].original_kind,
    taken: @ops[address].taken,
    alarms: @ops[address].alarms,
  })

  claim every pool: Pool {
    if was.decodes(original, pool) and mutation.all_suit(changes, original) {
      @ops[address].plan().carries(original, changes, riders, pool)
    }
  }

  edit op = @ops[address]
  kind = if riders == 0 {
    op.plain_kind
  } else {
    op.watch(original, Change.unchanged(original), changes, riders)
  }

  @set_original_kind(address, kind)
}

// Whether it's a watch at which all of the original's riders agree with it just now.
pub inline fn Code.is_quiet(self, address: Address, registers: Registers) -> Bool {
  claim if result {
    @ops.get(address) is some(op)
      and op.original_kind == :watch
      and not includes(op.alarms, registers.slot(op.first) - registers.slot(op.second))
  }

  op = @ops[address]
  op.original_kind == :watch
    and registers.get_slot(op.first).checked_sub(registers.get_slot(op.second)) is some(gap)
    and not comparisons.has_gap(op.alarms, gap)
}

// Turns the op, which has to be the original's, into that of a fork's leader.
pub fn Code.mutate(
  edit self,
  address: Address,
  original: Instruction,
  leader: Change,
  changes: [Change],
  riders: RiderSet,
  edit registers: Registers,
) {
  spec was = (old @ops)[address]
  spec pool = (old registers).pool()
  claim address < @ops.size - 1 and @replaces(old self, address, @ops[address])
  claim if (old self).has_spare(old registers) {
    registers.has_values_of(old registers) and registers.pool() == pool and @has_spare(registers)
  }

  claim if (old self).has_spare(old registers)
      and (old registers).slot(0) == 0
      and was.decodes(original, pool)
      and leader.suits(original)
      and mutation.all_suit(changes, original) {
    @ops[address].is_patch_of(was, original) and every change: Change {
      if is_aboard(change, leader, changes, riders) {
        @ops[address].runs(
          @ops[address].kind.first(),
          address,
          change.of(original),
          pool,
          registers.spare(),
        )
      }
    }
  }

  edit op = @ops[address]
  kind: Kind = if riders != 0 {
    op.watch(original, leader, changes, riders)
  } else if leader.opcode == :nop and ends_run(original.opcode) {
    op.target = address + 1
    :jump  // It still has to end its run.
  } else if op.plain_kind != :slow and @spare is some(spare) {
    op.change(original.opcode, leader, spare, edit registers)
    kind_of(leader.opcode)
  } else {
    :slow
  }

  @set_kind(address, kind)
}

inline fn Op.change(
  edit self,
  original: Opcode,
  change: Change,
  spare: Slot,
  edit registers: Registers,
) {
  var first = @first, second = @second
  if is_swapped(original) != change.swaps { (first, second) = (second, first) }
  if change.first != 0 {
    registers.set_spare(spare, registers.get_slot(first) + change.first)
    first = spare
  } else if change.second != 0 {
    registers.set_spare(spare, registers.get_slot(second) + change.second)
    second = spare
  }

  @set_operands(change.opcode, first, second)
}

pub inline fn Code.unmutate(edit self, address: Address, original: Op) {
  claim @replaces(old self, address, Op {
    ..original,
    original_kind: (old @ops)[address].original_kind,
  })

  @set_fields(address, original)
  @set_kind(address, original.kind)
}

pub inline fn Code.add_visit(edit self, address: Address) -> Int {
  claim @is_like(old self)

  @ops[address].visits += 1
  @ops[address].visits
}

pub inline fn Code.set_ended_after(edit self, address: Address, steps: Int) {
  claim address < @ops.size and @spare == old @spare and plan_of(@ops) == plan_of(old @ops)
  claim ends_of(@ops) == ends_of(old @ops).with_item_at(address, steps)
    and (are_paired(@ops) or not are_paired(old @ops))

  @ops[address].ended_after = steps
}

pub inline fn Code.take_visits(edit self, address: Address) -> Int {
  claim @is_like(old self)

  replace(edit @ops[address].visits, 0)
}
