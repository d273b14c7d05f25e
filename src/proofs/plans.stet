// What it means for ops to stand for a program, for claims to use. None of this is built.
part of ops

// All that says what the op does. It leaves out the pairing and the counts.
pub spec fn Op.plan(self) -> Op {
  Op {
    ..self,
    kind: @kind.first(),
    original_kind: @original_kind.first(),
    visits: 0,
    ended_after: 0,
  }
}

pub spec fn plan_of(ops: [Op]) -> [Op] {
  opaque

  claim result.size == ops.size and every at, op in ops { result[at] == op.plan() }

  ops.map(op => op.plan())
}

pub spec fn ends_of(ops: [Op]) -> [Int] {
  opaque

  claim result.size == ops.size and every at, op in ops { result[at] == op.ended_after }

  ops.map(op => op.ended_after)
}

// Whether the second half of each pair is what the next op would do.
pub spec fn are_paired(ops: [Op]) -> Bool {
  every at in 1..ops.size {
    ops[at - 1].kind.leads_to(ops[at].kind)
      and ops[at - 1].original_kind.leads_to(ops[at].original_kind)
  }
}

pub spec fn Code.is_like(self, other: Code) -> Bool {
  @spare == other.spare
    and plan_of(@ops) == plan_of(other.ops)
    and ends_of(@ops) == ends_of(other.ops)
    and (are_paired(@ops) or not are_paired(other.ops))
}

pub spec fn Code.replaces(self, other: Code, address: Int, op: Op) -> Bool {
  0 <= address < other.ops.size - 1
    and @spare == other.spare
    and plan_of(@ops) == plan_of(other.ops).with_item_at(address, op.plan())
    and ends_of(@ops) == ends_of(other.ops).with_item_at(address, op.ended_after)
    and (are_paired(@ops) or not are_paired(other.ops))
}

pub spec fn all_fit(code: [Instruction], layout: Layout) -> Bool {
  every instruction in code { instruction.fits(layout.count()) }
}

// Whether the slot always has the operand's value.
pub spec fn holds(slot: Slot, operand: Operand, pool: Pool, spare: Int?) -> Bool {
  if slot < pool.layout.count() { return operand.register == slot and operand.constant == 0 }
  operand.register == 0
    and operand.constant == if slot == pool.layout.count() { spare } else { pool.constant(slot) }
}

pub spec fn value_in(slot: Slot, pool: Pool, state: State) -> Int? {
  if slot == 0 { return 0 }
  if slot < pool.layout.count() { state.register(slot) } else { pool.constant(slot) }
}

// Whether it has the fields of the instruction that its opcode uses.
pub spec fn Op.has_fields(self, instruction: Instruction, pool: Pool, spare: Int?) -> Bool {
  (first, second) = if is_swapped(instruction.opcode) {
    (@second, @first)
  } else {
    (@first, @second)
  }

  @destination == instruction.destination
    and @target == instruction.target
    and instruction.fits(pool.layout.count())
    and holds(first, instruction.first, pool, spare)
    and holds(second, instruction.second, pool, spare)
}

pub spec fn Op.decodes(self, instruction: Instruction, pool: Pool) -> Bool {
  @plain_kind == :slow
    or (@plain_kind == kind_of(instruction.opcode) and @has_fields(instruction, pool, none))
}

// Whether, wherever no alarm stops it, it jumps just when the instruction would.
pub spec fn Op.watches(self, instruction: Instruction, pool: Pool) -> Bool {
  opcode = instruction.opcode
  (opcode == :nop
      or ((opcode == :jump or opcode.shape == :branch) and @target == instruction.target))
    and every state: State { @is_right_in(state, instruction, pool) }
}

pub spec fn Op.is_right_in(self, state: State, instruction: Instruction, pool: Pool) -> Bool {
  a = value_in(@first, pool, state) else return false
  b = value_in(@second, pool, state) else return false
  jumps =
    model.jumps(instruction.opcode, state.value(instruction.first), state.value(instruction.second))
  includes(@alarms, a - b) or includes(@taken, a - b) == jumps
}

// Whether a sprint may take a step of this kind in place of the instruction.
pub spec fn Op.runs(
  self,
  kind: Kind,
  address: Int,
  instruction: Instruction,
  pool: Pool,
  spare: Int?,
) -> Bool {
  opcode = instruction.opcode
  match kind {
    :slow => true
    :nop => opcode == :nop
    :watch => @watches(instruction, pool)
    :jump => (opcode == :jump and @target == instruction.target)
      or (opcode == :nop and @target == address + 1)
    else => kind == kind_of(opcode) and @has_fields(instruction, pool, spare)
  }
}

pub spec fn is_aboard(change: Change, leader: Change, changes: [Change], riders: RiderSet) -> Bool {
  change == leader or any rider, each in changes { lineup.has(riders, rider) and each == change }
}

// Whether the original's sprint takes only the steps that these riders would take too.
pub spec fn Op.carries(
  self,
  original: Instruction,
  changes: [Change],
  riders: RiderSet,
  pool: Pool,
) -> Bool {
  if riders == 0 { return @original_kind == @plain_kind }
  @original_kind == :slow
    or (@original_kind == :watch
      and original.opcode.shape == :branch
      and @watches(original, pool)
      and every rider, change in changes {
        if lineup.has(riders, rider) { @watches(change.of(original), pool) }
      })
}

// Whether a fork's op still belongs to the run of the one that it replaces.
pub spec fn Op.is_patch_of(self, was: Op, original: Instruction) -> Bool {
  kind = @kind.first()
  (@touch, @destination, @ended_after) == (was.touch, was.destination, was.ended_after)
    and @original_kind.first() == was.original_kind.first()
    and (kind == :slow or kind.ends_run() == ends_run(original.opcode))
    and (not writes(kind)
      or (original.opcode.has_destination() and @destination == original.destination))
}

pub spec fn writes(kind: Kind) -> Bool {
  kind is :set | :add | :sub | :mul | :div | :rem | :min | :max | :load | :input
}

pub spec fn Op.spares_zero(self, kind: Kind) -> Bool { not writes(kind) or @destination != 0 }

// Whether the instruction adds to the register or subtracts from it, and has no other use for it.
pub spec fn is_total(instruction: Instruction, register: Register) -> Bool {
  Instruction { opcode, destination, first, second, .. } = instruction
  destination == register
    and ((opcode is :add | :sub and first.register == register and second.register != register)
      or (opcode == :add and second.register == register and first.register != register))
}

// Whether it names the register, other than as a running total.
pub spec fn needs(instruction: Instruction, register: Register) -> Bool {
  Instruction { destination, first, second, .. } = instruction
  register != 0
    and (register == destination or register == first.register or register == second.register)
    and not is_total(instruction, register)
}

spec fn covers(touch: Touch, instruction: Instruction) -> Bool {
  every register: Register {
    if needs(instruction, register) { has_touch(touch, register) }
  }
}

// Whether it has the registers of its run.
pub spec fn is_marked(op: Op, next: Op, instruction: Instruction) -> Bool {
  covers(op.touch, instruction) and (ends_run(instruction.opcode) or next.touch == op.touch)
}

// Whether a step of this kind does what the instruction does, and keeps to the instruction's run.
pub spec fn Op.is_safe_as(
  self,
  kind: Kind,
  address: Int,
  instruction: Instruction,
  pool: Pool,
  spare: Int?,
) -> Bool {
  @runs(kind, address, instruction, pool, spare)
    and @spares_zero(kind)
    and (kind == :slow or kind.ends_run() == ends_run(instruction.opcode))
}

// Whether these are the program's own ops, with no fork's patch among them.
pub spec fn is_plan_of(plan: [Op], code: [Instruction], pool: Pool) -> Bool {
  plan.size == code.size + 1
    and all_fit(code, pool.layout)
    and plan[code.size].kind == :slow
    and plan[code.size].original_kind == :slow
    and every at, instruction in code {
      plan[at].decodes(instruction, pool)
        and plan[at].kind == plan[at].plain_kind
        and is_marked(plan[at], plan[at + 1], instruction)
    }
}

pub spec fn Code.has_spare(self, registers: Registers) -> Bool {
  @spare is not some(slot) or (slot == registers.count() and registers.spare() is not none)
}

pub spec fn Code.is_made_of(self, code: [Instruction], registers: Registers) -> Bool {
  are_paired(@ops) and @has_spare(registers) and is_plan_of(plan_of(@ops), code, registers.pool())
}

spec fn Op.is_plain(self) -> Bool {
  @ended_after == 0 and @kind.first() == @plain_kind and @original_kind.first() == @plain_kind
}

// Whether each of the known constants is in its slot, and a new one wouldn't get the spare's.
spec fn are_pooled(constants: Map<Int, Slot>, registers: Registers) -> Bool {
  (registers.spare() is not none or registers.count() > Slot.max_value())
    and every constant, slot in constants { registers.pool().constant(slot) == constant }
}

spec fn adds_constants(
  before: Registers,
  known: Map<Int, Slot>,
  after: Registers,
  now_known: Map<Int, Slot>,
) -> Bool {
  after.has_values_of(before)
    and if are_pooled(known, before) {
      are_pooled(now_known, after)
        and after.spare() == before.spare()
        and before.pool().constants.is_prefix_of(after.pool().constants)
    }
}

proof fn watch_is_right(
  op: Op,
  original: Instruction,
  change: Change,
  taken: Gaps,
  alarms: Gaps,
  pool: Pool,
) {
  spec swaps = is_swapped(original.opcode)

  require original.opcode.shape == :branch,
    op.has_fields(original, pool, none),
    change.suits(original)
  require (comparisons.taken_at(change) ^ taken) & ~alarms == 0
  require op.taken == if swaps { comparisons.mirrored(taken) } else { taken }
  require op.alarms == if swaps { comparisons.mirrored(alarms) } else { alarms }

  claim op.watches(change.of(original), pool)

  prove every state: State { op.is_right_in(state, change.of(original), pool) } by {
    (a, b) = (state.value(original.first), state.value(original.second))
    own = if swaps { b - a } else { a - b }
    comparisons.mirrored_is_right(alarms, a - b)
    comparisons.taken_at_is_right(change, a, b)
    prove includes(op.alarms, own) == includes(alarms, a - b)
      and includes(op.taken, own) == includes(taken, a - b)
    prove includes(alarms, a - b)
      or includes(taken, a - b) == includes(comparisons.taken_at(change), a - b)
    mutant = change.of(original)
    prove model.jumps(mutant.opcode, state.value(mutant.first), state.value(mutant.second))
      == model.jumps(change.opcode, a + change.first, b + change.second)
  }
}
