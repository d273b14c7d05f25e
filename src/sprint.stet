// The machine's fast loop. It only takes the steps that are ordinary, and leaves every crash,
// ending and first use of a page to Machine.step.
part of machine

// Runs a fork until it comes to a step that it can't take, or jumps at or after the deadline.
// So it may overshoot by up to the length of the code, but it never passes a watch that late.
pub fn Machine.sprint(edit self, edit code: Code, case: Case, deadline: Int) {
  @registers.note_written(@sprint_as(false, edit code.ops, case, deadline) | code.ops[@at].banks)
}

// It also stops before it ends any run for the first time, or makes an immodest sum. It returns the
// registers of the runs that it ended.
pub fn Machine.sprint_original(edit self, edit code: Code, case: Case, deadline: Int) -> Touch {
  touch = @sprint_as(true, edit code.ops, case, deadline)
  @registers.note_written(code.ops[@at].banks)  // It has stopped in each of the other runs before.
  touch
}

// Within a run, only `at` changes, since the steps so far are `at + offset`. `seen` gathers the
// original's Touch, or a fork's Banks.
type Position { at: Int, offset: Int, seen: u64 = 0, deadline: Int, is_original: Bool }

inline fn Position.is_new(self, op: Op) -> Bool { @is_original and op.ended_after == 0 }

// Returns whether to go on.
inline fn Position.end_run(edit self, edit op: Op, is_taken: Bool, target: Int) -> Bool {
  @seen |= if @is_original { op.touch } else { op.banks }
  @at += 1
  if @is_original { op.ended_after = @at + @offset }
  if not is_taken { return true }
  steps = @at + @offset
  (@at, @offset) = (target, steps - target)
  if steps >= @deadline { return false }
  true
}

inline fn Position.branch(edit self, edit op: Op, is_taken: Bool) -> Bool {
  if @is_new(op) { return false }
  @end_run(edit op, is_taken, op.target)
}

inline fn Machine.sprint_as(
  edit self,
  is_original: Bool,
  edit ops: [Op],
  case: Case,
  deadline: Int,
) -> u64 {
  var now = Position { at: @at, offset: @steps - @at, deadline, is_original }
  loop {
    kind = if is_original { ops[now.at].original_kind } else { ops[now.at].kind }
    if not kind.each_step(part => now.step(part, edit ops, edit self, case)) { break }
  }

  (@at, @steps) = (Address(now.at), now.at + now.offset)
  now.seen
}

// Takes one step if it can, and returns whether to go on.
inline fn Position.step(
  edit self,
  kind: Kind,
  edit ops: [Op],
  edit machine: Machine,
  case: Case,
) -> Bool {
  edit op = ops[@at]
  edit slots = machine.registers
  (a, b) = (slots.get_slot(op.first), slots.get_slot(op.second))
  match kind {
    :nop => {}
    :set => slots.set_slot(op.destination, a)
    :add => slots.set_slot(op.destination, @allowed_sum(a.checked_add(b)) else return false)
    :sub => slots.set_slot(op.destination, @allowed_sum(a.checked_sub(b)) else return false)
    :mul => slots.set_slot(op.destination, a.checked_mul(b) else return false)
    :div => slots.set_slot(op.destination, a.checked_div(b) else return false)
    :rem if b is not -1..=0 => slots.set_slot(op.destination, a % b)
    :min => slots.set_slot(op.destination, min(a, b))
    :max => slots.set_slot(op.destination, max(a, b))
    :load => slots.set_slot(op.destination, machine.memory.read_again(a) else return false)
    :store => if not machine.memory.write_again(a, b, @is_original) { return false }
    :input => {
      slots.set_slot(op.destination, case.inputs.get(machine.inputs_read) else return false)
      machine.inputs_read += 1
    }
    :output if case.outputs.get(machine.outputs_printed) == a => machine.outputs_printed += 1
    :beq => return @branch(edit op, a == b)
    :bne => return @branch(edit op, a != b)
    :blt => return @branch(edit op, a < b)
    :ble => return @branch(edit op, a <= b)
    :jump => return @branch(edit op, true)
    :watch => return @watch(edit op, a.checked_sub(b) else return false)
    :call if not @is_new(op) and machine.returns.size < max_call_depth => {
      machine.returns.push(Address(@at + 1))
      return @end_run(edit op, true, op.target)
    }
    :ret if not @is_new(op) =>
      return @end_run(edit op, true, machine.returns.pop() else return false)
    else => return false
  }

  @at += 1
  true
}

inline fn Position.allowed_sum(self, sum: Int?) -> Int? {
  if @is_original and not is_modest(try sum) { none } else { sum }
}

inline fn Position.watch(edit self, edit op: Op, gap: Int) -> Bool {
  if @is_new(op) or @at + @offset >= @deadline or comparisons.has_gap(op.alarms, gap) {
    return false
  }

  op.visits += 1
  @end_run(edit op, comparisons.has_gap(op.taken, gap), op.target)
}
