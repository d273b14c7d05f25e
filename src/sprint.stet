// The machine's fast loop. It only takes the steps that are ordinary, and leaves every crash,
// ending and first use of a page to Machine.step.
part of machine

// Runs a fork until it comes to a step that it can't take, or ends a run at or after the deadline.
// So it may overshoot by the length of a run, but it never passes a watch that late.
pub fn Machine.sprint(edit self, edit code: Code, case: Case, deadline: Int) {
  @registers.note_written(@sprint_as(false, edit code.ops, case, deadline) | code.ops[@at].banks)
}

// It also stops before it ends any run for the first time, or makes an immodest sum. It returns the
// registers of the runs that it ended.
pub fn Machine.sprint_original(edit self, edit code: Code, case: Case, deadline: Int) -> Touch {
  touch = @sprint_as(true, edit code.ops, case, deadline)
  @registers.note_written(code.ops[@at].banks)  // It has stopped in each of the other runs before.
  touch
}

// Within a run, only `at` changes, since the steps so far are `at + offset`. `seen` gathers the
// original's Touch, or a fork's Banks.
type Position { at: Int, offset: Int, seen: u64 = 0, deadline: Int, is_original: Bool }

inline fn Position.is_new(self, op: Op) -> Bool { @is_original and op.ended_after == 0 }

// Returns whether to go on.
inline fn Position.end_run(edit self, edit op: Op, is_taken: Bool, target: Int) -> Bool {
  @at += 1
  steps = @at + @offset
  @seen |= if @is_original { op.touch } else { op.banks }
  if @is_original { op.ended_after = steps }
  if is_taken { (@at, @offset) = (target, steps - target) }
  steps < @deadline
}

inline fn Position.branch(edit self, edit op: Op, is_taken: Bool) -> Bool {
  not @is_new(op) and @end_run(edit op, is_taken, op.destination)
}

inline fn Machine.sprint_as(
  edit self,
  is_original: Bool,
  edit ops: [Op],
  case: Case,
  deadline: Int,
) -> u64 {
  edit values = @registers.all()
  var now = Position { at: @at, offset: @steps - @at, deadline, is_original }
  loop {
    edit op = ops[now.at]
    match if is_original { op.original_kind } else { op.kind } {
      :slow => break
      :nop => now.at += 1
      :set => {
        values[op.destination] = values[op.first]
        now.at += 1
      }
      :add => {
        result = values[op.first].checked_add(values[op.second]) else break
        if is_original and not is_modest(result) { break }
        values[op.destination] = result
        now.at += 1
      }
      :sub => {
        result = values[op.first].checked_sub(values[op.second]) else break
        if is_original and not is_modest(result) { break }
        values[op.destination] = result
        now.at += 1
      }
      :mul => {
        values[op.destination] = values[op.first].checked_mul(values[op.second]) else break
        now.at += 1
      }
      :div => {
        values[op.destination] = values[op.first].checked_div(values[op.second]) else break
        now.at += 1
      }
      :rem => {
        divisor = values[op.second]
        if divisor is -1..=0 { break }
        values[op.destination] = values[op.first] % divisor
        now.at += 1
      }
      :min => {
        values[op.destination] = min(values[op.first], values[op.second])
        now.at += 1
      }
      :max => {
        values[op.destination] = max(values[op.first], values[op.second])
        now.at += 1
      }
      :load => {
        values[op.destination] = @memory.read_again(values[op.first]) else break
        now.at += 1
      }
      :store => {
        if not @memory.write_again(values[op.first], values[op.second]) { break }
        now.at += 1
      }
      :input => {
        values[op.destination] = case.inputs.get(@inputs_read) else break
        @inputs_read += 1
        now.at += 1
      }
      :output => {
        if case.outputs.get(@outputs_printed) != values[op.first] { break }
        @outputs_printed += 1
        now.at += 1
      }
      :beq => if not now.branch(edit op, values[op.first] == values[op.second]) { break }
      :bne => if not now.branch(edit op, values[op.first] != values[op.second]) { break }
      :blt => if not now.branch(edit op, values[op.first] < values[op.second]) { break }
      :ble => if not now.branch(edit op, values[op.first] <= values[op.second]) { break }
      :jump => if not now.branch(edit op, true) { break }
      :watch => {
        gap = values[op.first].checked_sub(values[op.second]) else break
        if now.is_new(op) or now.at + now.offset >= deadline { break }
        if comparisons.has_gap(op.alarms, gap) { break }
        op.visits += 1
        if not now.end_run(edit op, comparisons.has_gap(op.taken, gap), op.destination) { break }
      }
      :call => {
        if now.is_new(op) or @returns.size == max_call_depth { break }
        @returns.push(Address(now.at + 1))
        if not now.end_run(edit op, true, op.destination) { break }
      }
      :ret => if now.is_new(op) or not now.end_run(edit op, true, @returns.pop() else break) {
        break
      }
    }
  }

  (@at, @steps) = (Address(now.at), now.at + now.offset)
  now.seen
}
