// The machine's fast loop. It only takes the steps that are ordinary, and leaves every crash,
// ending and first use of a page to Machine.step.
part of machine

// Runs a fork until it comes to a step that it can't take, or ends a run at or after the deadline.
// So it may overshoot by the length of a run, but it never passes a watch that late.
pub fn Machine.sprint(edit self, edit code: Code, case: Case, deadline: Int) {
  @sprint_as(false, edit code.ops, case, deadline)
}

pub fn Machine.sprint_original(edit self, edit code: Code, case: Case, deadline: Int) {
  @sprint_as(true, edit code.ops, case, deadline)
}

// Within a run, only `at` changes, since the steps so far are `at + offset`.
type Position { at: Int, offset: Int, banks: Banks = 0 }

// Returns whether to go on.
inline fn Position.end_run(edit self, op: Op, is_taken: Bool, target: Int, deadline: Int) -> Bool {
  @banks |= op.banks
  @at += 1
  steps = @at + @offset
  if is_taken { (@at, @offset) = (target, steps - target) }
  steps < deadline
}

inline fn Machine.sprint_as(
  edit self,
  is_original: Bool,
  edit ops: [Op],
  case: Case,
  deadline: Int,
) {
  edit values = @registers.all()
  var now = Position { at: @at, offset: @steps - @at }
  loop {
    edit op = ops[now.at]
    match if is_original { op.original_kind } else { op.kind } {
      :slow => break
      :nop => now.at += 1
      :set => {
        values[op.destination] = values[op.first]
        now.at += 1
      }
      :add => {
        values[op.destination] = values[op.first].checked_add(values[op.second]) else break
        now.at += 1
      }
      :sub => {
        values[op.destination] = values[op.first].checked_sub(values[op.second]) else break
        now.at += 1
      }
      :mul => {
        values[op.destination] = values[op.first].checked_mul(values[op.second]) else break
        now.at += 1
      }
      :div => {
        values[op.destination] = values[op.first].checked_div(values[op.second]) else break
        now.at += 1
      }
      :rem => {
        divisor = values[op.second]
        if divisor is -1..=0 { break }
        values[op.destination] = values[op.first] % divisor
        now.at += 1
      }
      :min => {
        values[op.destination] = min(values[op.first], values[op.second])
        now.at += 1
      }
      :max => {
        values[op.destination] = max(values[op.first], values[op.second])
        now.at += 1
      }
      :load => {
        values[op.destination] = @memory.read_again(values[op.first]) else break
        now.at += 1
      }
      :store => {
        if not @memory.write_again(values[op.first], values[op.second]) { break }
        now.at += 1
      }
      :input => {
        values[op.destination] = case.inputs.get(@inputs_read) else break
        @inputs_read += 1
        now.at += 1
      }
      :output => {
        if case.outputs.get(@outputs_printed) != values[op.first] { break }
        @outputs_printed += 1
        now.at += 1
      }
      :beq => if not now.end_run(
        op,
        values[op.first] == values[op.second],
        op.destination,
        deadline,
      ) {
        break
      }
      :bne => if not now.end_run(
        op,
        values[op.first] != values[op.second],
        op.destination,
        deadline,
      ) {
        break
      }
      :blt => if not now.end_run(
        op,
        values[op.first] < values[op.second],
        op.destination,
        deadline,
      ) {
        break
      }
      :ble => if not now.end_run(
        op,
        values[op.first] <= values[op.second],
        op.destination,
        deadline,
      ) {
        break
      }
      :watch => {
        gap = values[op.first].checked_sub(values[op.second]) else break
        if comparisons.has_gap(op.alarms, gap) or now.at + now.offset >= deadline { break }
        if is_original and op.visits == 0 { break }  // Its caller lists the sites that it visits.
        op.visits += 1
        if not now.end_run(op, comparisons.has_gap(op.taken, gap), op.destination, deadline) {
          break
        }
      }
      :jump => if not now.end_run(op, true, op.destination, deadline) { break }
      :call => {
        if @returns.size == max_call_depth { break }
        @returns.push(Address(now.at + 1))
        if not now.end_run(op, true, op.destination, deadline) { break }
      }
      :ret => if not now.end_run(op, true, @returns.pop() else break, deadline) { break }
    }
  }

  (@at, @steps) = (Address(now.at), now.at + now.offset)
  @registers.note_written(now.banks | ops[now.at].banks)
}
