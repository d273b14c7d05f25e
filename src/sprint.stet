// The machine's fast loop. It only takes the steps that are ordinary, and leaves every crash,
// ending and first use of a page to Machine.step.
part of machine

// A detour usually ends with a jump, so that's the best place to stop. But some code has none.
pub const most_steps_late = 32

// Runs a fork until it comes to a step that it can't take, jumps at or after the deadline, or ends
// a run `most_steps_late` after it. So it may be later by the length of a run, but it never passes
// a watch after the deadline, and it never passes the limit.
pub fn Machine.sprint(edit self, edit code: Code, case: Case, deadline: Int, limit: StepLimit) {
  spec can_sprint = (old self).can_sprint(old code.ops, false)
  claim if can_sprint {
    @is_sound() and @is_like(old self) and code.is_like(old code) and @steps >= old @steps
  }

  claim @steps <= max(limit, old @steps)

  // It takes just the steps of any program that the ops stand for.
  claim every run: Run {
    if can_sprint and (old self).follows(run, ops.plan_of(old code.ops), false, case) {
      run.has(@state())
    }
  }

  // Checking the limit at every step is slower, and is only needed this close to it.
  near = limit - code.ops.size
  _ = if @steps < near {
    @sprint_as(false, edit code.ops, case, min(deadline, near), none)
  } else {
    @sprint_as(false, edit code.ops, case, deadline, limit)
  }
}

// It also stops before it ends any run for the first time, or makes an immodest sum. It returns the
// registers of the runs that it ended or stopped in.
pub fn Machine.sprint_original(edit self, edit code: Code, case: Case, deadline: Int) -> Touch {
  spec start = old self
  spec plan = ops.plan_of(old code.ops)
  spec can_sprint = start.can_sprint(old code.ops, true)
  claim code.spare == old code.spare and @at < code.ops.size
  claim if can_sprint {
    @is_sound()
      and @is_like(start)
      and @steps >= start.steps
      and ops.plan_of(code.ops) == plan
      and ops.are_paired(code.ops)
      and start.keeps_together(plan, true, case, @steps)
      and ends_later(ops.ends_of(code.ops), ops.ends_of(old code.ops), @steps)
  }

  // It takes just the steps of any program that the ops stand for, and notes what each one uses.
  claim every run: Run {
    if can_sprint and start.follows(run, plan, true, case) {
      run.has(@state())
        and has_passed(run, start.steps, @steps, plan, ops.ends_of(code.ops), result)
        and every since in 0..=start.steps {
          if start.memory.has_notes_of(run, since, start.steps) {
            @memory.has_notes_of(run, since, @steps)
          }
        }
    }
  }

  touch = @sprint_as(true, edit code.ops, case, deadline, none)

  // If a checkpoint comes in the middle of a run, both stretches get the whole run's registers.
  touch | code.ops[@at].touch
}

// Within a run, only `at` changes, since the steps so far are `at + offset`. `seen` gathers the
// registers of the runs that the original has ended.
type Position { at: Int, offset: Int, seen: Touch = 0, deadline: Int, is_original: Bool }

inline fn Position.is_new(self, op: Op) -> Bool { @is_original and op.ended_after == 0 }

// Returns whether to go on.
inline fn Position.end_run(edit self, edit op: Op, is_taken: Bool, target: Int) -> Bool {
  @at += 1
  steps = @at + @offset
  if @is_original { (@seen, op.ended_after) = (@seen | op.touch, steps) }
  if not is_taken { return steps - most_steps_late < @deadline }
  (@at, @offset) = (target, steps - target)
  if steps >= @deadline { return false }
  true
}

inline fn Position.branch(edit self, edit op: Op, is_taken: Bool) -> Bool {
  if @is_new(op) { return false }
  @end_run(edit op, is_taken, op.target)
}

inline fn Machine.sprint_as(
  edit self,
  is_original: Bool,
  edit code: [Op],
  case: Case,
  deadline: Int,
  limit: StepLimit?,
) -> Touch {
  spec start = old self
  spec can_sprint = start.can_sprint(old code, is_original)
  claim if can_sprint {
    Lap { at: @at, steps: @steps, seen: result, is_original, ops: code, machine: self }.comes_from(
      start,
      old code,
      case,
    )
  }

  // Within a run it gains at most a step for each op, and it begins no run past the deadline.
  spec latest = max(deadline, start.steps + 1)
  spec most_steps = if limit is some(most) { max(most, start.steps) } else { latest + code.size }
  claim @steps <= most_steps

  origin: ProofOnly<(Machine, List<Op>)> = proof_only((self, code))
  var now = Position { at: @at, offset: @steps - @at, deadline, is_original }

  loop {
    invariant now.offset < latest and now.at + now.offset <= most_steps
    invariant if can_sprint { now.lap(code, self).comes_from(start, old code, case) }

    // An op may be a pair of steps.
    if limit is some(most) and now.at + now.offset >= most - 1 { break }
    kind = if is_original { code[now.at].original_kind } else { code[now.at].kind }
    if not kind.each_step(single => now.step(single, edit code, edit self, case, origin)) { break }
  }

  spec last = now.lap(code, self)
  (@at, @steps) = (Address(now.at), now.at + now.offset)
  proof if can_sprint { same_lap(now.lap(code, self), last, start, old code, case) }

  now.seen
}

// Takes one step if it can, and returns whether to go on. The sprint began at `start`.
inline fn Position.step(
  edit self,
  kind: Kind,
  edit code: [Op],
  edit machine: Machine,
  case: Case,
  start: ProofOnly<(Machine, List<Op>)>,
) -> Bool {
  spec before = (old self).lap(old code, old machine)
  spec is_valid = start.0.can_sprint(start.1, old @is_original)
    and before.comes_from(start.0, start.1, case)
    and kind == before.kind()
  claim @is_original == old @is_original and @deadline == old @deadline
  claim old @at < code.size and @at + @offset <= old @at + old @offset + 1
  claim not result or @offset == old @offset or @offset < @deadline
  claim if is_valid {
    now = @lap(code, machine)
    now.comes_from(start.0, start.1, case)
      and now.is_like(before)
      and (not result or kind.ends_run() or @at == old @at + 1)
  }

  goes_on = if kind.ends_run() {
    @transfer(kind, edit code, edit machine)
  } else {
    @compute(kind, code, edit machine, case)
  }

  spec now = @lap(code, machine)
  proof if is_valid and now.steps != before.steps {
    one_more_step(now, before, start.0, start.1, case)
  }

  goes_on
}

// Takes a step within a run, and returns whether it could.
inline fn Position.compute(
  edit self,
  kind: Kind,
  code: [Op],
  edit machine: Machine,
  case: Case,
) -> Bool {
  spec before = (old self).lap(code, old machine)
  spec is_valid = before.can_step(kind)
  claim self == Position { ..old self, at: old @at + if result { 1 } else { 0 } }
  claim if result { not kind.ends_run() and kind != :slow } else { identical(machine, old machine) }
  claim if is_valid and result { @lap(code, machine).is_like(before) and machine.is_sound() }

  claim if is_valid and result { @lap(code, machine).has_run(kind, before, case) }

  op = code[@at]
  (a, b) = (machine.registers.get_slot(op.first), machine.registers.get_slot(op.second))
  prove before.op() == op.plan()
  proof if before.can_step(kind) { before.slots_are_operands() }
  edit slots = machine.registers
  match kind {
    :nop => {}
    :set => slots.set(op.destination, a)
    :add => slots.set(op.destination, @allowed_sum(a.checked_add(b)) else return false)
    :sub => slots.set(op.destination, @allowed_sum(a.checked_sub(b)) else return false)
    :mul => slots.set(op.destination, a.checked_mul(b) else return false)
    :div => slots.set(op.destination, a.checked_div(b) else return false)
    :rem if b is not -1..=0 => slots.set(op.destination, a % b)
    :min => slots.set(op.destination, min(a, b))
    :max => slots.set(op.destination, max(a, b))
    :load => slots.set(op.destination, machine.memory.read_again(a) else return false)
    :store => if not machine.memory.write_again(a, b, @is_original) { return false }
    :input => {
      slots.set(op.destination, case.inputs.get(machine.inputs_read) else return false)
      machine.inputs_read += 1
    }
    :output if case.outputs.get(machine.outputs_printed) == a => machine.outputs_printed += 1
    else => return false
  }

  @at += 1
  true
}

// Takes the step that ends a run if it can, and returns whether to go on.
inline fn Position.transfer(edit self, kind: Kind, edit code: [Op], edit machine: Machine) -> Bool {
  spec before = (old self).lap(old code, old machine)
  spec is_valid = before.can_step(kind)
  claim @is_original == old @is_original and @deadline == old @deadline
  claim old @at < code.size and @at + @offset <= old @at + old @offset + 1
  claim not result or @offset == old @offset or @offset < @deadline
  claim identical(machine.registers, old machine.registers)
  claim @has_left(before) or (not result and identical(@lap(code, machine), before))
  claim if is_valid and @has_left(before) { @lap(code, machine).is_like(before) }
  claim if is_valid and @has_left(before) { @lap(code, machine).has_ended_run(before) }
  claim every case: Case {
    if is_valid and @has_left(before) { @lap(code, machine).has_run(kind, before, case) }
  }

  edit op = code[@at]
  (a, b) = (machine.registers.get_slot(op.first), machine.registers.get_slot(op.second))
  proof if before.can_step(kind) { before.slots_are_operands() }
  match kind {
    :beq => @branch(edit op, a == b)
    :bne => @branch(edit op, a != b)
    :blt => @branch(edit op, a < b)
    :ble => @branch(edit op, a <= b)
    :jump => @branch(edit op, true)
    :watch => @watch(edit op, a.checked_sub(b) else return false)
    :call if not @is_new(op) and machine.returns.size < max_call_depth => {
      machine.returns.push(Address(@at + 1))
      @end_run(edit op, true, op.target)
    }
    :ret if not @is_new(op) => @end_run(edit op, true, machine.returns.pop() else return false)
    else => false
  }
}

inline fn Position.allowed_sum(self, sum: Int?) -> Int? {
  if @is_original and not is_modest(try sum) { none } else { sum }
}

inline fn Position.watch(edit self, edit op: Op, gap: Int) -> Bool {
  if @is_new(op) or @at + @offset >= @deadline or comparisons.has_gap(op.alarms, gap) {
    return false
  }

  op.visits += 1
  @end_run(edit op, comparisons.has_gap(op.taken, gap), op.target)
}
