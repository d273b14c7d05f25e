// What a sprint keeps true from one step to the next, for claims to use. None of this is built.
part of machine

spec fn kind_for(op: Op, is_original: Bool) -> Kind {
  if is_original { op.original_kind } else { op.kind }
}

// Whether no op writes to the zero register, and only an op that ends its run can leave it.
pub spec fn keeps_to_runs(plan: [Op], is_original: Bool) -> Bool {
  every at, op in plan {
    kind = kind_for(op, is_original)
    op.spares_zero(kind)
      and (kind == :slow or kind.ends_run() or plan.get(at + 1)?.touch == op.touch)
  }
}

// Whether each step that a sprint would take is one of this program's.
pub spec fn stands_for(
  plan: [Op],
  is_original: Bool,
  code: [Instruction],
  pool: Pool,
  spare: Int?,
) -> Bool {
  opaque

  plan.size == code.size + 1
    and kind_for(plan[code.size], is_original) == :slow
    and every at, instruction in code {
      plan[at].runs(kind_for(plan[at], is_original), at, instruction, pool, spare)
    }
}

pub spec fn Machine.can_sprint(self, code: [Op], is_original: Bool) -> Bool {
  @is_sound()
    and @steps >= 0
    and ops.are_paired(code)
    and keeps_to_runs(ops.plan_of(code), is_original)
    and (not is_original or every end in ops.ends_of(code) { 0 <= end <= @steps })
}

// Whether it's in step with a run of a program that the ops stand for.
pub spec fn Machine.follows(self, run: Run, plan: [Op], is_original: Bool, case: Case) -> Bool {
  run.case == case
    and run.has(@state())
    and stands_for(plan, is_original, run.code, @registers.pool(), @registers.spare())
}

// Whether all of the runs that it follows have the same states up to here.
pub spec fn Machine.keeps_together(
  self,
  plan: [Op],
  is_original: Bool,
  case: Case,
  steps: Int,
) -> Bool {
  every run: Run, other: Run {
    if @follows(run, plan, is_original, case) and @follows(other, plan, is_original, case) {
      traces.agree(run, other, @steps, steps)
    }
  }
}

// Whether the original's ops have noted just the same runs, and none as having ended sooner.
pub spec fn ends_later(ends: [Int], before: [Int], steps: Int) -> Bool {
  ends.size == before.size and every at, end in ends {
    before[at] <= end <= steps and (end == 0) == (before[at] == 0)
  }
}

// Whether the original's sprint had the right to take these steps, and has noted each of them.
pub spec fn has_passed(
  run: Run,
  first: Int,
  end: Int,
  plan: [Op],
  ends: [Int],
  touch: Touch,
) -> Bool {
  every step in first..end {
    at = run.after(step).at
    plan.get(at) is some(op)
      and op.original_kind != :slow
      and op.touch & ~touch == 0
      and (not op.original_kind.ends_run() or (ends.get(at) else 0) > step)
      and not traces.is_immodest(traces.instruction_of(run, step), run.after(step + 1))
  }
}

// A sprint that's under way.
spec data Lap {
  at: Int,
  steps: Int,
  seen: Touch,
  is_original: Bool,
  ops: List<Op>,
  machine: Machine,
}

spec fn Position.lap(self, code: [Op], machine: Machine) -> Lap {
  Lap { at: @at, steps: @at + @offset, seen: @seen, is_original: @is_original, ops: code, machine }
}

spec fn Position.has_left(self, before: Lap) -> Bool { @at + @offset != before.steps }

spec fn Lap.state(self) -> State { State { ..@machine.state(), at: @at, steps: @steps } }

spec fn Lap.op(self) -> Op { ops.plan_of(@ops).get(@at) else Op {} }

spec fn Lap.kind(self) -> Kind { kind_for(@op(), @is_original) }

spec fn Lap.is_like(self, other: Lap) -> Bool {
  @is_original == other.is_original
    and @machine.memory.has_base_of(other.machine.memory)
    and @machine.registers.is_like(other.machine.registers)
    and ops.plan_of(@ops) == ops.plan_of(other.ops)
    and ops.are_paired(@ops)
}

spec fn Lap.can_step(self, kind: Kind) -> Bool {
  ops.are_paired(@ops) and @machine.is_sound() and @op().spares_zero(kind)
}

spec fn Lap.has_ended_run(self, before: Lap) -> Bool {
  ends = ops.ends_of(before.ops)
  0 <= before.at < ends.size
    and @steps == before.steps + 1
    and if @is_original {
      @seen == before.seen | before.op().touch
        and ends[before.at] != 0
        and ops.ends_of(@ops) == ends.with_item_at(before.at, @steps)
    } else {
      ops.ends_of(@ops) == ends
    }
}

// Whether it has taken the step of each instruction that the last op stands for.
spec fn Lap.has_run(self, kind: Kind, before: Lap, case: Case) -> Bool {
  registers = before.machine.registers
  every instruction: Instruction {
    if before.op().runs(kind, before.at, instruction, registers.pool(), registers.spare()) {
      @has_taken(instruction, before, case)
    }
  }
}

// Whether it's where one step of this kind leads from the other.
spec fn Lap.is_step_from(self, before: Lap, kind: Kind, case: Case) -> Bool {
  @steps == before.steps + 1
    and kind != :slow
    and @machine.is_sound()
    and @has_run(kind, before, case)
    and if kind.ends_run() {
      @has_ended_run(before)
    } else {
      @at == before.at + 1 and @seen == before.seen and ops.ends_of(@ops) == ops.ends_of(before.ops)
    }
}

proof fn Lap.slots_are_operands(self) {
  spec registers = @machine.registers

  require registers.slot(0) == 0

  claim every slot: Slot, operand: Operand {
    if ops.holds(slot, operand, registers.pool(), registers.spare()) {
      registers.slot(slot) == @state().value(operand)
    }
  }

  claim every slot: Slot {
    if ops.value_in(slot, registers.pool(), @state()) is some(value) {
      registers.slot(slot) == value
    }
  }
}

spec fn Lap.has_taken(self, instruction: Instruction, before: Lap, case: Case) -> Bool {
  @state() == before.state().step(instruction, case)
    and (not @is_original
      or (@machine.memory.notes_step(before.machine.memory, before.state(), instruction)
        and not traces.is_immodest(instruction, @state())))
}

// The sprint's invariant.
spec fn Lap.comes_from(self, start: Machine, code: [Op], case: Case) -> Bool {
  opaque

  (plan, ends, is_original) = (ops.plan_of(code), ops.ends_of(code), @is_original)
  @is_like(Lap { ..self, ops: code, machine: start })
    and @machine.is_sound()
    and @steps >= start.steps
    and start.keeps_together(plan, is_original, case, @steps)
    and (if is_original {
      ends_later(ops.ends_of(@ops), ends, @steps)
    } else {
      ops.ends_of(@ops) == ends
    })
    and every run: Run {
      if start.follows(run, plan, is_original, case) {
        run.has(@state()) and (not is_original or @has_noted(run, start))
      }
    }
}

spec fn Lap.has_noted(self, run: Run, start: Machine) -> Bool {
  has_passed(run, start.steps, @steps, ops.plan_of(@ops), ops.ends_of(@ops), @seen | @op().touch)
    and every since in 0..=start.steps {
      if start.memory.has_notes_of(run, since, start.steps) {
        @machine.memory.has_notes_of(run, since, @steps)
      }
    }
}

// A step either stays in its run or adds that run's bits.
proof fn keeps_bits(seen: Touch, own: Touch, next_seen: Touch, next_own: Touch) {
  require next_seen == seen | own or (next_seen == seen and next_own == own)
  claim (seen | own) & ~(next_seen | next_own) == 0
  claim own & ~(next_seen | next_own) == 0
}

proof fn stays_passed(
  run: Run,
  first: Int,
  end: Int,
  plan: [Op],
  ends: [Int],
  touch: Touch,
  later: [Int],
  more: Touch,
) {
  require has_passed(run, first, end, plan, ends, touch), touch & ~more == 0
  require later.size == ends.size, every at, was in ends { was <= later[at] }
  claim has_passed(run, first, end, plan, later, more)
}

proof fn one_more_step(now: Lap, before: Lap, start: Machine, code: [Op], case: Case) {
  spec is_original = before.is_original

  require start.can_sprint(code, is_original), before.comes_from(start, code, case)
  require now.is_like(before), now.is_step_from(before, before.kind(), case)

  claim now.comes_from(start, code, case)

  (plan, at, op) = (ops.plan_of(code), before.at, before.op())
  registers = before.machine.registers
  prove op == plan[at] and (before.kind().ends_run() or now.op().touch == op.touch)
  prove every run: Run {
    if start.follows(run, plan, is_original, case) {
      run.has(now.state()) and (not is_original or now.has_noted(run, start))
    }
  } by {
    prove run.has(before.state()) and at < run.code.size
    prove op.runs(before.kind(), at, run.code[at], registers.pool(), registers.spare())
    prove now.has_taken(run.code[at], before, case) and run.after(before.steps + 1) == now.state()
    if is_original {
      prove before.has_noted(run, start)
      (was, touch) = (before.seen | op.touch, now.seen | now.op().touch)
      keeps_bits(before.seen, op.touch, now.seen, now.op().touch)
      prove was & ~touch == 0 and op.touch & ~touch == 0
      stays_passed(
        run,
        start.steps,
        before.steps,
        plan,
        ops.ends_of(before.ops),
        was,
        ops.ends_of(now.ops),
        touch,
      )
      prove has_passed(run, start.steps, now.steps, plan, ops.ends_of(now.ops), touch)
      prove every since in 0..=start.steps {
        if before.machine.memory.has_notes_of(run, since, before.steps) {
          now.machine.memory.has_notes_of(run, since, now.steps)
        }
      } by {
        now.machine.memory.notes_one_more(before.machine.memory, run, since, before.steps)
      }
    }
  }
}

// A lap has its own address and steps, so the machine's don't matter.
proof fn same_lap(now: Lap, last: Lap, start: Machine, code: [Op], case: Case) {
  require last.comes_from(start, code, case), now.state() == last.state()
  require now.seen == last.seen, now.is_original == last.is_original, now.ops == last.ops
  require identical(now.machine.registers, last.machine.registers),
    identical(now.machine.memory, last.machine.memory)

  claim now.comes_from(start, code, case)
}

// Where a watch is quiet, all of the instructions that it stands for take the same step.
pub proof fn Machine.quiet_steps_agree(self, op: Op, a: Instruction, b: Instruction, case: Case) {
  spec pool = @registers.pool()

  require @is_sound(), op.watches(a, pool), op.watches(b, pool)
  require not comparisons.includes(
    op.alarms,
    @registers.slot(op.first) - @registers.slot(op.second),
  )

  claim @state().step(a, case) == @state().step(b, case)

  Lap {
    at: @at,
    steps: @steps,
    seen: 0,
    is_original: true,
    ops: [],
    machine: self,
  }.slots_are_operands()

  prove op.is_right_in(@state(), a, pool) and op.is_right_in(@state(), b, pool)
}
