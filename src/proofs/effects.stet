// What an Effect means to the model's machine, and why previews can stand in for steps.
part of machine

spec fn Effect.on(self, state: State, case: Case) -> State {
  next = state.moved_on()
  match self {
    :proceed => next
    :jump(target) => State { ..next, at: target }
    :set(register, value) => next.set(register, value)
    :store(location, value) => next.store(location, value)
    :input(register) => next.input(register, case)
    :output(printed) => next.output(printed, case)
    :call(target) => next.call(target)
    :ret => next.ret()
    :halt => next.halt(case)
    :crash(fault) => next.end(:crashed(fault))
  }
}

spec fn Effect.is_step(self, state: State, instruction: Instruction) -> Bool {
  every case: Case { @on(state, case) == state.step(instruction, case) }
}

spec fn Effect.writes_zero_register(self) -> Bool { self is :set(0, _) | :input(0) }

// Whether a mutant of the instruction might have this effect.
spec fn Effect.is_allowed(self, instruction: Instruction) -> Bool {
  match self {
    :set(register, _) | :input(register) => register == instruction.destination and register != 0
    :call(target) => target == instruction.target
    :crash(fault) => fault is :overflow | :division_by_zero | :bad_location
    else => true
  }
}

// Whether it's just a long way to say :proceed.
spec fn Effect.is_needless(self, state: State) -> Bool {
  match self {
    :set(register, value) => state.register(register) == value
    :store(location, value) => state.word(location) == value
    :jump(target) => target == state.at + 1
    else => false
  }
}

spec fn Machine.can_predict(
  self,
  instruction: Instruction,
  values: (Int, Int),
  change: Change,
) -> Bool {
  @can_run(instruction)
    and change.suits(instruction)
    and values.0 == @state().value(instruction.first)
    and values.1 == @state().value(instruction.second)
}

// So no rider leaves for nothing.
proof fn effects_differ(machine: Machine, instruction: Instruction, a: Effect, b: Effect) {
  spec state = machine.state()

  require a.is_allowed(instruction), not a.is_needless(state)
  require b.is_allowed(instruction), not b.is_needless(state)

  claim every case: Case { a == b or a.on(state, case) != b.on(state, case) } by {
    if a is :set(register, _) {
      prove a.on(state, case).register(register) != state.register(register)
    }

    if b is :set(register, _) {
      prove b.on(state, case).register(register) != state.register(register)
    }

    if a is :store(location, value) { prove a.on(state, case).word(location) == value }
    if b is :store(location, value) { prove b.on(state, case).word(location) == value }
    cases a, b
  }
}
