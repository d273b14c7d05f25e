// What it means for a fork to stand for its mutants, for claims to use. None of this is built.
part of forks

pub spec fn Trial.changes(self, address: Address) -> [Change] { @setup.mutants.changes_at(address) }

pub spec fn Trial.alone(self, address: Address, change: Change) -> Run {
  @setup.alone(address, change, @case)
}

// Whether the recording is the original's, on this test and within the step limit.
pub spec fn Trial.is_true(self, layout: Layout) -> Bool {
  layout == @setup.layout()
    and @setup.is_valid(layout)
    and @recording.run == @setup.original(@case)
    and @recording.is_true(layout)
    and @recording.steps <= @setup.step_limit
}

pub spec fn Trial.can_use(self, machine: Machine) -> Bool {
  @is_true(machine.registers.layout()) and shortcuts.can_use(machine, @recording)
}

// Whether each of the riders would come to this state if it ran alone.
spec fn all_have(
  setup: Setup,
  case: Case,
  address: Address,
  riders: RiderSet,
  state: State,
) -> Bool {
  every rider in 0..16 {
    if has(riders, rider) {
      setup.mutants.changes_at(address).get(rider) is some(change)
        and setup.alone(address, change, case).has(state)
    }
  }
}

pub spec fn Trial.all_have(self, address: Address, riders: RiderSet, state: State) -> Bool {
  all_have(@setup, @case, address, riders, state)
}

// Whether each of the riders would end in this way, after these steps, if it ran alone.
spec fn all_end(
  setup: Setup,
  case: Case,
  address: Address,
  riders: RiderSet,
  outcome: (Ending, Int),
) -> Bool {
  every rider in 0..16 {
    if has(riders, rider) {
      setup.mutants.changes_at(address).get(rider) is some(change)
        and setup.alone(address, change, case).outcome(setup.step_limit) == outcome
    }
  }
}

pub spec fn Trial.all_end(
  self,
  address: Address,
  riders: RiderSet,
  outcome: (Ending, Int),
) -> Bool {
  all_end(@setup, @case, address, riders, outcome)
}

// Whether its state is what it and the original's make up.
spec fn Parked.has_state(self, original: Run) -> Bool {
  base = original.after(@since)
  @offset.holds(base, @state) and @state.memory.size == word_count and every location: Location {
    (@memory.own_word(location) else base.word(location)) == @state.word(location)
  }
}

spec fn Parked.is_true(self, setup: Setup, case: Case, address: Address, riders: RiderSet) -> Bool {
  @has_state(setup.original(case))
    and @state.steps < setup.step_limit
    and all_have(setup, case, address, riders, @state)
}

// Whether each split's mutants would end as it says if they ran alone, or be where it's parked.
spec fn are_true(setup: Setup, case: Case, address: Address, splits: [Split]) -> Bool {
  every split in splits {
    split.address == address and match split.fate {
      :ended(ending) => all_end(setup, case, address, split.mutants.members, (ending, split.steps))
      :parked(parked) => parked.is_true(setup, case, address, split.mutants.members)
    }
  }
}

pub spec fn Headway.is_right(self, setup: Setup, case: Case) -> Bool {
  are_true(setup, case, @address, @splits)
}

pub spec fn have_ended(splits: [Split]) -> Bool {
  every split in splits { split.fate is :ended(_) }
}

// None is parked once the test is whole.
pub spec fn Trial.are_right(self, address: Address, splits: [Split]) -> Bool {
  are_true(@setup, @case, address, splits) and (not @recording.is_whole or have_ended(splits))
}

// Whether a fork that ended after these steps would count all that it has taken since it was `was`.
// It counts none past the limit.
spec fn Trial.has_counted(self, machine: Machine, was: Machine, steps: Int) -> Bool {
  machine.odometer() - was.odometer()
    <= min(steps, @setup.step_limit) - min(was.steps, @setup.step_limit)
}

// Whether a fork can start from it, just before the instruction where its riders left.
spec fn Branching.is_true(self, trial: Trial, address: Address, layout: Layout) -> Bool {
  @saved.is_true(trial, address, layout) and trial.all_have(address, @riders.members, @saved.state)
}

spec fn Saved.is_true(self, trial: Trial, address: Address, layout: Layout) -> Bool {
  @snapshot.holds(@album, layout, @state)
    and @state.memory.size == word_count
    and (every location: Location {
      @memory.word(trial.recording.history.past, location) == @state.word(location)
    })
    and @state.at == address
    and @state.steps < trial.setup.step_limit
    and @seeker.is_past(trial.recording, address)
}

// The state of the machine that the riders left, or else the one that they were parked in.
spec fn Trial.starting_state(self, departure: Departure, start: Start) -> State {
  match start {
    :departure => @recording.run.after(departure.steps)
    :branching(saved) => saved.state
    :parked(parked) => parked.state
  }
}

spec fn Trial.can_leave(self, departure: Departure, start: Start, layout: Layout) -> Bool {
  departure.is_in(@recording) and match start {
    :departure => true
    :branching(saved) => saved.is_true(self, departure.address, layout)
    :parked(parked) => parked.has_state(@recording.run) and parked.state.steps < @setup.step_limit
  }
}

pub spec fn Trial.can_run(self, rig: Rig, departure: Departure, headway: read Headway?) -> Bool {
  rig.is_made_of(@setup)
    and @can_use(rig.machine)
    and departure.is_in(@recording)
    and departure.has_riders(@setup, @case)
    and (headway is not some(so_far) or so_far.is_right(@setup, @case))
}

spec fn Trial.can_start(
  self,
  rig: Rig,
  departure: Departure,
  start: Start,
  riders: Lineup,
) -> Bool {
  @can_use(rig.machine)
    and rig.is_made_of(@setup)
    and @can_leave(departure, start, rig.machine.registers.layout())
    and @all_have(departure.address, riders.members, @starting_state(departure, start))
}

spec fn Fork.has(self, trial: Trial, state: State) -> Bool {
  trial.alone(@address, @leader).has(state) and trial.all_have(@address, @riders.members, state)
}

spec fn Fork.ends(self, trial: Trial, outcome: (Ending, Int)) -> Bool {
  trial.alone(@address, @leader).outcome(trial.setup.step_limit) == outcome
    and trial.all_end(@address, @riders.members, outcome)
}

// Whether each rider's step from this state has the same result as the leader's.
spec fn Fork.agrees(self, setup: Setup, state: State) -> Bool {
  every rider in 0..16 {
    if has(@riders.members, rider) {
      setup.code.get(@address) is some(original)
        and setup.mutants.changes_at(@address).get(rider) is some(change)
        and every case: Case {
          state.step(change.of(original), case) == state.step(@leader.of(original), case)
        }
    }
  }
}

// The ops' plan, once the fork has taken its patch out.
spec fn Fork.unpatched(self, code: Code) -> [Op] {
  plan = ops.plan_of(code.ops)
  if @address < plan.size { plan.with_item_at(@address, @original.plan()) } else { plan }
}

// Whether that's its fate after these steps, and the riders that left it can be run.
spec fn Fork.is_done(self, trial: Trial, address: Address, fate: Fate, steps: Int) -> Bool {
  @address == address
    and trial.changes(address).get(@rider) == @leader
    and (every branching in @later { branching.is_true(trial, address, trial.setup.layout()) })
    and match fate {
      :ended(ending) => @ends(trial, (ending, steps))
      :parked(parked) => not trial.recording.is_whole
        and parked.has_state(trial.recording.run)
        and parked.state.steps < trial.setup.step_limit
        and @has(trial, parked.state)
    }
}

// Whether all is in order, apart from the machine's state and the op at the fork's address.
spec fn Fork.is_true(self, trial: Trial, rig: Rig) -> Bool {
  registers = rig.machine.registers
  trial.can_use(rig.machine)
    and trial.setup.code.get(@address) is some(original)
    and @leader.suits(original)
    and trial.changes(@address).get(@rider) == @leader
    and ops.are_paired(rig.code.ops)
    and rig.code.has_spare(registers)
    and ops.is_plan_of(@unpatched(rig.code), trial.setup.code, registers.pool())
    and ops.plan_of(rig.code.ops).get(@address)?.original_kind == @original.original_kind.first()
    and ops.ends_of(rig.code.ops).get(@address) == @original.ended_after
    and @seeker.is_past(trial.recording, @address)
    and every branching in @later { branching.is_true(trial, @address, registers.layout()) }
}

// Whether taking the patch out would leave the ops and constants as they were in the other rig.
spec fn Fork.can_undo(self, rig: Rig, other: Rig) -> Bool {
  @unpatched(rig.code) == @unpatched(other.code)
    and ops.ends_of(rig.code.ops) == ops.ends_of(other.code.ops)
    and rig.code.spare == other.code.spare
    and rig.machine.registers.pool() == other.machine.registers.pool()
}

// Whether a sprint would take only the steps that the leader and all of its riders would.
spec fn Fork.is_patched(self, trial: Trial, plan: [Op], pool: Pool, spare: Int?) -> Bool {
  machine.keeps_to_runs(plan, false) and every change: Change {
    if ops.is_aboard(change, @leader, trial.changes(@address), @riders.members) {
      machine.stands_for(plan, false, trial.alone(@address, change).code, pool, spare)
    }
  }
}

spec fn Fork.is_ready(self, trial: Trial, rig: Rig) -> Bool {
  registers = rig.machine.registers
  @is_patched(trial, ops.plan_of(rig.code.ops), registers.pool(), registers.spare())
}

spec fn Fork.can_go_on(self, trial: Trial, rig: Rig) -> Bool {
  @is_true(trial, rig) and @is_ready(trial, rig) and @has(trial, rig.machine.state())
}

// Whether its mutants have the machine's state, or else have ended as it has.
spec fn Fork.is_at(self, trial: Trial, machine: Machine, ending: Ending?) -> Bool {
  last = ending else return @has(trial, machine.state())
  @ends(trial, (last, min(machine.steps, trial.setup.step_limit)))
}

proof fn Fork.goes_on(self, trial: Trial, before: State, machine: Machine, ending: Ending?) {
  spec after = State { ..machine.state(), ending }

  require @has(trial, before), before.ending is none, before.steps < trial.setup.step_limit
  require trial.setup.code.get(before.at) is some(instruction)
    and if before.at == @address {
      @agrees(trial.setup, before) and after == before.step(@leader.of(instruction), trial.case)
    } else {
      after == before.step(instruction, trial.case)
    }

  claim @is_at(trial, machine, ending)

  @has_ended(trial, after)
}

proof fn Fork.has_ended(self, trial: Trial, state: State) {
  spec limit = trial.setup.step_limit

  require @has(trial, state)

  claim if state.ending is some(ending) and state.steps <= limit {
    @ends(trial, (ending, state.steps))
  }

  claim if state.ending is none and state.steps >= limit { @ends(trial, (:out_of_steps, limit)) }
  claim if state.ending is none and state.steps < limit and state.at >= trial.setup.code.size {
    @ends(trial, (:crashed(:no_instruction), state.steps))
  }

  prove every change: Change {
    run = trial.alone(@address, change)
    if run.has(state) { traces.tells_outcome(run, state, limit) }
  } by {
    traces.outcome_is_known(trial.alone(@address, change), state, limit)
  }
}

proof fn outcome_of_pass(run: Run, steps: Int, limit: Int) {
  require detours.passes(run, steps), limit >= 0
  claim run.outcome(limit)
    == if steps <= limit { (Ending.passed, steps) } else { (Ending.out_of_steps, limit) }

  if steps <= limit {} else { traces.outcome_is_late(run, run.after(steps), limit) }
}

// One op's patch makes the whole plan stand for the mutant.
proof fn patch_stands_for(
  base: [Op],
  code: [Instruction],
  pool: Pool,
  spare: Int?,
  address: Address,
  op: Op,
  mutant: Instruction,
) {
  spec plan = base.with_item_at(address, op)

  require ops.is_plan_of(base, code, pool), address < code.size, op == op.plan()
  require op.is_patch_of(base[address], code[address]),
    op.runs(op.kind, address, mutant, pool, spare)

  claim machine.keeps_to_runs(plan, false)
  claim machine.stands_for(plan, false, code.with_item_at(address, mutant), pool, spare)
}
