// What the recorder keeps true as the original runs, for claims to use. None of this is built.
part of recorder

spec fn is_run_end(code: [Instruction], address: Int, end: Int) -> Bool {
  0 <= address <= end < code.size
    and (every at in address..end { not ops.ends_run(code[at].opcode) })
    and (ops.ends_run(code[end].opcode) or end == code.size - 1)
}

spec fn Site.is_true(
  self,
  setup: Setup,
  address: Int,
  op: Op,
  ended_after: Int,
  pool: Pool,
) -> Bool {
  changes = setup.mutants.changes_at(address)
  is_run_end(setup.code, address, @run_end)
    and (every rider in 0..16 {
      (not has(@riders, rider) or has(@living, rider))
        and (not has(@living, rider) or rider < changes.size)
    })
    and op.carries(setup.code[address], changes, @riders, pool)
    and (@is_visited or (@riders == @living and ended_after == 0))
}

// Whether the ops are the program's, and stop the original wherever its riders might leave.
spec fn has_ops(sites: [Site], setup: Setup, plan: [Op], ends: [Int], pool: Pool) -> Bool {
  setup.is_valid(pool.layout)
    and ops.is_plan_of(plan, setup.code, pool)
    and sites.size == setup.code.size
    and ends.size == plan.size
    and ends[sites.size] == 0
    and every address, site in sites {
      site.is_true(setup, address, plan[address], ends[address], pool)
    }
}

spec fn Recorder.has_rig(self, setup: Setup, rig: Rig) -> Bool {
  rig.is_made_of(setup)
    and has_ops(
      @sites,
      setup,
      ops.plan_of(rig.code.ops),
      ops.ends_of(rig.code.ops),
      rig.machine.registers.pool(),
    )
    and every address, site in @sites {
      site.is_visited == any visited in @visited { visited == address }
    }
}

pub spec fn Recorder.is_paused(self) -> Bool { @paused is not none }

// Whether nothing is left over from the last test.
pub spec fn Recorder.is_ready(self, setup: Setup, rig: Rig) -> Bool {
  @has_rig(setup, rig) and @visited.is_empty() and not @is_paused()
}

// Whether later recordings will have this mutant.
pub spec fn Recorder.carries(self, address: Address, rider: Int) -> Bool {
  @sites.get(address) is some(site) and has(site.living, rider)
}

spec fn Recorder.has_living_of(self, other: Recorder) -> Bool {
  @sites.size == other.sites.size
    and every address, site in @sites { site.living == other.sites[address].living }
}

// Whether each rider has had all of the original's states up to here.
spec fn have_riders(sites: [Site], setup: Setup, case: Case, steps: Int) -> Bool {
  opaque

  every address: Address, rider: Int {
    if sites.get(address) is some(site)
        and has(site.riders, rider)
        and setup.mutants.changes_at(address).get(rider) is some(change) {
      traces.agree(setup.alone(address, change, case), setup.original(case), 0, steps)
    }
  }
}

// Whether the sites and ops have noted where these steps went.
spec fn have_visits(sites: [Site], ends: [Int], run: Run, steps: Int, limit: Int) -> Bool {
  opaque

  (every address, site in sites { not site.is_visited or run.reaches(address, limit) })
    and every step in 0..steps {
      at = run.after(step).at
      sites.get(at) is some(site)
        and (site.is_visited or site.living == 0)
        and (not ops.ends_run(traces.instruction_of(run, step).opcode)
          or (ends.get(at) else 0) > step)
    }
}

spec fn are_before(logs: [GroupLog], steps: Int) -> Bool {
  every log in logs {
    every departure in log.departures { departure.steps < steps }
  }
}

// Whether the logs have just the riders that have left, and no stays yet.
spec fn have_departures(
  sites: [Site],
  logs: [GroupLog],
  checkpoints: [Snapshot],
  setup: Setup,
  case: Case,
) -> Bool {
  opaque

  (every group, log in logs {
    log.stays.is_empty() and every departure in log.departures {
      group_of(departure.address) == group and departure.is_so_far(setup, case, checkpoints)
    }
  })
    and every address: Address, rider: Int {
      if sites.get(address) is some(site)
          and has(site.living, rider)
          and not has(site.riders, rider) {
        has_departed(logs, address, rider)
      }
    }
}

// Whether these are the run's checkpoints, and each stretch that has a touch ends at the next one,
// or else at `end`.
spec fn are_checkpoints(
  checkpoints: [Snapshot],
  album: Album,
  touches: [Touch],
  past: Past,
  run: Run,
  layout: Layout,
  end: Int,
) -> Bool {
  opaque

  are_in_order(checkpoints) and every number, snapshot in checkpoints {
    0 <= snapshot.steps <= end
      and is_checkpoint(snapshot, number, album, past, run, layout)
      and (touches.get(number) is not some(touch)
        or is_stretch(
          number,
          touch,
          past,
          run,
          snapshot.steps,
          checkpoints.get(number + 1)?.steps else end,
        ))
  }
}

// The steps before the current stretch.
spec fn Draft.since(self) -> Int { @recording.checkpoints.last()?.steps else 0 }

spec fn Draft.has_checkpoints(self, layout: Layout, end: Int) -> Bool {
  @history.stretch() == @touches.size
    and are_checkpoints(
      @recording.checkpoints, @recording.album, @touches, @history.past, @recording.run, layout,
      end,
    )
}

// Whether it and the machine's memory have noted all of the steps so far.
spec fn Draft.is_true(self, machine: Machine) -> Bool {
  @recording.checkpoints.size == @touches.size + 1
    and @recording.checkpoints[0].steps == 0
    and 0 <= @since() <= machine.steps
    and @has_checkpoints(machine.registers.layout(), @since())
    and (@recording.checkpoints == [Snapshot.start()]
      or machine.registers.base == @recording.run.after(@since()).registers)
    and has_touches(@touch, @recording.run, @since(), machine.steps)
    and machine.memory.has_notes_of(@recording.run, @since(), machine.steps)
}

// The recorder's invariant. `ending` is how the last step ended.
spec fn Recorder.is_at(
  self,
  setup: Setup,
  rig: Rig,
  case: Case,
  draft: Draft,
  ending: Ending?,
) -> Bool {
  (run, steps, ends) = (draft.recording.run, rig.machine.steps, ops.ends_of(rig.code.ops))
  run == setup.original(case)
    and run.has(State { ..rig.machine.state(), ending })
    and @has_rig(setup, rig)
    and (every end in ends { 0 <= end <= steps })
    and have_riders(@sites, setup, case, steps)
    and have_visits(@sites, ends, run, steps, setup.step_limit)
    and have_departures(@sites, draft.recording.logs, draft.recording.checkpoints, setup, case)
    and are_before(draft.recording.logs, steps + 1)
    and draft.is_true(rig.machine)
}

// Whether it can go on with the rest of this test, or else begin one.
pub spec fn Recorder.can_record(self, setup: Setup, rig: Rig, case: Case) -> Bool {
  if @paused is some(draft) { @is_at(setup, rig, case, draft, none) } else { @is_ready(setup, rig) }
}

// Whether it's about to take a slow step, at a site that it has marked as visited.
spec fn Recorder.is_before_step(self, setup: Setup, rig: Rig) -> Bool {
  @sites.get(rig.machine.at) is some(site)
    and site.is_visited
    and rig.machine.steps < setup.step_limit
}

// Whether each rider's step from this state has the same result as the original's.
spec fn all_agree(riders: RiderSet, setup: Setup, case: Case, state: State) -> Bool {
  every rider in 0..16 {
    if has(riders, rider)
        and setup.code.get(state.at) is some(original)
        and setup.mutants.changes_at(state.at).get(rider) is some(change) {
      state.step(change.of(original), case) == state.step(original, case)
    }
  }
}

// The original's ops stand for its own run, and for that of each rider.
proof fn ops_stand_for(
  sites: [Site],
  setup: Setup,
  case: Case,
  plan: [Op],
  ends: [Int],
  pool: Pool,
  spare: Int?,
) {
  require has_ops(sites, setup, plan, ends, pool)
  claim machine.keeps_to_runs(plan, true)
    and machine.stands_for(plan, true, setup.code, pool, spare)
  claim every at, instruction in setup.code {
    plan[at].is_safe_as(plan[at].original_kind, at, instruction, pool, spare)
  }

  claim every address: Address, rider: Int {
    if sites.get(address) is some(site)
        and has(site.riders, rider)
        and setup.mutants.changes_at(address).get(rider) is some(change) {
      machine.stands_for(plan, true, setup.alone(address, change, case).code, pool, spare)
    }
  }
}

proof fn has_more_touches(touch: Touch, more: Touch, run: Run, first: Int, end: Int) {
  require has_touches(touch, run, first, end), touch & ~more == 0
  claim has_touches(more, run, first, end)
}

// A run goes on from each instruction to the end of that instruction's run, if it has the time.
proof fn comes_to_run_end(run: Run, steps: Int, step: Int, end: Int) {
  spec at = run.after(step).at

  require run.after(steps).steps == steps, 0 <= step < steps, is_run_end(run.code, at, end)
  require (run.after(steps).ending is none and run.after(steps).at < run.code.size)
    or run.after(steps).ending == :passed
  require run.after(steps).at <= at or run.after(steps).at > end

  claim step + end - at < steps
    and run.after(step + end - at).at == end
    and ops.ends_run(run.code[end].opcode)

  decreases steps - step

  traces.came_this_far(run, steps)
  if not ops.ends_run(run.code[at].opcode) {
    prove run.after(step + 1).at == at + 1 and run.after(step + 1).ending != :passed by {
      unfold run.after(step).step(run.code[at], run.case)
    }

    comes_to_run_end(run, steps, step + 1, end)
  }
}

proof fn has_ended_since(run: Run, steps: Int) {
  require detours.passes(run, steps)
  claim every later: Int { later < steps or run.after(later) == run.after(steps) }
}

spec fn all_differ(riders: RiderSet, setup: Setup, case: Case, state: State) -> Bool {
  every rider in 0..16 {
    if has(riders, rider) {
      setup.code.get(state.at) is some(original)
        and setup.mutants.changes_at(state.at).get(rider) is some(change)
        and state.step(change.of(original), case) != state.step(original, case)
    }
  }
}

proof fn riders_follow(
  sites: [Site],
  setup: Setup,
  case: Case,
  start: Machine,
  plan: [Op],
  steps: Int,
) {
  require have_riders(sites, setup, case, start.steps), start.steps >= 0
  require start.keeps_together(plan, true, case, steps),
    start.follows(setup.original(case), plan, true, case)
  require every address: Address, rider: Int {
    if sites.get(address) is some(site)
        and has(site.riders, rider)
        and setup.mutants.changes_at(address).get(rider) is some(change) {
      machine.stands_for(
        plan,
        true,
        setup.alone(address, change, case).code,
        start.registers.pool(),
        start.registers.spare(),
      )
    }
  }

  claim have_riders(sites, setup, case, steps)

  prove every address: Address, rider: Int {
    if sites.get(address) is some(site)
        and has(site.riders, rider)
        and setup.mutants.changes_at(address).get(rider) is some(change) {
      traces.agree(setup.alone(address, change, case), setup.original(case), 0, start.steps)
        and start.follows(setup.alone(address, change, case), plan, true, case)
    }
  }
}

proof fn riders_step(sites: [Site], setup: Setup, case: Case, steps: Int) {
  spec state = setup.original(case).after(steps)

  require have_riders(sites, setup, case, steps), steps >= 0
  require sites.get(state.at) is some(site) and all_agree(site.riders, setup, case, state)

  claim have_riders(sites, setup, case, steps + 1)
}

proof fn riders_leave(sites: [Site], setup: Setup, case: Case, departure: Departure) {
  spec state = setup.original(case).after(departure.steps)

  require have_riders(sites, setup, case, departure.steps), departure.steps >= 0
  require state.at == departure.address,
    state.ending is none,
    all_differ(departure.riders, setup, case, state)
  require sites.get(departure.address) is some(site)
    and every rider in 0..16 { not has(departure.riders, rider) or has(site.riders, rider) }

  claim departure.has_riders(setup, case)

  unfold have_riders(sites, setup, case, departure.steps)
}

proof fn unchanged_is_original(state: State, original: Instruction, case: Case) {
  spec unchanged = Change.unchanged(original).of(original)
  claim state.step(unchanged, case) == state.step(original, case)
}

proof fn Recorder.quiet_riders_agree(self, setup: Setup, rig: Rig, case: Case) {
  spec address = rig.machine.at
  spec state = rig.machine.state()
  spec registers = rig.machine.registers

  require @has_rig(setup, rig), address < @sites.size

  spec op = ops.plan_of(rig.code.ops)[address]

  require op.original_kind == :watch, @sites[address].riders != 0
  require not comparisons.includes(op.alarms, registers.slot(op.first) - registers.slot(op.second))

  claim all_agree(@sites[address].riders, setup, case, state)

  original = setup.code[address]
  prove every rider, change in setup.mutants.changes_at(address) {
    if has(@sites[address].riders, rider) {
      state.step(change.of(original), case) == state.step(original, case)
    }
  } by {
    rig.machine.quiet_steps_agree(op, change.of(original), original, case)
  }
}

proof fn Recorder.may_sprint(self, setup: Setup, rig: Rig, case: Case, draft: Draft) {
  spec plan = ops.plan_of(rig.code.ops)

  require @is_at(setup, rig, case, draft, none)

  claim rig.machine.can_sprint(rig.code.ops, true)
    and rig.machine.follows(draft.recording.run, plan, true, case)

  registers = rig.machine.registers
  ops_stand_for(
    @sites,
    setup,
    case,
    plan,
    ops.ends_of(rig.code.ops),
    registers.pool(),
    registers.spare(),
  )
}

// Whether it differs from the other only by having gathered these registers.
spec fn Draft.adds_touch(self, other: Draft, touch: Touch) -> Bool {
  identical(self, Draft { ..other, touch: other.touch | touch })
}

proof fn Recorder.has_sprinted(
  self,
  setup: Setup,
  rig: Rig,
  was: Rig,
  case: Case,
  draft: Draft,
  before: Draft,
  touch: Touch,
) {
  spec start = was.machine
  spec steps = rig.machine.steps
  spec run = before.recording.run
  spec plan = ops.plan_of(was.code.ops)
  spec ends = ops.ends_of(rig.code.ops)

  require @is_at(setup, was, case, before, none), draft.adds_touch(before, touch)
  require rig.machine.is_sound(),
    rig.machine.is_like(start),
    steps >= start.steps,
    run.has(rig.machine.state())
  require rig.code.spare == was.code.spare,
    ops.plan_of(rig.code.ops) == plan,
    ops.are_paired(rig.code.ops)
  require machine.ends_later(ends, ops.ends_of(was.code.ops), steps),
    start.keeps_together(plan, true, case, steps)
  require machine.has_passed(run, start.steps, steps, plan, ends, touch),
    rig.machine.memory.has_notes_of(run, before.since(), steps)

  claim @is_at(setup, rig, case, draft, none)

  (pool, earlier) = (start.registers.pool(), ops.ends_of(was.code.ops))
  ops_stand_for(@sites, setup, case, plan, earlier, pool, start.registers.spare())
  prove @has_rig(setup, rig)
  riders_follow(@sites, setup, case, start, plan, steps)
  sprint_is_noted(@sites, setup, case, plan, earlier, ends, pool, touch, start.steps, steps)
  has_more_touches(before.touch, draft.touch, run, draft.since(), start.steps)
  has_more_touches(touch, draft.touch, run, start.steps, steps)
}

proof fn Recorder.has_stepped(
  self,
  setup: Setup,
  rig: Rig,
  was: Rig,
  case: Case,
  draft: Draft,
  before: Draft,
  touch: Touch,
  ending: Ending?,
) {
  spec start = was.machine
  spec address = start.at
  spec steps = start.steps
  spec plan = ops.plan_of(was.code.ops)
  spec ends = ops.ends_of(was.code.ops)

  require @is_at(setup, was, case, before, none),
    @is_before_step(setup, was),
    draft.adds_touch(before, touch)

  spec instruction = setup.code[address]

  require all_agree(@sites[address].riders, setup, case, start.state())
  require rig.machine.has_taken(instruction, start, case, ending), rig.machine.is_like(start)
  require @has_rig(setup, rig), ops.plan_of(rig.code.ops) == plan
  require ops.ends_of(rig.code.ops)
    == if @sites[address].run_end == address { ends.with_item_at(address, steps + 1) } else { ends }
  require every register: Register {
    not has_touch(plan[address].touch, register) or has_touch(touch, register)
  }

  require not traces.is_immodest(instruction, rig.machine.state())
    or has_touch(touch, instruction.destination)

  claim @is_at(setup, rig, case, draft, ending) and rig.machine.steps == steps + 1

  run = draft.recording.run
  prove run.after(steps + 1) == State { ..rig.machine.state(), ending }
    and traces.instruction_of(run, steps) == instruction
  prove run.after(steps) == start.state() and start.state().at == address
  riders_step(@sites, setup, case, steps)
  rig.machine.memory.notes_one_more(start.memory, run, draft.since(), steps)
  prove ops.is_marked(plan[address], plan[address + 1], instruction)
  prove draft.is_true(rig.machine)

  prove have_visits(@sites, ops.ends_of(rig.code.ops), run, steps + 1, setup.step_limit)
}

// A sprint passes no site that needs marking as visited, and gathers all that its steps touch.
proof fn sprint_is_noted(
  sites: [Site],
  setup: Setup,
  case: Case,
  plan: [Op],
  before: [Int],
  ends: [Int],
  pool: Pool,
  touch: Touch,
  first: Int,
  end: Int,
) {
  spec run = setup.original(case)

  require has_ops(sites, setup, plan, before, pool),
    machine.ends_later(ends, before, end),
    0 <= first
  require have_visits(sites, before, run, first, setup.step_limit),
    machine.has_passed(run, first, end, plan, ends, touch)

  claim have_visits(sites, ends, run, end, setup.step_limit) and has_touches(touch, run, first, end)
}

proof fn ends_stretch(
  checkpoints: [Snapshot],
  album: Album,
  touches: [Touch],
  touch: Touch,
  before: Past,
  past: Past,
  run: Run,
  layout: Layout,
  memory: Memory,
  end: Int,
) {
  spec now = touches.size
  spec since = checkpoints[now].steps

  require checkpoints.size == now + 1, now <= no_end, 0 <= since <= end, past.adds_to(before, now)
  require are_checkpoints(checkpoints, album, touches, before, run, layout, since)
  require has_touches(touch, run, since, end),
    memory.has_notes_of(run, since, end),
    run.after(end).memory == memory.contents()
  require every page: PageNumber { memory.is_told_in(past.use(page, now), page) }

  claim are_checkpoints(checkpoints, album, touches + [touch], past, run, layout, end)
  claim every location: Location {
    past.word(location, now + 1) == run.after(end).word(location)
  } by {
    if past.use(location / page_words, now).written == 0 {
      traces.unstored_word_stays(run, location, since, end)
    }
  }

  prove every number in 0..=now {
    every location: Location { past.word(location, number) == before.word(location, number) }
  }

  prove is_stretch(now, touch, past, run, since, end)
  prove every number in 0..now {
    is_stretch(
      number,
      touches[number],
      past,
      run,
      checkpoints[number].steps,
      checkpoints[number + 1].steps,
    )
  }
}

proof fn adds_checkpoint(
  checkpoints: [Snapshot],
  before: Album,
  snapshot: Snapshot,
  album: Album,
  touches: [Touch],
  past: Past,
  run: Run,
  layout: Layout,
) {
  require touches.size == checkpoints.size, before.is_prefix_of(album), snapshot.steps >= 0
  require are_checkpoints(checkpoints, before, touches, past, run, layout, snapshot.steps)
  require is_checkpoint(snapshot, checkpoints.size, album, past, run, layout)
  claim are_checkpoints(checkpoints + [snapshot], album, touches, past, run, layout, snapshot.steps)
}

// Whether the logs differ from the others only in their last visits, which come from `ends`. The
// original has stopped at this address, after these steps.
spec fn Recorder.has_last_visits(
  self,
  logs: [GroupLog],
  before: [GroupLog],
  ends: [Int],
  stop: Int,
  steps: Int,
) -> Bool {
  logs.size == before.size and every group, log in logs {
    log.stays == before[group].stays
      and log.departures.size == before[group].departures.size
      and every at, departure in log.departures {
        @has_last_visit(departure, before[group].departures[at], ends, stop, steps)
      }
  }
}

spec fn Recorder.has_last_visit(
  self,
  departure: Departure,
  before: Departure,
  ends: [Int],
  stop: Int,
  steps: Int,
) -> Bool {
  departure == Departure { ..before, last_visit: departure.last_visit }
    and @sites.get(departure.address) is some(site)
    and if departure.address < stop <= site.run_end {
      departure.last_visit == steps
    } else {
      ends.get(site.run_end) == departure.last_visit + site.run_end - departure.address
    }
}

// Whether the logs have gained a stay for each of the first sites visited that still has riders.
spec fn Recorder.has_stays(self, logs: [GroupLog], before: [GroupLog], count: Int) -> Bool {
  logs.size == before.size
    and (every group, log in logs {
      log.departures == before[group].departures
        and (not before[group].stays.is_empty() or every stay in log.stays {
          group_of(stay.address) == group and @sites.get(stay.address)?.is_visited == true
        })
    })
    and every at, address in @visited {
      at >= count or (@sites.get(address)?.riders else 0) == 0 or has_stayed(logs, address)
    }
}

// `logs` are those that the run left, and `noted` are the same with their last visits.
proof fn Recorder.logs_are_true(
  self,
  setup: Setup,
  case: Case,
  ends: [Int],
  logs: [GroupLog],
  noted: [GroupLog],
  recording: Recording,
  layout: Layout,
) {
  spec run = setup.original(case)
  spec steps = recording.steps
  spec limit = setup.step_limit

  require recording.run == run,
    recording.is_true(layout),
    recording.is_whole,
    steps <= limit,
    @sites.size == setup.code.size
  require every address, site in @sites {
    is_run_end(setup.code, address, site.run_end)
      and site.is_visited == (any visited in @visited { visited == address })
      and every rider in 0..16 {
        not has(site.living, rider) or rider < setup.mutants.changes_at(address).size
      }
  }

  require have_riders(@sites, setup, case, steps), have_visits(@sites, ends, run, steps, limit)
  require have_departures(@sites, logs, recording.checkpoints, setup, case)
  require @has_last_visits(noted, logs, ends, run.after(steps).at, steps),
    are_before(logs, steps + 1),
    @has_stays(recording.logs, noted, @visited.size)

  claim recording.is_of(setup, case, layout)
  claim every address: Address, rider: Int {
    if @carries(address, rider) { recording.accounts_for(setup, address, rider) }
  } by {
    if has(@sites[address].riders, rider) {
      mutant = setup.alone(address, setup.mutants.changes_at(address)[rider], case)
      prove traces.agree(mutant, run, 0, steps)
    } else {
      prove has_departed(logs, address, rider)
      prove has_departed(noted, address, rider)
    }
  }

  has_ended_since(run, steps)
  recording.is_in_order(layout)

  @departures_are_true(setup, case, ends, logs, noted, recording, layout)
}

proof fn Recorder.departures_are_true(
  self,
  setup: Setup,
  case: Case,
  ends: [Int],
  logs: [GroupLog],
  noted: [GroupLog],
  recording: Recording,
  layout: Layout,
) {
  spec run = setup.original(case)
  spec steps = recording.steps
  spec last = run.after(steps)

  require recording.run == run, recording.is_true(layout), @sites.size == setup.code.size
  require (last.ending is none and last.at < setup.code.size) or last.ending == :passed
  require every address, site in @sites { is_run_end(setup.code, address, site.run_end) }
  require have_visits(@sites, ends, run, steps, setup.step_limit)
  require have_departures(@sites, logs, recording.checkpoints, setup, case), are_before(logs, steps)
  require @has_last_visits(noted, logs, ends, last.at, steps)

  claim every group, log in noted {
    every at, departure in log.departures {
      logs[group].departures[at].is_so_far(setup, case, recording.checkpoints)
        and group_of(departure.address) == group
        and departure.is_in(recording)
        and departure.has_riders(setup, case)
    }
  }

  prove every address, site in @sites {
    every step in 0..steps {
      if run.after(step).at == address and not address < last.at <= site.run_end {
        (ends.get(site.run_end) else 0) > step + site.run_end - address
      }
    }
  } by {
    comes_to_run_end(run, steps, step, site.run_end)
  }
}

// Whether the logs differ from the others only in having no checkpoints.
spec fn lack_checkpoints(logs: [GroupLog], before: [GroupLog]) -> Bool {
  logs.size == before.size and every group, log in logs {
    log.stays == before[group].stays
      and log.departures.size == before[group].departures.size
      and every at, departure in log.departures {
        departure == Departure { ..before[group].departures[at], checkpoint: none }
      }
  }
}

proof fn goes_on_without(
  sites: [Site],
  before: [GroupLog],
  checkpoints: [Snapshot],
  logs: [GroupLog],
  setup: Setup,
  case: Case,
) {
  require have_departures(sites, before, checkpoints, setup, case), lack_checkpoints(logs, before)
  claim have_departures(sites, logs, [Snapshot.start()], setup, case)

  prove every address: Address, rider: Int {
    not has_departed(before, address, rider) or has_departed(logs, address, rider)
  }
}

// Whether it has no checkpoint but the test's start.
spec fn Draft.is_new(self, run: Run) -> Bool {
  @recording.run == run
    and @recording.checkpoints == [Snapshot.start()]
    and @touches.is_empty()
    and @history.stretch() == 0
}

// The stretch that's under way can stand for all of those of a part.
proof fn Draft.sums_up(self, part: Recording, machine: Machine) {
  spec layout = machine.registers.layout()
  spec end = part.checkpoints.size

  require @is_new(part.run), @touch == every_register, machine.steps == part.steps >= 0
  require part.is_true(layout), part.steps_at(0) == 0
  require every page: PageNumber {
    machine.memory.has_read(page) or part.history.past.is_unread(page, 0, end)
  }

  require every location: Location {
    machine.memory.has_written(location)
      == part.history.past.wrote(location / page_words, location % page_words, 0, end)
  }

  claim @is_true(machine)

  part.has_stretches(layout, 0, end, 0)
  prove machine.memory.has_notes_of(part.run, 0, machine.steps)
  prove @has_checkpoints(layout, 0)
}
