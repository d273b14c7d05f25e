// Runs one test once, for the original program and all of its mutants together.
//
// The original's machine carries *riders*: mutants that would have been in exactly its state if
// they'd run alone. Before it runs an instruction, it previews what each rider would do there.
// Those that would do something else *depart*. The recording says where, and has checkpoints of
// the machine for them to start from, once the original has ended.
//
// If the checkpoints outgrow their room, the original pauses, and the recording so far is a *part*.
// Its forks are run first, so that the original can go on without their checkpoints.
part proofs/drafts

import ./budgets { Allowance, Footprint, Room }
import ./bytecode { Address, Instruction, Register }
import ./cases { Case }
import ./comparisons
import ./frames { Location }
import ./history { Log, PageNumber, Stretch, page_words }
import ./lineup { Lineup, RiderSet, has }
import ./machine { Album, Dissent, Ending, Machine, Snapshot }
import ./memory { Memory }
import ./mutation { Change }
import ./ops { Op }
import ./proofs/detours
import ./proofs/model { Run, State }
import ./proofs/past { Past, no_end }
import ./proofs/traces
import ./recording {
  Departure, GroupLog, Recording, Stay, are_in_order, group_of, has_departed, has_stayed,
  has_touches, is_checkpoint, is_stretch,
}
import ./registers { Layout, Pool, Touch, has_touch, is_modest, touch_of }
import ./rig { Rig }
import ./setup { Setup }
import ./touches { Touches }

// `riders` are those of the living that are still on the original's machine in this test.
// `run_end` is the last instruction of its run.
data Site { living: RiderSet, riders: RiderSet, run_end: Address, is_visited: Bool = false }

pub type Recorder {
  sites: List<Site>,
  visited: List<Address> = [],
  paused: Draft? = none,  // What it will go on from, while it's between two parts of a test.
}

pub fn Recorder.new(setup: Setup, edit rig: Rig) -> Recorder {
  spec is_valid = (old rig).is_made_of(setup)
    and setup.mutants.suit(setup.code)
    and every op in old rig.code.ops { op.ended_after == 0 }
  claim identical(rig.machine, old rig.machine)
  claim if is_valid { result.is_ready(setup, rig) }
  claim every address: Address, rider: Int {
    if address < setup.code.size and 0 <= rider < setup.mutants.changes_at(address).size {
      result.carries(address, rider)
    }
  }

  var sites = List.filled(setup.code.size, Site { living: 0, riders: 0, run_end: 0 })
  var run_end = setup.code.size - 1
  for address in reverse 0..setup.code.size {
    invariant if address == sites.size {
      run_end == address - 1
    } else {
      is_run_end(setup.code, address, run_end)
    }

    invariant every at in address..sites.size {
      not sites[at].is_visited
        and every rider in 0..setup.mutants.changes_at(at).size { has(sites[at].living, rider) }
    }

    invariant if is_valid {
      rig.is_made_of(setup) and every at in address..sites.size {
        sites[at].is_true(setup, at, ops.plan_of(rig.code.ops)[at], 0, rig.machine.registers.pool())
      }
    }

    if ops.ends_run(setup.code[address].opcode) { run_end = address }
    living = Lineup.of_first(setup.mutants.at(address).size).members
    sites[address] = Site { living, riders: living, run_end: Address(run_end) }
    rig.set_riders(setup, Address(address), living)
  }

  Recorder { sites }
}

// Leaves these mutants out of later recordings. It's only a saving, as judging skips them anyway.
pub fn Recorder.retire(edit self, setup: Setup, edit rig: Rig, address: Address, caught: RiderSet) {
  claim identical(rig.machine, old rig.machine)
  claim if (old self).is_ready(setup, old rig) { @is_ready(setup, rig) }
  claim every at: Address, rider: Int {
    @carries(at, rider)
      == ((old self).carries(at, rider) and not (at == address and has(caught, rider)))
  }

  edit site = @sites[address]
  site.living &= ~caught
  site.riders = site.living
  rig.set_riders(setup, address, site.living)
}

// A recording that's still being made.
type Draft {
  recording: Recording,
  history: Log = Log.new(),
  touches: List<Touch> = [],
  touch: Touch = 0,          // That of the current stretch.
  departure_count: Int = 0,  // In this part.
  allowance: Allowance = Allowance.new(),
  start: Footprint = Footprint {},  // What this part began with.
}
  claim @history.is_between_stretches()

fn Draft.new(setup: Setup, case: Case) -> Draft {
  claim result.is_new(setup.original(case))

  Draft {
    recording: Recording { run: proof_only(setup.original(case)), checkpoints: [Snapshot.start()] },
  }
}

// Records the test. If the result isn't whole, call it again for more of the same test, and use the
// recorder and the rig for nothing else until then. It fails with the ending if the original fails.
pub fn Recorder.record(
  edit self,
  setup: Setup,
  edit rig: Rig,
  case: Case,
  room: Room,
) -> Recording {
  spec is_valid = (old self).can_record(setup, old rig, case)
  spec layout = (old rig).machine.registers.layout()
  spec outcome = setup.original(case).outcome(setup.step_limit)
  claim if is_valid {
    rig.machine.registers.layout() == layout and @has_living_of(old self)
  }

  claim if is_valid and fails ending {
    ending == outcome.0 and ending != :passed and @is_ready(setup, rig)
  }

  claim if is_valid and succeeds {
    @can_record(setup, rig, case) and @is_paused() != result.is_whole
  }

  claim if is_valid and succeeds { result.is_part_of(setup, case, layout) }
  claim if is_valid and succeeds and result.is_whole {
    result.is_of(setup, case, layout) and result.steps == outcome.1
  }

  // It takes each of those steps once.
  claim if is_valid and succeeds {
    rig.machine.steps == result.steps
      and rig.machine.odometer() - (old rig).machine.odometer()
        == result.steps - if (old self).is_paused() { (old rig).machine.steps } else { 0 }
  }

  claim every address: Address, rider: Int {
    if is_valid and succeeds and result.is_whole and @carries(address, rider) {
      result.accounts_for(setup, address, rider)
    }
  }

  var draft = @paused.take() else @begin(setup, edit rig, case)
  ending =
    @run(setup, edit rig, case, room, edit draft) else return @pause(setup, edit rig, case, draft)
  spec last = self
  spec ends = ops.ends_of(rig.code.ops)
  spec logs = draft.recording.logs
  @note_last_visits(rig, edit draft.recording.logs)
  spec noted = draft.recording.logs
  @log_stays(setup, edit rig, edit draft.recording.logs)
  if ending != :passed { fail ending }

  recording = draft.finish(edit rig.machine, is_whole: true)
  proof if is_valid {
    last.logs_are_true(setup, case, ends, logs, noted, recording, layout)
  }

  recording
}

fn Recorder.begin(self, setup: Setup, edit rig: Rig, case: Case) -> Draft {
  claim rig.machine.registers.layout() == (old rig).machine.registers.layout()
  claim rig.machine.steps == 0 and rig.machine.odometer() == (old rig).machine.odometer()
  claim if @is_ready(setup, old rig) { @is_at(setup, rig, case, result, none) }

  draft = Draft.new(setup, case)
  rig.machine.memory.inherit(draft.recording.history)
  rig.machine.restart()
  prove if @is_ready(setup, old rig) { draft.is_true(rig.machine) }
  draft
}

// The stretch that stands for the earlier parts is said to touch all of the registers. That can't
// be too few, and it costs no shortcut, since every fork starts after that stretch.
const every_register = ~Touch(0)

// Ends a part with a checkpoint. The rest has one stretch for all of the steps so far, and then the
// same checkpoint, which is its `resume_checkpoint`.
fn Recorder.pause(
  edit self,
  setup: Setup,
  edit rig: Rig,
  case: Case,
  take draft: Draft,
) -> Recording {
  spec start = old rig.machine
  spec layout = start.registers.layout()
  spec is_valid = (old self).is_at(setup, old rig, case, old draft, none)
    and are_before((old draft).recording.logs, start.steps)
    and start.steps <= setup.step_limit
    and start.at < setup.code.size
  claim rig.machine.registers.layout() == layout and @has_living_of(old self)
  claim @is_paused() and not result.is_whole
  claim result.steps == start.steps
    and rig.machine.steps == start.steps
    and rig.machine.odometer() == start.odometer()
  claim if is_valid { @can_record(setup, rig, case) }
  claim if is_valid { result.is_part_of(setup, case, layout) }

  @add_checkpoint(setup, edit rig, case, edit draft)
  logs = without_checkpoints(draft.recording.logs)
  var rest = Draft { ..Draft.new(setup, case), touch: every_register, allowance: draft.allowance }
  rest.recording.logs = logs
  spec before = draft.recording.logs
  @note_last_visits(rig, edit draft.recording.logs)
  recording = draft.finish(edit rig.machine, is_whole: false)
  rig.machine.memory.recall(recording.history.value, Stretch(recording.checkpoints.size))
  proof if is_valid {
    ends = ops.ends_of(rig.code.ops)
    @departures_are_true(setup, case, ends, before, recording.logs, recording, layout)
    goes_on_without(@sites, before, recording.checkpoints, rest.recording.logs, setup, case)
    rest.sums_up(recording, rig.machine)
  }

  prove if is_valid { @is_at(setup, rig, case, rest, none) }
  @add_checkpoint(setup, edit rig, case, edit rest)
  rest.start = rest.footprint()
  @paused = rest
  recording
}

// The next part has these departures too, but their checkpoints end with this one.
fn without_checkpoints(take logs: List<GroupLog>) -> List<GroupLog> {
  claim lack_checkpoints(result, logs)

  for edit log in logs {
    for edit departure in log.departures { departure.checkpoint = none }
  }

  logs
}

// Runs the original to its end, or returns none if it's out of room first.
fn Recorder.run(
  edit self,
  setup: Setup,
  edit rig: Rig,
  case: Case,
  room: Room,
  edit draft: Draft,
) -> Ending? {
  spec is_valid = (old self).is_at(setup, old rig, case, old draft, none)
  spec layout = (old rig).machine.registers.layout()
  claim if is_valid {
    @has_rig(setup, rig) and rig.machine.registers.layout() == layout and @has_living_of(old self)
  }

  claim if is_valid and result is some(ending) {
    setup.original(case).outcome(setup.step_limit)
      == (ending, min(rig.machine.steps, setup.step_limit))
  }

  claim if is_valid and (result else :passed) == :passed {
    @is_at(setup, rig, case, draft, result) and rig.machine.steps <= setup.step_limit
  }

  claim if is_valid and result is none {
    are_before(draft.recording.logs, rig.machine.steps) and rig.machine.at < setup.code.size
  }

  claim rig.machine.odometer() - rig.machine.steps
    == (old rig).machine.odometer() - (old rig).machine.steps

  loop {
    invariant if is_valid { @is_at(setup, rig, case, draft, none) }
    invariant if is_valid {
      rig.machine.registers.layout() == layout and @has_living_of(old self)
    }

    @sprint(setup, edit rig, case, edit draft)
    if rig.machine.obstacle(setup.code, setup.step_limit) is some(ending) {
      proof if is_valid {
        traces.outcome_is_known(draft.recording.run, rig.machine.state(), setup.step_limit)
      }

      return ending
    }

    @visit(setup, rig, case, draft)
    @preview(setup, edit rig, case, edit draft)
    address = rig.machine.at
    ends_new_run = @sites[address].run_end == address and rig.code.ops[address].ended_after == 0
    if @step(setup, edit rig, case, edit draft) is some(ending) {
      spec last = State { ..rig.machine.state(), ending }
      proof if is_valid {
        traces.outcome_is_known(draft.recording.run, last, setup.step_limit)
      }

      return ending
    }

    if draft.is_full(setup, room, rig.machine) and rig.machine.at < setup.code.size { return none }

    // New code often begins a new phase of the program, which a fork may be able to skip.
    if ends_new_run
        and draft.has_forks()
        and draft.allowance.spend(rig.machine.snapshot_size(), rig.machine.steps) {
      @add_checkpoint(setup, edit rig, case, edit draft)
    }
  }
}

inline fn Recorder.sprint(self, setup: Setup, edit rig: Rig, case: Case, edit draft: Draft) {
  spec start = old rig.machine
  spec is_valid = @is_at(setup, old rig, case, old draft, none)
  claim if is_valid {
    @is_at(setup, rig, case, draft, none) and rig.machine.is_like(start)
  }

  proof if is_valid { @may_sprint(setup, rig, case, draft) }
  touch = rig.machine.sprint_original(edit rig.code, case, setup.step_limit)
  draft.touch |= touch
  proof if is_valid {
    @has_sprinted(setup, rig, old rig, case, draft, old draft, touch)
  }
}

inline fn Recorder.visit(edit self, setup: Setup, rig: Rig, case: Case, draft: Draft) {
  claim @has_living_of(old self) and @sites.get(rig.machine.at)?.is_visited == true
  claim if (old self).is_at(setup, rig, case, draft, none)
      and rig.machine.steps < setup.step_limit {
    @is_at(setup, rig, case, draft, none)
  }

  edit site = @sites[rig.machine.at]
  if not site.is_visited { @visited.push(rig.machine.at) }
  site.is_visited = true
}

// Takes the riders that wouldn't do what the original does off its machine.
inline fn Recorder.preview(edit self, setup: Setup, edit rig: Rig, case: Case, edit draft: Draft) {
  spec state = (old rig).machine.state()
  spec is_valid = (old self).is_at(setup, old rig, case, old draft, none)
    and (old self).is_before_step(setup, old rig)
  claim @has_living_of(old self)
    and rig.machine.registers.layout() == (old rig).machine.registers.layout()
  claim if is_valid {
    @is_at(setup, rig, case, draft, none)
      and @is_before_step(setup, rig)
      and rig.machine.state() == state
  }

  claim if is_valid { all_agree(@sites[rig.machine.at].riders, setup, case, state) }

  address = rig.machine.at
  riders = @sites[address].riders
  if riders == 0 { return }
  visit = rig.code.add_visit(address)
  prove if is_valid {
    @is_at(setup, rig, case, draft, none) and @is_before_step(setup, rig)
  }

  if rig.code.is_quiet(address, rig.machine.registers) {
    proof if is_valid { @quiet_riders_agree(setup, rig, case) }
    return
  }

  original = setup.code[address]
  dissent =
    rig.machine.dissent(original, Change.unchanged(original), setup.mutants.at(address), riders)
  proof unchanged_is_original(state, original, case)

  prove if is_valid {
    all_agree(riders & ~dissent.riders, setup, case, state)
      and all_differ(dissent.riders, setup, case, state)
  }

  if dissent.riders == 0 { return }
  @add_checkpoint(setup, edit rig, case, edit draft)
  @depart(setup, edit rig, case, edit draft, dissent, visit)
}

fn Recorder.depart(
  edit self,
  setup: Setup,
  edit rig: Rig,
  case: Case,
  edit draft: Draft,
  dissent: Dissent,
  visit: Int,
) {
  spec at = old rig.machine.at
  spec is_valid = (old self).is_at(setup, old rig, case, old draft, none)
    and (old self).is_before_step(setup, old rig)
    and dissent.riders & ~(old @sites)[at].riders == 0
    and all_differ(dissent.riders, setup, case, (old rig).machine.state())
  claim @has_living_of(old self) and identical(rig.machine, old rig.machine)
  claim at < @sites.size and @sites[at].riders == (old @sites)[at].riders & ~dissent.riders
  claim if is_valid {
    @is_at(setup, rig, case, draft, none) and @is_before_step(setup, rig)
  }

  (address, steps) = (rig.machine.at, rig.machine.steps)
  Dissent { riders, idle } = dissent
  original = setup.code[address]
  stored_at = if original.opcode == :store {
    u32.of(rig.machine.value(original.first))
  } else {
    none
  }

  departure = Departure {
    address,
    riders,
    idle,
    stored_at,
    checkpoint: draft.stretch(),
    visit,
    steps,
  }

  was = @sites[address].riders

  prove if is_valid {
    every rider in 0..16 { not has(riders, rider) or has(was, rider) }
  }

  proof if is_valid { riders_leave(@sites, setup, case, departure) }

  @sites[address].riders = was & ~riders
  rig.set_riders(setup, address, @sites[address].riders)
  draft.departure_count += 1
  draft.recording.logs[group_of(address)].departures.push(departure)
}

inline fn Recorder.step(
  self,
  setup: Setup,
  edit rig: Rig,
  case: Case,
  edit draft: Draft,
) -> Ending? {
  spec start = old rig.machine
  spec is_valid = @is_at(setup, old rig, case, old draft, none)
    and @is_before_step(setup, old rig)
    and all_agree(@sites[start.at].riders, setup, case, start.state())
  claim rig.machine.is_like(start)
  claim if is_valid {
    @is_at(setup, rig, case, draft, result) and rig.machine.steps == start.steps + 1
  }

  address = rig.machine.at
  instruction = setup.code[address]
  if @sites[address].run_end == address { rig.code.set_ended_after(address, rig.machine.steps + 1) }
  var touch = rig.code.ops[address].touch
  ending = rig.machine.step(instruction, case)
  if instruction.opcode is :add | :sub
      and not is_modest(rig.machine.registers.get(instruction.destination)) {
    touch |= touch_of(instruction.destination)
  }

  draft.touch |= touch
  proof if is_valid {
    @has_stepped(setup, rig, old rig, case, draft, old draft, touch, ending)
  }

  ending
}

fn Recorder.note_last_visits(self, rig: Rig, edit logs: [GroupLog]) {
  claim @has_last_visits(
    logs,
    old logs,
    ops.ends_of(rig.code.ops),
    rig.machine.at,
    rig.machine.steps,
  )

  for edit log in logs {
    for edit departure in log.departures {
      run_end = @sites[departure.address].run_end
      departure.last_visit = if departure.address < rig.machine.at <= run_end {
        rig.machine.steps  // It's paused in that run.
      } else {
        rig.code.ops[run_end].ended_after - (Int(run_end) - departure.address)
      }
    }
  }
}

// Also gets the sites ready for the next test.
fn Recorder.log_stays(edit self, setup: Setup, edit rig: Rig, edit logs: [GroupLog]) {
  spec is_valid = (old self).has_rig(setup, old rig) and not (old self).is_paused()
  claim identical(rig.machine, old rig.machine) and @has_living_of(old self)
  claim if is_valid {
    @is_ready(setup, rig) and (old self).has_stays(logs, old logs, (old @visited).size)
  }

  for done, address in @visited {
    invariant every at, site in @sites {
      if any earlier in @visited[..done] { earlier == at } {
        not site.is_visited
      } else {
        site == (old @sites)[at]
      }
    }

    invariant if is_valid {
      rig.is_made_of(setup)
        and has_ops(
          @sites,
          setup,
          ops.plan_of(rig.code.ops),
          ops.ends_of(rig.code.ops),
          rig.machine.registers.pool(),
        )
    }

    invariant if is_valid { (old self).has_stays(logs, old logs, done) }

    Site { living, riders, .. } = @sites[address]
    visits = rig.code.take_visits(address)
    rig.code.set_ended_after(address, 0)
    if riders != 0 {
      logs[group_of(address)].stays.push(Stay { address, riders, visits })
    }

    if riders != living { rig.set_riders(setup, address, living) }
    (@sites[address].riders, @sites[address].is_visited) = (living, false)
  }

  @visited.clear()
}

fn Draft.stretch(self) -> Stretch { @recording.last_checkpoint() }

// Only a departure, in this part or an earlier one, leads to a second checkpoint.
inline fn Draft.has_forks(self) -> Bool { @departure_count > 0 or @recording.checkpoints.size > 1 }

inline fn Draft.footprint(self) -> Footprint {
  Footprint { album: @recording.album.bytes(), history: @history.bytes() }
}

inline fn Draft.is_full(self, setup: Setup, room: Room, machine: Machine) -> Bool {
  limit = room.limit(@start, setup.code.size, machine.memory.pages_held(), @departure_count)
  @has_forks() and @footprint().exceeds(limit)
}

fn Recorder.add_checkpoint(self, setup: Setup, edit rig: Rig, case: Case, edit draft: Draft) {
  spec is_valid = @is_at(setup, old rig, case, old draft, none)
  claim identical(rig.code, old rig.code)
    and rig.machine.registers.has_values_of(old rig.machine.registers)

  // A checkpoint has the original's state, and leaves that as it was.
  claim rig.machine.state() == (old rig).machine.state()
  claim rig.machine.odometer() == (old rig).machine.odometer()
  claim draft.recording.logs == (old draft).recording.logs
  claim if is_valid { @is_at(setup, rig, case, draft, none) }

  edit machine = rig.machine
  last = draft.recording.checkpoints[draft.stretch()]
  if last.steps == machine.steps { return }
  draft.end_stretch(edit machine)
  spec before = draft.recording
  prove if is_valid {
    last.holds(before.album, machine.registers.layout(), before.run.after(last.steps))
      and machine.goes_on_from(last, before.album)
  }

  snapshot = machine.save_changes(edit draft.recording.album, last)
  draft.recording.checkpoints.push(snapshot)
  proof if is_valid {
    adds_checkpoint(
      before.checkpoints,
      before.album,
      snapshot,
      draft.recording.album,
      draft.touches,
      draft.history.past,
      before.run,
      machine.registers.layout(),
    )
    prove draft.is_true(machine)
    prove have_departures(@sites, draft.recording.logs, draft.recording.checkpoints, setup, case)
  }
}

inline fn Draft.end_stretch(edit self, edit machine: Machine) {
  spec start = old machine
  spec run = old @recording.run
  spec is_valid =
    (old self).is_true(start) and run.after(start.steps).memory == start.memory.contents()
  claim identical(@recording, old @recording) and @touches.size == (old @touches).size + 1
  claim identical(machine.registers, start.registers)
    and machine.state() == start.state()
    and machine.memory.has_no_notes()
  claim if is_valid {
    @has_checkpoints(machine.registers.layout(), machine.steps) and every location: Location {
      @history.past.word(location, @touches.size) == run.after(machine.steps).word(location)
    }
  }

  machine.memory.end_stretch(edit @history)
  proof if is_valid {
    ends_stretch(
      @recording.checkpoints,
      @recording.album,
      @touches,
      @touch,
      old @history.past,
      @history.past,
      run,
      machine.registers.layout(),
      start.memory,
      machine.steps,
    )
  }

  @touches.push(replace(edit @touch, 0))
}

fn Draft.finish(take self, edit machine: Machine, is_whole: Bool) -> Recording {
  spec start = old machine
  spec last = (old @recording.run).after(start.steps)
  spec is_valid = (old self).is_true(start)
    and last.memory == start.memory.contents()
    and last.steps == start.steps
    and (not is_whole or last.ending == :passed)
  claim identical(machine.registers, start.registers) and result.steps == start.steps
  claim machine.state() == start.state()
    and machine.memory.has_no_notes()
    and result.is_whole == is_whole
  claim result.run == @recording.run
    and result.logs == @recording.logs
    and result.checkpoints == @recording.checkpoints
  claim if is_valid { result.is_true(machine.registers.layout()) }

  @end_stretch(edit machine)
  Draft { recording, history, touches, .. } = take self
  Recording {
    ..recording,
    steps: machine.steps,
    is_whole,
    touches: Touches.of(touches),
    history: Frozen.of(history.finish()),
  }
}
