// Runs one test once, for the original program and all of its mutants together.
//
// The original's machine carries *riders*: mutants that would have been in exactly its state if
// they'd run alone. Before it runs an instruction, it previews what each rider would do there.
// Those that would do something else *depart*. The recording says where, and has checkpoints of
// the machine for them to start from, once the original has ended.
part recorded

import ./bytecode { Address, Instruction, Program, Register }
import ./cases { Case }
import ./detours
import ./frames { Location }
import ./history { History, Log, Stretch, page_words }
import ./lineup { Lineup, RiderSet }
import ./machine { Dissent, Ending, Machine, Snapshot, StepLimit }
import ./model { Run }
import ./mutation { Change, Mutants }
import ./ops { Code }
import ./past { Past, has_word }
import ./registers { Difference, Layout, Touch, has_touch, is_modest, touch_of }
import ./touches { Touches }
import ./traces

pub data Setup {
  code: [Instruction],
  mutants: read Mutants,
  register_count: Size,
  step_limit: StepLimit,
}

pub fn Setup.new(program: Program, mutants: Mutants, step_limit: StepLimit) -> Setup {
  Setup { code: program.code, mutants, register_count: program.register_names.size, step_limit }
}

// Mutants of different instructions never meet, so the addresses are dealt into groups that can be
// judged apart. The count is prime, so that code which repeats itself is still spread evenly.
pub const group_count = 7

pub inline fn group_of(address: Address) -> Int { Int(address) % group_count }

// The riders first differed at this visit to their instruction, counting from 1, and after this
// many steps. The checkpoint is the last one up to then.
pub data Departure {
  address: Address,
  riders: RiderSet,
  idle: RiderSet,   // Those of them that would change nothing.
  stored_at: u32?,  // Where the original stores, if that's what it does.
  checkpoint: Stretch,
  visit: Int,
  steps: Int,
  last_visit: Int = 0,  // After this many steps, the original never ran the instruction again.
}

// The riders agreed with the original at every one of its visits to their instruction.
pub data Stay { address: Address, riders: RiderSet, visits: Int }

pub data GroupLog { departures: List<Departure> = [], stays: List<Stay> = [] }

pub data Recording {
  run: ProofOnly<Run>,
  steps: Int = 0,
  logs: List<GroupLog> = List.filled(group_count, GroupLog {}),
  checkpoints: List<Snapshot> = [],
  words: List<Int> = [],  // The checkpoints' returns and registers.
  touches: Touches = Touches.of([]),
  history: Frozen<History> = Frozen.of(History.new()),
}

// Finds the first checkpoint from `start` on that has at least these steps. It's usually near.
pub fn Recording.checkpoint_from(self, start: Size, steps: Int) -> Size {
  claim start <= result
  claim if are_in_order(@checkpoints) and @checkpoints.get(result) is some(found) {
    found.steps >= steps
  }

  var low = start, stride = 1
  while @checkpoints.get(low + stride - 1) is some(snapshot) and snapshot.steps < steps {
    invariant low >= start and stride >= 1

    low += stride
    stride *= 2
  }

  near = @checkpoints[low..min(low + stride - 1, @checkpoints.size)]
  low + near.partition_point(snapshot => snapshot.steps < steps)
}

// Roughly how much memory it takes.
pub fn Recording.bytes(self) -> Int {
  logs = @logs.sum(log => 48 + 48 * log.departures.size + 16 * log.stays.size)
  logs + 64 * @checkpoints.size + 8 * @words.size + @history.value.bytes()
}

// What a core needs to run the original or a fork.
pub data Rig { machine: Machine, code: Code, differences: List<Difference> = [] }

pub fn Rig.new(setup: Setup) -> Rig {
  var machine = Machine.new(setup.register_count)
  code = Code.new(setup.code, edit machine.registers)
  Rig { machine, code }
}

inline fn Rig.set_riders(edit self, setup: Setup, address: Address, riders: RiderSet) {
  @code.set_riders(address, setup.code[address], setup.mutants.at(address), riders)
}

// `riders` are those of the living that are still on the original's machine in this test.
// `run_end` is the last instruction of its run.
data Site { living: RiderSet, riders: RiderSet, run_end: Address, is_visited: Bool = false }

pub type Recorder { sites: List<Site>, visited: List<Address> = [] }

pub fn Recorder.new(setup: Setup, edit rig: Rig) -> Recorder {
  var sites = List.filled(setup.code.size, Site { living: 0, riders: 0, run_end: 0 })
  var run_end = setup.code.size - 1
  for address in reverse 0..setup.code.size {
    if ops.ends_run(setup.code[address].opcode) { run_end = address }
    living = Lineup.of_first(setup.mutants.at(address).size).members
    sites[address] = Site { living, riders: living, run_end: Address(run_end) }
    rig.set_riders(setup, Address(address), living)
  }

  Recorder { sites }
}

// Leaves these mutants out of later recordings. It's only a saving, as judging skips them anyway.
pub fn Recorder.retire(edit self, setup: Setup, edit rig: Rig, address: Address, caught: RiderSet) {
  edit site = @sites[address]
  site.living &= ~caught
  site.riders = site.living
  rig.set_riders(setup, address, site.living)
}

// A recording that's still being made.
type Draft {
  recording: Recording,
  history: Log = Log.new(),
  touches: List<Touch> = [],
  touch: Touch = 0,  // That of the current stretch.
  has_departures: Bool = false,
}
  claim @history.is_between_stretches()

// Fails with the ending, unless the original passes.
pub fn Recorder.record(edit self, setup: Setup, edit rig: Rig, case: Case) -> Recording {
  var draft = Draft { recording: Recording { run: proof_only(setup.original(case)) } }
  rig.machine.memory.inherit(draft.recording.history)
  rig.machine.restart()
  draft.recording.checkpoints.push(rig.machine.save(edit draft.recording.words))
  ending = @run(setup, edit rig, case, edit draft)
  @note_last_visits(rig.code, edit draft.recording.logs)
  @log_stays(setup, edit rig, edit draft.recording.logs)
  if ending != :passed { fail ending }

  draft.end_stretch(edit rig.machine)
  Draft { recording, history, touches, .. } = take draft
  Recording {
    ..recording,
    steps: rig.machine.steps,
    touches: Touches.of(touches),
    history: Frozen.of(history.finish()),
  }
}

fn Recorder.run(edit self, setup: Setup, edit rig: Rig, case: Case, edit draft: Draft) -> Ending {
  loop {
    draft.touch |= rig.machine.sprint_original(edit rig.code, case, setup.step_limit)
    if rig.machine.obstacle(setup.code, setup.step_limit) is some(ending) { return ending }
    address = rig.machine.at
    edit site = @sites[address]
    if not site.is_visited { @visited.push(address) }
    site.is_visited = true

    // If a checkpoint comes in the middle of a run, both stretches get the whole run's registers.
    touch = rig.code.ops[address].touch
    draft.touch |= touch
    if site.riders != 0 { site.preview(setup, edit rig, edit draft) }
    draft.touch |= touch

    edit op = rig.code.ops[address]
    ends_new_run =
      site.run_end == address and replace(edit op.ended_after, rig.machine.steps + 1) == 0
    instruction = setup.code[address]
    if rig.machine.step(instruction, case) is some(ending) { return ending }
    if instruction.opcode is :add | :sub
        and not is_modest(rig.machine.registers.get(instruction.destination)) {
      draft.touch |= touch_of(instruction.destination)
    }

    // New code often begins a new phase of the program, which a fork may be able to skip.
    if ends_new_run and draft.has_departures { draft.offer_checkpoint(edit rig.machine) }
  }
}

fn Site.preview(edit self, setup: Setup, edit rig: Rig, edit draft: Draft) {
  (address, steps) = (rig.machine.at, rig.machine.steps)
  rig.code.ops[address].visits += 1
  if rig.code.is_quiet(address, rig.machine.registers) { return }
  original = setup.code[address]
  changes = setup.mutants.at(address)
  Dissent { riders, idle } =
    rig.machine.dissent(original, Change.unchanged(original), changes, @riders)
  if riders == 0 { return }

  @riders &= ~riders
  rig.set_riders(setup, address, @riders)
  draft.has_departures = true
  draft.offer_checkpoint(edit rig.machine)
  visit = rig.code.ops[address].visits
  stored_at = if original.opcode == :store {
    u32.of(rig.machine.value(original.first))
  } else {
    none
  }

  departure = Departure {
    address,
    riders,
    idle,
    stored_at,
    checkpoint: draft.stretch(),
    visit,
    steps,
  }

  draft.recording.logs[group_of(address)].departures.push(departure)
}

fn Recorder.note_last_visits(self, code: Code, edit logs: [GroupLog]) {
  for edit log in logs {
    for edit departure in log.departures {
      run_end = @sites[departure.address].run_end
      departure.last_visit = code.ops[run_end].ended_after - Int(run_end - departure.address)
    }
  }
}

// Also gets the sites ready for the next test.
fn Recorder.log_stays(edit self, setup: Setup, edit rig: Rig, edit logs: [GroupLog]) {
  for address in @visited {
    Site { living, riders, .. } = @sites[address]
    visits = rig.code.take_visits(address)
    rig.code.ops[address].ended_after = 0
    if riders != 0 {
      logs[group_of(address)].stays.push(Stay { address, riders, visits })
    }

    if riders != living { rig.set_riders(setup, address, living) }
    (@sites[address].riders, @sites[address].is_visited) = (living, false)
  }

  @visited.clear()
}

fn Draft.stretch(self) -> Stretch { Stretch(@recording.checkpoints.size - 1) }

// With thousands of registers or nested calls, a checkpoint at every departure would fill the
// memory. So they may only take this many words, and a fork replays the steps since the last one.
fn word_budget(steps: Int) -> Int { 16_384 + 8 * steps }

fn Draft.offer_checkpoint(edit self, edit machine: Machine) {
  if @recording.checkpoints[@stretch()].steps == machine.steps { return }
  if @recording.words.size + machine.snapshot_size() > word_budget(machine.steps) { return }
  @end_stretch(edit machine)
  @recording.checkpoints.push(machine.save(edit @recording.words))
}

inline fn Draft.end_stretch(edit self, edit machine: Machine) {
  machine.memory.end_stretch(edit @history)
  @touches.push(replace(edit @touch, 0))
}
