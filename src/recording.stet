// Runs one test once, for the original program and all of its mutants together.
//
// The original's machine carries *riders*: mutants that would have been in exactly its state if
// they'd run alone. Before it runs an instruction, it previews what each rider would do there.
// Those that would do something else *depart*. The recording says where, and has checkpoints of
// the machine for them to start from, once the original has ended.
import ./bytecode { Address, Instruction, Program }
import ./cases { Case }
import ./history { History, Stretch }
import ./lineup { Lineup, RiderSet }
import ./machine { Ending, Machine, Snapshot, StepLimit }
import ./mutation { Change, Mutants }
import ./ops { Code }

pub data Setup {
  code: [Instruction],
  mutants: read Mutants,
  register_count: Size,
  step_limit: StepLimit,
}

pub fn Setup.new(program: Program, mutants: Mutants, step_limit: StepLimit) -> Setup {
  Setup { code: program.code, mutants, register_count: program.register_names.size, step_limit }
}

// Mutants of different instructions never meet, so the addresses are dealt into groups that can be
// judged apart. The count is prime, so that code which repeats itself is still spread evenly.
pub const group_count = 7

pub inline fn group_of(address: Address) -> Int { Int(address) % group_count }

// The riders first differed at this visit to their instruction, counting from 1, and after this
// many steps. The checkpoint is the last one up to then.
pub data Departure {
  address: Address,
  riders: RiderSet,
  checkpoint: Stretch,
  visit: Int,
  steps: Int,
}

// The riders agreed with the original at every one of its visits to their instruction.
pub data Stay { address: Address, riders: RiderSet, visits: Int }

pub data GroupLog { departures: List<Departure> = [], stays: List<Stay> = [] }

pub data Recording {
  steps: Int = 0,
  logs: List<GroupLog> = List.filled(group_count, GroupLog {}),
  checkpoints: List<Snapshot> = [],
  words: List<Int> = [],  // The checkpoints' returns and registers.
  history: Frozen<History> = Frozen.of(History.new()),
}

// Roughly how much memory it takes.
pub fn Recording.bytes(self) -> Int {
  logs = @logs.sum(log => 48 + 32 * log.departures.size + 16 * log.stays.size)
  logs + 64 * @checkpoints.size + 8 * @words.size + @history.value.bytes()
}

// What a core needs to run the original or a fork.
pub data Rig { machine: Machine, code: Code }

pub fn Rig.new(setup: Setup) -> Rig {
  var machine = Machine.new(setup.register_count)
  code = Code.new(setup.code, edit machine.registers)
  Rig { machine, code }
}

inline fn Rig.set_riders(edit self, setup: Setup, address: Address, riders: RiderSet) {
  @code.set_riders(address, setup.code[address].opcode, setup.mutants.at(address), riders)
}

// `riders` are those of the living that are still on the original's machine in this test.
data Site { living: RiderSet, riders: RiderSet, is_visited: Bool = false }

pub type Recorder { sites: List<Site>, visited: List<Address> = [] }

pub fn Recorder.new(setup: Setup, edit rig: Rig) -> Recorder {
  var sites = List<Site>()
  for address in 0..setup.code.size {
    living = Lineup.of_first(setup.mutants.at(address).size).members
    sites.push(Site { living, riders: living })
    rig.set_riders(setup, Address(address), living)
  }

  Recorder { sites }
}

// Leaves these mutants out of later recordings. It's only a saving, as judging skips them anyway.
pub fn Recorder.retire(edit self, setup: Setup, edit rig: Rig, address: Address, caught: RiderSet) {
  living = @sites[address].living & ~caught
  @sites[address] = Site { living, riders: living }
  rig.set_riders(setup, address, living)
}

// A recording that's still being made.
type Draft { recording: Recording = Recording {}, history: History = History.new() }

// Fails with the ending, unless the original passes.
pub fn Recorder.record(edit self, setup: Setup, edit rig: Rig, case: Case) -> Recording {
  var draft = Draft {}
  rig.machine.memory.inherit(draft.recording.history)
  rig.machine.restart()
  draft.recording.checkpoints.push(rig.machine.save(edit draft.recording.words))
  ending = @run(setup, edit rig, case, edit draft)
  @log_stays(setup, edit rig, edit draft.recording.logs)
  if ending != :passed { fail ending }

  rig.machine.memory.end_stretch(draft.stretch(), edit draft.history)
  draft.history.finish()
  Draft { recording, history } = take draft
  Recording { ..recording, steps: rig.machine.steps, history: Frozen.of(history) }
}

fn Recorder.run(edit self, setup: Setup, edit rig: Rig, case: Case, edit draft: Draft) -> Ending {
  loop {
    rig.machine.sprint_original(edit rig.code, case, setup.step_limit)
    if rig.machine.obstacle(setup.code, setup.step_limit) is some(ending) { return ending }
    address = rig.machine.at
    edit site = @sites[address]
    if not site.is_visited { @visited.push(address) }
    site.is_visited = true
    if site.riders != 0 { site.preview(setup, edit rig, edit draft) }
    if rig.machine.step(setup.code[address], case) is some(ending) { return ending }
  }
}

fn Site.preview(edit self, setup: Setup, edit rig: Rig, edit draft: Draft) {
  (address, steps) = (rig.machine.at, rig.machine.steps)
  rig.code.ops[address].visits += 1
  original = setup.code[address]
  changes = setup.mutants.at(address)
  riders = rig.machine.dissenters(original, Change.unchanged(original), changes, @riders)
  if riders == 0 { return }

  @riders &= ~riders
  rig.set_riders(setup, address, @riders)
  draft.offer_checkpoint(edit rig.machine)
  visit = rig.code.ops[address].visits
  departure = Departure { address, riders, checkpoint: draft.stretch(), visit, steps }
  draft.recording.logs[group_of(address)].departures.push(departure)
}

// Also gets the sites ready for the next test.
fn Recorder.log_stays(edit self, setup: Setup, edit rig: Rig, edit logs: [GroupLog]) {
  for address in @visited {
    Site { living, riders, .. } = @sites[address]
    visits = rig.code.take_visits(address)
    if riders != 0 {
      logs[group_of(address)].stays.push(Stay { address, riders, visits })
    }

    if riders != living { rig.set_riders(setup, address, living) }
    @sites[address] = Site { living, riders: living }
  }

  @visited.clear()
}

fn Draft.stretch(self) -> Stretch { Stretch(@recording.checkpoints.size - 1) }

// With thousands of registers or nested calls, a checkpoint at every departure would fill the
// memory. So they may only take this many words, and a fork replays the steps since the last one.
fn word_budget(steps: Int) -> Int { 16_384 + 16 * steps }

fn Draft.offer_checkpoint(edit self, edit machine: Machine) {
  stretch = @stretch()
  if @recording.checkpoints[stretch].steps == machine.steps { return }
  if @recording.words.size + machine.snapshot_size() > word_budget(machine.steps) { return }
  machine.memory.end_stretch(stretch, edit @history)
  @recording.checkpoints.push(machine.save(edit @recording.words))
}
