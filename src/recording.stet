// Runs one test once, for the original program and all of its mutants together.
//
// The original's machine carries *riders*: mutants that would have been in exactly its state if
// they'd run alone. Before it runs an instruction, it previews what each rider would do there.
// Those that would do something else *depart*. The recording says where, and has checkpoints of
// the machine for them to start from, once the original has ended.
import ./bytecode { Address, Instruction, Program }
import ./cases { Case }
import ./history { History, Stretch }
import ./lineup { Lineup, RiderSet }
import ./machine { Ending, Machine, Snapshot, StepLimit }
import ./mutation { Change, Mutants }

pub data Setup {
  code: [Instruction],
  mutants: read Mutants,
  register_count: Size,
  step_limit: StepLimit,
}

pub fn Setup.new(program: Program, mutants: Mutants, step_limit: StepLimit) -> Setup {
  Setup { code: program.code, mutants, register_count: program.register_names.size, step_limit }
}

// Mutants of different instructions never meet, so the addresses are dealt into groups that can be
// judged apart. The count is prime, so that code which repeats itself is still spread evenly.
pub const group_count = 7

pub inline fn group_of(address: Address) -> Int { Int(address) % group_count }

// The riders first differed at this visit to their instruction, counting from 1, and after this
// many steps. The checkpoint is the last one up to then.
pub data Departure {
  address: Address,
  riders: RiderSet,
  checkpoint: Stretch,
  visit: Int,
  steps: Int,
}

// The riders agreed with the original at every one of its visits to their instruction.
pub data Stay { address: Address, riders: RiderSet, visits: Int }

pub data GroupLog { departures: List<Departure> = [], stays: List<Stay> = [] }

pub data Recording {
  steps: Int = 0,
  logs: List<GroupLog> = List.filled(group_count, GroupLog {}),
  checkpoints: List<Snapshot> = [],
  words: List<Int> = [],  // The checkpoints' returns and registers.
  history: Frozen<History> = Frozen.of(History.new()),
}

// Roughly how much memory it takes.
pub fn Recording.bytes(self) -> Int {
  logs = @logs.sum(log => 48 + 32 * log.departures.size + 16 * log.stays.size)
  logs + 64 * @checkpoints.size + 8 * @words.size + @history.value.bytes()
}

// `riders` are those of the living that are still on the original's machine in this test.
data Watch { living: RiderSet, riders: RiderSet, visits: Int = 0 }

pub type Recorder { watches: List<Watch>, visited: List<Address> = [] }

pub fn Recorder.new(setup: Setup) -> Recorder {
  watches = List.filled_by(setup.code.size, address => {
    living = Lineup.of_first(setup.mutants.at(address).size).members
    Watch { living, riders: living }
  })

  Recorder { watches }
}

// Leaves these mutants out of later recordings. It's only a saving, as judging skips them anyway.
pub fn Recorder.retire(edit self, address: Address, caught: RiderSet) {
  edit watch = @watches[address]
  watch.living &= ~caught
  watch.riders = watch.living
}

// A recording that's still being made.
type Draft { recording: Recording = Recording {}, history: History = History.new() }

// Fails with the ending, unless the original passes.
pub fn Recorder.record(edit self, setup: Setup, edit machine: Machine, case: Case) -> Recording {
  var draft = Draft {}
  machine.memory.inherit(draft.recording.history)
  machine.restart()
  draft.recording.checkpoints.push(machine.save(edit draft.recording.words))
  ending = @run(setup, edit machine, case, edit draft)
  @log_stays(edit draft.recording.logs)
  if ending != :passed { fail ending }

  machine.memory.end_stretch(draft.stretch(), edit draft.history)
  draft.history.finish()
  Draft { recording, history } = take draft
  Recording { ..recording, steps: machine.steps, history: Frozen.of(history) }
}

fn Recorder.run(
  edit self,
  setup: Setup,
  edit machine: Machine,
  case: Case,
  edit draft: Draft,
) -> Ending {
  loop {
    if machine.obstacle(setup.code, setup.step_limit) is some(ending) { return ending }
    if @watches[machine.at].riders != 0 { @visit(setup, edit machine, edit draft) }
    if machine.step(setup.code[machine.at], case) is some(ending) { return ending }
  }
}

fn Recorder.visit(edit self, setup: Setup, edit machine: Machine, edit draft: Draft) {
  address = machine.at
  edit watch = @watches[address]
  if watch.visits == 0 { @visited.push(address) }
  watch.visits += 1

  original = setup.code[address]
  changes = setup.mutants.at(address)
  riders = machine.dissenters(original, Change.unchanged(original), changes, watch.riders)
  if riders == 0 { return }
  watch.riders &= ~riders
  draft.offer_checkpoint(edit machine)
  draft.recording.logs[group_of(address)].departures.push(Departure {
    address,
    riders,
    checkpoint: draft.stretch(),
    visit: watch.visits,
    steps: machine.steps,
  })
}

// Also gets the watches ready for the next test.
fn Recorder.log_stays(edit self, edit logs: [GroupLog]) {
  for address in @visited {
    Watch { living, riders, visits } = @watches[address]
    if riders != 0 {
      logs[group_of(address)].stays.push(Stay { address, riders, visits })
    }

    @watches[address] = Watch { living, riders: living }
  }

  @visited.clear()
}

fn Draft.stretch(self) -> Stretch { Stretch(@recording.checkpoints.size - 1) }

// With thousands of registers or nested calls, a checkpoint at every departure would fill the
// memory. So they may only take this many words, and a fork replays the steps since the last one.
fn word_budget(steps: Int) -> Int { 16_384 + 16 * steps }

fn Draft.offer_checkpoint(edit self, edit machine: Machine) {
  stretch = @stretch()
  if @recording.checkpoints[stretch].steps == machine.steps { return }
  if @recording.words.size + machine.snapshot_size() > word_budget(machine.steps) { return }
  machine.memory.end_stretch(stretch, edit @history)
  @recording.checkpoints.push(machine.save(edit @recording.words))
}
