// Lets a fork skip the steps that it would only repeat from the original.
//
// Suppose that a fork comes to the same place as a checkpoint, after the original's last visit to
// the mutated instruction. The fork then does just what the original did, until the original
// touches a register or reads a page in which the two differ. So it can go straight to the
// checkpoint before that, taking its differences along. If there's no such touch, it passes as the
// original did. Nothing here has to guess right: a fork that misses a checkpoint simply runs its
// steps.
part proofs/skips

import ./bytecode { Address, Instruction, Register }
import ./cases { Case }
import ./frames { Location }
import ./history { Stretch, page_words, word_count }
import ./machine { Machine }
import ./mutation { Change }
import ./proofs/detours { is_variant, passes }
import ./proofs/model { Run, State }
import ./proofs/past { no_end }
import ./proofs/traces
import ./recording { Departure, Recording, are_in_order, resume_checkpoint }
import ./registers { Difference, Layout, amount_of, has_touch }
import ./setup { Setup }
import ./touches

// A fork that took a detour may be a few runs from a checkpoint, or a few checkpoints further on.
const most_misses = 12
const search_width = 12

// A try costs about as much as this many steps, and as much again for each page that the fork
// holds. Its registers and calls add a step for every two.
const try_cost = 24

pub type Seeker {
  target: Size,  // The next checkpoint to look for. Past the last, the fork has stopped looking.
  pub readonly lead: Int = 0,  // How many more steps than the original the fork has taken.
  misses: Int = 0,
  pub readonly patience: Int = 0,  // The steps between tries. It grows while they gain little.
}

pub inline fn Seeker.new(recording: Recording, departure: Departure) -> Seeker {
  claim if are_in_order(recording.checkpoints) and departure.is_in(recording) {
    result.is_past(recording, departure.address)
  }

  start = departure.checkpoint else resume_checkpoint
  Seeker { target: recording.checkpoint_from(start, departure.last_visit) }
}

pub fn Seeker.in_next_part(self, recording: Recording, departure: Departure) -> Seeker {
  claim if are_in_order(recording.checkpoints) and departure.is_in(recording) {
    result.is_past(recording, departure.address)
  }

  Seeker { ..Seeker.new(recording, departure), lead: @lead, patience: @patience }
}

// It won't be due again.
pub inline fn Seeker.give_up(edit self, recording: Recording) {
  claim every address: Address { @is_past(recording, address) }

  @target = recording.checkpoints.size
}

// The steps after which the fork should try, if it ever should. Near the end, the steps that are
// left may cost less than comparing its registers would.
pub inline fn Seeker.due(self, recording: Recording, machine: Machine) -> Int? {
  steps = (try recording.checkpoints.get(@target)).steps
  if recording.steps - steps < machine.snapshot_size() { none } else { steps + @lead }
}

// Moves the machine ahead if it can. If it's sure to halt with the right outputs, given the time,
// this returns the steps that it will have taken by then. `differences` is scratch space.
pub fn Seeker.try_to_skip(
  edit self,
  recording: Recording,
  edit machine: Machine,
  edit differences: List<Difference>,
) -> Int? {
  spec start = old machine
  spec is_valid = can_use(start, recording)
  claim machine.registers.is_like(start.registers)
  claim machine.odometer() == start.odometer()
  claim if is_valid {
    can_use(machine, recording) and (result else machine.steps) >= start.steps
  }

  claim every address: Address {
    if is_valid and (old self).is_past(recording, address) { @is_past(recording, address) }
  }

  // Whatever it skips, it's where each of its mutants would be after running every step.
  claim every mutant: Run, address: Address {
    if is_valid
        and (old self).is_past(recording, address)
        and is_variant(mutant, recording.run, address)
        and mutant.has(start.state()) {
      if result is some(steps) { passes(mutant, steps) } else { mutant.has(machine.state()) }
    }
  }

  spec layout = machine.registers.layout()
  spec target = @target
  proof if is_valid { recording.is_in_order(layout) }
  here = @find(recording, machine) else {
    @misses += 1
    if @misses == most_misses { @give_up(recording) }
    return none
  }

  snapshot = recording.checkpoints[here]
  (@lead, @misses) = (machine.steps - snapshot.steps, 0)
  proof if is_valid { recording.has_checkpoint(layout, here) }
  there = first_touch(recording, here, edit machine, edit differences) else {
    prove every mutant: Run, address: Address {
      if is_valid
          and (old self).is_past(recording, address)
          and is_variant(mutant, recording.run, address)
          and mutant.has(start.state()) {
        passes(mutant, recording.steps + @lead)
      }
    } by {
      detours.skipping_is_running(
        mutant,
        recording.run,
        address,
        start.state(),
        snapshot.steps,
        recording.steps,
      )
    }

    return recording.steps + @lead
  }

  resumed = recording.checkpoints[there]
  if there > here {
    proof if is_valid { recording.has_checkpoint(layout, there) }
    machine.skip_to(resumed, recording.album, @lead, differences)
    machine.memory.skip_to(there)
    prove every mutant: Run, address: Address {
      if is_valid
          and (old self).is_past(recording, address)
          and is_variant(mutant, recording.run, address)
          and mutant.has(start.state()) {
        mutant.has(machine.state())
      }
    } by {
      detours.skipping_is_running(
        mutant,
        recording.run,
        address,
        start.state(),
        snapshot.steps,
        resumed.steps,
      )
      recording.has_stretches(layout, here, there, 0)
      alone = mutant.after(machine.steps)
      prove every register: Register {
        alone.register(register) == machine.state().register(register)
      }

      prove every location: Location { alone.word(location) == machine.memory.word(location) }
      prove alone.registers == machine.registers.contents()
        and alone.memory == machine.memory.contents()
    }
  }

  least_gain = try_cost * (1 + machine.memory.pages_held()) + machine.snapshot_size() / 2
  gains_little = resumed.steps - snapshot.steps < least_gain
  @patience = if gains_little { min(2 * @patience, resumed.steps) + 2 } else { 0 }
  @target = recording.checkpoint_from(there + 1, resumed.steps + @patience)
  none
}

// In a loop, several checkpoints may be at one place. The nearest in steps is likeliest to match.
fn Seeker.find(self, recording: Recording, machine: Machine) -> Stretch? {
  claim if result is some(found) {
    found >= @target
      and recording.checkpoints.get(found) is some(snapshot)
      and every layout: Layout, state: State {
        if snapshot.holds(recording.album, layout, state) {
          detours.is_in_place(machine.state(), state)
        }
      }
  }

  var best: Stretch? = none, least_error = Int.max_value()
  expected = recording.checkpoint_from(@target, machine.steps - @lead)
  if recording.checkpoints.get(expected) is some(snapshot)
      and machine.is_in_place_of(snapshot, recording.album) {
    return Stretch(expected)
  }

  for at in max(@target, expected - search_width)..min(
    expected + search_width,
    recording.checkpoints.size,
  ) {
    snapshot = recording.checkpoints[at]
    error = (machine.steps - @lead - snapshot.steps).abs()
    if error < least_error and machine.is_in_place_of(snapshot, recording.album) {
      (best, least_error) = (Stretch(at), error)
    }
  }

  best
}

// Returns the first stretch from `here` in which a difference could matter, or none if none can.
fn first_touch(
  recording: Recording,
  here: Stretch,
  edit machine: Machine,
  edit differences: List<Difference>,
) -> Stretch? {
  require here < recording.checkpoints.size
  spec start = old machine
  spec is_valid = can_use(start, recording)
    and detours.is_in_place(start.state(), recording.run.after(recording.steps_at(here)))
  claim machine.state() == start.state() and identical(machine.registers, start.registers)
  claim identical(machine.memory.history, start.memory.history) and here <= (result else here)
  claim result is not none or recording.is_whole
  claim result == here or (machine.memory.is_caught_up() and machine.memory.checkpoint == here)
  claim if is_valid and result != here and (result else 0) < recording.checkpoints.size {
    first = recording.steps_at(here)
    start.differs_by(differences, recording.run.after(first))
      and detours.ignores(
        recording.run,
        start.state(),
        first,
        recording.steps_at(result else recording.checkpoints.size),
      )
  }

  spec layout = machine.registers.layout()
  proof if is_valid and here < recording.checkpoints.size { recording.has_checkpoint(layout, here) }
  if not machine.compare_registers(recording.checkpoints[here], recording.album, edit differences) {
    return here
  }

  var different: u64 = 0
  for done, difference in differences {
    invariant every earlier in differences[..done] { has_touch(different, earlier.register) }

    different |= registers.touch_of(difference.register)
  }

  by_register = recording.touches.first_from(here, different)
  if by_register == here { return here }

  machine.memory.catch_up(here)
  var first: Stretch? = if machine.memory.next_read() is some(by_memory) {
    min(by_memory, by_register else by_memory)
  } else {
    by_register
  }

  // There's no telling what comes after a part.
  if first is none and not recording.is_whole { first = recording.last_checkpoint() }
  spec end = first else recording.checkpoints.size
  prove machine.memory.contents() == start.memory.contents()
  proof if is_valid and end <= recording.checkpoints.size {
    recording.has_stretches(layout, here, end, different)
    prove touches.misses(recording.touches.stretches(), here, end, different)
    prove every register: Register {
      amount_of(differences, register) == 0 or has_touch(different, register)
    }

    prove machine.memory.differs_unread(end)
  }

  first
}

// Whether the riders left at the last visit to a store, and nothing reads what any of them writes.
// Each writes at most one word away from the original, and none of those words is out of range.
pub inline fn is_dead_store(recording: Recording, departure: Departure) -> Bool {
  claim if result { is_dead(recording, departure) }

  location = Int(departure.stored_at else return false)
  checkpoint = departure.checkpoint else return false
  if not recording.is_whole { return false }
  if departure.last_visit > departure.steps + 1 or not 0 < location < word_count - 1 {
    return false
  }

  (below, above) = ((location - 1) / page_words, (location + 1) / page_words)
  history = recording.history.value
  history.next_read(below, checkpoint) is none and history.next_read(above, checkpoint) is none
}
