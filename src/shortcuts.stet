// Lets a fork skip the steps that it would only repeat from the original.
//
// Suppose that a fork comes to the same place as a checkpoint, after the original's last visit to
// the mutated instruction. The fork then does just what the original did, until the original
// touches a register or reads a page in which the two differ. So it can go straight to the
// checkpoint before that, taking its differences along. If there's no such touch, it passes as the
// original did. Nothing here has to guess right: a fork that misses a checkpoint simply runs its
// steps.
import ./history { Stretch, page_words, word_count }
import ./machine { Machine }
import ./recording { Departure, Recording }
import ./registers { Difference }

// A fork that took a detour may be a few runs from a checkpoint, or a few checkpoints further on.
const most_misses = 12
const search_width = 12

// A try costs about as much as this many steps.
const least_gain = 24

pub type Seeker {
  target: Int,    // The next checkpoint to look for. Past the last, the fork has stopped looking.
  lead: Int = 0,  // How many more steps than the original the fork has taken.
  misses: Int = 0,
  patience: Int = 0,  // How many steps to run between tries. It grows while they gain little.
}

pub inline fn Seeker.new(recording: Recording, departure: Departure) -> Seeker {
  Seeker { target: recording.checkpoint_from(departure.checkpoint, departure.last_visit) }
}

// The steps after which the fork should try, if it ever should.
pub inline fn Seeker.due(self, recording: Recording) -> Int? {
  (try recording.checkpoints.get(@target)).steps + @lead
}

// Moves the machine ahead if it can. If it's sure to halt with the right outputs, given the time,
// this returns the steps that it will have taken by then. `differences` is scratch space.
pub fn Seeker.try_to_skip(
  edit self,
  recording: Recording,
  edit machine: Machine,
  edit differences: List<Difference>,
) -> Int? {
  here = @find(recording, machine) else {
    @misses += 1
    if @misses == most_misses { @target = recording.checkpoints.size }
    return none
  }

  snapshot = recording.checkpoints[here]
  (@lead, @misses) = (machine.steps - snapshot.steps, 0)
  there =
    first_touch(recording, here, edit machine, edit differences) else return recording.steps + @lead
  resumed = recording.checkpoints[there]
  if there > here {
    machine.skip_to(resumed, recording.words, @lead, differences)
    machine.memory.skip_to(there)
  }

  @patience = if resumed.steps - snapshot.steps < least_gain { 2 * @patience + 2 } else { 0 }
  @target = recording.checkpoint_from(there + 1, resumed.steps + @patience)
  none
}

// In a loop, several checkpoints may be at one place. The nearest in steps is likeliest to match.
fn Seeker.find(self, recording: Recording, machine: Machine) -> Stretch? {
  var best: Stretch? = none, least_error = Int.max_value()
  expected = recording.checkpoint_from(@target, machine.steps - @lead)
  if recording.checkpoints.get(expected) is some(snapshot)
      and machine.is_in_place_of(snapshot, recording.words) {
    return Stretch(expected)
  }

  for at in max(@target, expected - search_width)..min(
    expected + search_width,
    recording.checkpoints.size,
  ) {
    snapshot = recording.checkpoints[at]
    error = (machine.steps - @lead - snapshot.steps).abs()
    if error < least_error and machine.is_in_place_of(snapshot, recording.words) {
      (best, least_error) = (Stretch(at), error)
    }
  }

  best
}

// Returns the first stretch from `here` in which a difference could matter, or none if none can.
fn first_touch(
  recording: Recording,
  here: Stretch,
  edit machine: Machine,
  edit differences: List<Difference>,
) -> Stretch? {
  if not machine.compare_registers(recording.checkpoints[here], recording.words, edit differences) {
    return here
  }

  var different: u64 = 0
  for difference in differences { different |= registers.touch_of(difference.register) }
  by_register = recording.touches.first_from(here, different)
  if by_register == here { return here }

  machine.memory.catch_up(here)
  by_memory = machine.memory.next_read() else return by_register
  min(by_memory, by_register else by_memory)
}

// Whether the riders left at the last visit to a store, and nothing reads what any of them writes.
// Each writes at most one word away from the original, and none of those words is out of range.
pub inline fn is_dead_store(recording: Recording, departure: Departure) -> Bool {
  location = Int(departure.stored_at else return false)
  if departure.last_visit > departure.steps + 1 or not 0 < location < word_count - 1 {
    return false
  }

  (below, above) = ((location - 1) / page_words, (location + 1) / page_words)
  history = recording.history.value
  history.next_read(below, departure.checkpoint) is none
    and history.next_read(above, departure.checkpoint) is none
}
