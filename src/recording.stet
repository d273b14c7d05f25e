// What forks need to know of the original's run on one test: where mutants departed, checkpoints to
// start from, and what the original used between those. src/recorder.stet makes it.
part proofs/recorded

import ./bytecode { Address, Register }
import ./cases { Case }
import ./frames { Location }
import ./history { History, Stretch, page_words }
import ./lineup { RiderSet, has }
import ./machine { Album, Snapshot }
import ./proofs/detours
import ./proofs/model { Run }
import ./proofs/past { Past, has_word }
import ./proofs/traces
import ./registers { Layout, Touch, has_touch }
import ./setup { Setup }
import ./touches { Touches }

// Mutants of different instructions never meet, so the addresses are dealt into groups that can be
// judged apart. The count is prime, so that code which repeats itself is still spread evenly.
pub const group_count = 7

pub inline fn group_of(address: Address) -> Int { Int(address) % group_count }

// The riders first differed at this visit to their instruction, counting from 1, and after this
// many steps. The checkpoint has the state that they left in, and is none if that was in an
// earlier part.
pub data Departure {
  address: Address,
  riders: RiderSet,
  idle: RiderSet,   // Those of them that would change nothing.
  stored_at: u32?,  // Where the original stores, if that's what it does.
  checkpoint: Stretch?,
  visit: Int,
  steps: Int,
  // After this many steps, the original never ran the instruction again.
  last_visit: Int = 0,
}

// The riders agreed with the original at every one of its visits to their instruction.
pub data Stay { address: Address, riders: RiderSet, visits: Int }

pub data GroupLog { departures: List<Departure> = [], stays: List<Stay> = [] }

pub data Recording {
  run: ProofOnly<Run>,
  steps: Int = 0,
  is_whole: Bool = false,  // A part has the departures of the parts before it too, but no stays.
  logs: List<GroupLog> = List.filled(group_count, GroupLog {}),
  checkpoints: List<Snapshot> = [],
  album: Album = Album.new(),  // The checkpoints' returns and registers.
  touches: Touches = Touches.of([]),
  history: Frozen<History> = Frozen.of(History.new()),
}

// Every recording's first checkpoint is the start of the test. In one that follows a part, the
// second is where that part ended, and one stretch between the two stands for all the steps before.
pub const resume_checkpoint: Stretch = 1

pub inline fn Recording.last_checkpoint(self) -> Stretch { Stretch(@checkpoints.size - 1) }

// Finds the first checkpoint from `start` on that has at least these steps. It's usually near.
pub fn Recording.checkpoint_from(self, start: Size, steps: Int) -> Size {
  claim start <= result
  claim if are_in_order(@checkpoints) and @checkpoints.get(result) is some(found) {
    found.steps >= steps
  }

  var low = start, stride = 1
  while @checkpoints.get(low + stride - 1) is some(snapshot) and snapshot.steps < steps {
    invariant low >= start and stride >= 1

    low += stride
    stride *= 2
  }

  near = @checkpoints[low..min(low + stride - 1, @checkpoints.size)]
  low + near.partition_point(snapshot => snapshot.steps < steps)
}

// Roughly how much memory it takes.
pub fn Recording.bytes(self) -> Int {
  logs = @logs.sum(log => 48 + 48 * log.departures.size + 16 * log.stays.size)
  logs + 40 * @checkpoints.size + @album.bytes() + @history.value.bytes()
}
