// The two budgets for checkpoints, of which one limits their memory and the other their time.
//
// Neither can do the other's job. A departure has to have its checkpoint, so the *room* refuses
// none, and ends the part once they have outgrown it. And a checkpoint that shares all of its
// registers and calls takes hardly any room, though it takes time to compare each of them. So those
// that only help forks to skip are paid for from an *allowance*, and are left out if it's spent.

// The bytes that the checkpoints of one part may take. Each part costs its forks some time, and a
// fork that can't be parked has to run all of its steps. So the room grows with the departures.
pub data Room {
  album: Int = 2_000_000,
  album_per_instruction: Int = 250,
  history: Int = 1_000_000,
  history_per_page: Int = 560,  // Two copies of each that the original has used.
  history_per_departure: Int = 8_000,
}

// The bytes of a part's registers and calls, and those of its memory.
pub data Footprint { album: Int = 0, history: Int = 0 }

// Whatever its room, a part may grow to this many times what it began with. Otherwise one that
// began with a large state would end at once.
const least_growth = 2

pub inline fn Room.limit(
  self,
  start: Footprint,
  instructions: Int,
  pages: Int,
  departures: Int,
) -> Footprint {
  album = @album + @album_per_instruction * instructions
  history = @history + @history_per_page * pages + @history_per_departure * departures
  Footprint {
    album: max(album, least_growth * start.album),
    history: max(history, least_growth * start.history),
  }
}

pub inline fn Footprint.exceeds(self, limit: Footprint) -> Bool {
  @album > limit.album or @history > limit.history
}

// It's counted in words of registers and calls, and is for a whole test, whatever its parts.
pub type Allowance { words_spent: Int = 0 }

// It grows with the original's steps, so that those checkpoints only add a fixed share to its time.
const words_at_start = 16_384
const words_per_step = 8

pub fn Allowance.new() -> Allowance { Allowance {} }

// Returns false, and spends nothing, if there's too little left after these steps of the test.
pub inline fn Allowance.spend(edit self, words: Int, steps: Int) -> Bool {
  if @words_spent + words > words_at_start + words_per_step * steps { return false }
  @words_spent += words
  true
}
