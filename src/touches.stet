// Which registers the original read or wrote in each stretch of a test, other than by adding to
// them.
import ./history { Stretch }
import ./registers { Touch }

const block_size = 16

// The first level has an item for each stretch. Each later one has all that a block of the level
// below touched, so that a search can pass over the whole block.
pub type Touches { levels: List<List<Touch>> }

pub fn Touches.of(take stretches: List<Touch>) -> Touches {
  var levels: List<List<Touch>> = [stretches]
  while levels.last() is some(top) and top.size > block_size {
    levels.push(top.chunks(block_size).map(block => joined(block)))
  }

  Touches { levels }
}

fn joined(block: [Touch]) -> Touch {
  var all: Touch = 0
  for touch in block { all |= touch }
  all
}

// Finds the first stretch that touched any of these registers, from `start` on.
pub inline fn Touches.first_from(self, start: Stretch, wanted: Touch) -> Stretch? {
  if wanted == 0 { none } else { Stretch(try search(@levels, start, wanted)) }
}

fn search(levels: [List<Touch>], start: Int, wanted: Touch) -> Int? {
  if search_block(levels[0], start, wanted) is some(found) { return found }
  if levels.size == 1 { return none }
  block = try search(levels[1..], start / block_size + 1, wanted)
  search_block(levels[0], block * block_size, wanted)
}

inline fn search_block(level: [Touch], start: Int, wanted: Touch) -> Int? {
  for at in start..min((start / block_size + 1) * block_size, level.size) {
    if level[at] & wanted != 0 { return at }
  }

  none
}
