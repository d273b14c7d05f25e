// Which registers the original read or wrote in each stretch of a test, other than by adding to
// them.
import ./history { Stretch }
import ./registers { Touch }

const block_size = 16

// The first level has an item for each stretch. Each later one has all that a block of the level
// below touched, so that a search can pass over the whole block.
pub type Touches { levels: List<List<Touch>> }
  claim @levels.size > 0 and @levels[@levels.size - 1].size <= block_size and are_stacked(@levels)

spec fn are_stacked(levels: [List<Touch>]) -> Bool {
  every level in 1..levels.size { sums_up(levels[level], levels[level - 1]) }
}

spec fn sums_up(above: [Touch], below: [Touch]) -> Bool {
  above.size == (below.size + block_size - 1) / block_size and every block, all in above {
    every wanted: Touch {
      (all & wanted == 0) == misses(below, block * block_size, (block + 1) * block_size, wanted)
    }
  }
}

// Whether none of the items from `start` up to `end` has any of these registers.
pub spec fn misses(items: [Touch], start: Int, end: Int, wanted: Touch) -> Bool {
  every at in 0..items.size {
    if start <= at < end { items[at] & wanted == 0 }
  }
}

spec fn is_first(found: Int?, items: [Touch], start: Int, end: Int, wanted: Touch) -> Bool {
  at = found else return misses(items, start, end, wanted)
  0 <= at < items.size
    and start <= at < end
    and items[at] & wanted != 0
    and misses(items, start, at, wanted)
}

pub spec fn Touches.stretches(self) -> [Touch] { @levels[0] }

pub fn Touches.of(take stretches: List<Touch>) -> Touches {
  claim result.stretches() == stretches

  var levels: List<List<Touch>> = [stretches]
  while levels.last() is some(top) and top.size > block_size { levels.push(level_above(top)) }

  Touches { levels }
}

fn level_above(level: [Touch]) -> List<Touch> {
  claim sums_up(result, level)

  List.filled_by(level.size.ceil_div(block_size), block => joined(level, block * block_size))
}

fn joined(level: [Touch], start: Size) -> Touch {
  claim every wanted: Touch {
    (result & wanted == 0) == misses(level, start, start + block_size, wanted)
  }

  var all: Touch = 0
  for at in start..min(start + block_size, level.size) { all |= level[at] }

  all
}

// Finds the first stretch that touched any of these registers, from `start` on.
pub inline fn Touches.first_from(self, start: Stretch, wanted: Touch) -> Stretch? {
  claim start <= (result else start)
  claim misses(@stretches(), start, result else @stretches().size, wanted)

  if wanted == 0 { none } else { Stretch(try search(@levels, start, wanted)) }
}

fn search(levels: [List<Touch>], start: Size, wanted: Touch) -> Int? {
  proved require levels.size > 0 and levels[levels.size - 1].size <= block_size
  proved require are_stacked(levels)
  claim is_first(result, levels[0], start, levels[0].size, wanted)

  if search_block(levels[0], start, wanted) is some(found) { return found }
  if levels.size == 1 { return none }
  block = search(levels[1..], start / block_size + 1, wanted)
  prove sums_up(levels[1], levels[0])
  prove every at in 0..levels[0].size {
    if levels[1][at / block_size] & wanted == 0 { levels[0][at] & wanted == 0 }
  }

  search_block(levels[0], (try block) * block_size, wanted)
}

inline fn search_block(level: [Touch], start: Size, wanted: Touch) -> Int? {
  claim is_first(result, level, start, (start / block_size + 1) * block_size, wanted)

  for at in start..min((start / block_size + 1) * block_size, level.size) {
    if level[at] & wanted != 0 { return at }
  }

  none
}
