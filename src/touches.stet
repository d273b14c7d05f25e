// Which registers the original read or wrote in each stretch of a test, other than by adding to
// them.
import ./history { Stretch }
import ./registers { Touch }

const block_size = 32

// A block has all that its stretches touched, so that a search can pass over them together.
pub type Touches { stretches: List<Touch> = [], blocks: List<Touch> = [] }

pub fn Touches.new() -> Touches { Touches {} }

pub inline fn Touches.push(edit self, touch: Touch) {
  block = @stretches.size / block_size
  if block == @blocks.size { @blocks.push(0) }
  @blocks[block] |= touch
  @stretches.push(touch)
}

// Finds the first stretch that touched any of these registers, from `start` on.
pub fn Touches.first_from(self, start: Stretch, wanted: Touch) -> Stretch? {
  if wanted == 0 { return none }
  for block in Int(start) / block_size..@blocks.size {
    if @blocks[block] & wanted == 0 { continue }
    for at in max(block * block_size, start)..min((block + 1) * block_size, @stretches.size) {
      if @stretches[at] & wanted != 0 { return Stretch(at) }
    }
  }

  none
}
