// Whether a branch or any of its mutants jumps depends only on the *gap* between its operands: less
// than -1, -1, 0, 1 or more than 1. So one test of a bit previews all of a branch's riders.
import ./mutation { Change }
import ./proofs/model

// A bit for each gap, with the lowest gap in the lowest bit.
pub type Gaps = u8

pub spec fn includes(gaps: Gaps, gap: Int) -> Bool {
  bit = if gap < -1 { 0 } else if gap > 1 { 4 } else { gap + 2 }
  (gaps >> bit) & 1 != 0
}

pub inline fn has_gap(gaps: Gaps, difference: Int) -> Bool {
  claim result == includes(gaps, difference)

  (u32(gaps) >> (difference.clamp(-2, 2) + 2)) & 1 != 0
}

// The gaps of the original's operands at which this mutant of a branch jumps.
pub fn taken_at(change: Change) -> Gaps {
  equal_at = 2 + Int(change.second) - Int(change.first)
  equal: Gaps = 1 << equal_at
  (less, all) = (equal - 1, Gaps(0b11111))
  match change.opcode {
    :beq => equal
    :bne => all ^ equal
    :blt => less
    :ble => less | equal
    :bgt => all ^ (less | equal)
    :bge => all ^ less
    :jump => all
    else => 0
  }
}

// The same gaps, if the operands are swapped.
pub fn mirrored(gaps: Gaps) -> Gaps { gaps.reverse_bits() >> 3 }

pub proof fn mirrored_is_right(gaps: Gaps, gap: Int) {
  claim includes(mirrored(gaps), -gap) == includes(gaps, gap)
}

// A mutant moves at most one of its operands, as Change.suits says of all that are invented.
pub proof fn taken_at_is_right(change: Change, a: Int, b: Int) {
  require change.first == 0 or change.second == 0
  claim includes(taken_at(change), a - b)
    == model.jumps(change.opcode, a + change.first, b + change.second)
}
