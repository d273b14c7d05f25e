// Whether a branch or any of its mutants jumps depends only on the *gap* between its operands: less
// than -1, -1, 0, 1 or more than 1. So one test of a bit previews all of a branch's riders.
import ./bytecode { Opcode }
import ./mutation { Change }

// A bit for each gap, with the lowest gap in the lowest bit.
pub type Gaps = u8

pub inline fn has_gap(gaps: Gaps, difference: Int) -> Bool {
  (u32(gaps) >> (difference.clamp(-2, 2) + 2)) & 1 != 0
}

// The gaps of the original's operands at which this mutant of a branch jumps.
pub fn taken_at(change: Change) -> Gaps {
  equal_at = 2 + Int(change.second) - Int(change.first)
  equal: Gaps = 1 << equal_at
  (less, all) = (equal - 1, Gaps(0b11111))
  match change.opcode {
    :beq => equal
    :bne => all ^ equal
    :blt => less
    :ble => less | equal
    :bgt => all ^ (less | equal)
    :bge => all ^ less
    :jump => all
    else => 0
  }
}

// The same gaps, if the operands are swapped.
pub fn mirrored(gaps: Gaps) -> Gaps { gaps.reverse_bits() >> 3 }

spec fn jumps(opcode: Opcode, a: i128, b: i128) -> Bool {
  (a < b and opcode is :jump | :bne | :blt | :ble)
    or (a == b and opcode is :jump | :beq | :ble | :bge)
    or (a > b and opcode is :jump | :bne | :bgt | :bge)
}

// A mutant moves at most one of its operands.
claim every change: Change, a: Int, b: Int {
  if (change.first == 0 or change.second == 0) and a.checked_sub(b) is some(gap) {
    has_gap(taken_at(change), gap)
      == jumps(change.opcode, i128(a) + change.first, i128(b) + change.second)
  }
}

claim every gaps: Gaps, a: Int, b: Int {
  if a.checked_sub(b) is some(gap) and b.checked_sub(a) is some(opposite) {
    has_gap(mirrored(gaps), opposite) == has_gap(gaps, gap)
  }
}
