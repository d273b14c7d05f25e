// A machine's registers. A large program has many that any one test leaves at zero, so they're
// divided into 64 banks, and only the banks that have been written are saved or cleared.
import ./bytecode { Register }

// A bit for each bank.
pub type Banks = u64

// A set of registers. Those that are 64 apart share a bit, which can only cost a fork a shortcut.
pub type Touch = u64

pub inline fn touch_of(register: Register) -> Touch { u64(1) << (register % 64) }

// How much more a fork's register holds than the original's.
pub data Difference { register: Register, amount: Int }

// Whether it's within half of a word's range. The sum of two such numbers can't overflow.
pub inline fn is_modest(value: Int) -> Bool { value.checked_add(value) is not none }

// The first 65,536 registers and constants, which a sprint can reach without checking an index.
pub type Slot = u16
const slot_count = 1 << 16

pub type Registers {
  values: List<Int>,                   // The system doesn't back the slots that are never used.
  bank_bits: Int where 0 <= it <= 26,  // A bank has 1 << bank_bits registers.
  next_constant: Size,
  pub readonly written: Banks = 0,
} where values.size >= slot_count

pub fn Registers.new(count: Size) -> Registers {
  bank_bits = (max(count - 1, 0) / 64).bit_width()
  values = List.filled(max(64 << bank_bits, slot_count), 0)
  Registers { values, bank_bits, next_constant: 64 << bank_bits }
}

pub inline fn Registers.get(self, register: Register) -> Int { @values[register] }

pub inline fn Registers.bank_of(self, register: Register) -> Banks {
  u64(1) << (register >> @bank_bits)
}

pub inline fn Registers.set(edit self, register: Register, value: Int) {
  @values[register] = value
  @written |= @bank_of(register)
}

// For a sprint, which then has to say which banks it may have written.
pub inline fn Registers.slots(self) -> edit [Int] { @values[..slot_count] }

pub inline fn Registers.note_written(edit self, banks: Banks) { @written |= banks }

// Constants come after the banks, so they're never saved or restored.
pub fn Registers.add_constant(edit self, value: Int) -> Slot? {
  slot = try Slot.of(@next_constant)
  @values[slot] = value
  @next_constant += 1
  slot
}

pub inline fn Registers.set_constant(edit self, slot: Slot, value: Int) { @values[slot] = value }

// Removes the lowest run of neighboring banks, and returns where its registers start and end.
inline fn Registers.pop_range(self, edit banks: Banks) -> (Int, Int)? {
  if banks == 0 { return none }
  first = Int(banks.trailing_zeros())
  carried = banks +% (banks & (0 -% banks))  // The carry clears the run, and sets the bit above.
  banks &= carried
  (first << @bank_bits, Int(carried.trailing_zeros()) << @bank_bits)
}

pub fn Registers.saved_size(self) -> Int { Int(@written.count_ones()) << @bank_bits }

pub inline fn Registers.save(self, edit saved: List<Int>) {
  var banks = @written
  while @pop_range(edit banks) is some((start, end)) { saved.extend(@values[start..end]) }
}

// `saved` begins with what `save` added when these banks had been written.
pub inline fn Registers.restore(edit self, written: Banks, saved: [Int]) {
  var stale = @written & ~written, banks = written, at = 0
  while @pop_range(edit stale) is some((start, end)) { @values[start..end].fill(0) }
  while @pop_range(edit banks) is some((start, end)) {
    @values[start..end].copy_from(saved[at..at + end - start])
    at += end - start
  }

  @written = written
}

// Lists the differences from saved registers, or returns false if one is too large for that.
pub inline fn Registers.compare(
  self,
  written: Banks,
  saved: [Int],
  edit differences: List<Difference>,
) -> Bool {
  differences.clear()
  var only_mine = @written & ~written, banks = written, at = 0
  while @pop_range(edit only_mine) is some((start, end)) {
    for offset, value in @values[start..end] {
      if value != 0 and not add_difference(edit differences, start + offset, value, 0) {
        return false
      }
    }
  }

  while @pop_range(edit banks) is some((start, end)) {
    theirs = saved[at..at + end - start]
    for offset, value in @values[start..end] {
      if value != theirs[offset]
          and not add_difference(edit differences, start + offset, value, theirs[offset]) {
        return false
      }
    }

    at += end - start
  }

  true
}

fn add_difference(
  edit differences: List<Difference>,
  register: Int,
  mine: Int,
  theirs: Int,
) -> Bool {
  amount = mine.checked_sub(theirs) else return false
  if not is_modest(amount) { return false }
  differences.push(Difference { register: Register(register), amount })
  true
}
