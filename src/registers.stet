// A machine's registers. A large program has many that any one test leaves at zero, so they're
// divided into small banks, and only the banks that have been written are saved or cleared.
part proofs/banks

import hint
import ./bytecode { Register }
import ./proofs/model

const bank_size = 8

// A bank's number, and what its registers held. In a list of these, a later one replaces an
// earlier.
pub data SavedBank { number: u32, values: [Int; bank_size] }

// A set of registers. Those that are 64 apart share a bit, which can only cost a fork a shortcut.
pub type Touch = u64

pub inline fn touch_of(register: Register) -> Touch { u64(1) << (register % 64) }

// How much more a fork's register holds than the original's.
pub data Difference { register: Register, amount: Int }

// Whether it's within half of a word's range. The sum of two such numbers can't overflow.
pub inline fn is_modest(value: Int) -> Bool { value.checked_add(value) is not none }

// The first 65,536 registers and constants, which a sprint can reach without checking an index.
pub type Slot = u16
const slot_count = 1 << 16

// A bank is `settled` if it has been written, but not since the last call of `save_changes`.
type Mark = unwritten | settled | fresh

pub type Registers {
  values: List<Int>,  // The system doesn't back the slots that are never used.
  bank_count: Int where 1 <= it <= model.register_count / bank_size,
  next_constant: Size,
  marks: List<Mark>,
  written: List<u32> = [],  // The banks, in the order of their first writes.

  // The fresh banks, which are all that has changed since `base`, unless it has been restored.
  changed: List<u32> = [],
  was_restored: Bool = true,
  pub readonly base: ProofOnly<List<Int>> = proof_only([]),
} where values.size >= slot_count and marks.size >= slot_count / bank_size
  claim bank_size * @bank_count <= @next_constant <= @values.size and @bank_count <= @marks.size
  claim are_distinct(@written) and every bank in @written { bank < @bank_count }
  claim every bank, mark in @marks { (mark != :unwritten) == lists(@written, bank) }
  claim every register in 0..bank_size * @bank_count {
    @marks[register / bank_size] != :unwritten or @values[register] == 0
  }
  claim @was_restored or (every bank in @changed { lists(@written, bank) })
  claim @was_restored or every bank, mark in @marks { mark != :fresh or lists(@changed, bank) }
  claim @was_restored or every register in 0..bank_size * @bank_count {
    @marks[register / bank_size] == :fresh or @base.get(register) == @values[register]
  }

pub fn Registers.new(count: Size) -> Registers {
  claim result.layout() == layout_for(count)
  claim result.count() >= count and result.slot(0) == 0 and result.constants().is_empty()

  bank_count = max(count, 1).ceil_div(bank_size)
  room = max(bank_count, slot_count / bank_size)
  Registers {
    values: List.filled(bank_size * room, 0),
    bank_count,
    next_constant: bank_size * bank_count,
    marks: List.filled(room, :unwritten),
  }
}

pub inline fn Registers.get(self, register: Register) -> Int { @values[register] }

pub inline fn Registers.set(edit self, register: Register, value: Int) {
  claim @contents() == (old self).contents().with_item_at(register, value)
  claim every other in 0..@count() {
    @slot(other) == if other == register { value } else { (old self).slot(other) }
  }

  claim @is_like(old self) and register < @count()

  if @marks[register / bank_size] != :fresh {
    hint.cold_path()
    @note_written(register / bank_size)
  }

  @values[register] = value
}

inline fn Registers.note_written(edit self, bank: u32) {
  require bank < @bank_count
  claim @values == old @values and @marks == (old @marks).with_item_at(bank, :fresh)

  if @marks[bank] == :unwritten { @written.push(bank) }
  if not @was_restored { @changed.push(bank) }
  @marks[bank] = :fresh
}

pub inline fn Registers.get_slot(self, slot: Slot) -> Int {
  claim result == @slot(slot)
  claim if slot < @count() { result == @contents()[slot] }
  claim if @pool().constant(slot) is some(constant) { result == constant }
  claim if slot == @count() and @spare() is some(spare) { result == spare }

  @values[slot]
}

// Constants come after the banks, so they're never saved or restored.
pub fn Registers.add_constant(edit self, value: Int) -> Slot? {
  spec before = (old self).constants()
  claim @has_values_of(old self)
  claim (result is none) == (@count() + before.size >= slot_count)
  claim if result is some(slot) {
    slot == @count() + before.size and @constants() == before + [value]
  }

  claim if result is none { @constants() == before }

  slot = try Slot.of(@next_constant)
  @values[slot] = value
  @next_constant += 1
  slot
}

pub inline fn Registers.set_spare(edit self, slot: Slot, value: Int) {
  require slot >= bank_size * @bank_count
  claim @layout() == (old self).layout()
  claim if slot == @count() and (old self).spare() is not none {
    @has_values_of(old self) and @pool() == (old self).pool() and @spare() == value
  }

  @values[slot] = value
}

pub fn Registers.saved_size(self) -> Int { bank_size * @written.size }

inline fn Registers.bank(self, number: u32) -> [Int] { @values.chunk(number, bank_size) }

inline fn Registers.save_banks(self, numbers: [u32], edit saved: List<SavedBank>) {
  proved require every number in numbers { number < @bank_count }
  claim (old saved).is_prefix_of(saved) and saved.size == old saved.size + numbers.size
  claim every at, number in numbers { @is_saved_as(saved[old saved.size + at], number) }

  for number in numbers {
    var bank = SavedBank { number, values: [0; bank_size] }
    bank.values[..].copy_from(@bank(number))
    saved.push(bank)
  }
}

pub inline fn Registers.save(self, edit saved: List<SavedBank>) {
  claim (old saved).is_prefix_of(saved)
  claim @layout().holds(saved[old saved.size..], @contents())

  @save_banks(@written, edit saved)
}

// The last call saved the banks from `first` on, and this adds those that have changed since. If
// that would be slow to restore, it starts again with all of them. It returns where they start.
pub inline fn Registers.save_changes(edit self, edit saved: List<SavedBank>, first: Size) -> Size {
  require first <= saved.size
  claim (old saved).is_prefix_of(saved) and result <= saved.size and @is_saved_from(old self)
  claim if (old self).goes_on_from((old saved)[first..]) {
    @layout().holds(saved[result..], @contents())
  }

  spec contents = @contents()
  var start = first
  if @was_restored or not 0 < saved.size - first <= 3 * @written.size / 2 - @changed.size {
    start = saved.size
    @save(edit saved)
    settle(edit @marks, @written)
  } else {
    @save_banks(@changed, edit saved)
    proof @adds_banks(saved[first..], (old saved)[first..], @changed)
    settle(edit @marks, @changed)
  }

  @changed.clear()
  (@was_restored, @base) = (false, proof_only(contents))
  start
}

inline fn settle(edit marks: [Mark], banks: [u32]) {
  claim every bank, mark in marks {
    mark == if lists(banks, bank) { Mark.settled } else { (old marks)[bank] }
  }

  for number in banks { marks[number] = :settled }
}

pub inline fn Registers.restore(edit self, banks: [SavedBank]) {
  claim @is_like(old self)

  // Nothing is left over from before.
  claim every contents: List<Int> {
    if @layout().holds(banks, contents) { @contents() == contents }
  }

  // Machines that have come the same way have written their banks in the same order.
  @was_restored = true
  var kept = 0
  while banks.get(kept) is some(bank) and @written.get(kept) == bank.number {
    invariant every at in 0..kept { @written[at] == banks[at].number }
    invariant every register: Register {
      saved_value(banks[..kept], register) is not some(value) or @value(register) == value
    }

    @values.chunk(bank.number, bank_size).copy_from(bank.values)
    kept += 1
  }

  @keep_first(kept)
  for at in kept..banks.size {
    invariant every register: Register {
      @value(register) == (saved_value(banks[..at], register) else 0)
    }

    @note_written(banks[at].number)
    @values.chunk(banks[at].number, bank_size).copy_from(banks[at].values)
  }
}

// Clears the banks that were written after the first few.
inline fn Registers.keep_first(edit self, count: Size) {
  proved require @was_restored and count <= @written.size
  claim @is_like(old self) and @was_restored
  claim every register: Register {
    @value(register)
      == if lists((old @written)[..count], register / bank_size) {
        (old self).value(register)
      } else {
        0
      }
  }

  while @written.size > count and @written.pop() is some(number) {
    invariant @is_like(old self) and count <= @written.size and @written.is_prefix_of(old @written)
    invariant every register: Register {
      not lists(@written, register / bank_size) or @value(register) == (old self).value(register)
    }

    @values.chunk(number, bank_size).fill(0)
    @marks[number] = :unwritten
  }
}

// Lists the differences from saved registers, or returns false if one is too large for that.
// `places` is scratch space.
pub inline fn Registers.compare(
  self,
  banks: [SavedBank],
  edit places: List<u32>,
  edit differences: List<Difference>,
) -> Bool {
  claim every contents: List<Int> {
    if result and @layout().holds(banks, contents) {
      every register: Register {
        amount = amount_of(differences, register)
        is_small(amount) and amount == @value(register) - contents[register]
      }
    }
  }

  places.grow_to(@bank_count, 0)
  for at, bank in banks {
    invariant are_last(places, banks, at)

    places[bank.number] = u32(at)
  }

  differences.clear()
  for at, bank in banks {
    invariant every contents: List<Int>, register: Register {
      if @layout().holds(banks, contents) {
        is_done = saved_value(banks, register) is not none
          and (places.get(register / bank_size) else 0) < at
        @has_compared(contents, differences, register, is_done)
      }
    }

    if places[bank.number] != at { continue }
    prove every register: Register {
      if register / bank_size == bank.number {
        saved_value(banks, register) == bank.values[register % bank_size]
      }
    } by {
      last_counts(banks, register, at)
    }

    if not @add_differences(bank.number, bank.values, edit differences) { return false }
  }

  for done, number in @written {
    invariant every contents: List<Int>, register: Register {
      if @layout().holds(banks, contents) {
        is_done =
          saved_value(banks, register) is not none or lists(@written[..done], register / bank_size)
        @has_compared(contents, differences, register, is_done)
      }
    }

    if banks.get(places[number])?.number == number { continue }
    if not @add_differences(number, [0; bank_size], edit differences) { return false }
  }

  true
}

inline fn Registers.add_differences(
  self,
  number: u32,
  theirs: [Int; bank_size],
  edit differences: List<Difference>,
) -> Bool {
  claim if result {
    every register: Register {
      added = amount_of(differences, register) - amount_of(old differences, register)
      is_small(added)
        and added
          == if register / bank_size == number {
            @slot(register) - theirs[register % bank_size]
          } else {
            0
          }
    }
  }

  // Most banks are the same, and this finds that with one branch.
  var is_same = true
  for offset in 0..bank_size { is_same &= @bank(number)[offset] == theirs[offset] }

  if is_same { return true }
  start = bank_size * Int(number)
  for offset, value in @bank(number) {
    invariant every register: Register {
      added = amount_of(differences, register) - amount_of(old differences, register)
      is_small(added)
        and added
          == if start <= register < start + offset {
            @slot(register) - theirs[register - start]
          } else {
            0
          }
    }

    if value != theirs[offset]
        and not add_difference(edit differences, start + offset, value, theirs[offset]) {
      return false
    }
  }

  true
}

fn add_difference(
  edit differences: List<Difference>,
  register: Int,
  mine: Int,
  theirs: Int,
) -> Bool {
  claim if result {
    is_small(mine - theirs) and every other: Register {
      amount_of(differences, other)
        == amount_of(old differences, other) + if other == register { mine - theirs } else { 0 }
    }
  }

  amount = mine.checked_sub(theirs) else return false
  if not is_modest(amount) { return false }
  differences.push(Difference { register: Register(register), amount })
  true
}
