// A machine's registers. A large program has many that any one test leaves at zero, so they're
// divided into 64 banks, and only the banks that have been written are saved or cleared.
part proofs/banks

import ./bytecode { Register }
import ./proofs/model

// A bit for each bank.
pub type Banks = u64

// A set of registers. Those that are 64 apart share a bit, which can only cost a fork a shortcut.
pub type Touch = u64

pub inline fn touch_of(register: Register) -> Touch { u64(1) << (register % 64) }

// How much more a fork's register holds than the original's.
pub data Difference { register: Register, amount: Int }

// Whether it's within half of a word's range. The sum of two such numbers can't overflow.
pub inline fn is_modest(value: Int) -> Bool { value.checked_add(value) is not none }

// The first 65,536 registers and constants, which a sprint can reach without checking an index.
pub type Slot = u16
const slot_count = 1 << 16

pub type Registers {
  values: List<Int>,                   // The system doesn't back the slots that are never used.
  bank_bits: Int where 0 <= it <= 26,  // A bank has 1 << bank_bits registers.
  next_constant: Size,
  pub readonly written: Banks = 0,
} where values.size >= slot_count
  claim 64 << @bank_bits <= @next_constant <= @values.size

fn bank_bits_for(count: Size) -> Int { (max(count - 1, 0) / 64).bit_width() }

pub fn Registers.new(count: Size) -> Registers {
  claim result.layout() == layout_for(count)
  claim result.count() >= count and result.is_within(0) and result.constants().is_empty()

  bank_bits = bank_bits_for(count)
  values = List.filled(max(64 << bank_bits, slot_count), 0)
  Registers { values, bank_bits, next_constant: 64 << bank_bits }
}

pub inline fn Registers.get(self, register: Register) -> Int { @values[register] }

pub inline fn Registers.bank_of(self, register: Register) -> Banks {
  claim @layout().has(result, register)

  u64(1) << (register >> @bank_bits)
}

pub inline fn Registers.set(edit self, register: Register, value: Int) {
  claim @contents() == (old self).contents().with_item_at(register, value)
  claim every other in 0..@count() {
    @slot(other) == if other == register { value } else { (old self).slot(other) }
  }

  claim @is_like(old self) and register < @count() and old @written & ~@written == 0
  claim if (old self).is_within(old @written) { @is_within(@written) }

  @values[register] = value
  @written |= @bank_of(register)
}

pub inline fn Registers.get_slot(self, slot: Slot) -> Int {
  claim result == @slot(slot)
  claim if slot < @count() { result == @contents()[slot] }
  claim if @pool().constant(slot) is some(constant) { result == constant }
  claim if slot == @count() and @spare() is some(spare) { result == spare }

  @values[slot]
}

// For a sprint, which then has to say which banks it may have written.
pub inline fn Registers.set_slot(edit self, slot: Slot, value: Int) {
  claim @written == old @written and @layout() == (old self).layout()
  claim if slot < @count() {
    @is_like(old self)
      and @contents() == (old self).contents().with_item_at(slot, value)
      and (slot == 0 or @slot(0) == (old self).slot(0))
      and every banks: Banks {
        if (old self).is_within(banks) and @layout().has(banks, slot) { @is_within(banks) }
      }
  }

  @values[slot] = value
}

pub inline fn Registers.note_written(edit self, banks: Banks) {
  claim @has_values_of(old self) and @is_like(old self) and @written == old @written | banks

  @written |= banks
}

// Constants come after the banks, so they're never saved or restored.
pub fn Registers.add_constant(edit self, value: Int) -> Slot? {
  spec before = (old self).constants()
  claim @has_values_of(old self) and @written == old @written
  claim (result is none) == (@count() + before.size >= slot_count)
  claim if result is some(slot) {
    slot == @count() + before.size and @constants() == before + [value]
  }

  claim if result is none { @constants() == before }

  slot = try Slot.of(@next_constant)
  @values[slot] = value
  @next_constant += 1
  slot
}

pub inline fn Registers.set_spare(edit self, slot: Slot, value: Int) {
  claim @written == old @written and @layout() == (old self).layout()
  claim if slot == @count() and (old self).spare() is not none {
    @has_values_of(old self) and @pool() == (old self).pool() and @spare() == value
  }

  @values[slot] = value
}

// Removes the lowest run of neighboring banks, and returns where its registers start and end.
inline fn Registers.pop_range(self, edit banks: Banks) -> (Int, Int)? {
  claim if result is none { old banks == 0 and banks == 0 }
  claim if result is some((start, end)) {
    @layout().is_next(old banks, 0, start, end) and @layout().remains(banks, old banks, end)
  }

  if banks == 0 { return none }
  first = Int(banks.trailing_zeros())
  carried = banks +% (banks & (0 -% banks))  // The carry clears the run, and sets the bit above.
  spec end = Int(carried.trailing_zeros())
  proof lowest_run(banks, carried, first, end)
  proof run_of_registers(@layout(), banks, banks & carried, first, end)
  banks &= carried
  (first << @bank_bits, Int(carried.trailing_zeros()) << @bank_bits)
}

pub fn Registers.saved_size(self) -> Int { Int(@written.count_ones()) << @bank_bits }

pub inline fn Registers.save(self, edit saved: List<Int>) {
  spec first = old saved.size
  claim (old saved).is_prefix_of(saved)
  claim every register in 0..@count() {
    if @layout().has(@written, register) {
      saved.get(first + @layout().position(@written, register)) == @slot(register)
    }
  }

  var banks = @written
  spec var done = 0
  while @pop_range(edit banks) is some((start, end)) {
    invariant @layout().remains(banks, @written, done) and (old saved).is_prefix_of(saved)
    invariant saved.size == first + @layout().position(@written, done)
    invariant every register in 0..done {
      if @layout().has(@written, register) {
        saved.get(first + @layout().position(@written, register)) == @slot(register)
      }
    }

    proof next_positions(@layout(), @written, done, start, end)
    saved.extend(@values[start..end])
    spec done = end
  }
}

// `saved` begins with what `save` added when these banks had been written.
pub inline fn Registers.restore(edit self, written: Banks, saved: [Int]) {
  spec layout = (old self).layout()
  spec was_tidy = (old self).is_within(old @written)
  claim @is_like(old self) and @written == written

  // Nothing is left over from before.
  claim if was_tidy {
    every register in 0..@count() {
      @slot(register) == layout.saved_value(written, saved, register)
    }
  }

  var stale = @written & ~written, banks = written, at = 0
  while @pop_range(edit stale) is some((start, end)) {
    invariant @is_like(old self)
    invariant if was_tidy {
      every register in 0..@count() {
        layout.has(stale, register) or layout.has(written, register) or @slot(register) == 0
      }
    }

    @values[start..end].fill(0)
  }

  spec var done = 0
  while @pop_range(edit banks) is some((start, end)) {
    invariant @is_like(old self) and layout.remains(banks, written, done)
    invariant at == layout.position(written, done)
    invariant if was_tidy {
      every register in 0..@count() {
        layout.has(banks, register)
          or @slot(register) == layout.saved_value(written, saved, register)
      }
    }

    proof next_positions(layout, written, done, start, end)
    @values[start..end].copy_from(saved[at..at + end - start])
    at += end - start
    spec done = end
  }

  @written = written
}

// Lists the differences from saved registers, or returns false if one is too large for that.
pub inline fn Registers.compare(
  self,
  written: Banks,
  saved: [Int],
  edit differences: List<Difference>,
) -> Bool {
  spec layout = @layout()
  claim if result and @is_within(@written) {
    every register: Register {
      amount = amount_of(differences, register)
      is_small(amount) and amount == @value(register) - layout.saved_value(written, saved, register)
    }
  }

  differences.clear()
  var only_mine = @written & ~written, banks = written, at = 0
  while @pop_range(edit only_mine) is some((start, end)) {
    invariant every register: Register {
      not (layout.has(only_mine, register) and layout.has(written, register))
    }

    invariant if @is_within(@written) {
      every register: Register {
        amount = amount_of(differences, register)
        is_small(amount)
          and amount
            == if layout.has(only_mine, register) or layout.has(written, register) {
              0
            } else {
              @value(register)
            }
      }
    }

    if not @add_differences(start, end, _ => 0, edit differences) { return false }
  }

  spec var done = 0
  while @pop_range(edit banks) is some((start, end)) {
    invariant layout.remains(banks, written, done) and at == layout.position(written, done)
    invariant if @is_within(@written) {
      every register: Register {
        amount = amount_of(differences, register)
        is_small(amount)
          and amount
            == if layout.has(banks, register) {
              0
            } else {
              @value(register) - layout.saved_value(written, saved, register)
            }
      }
    }

    proof next_positions(layout, written, done, start, end)
    theirs = saved[at..at + end - start]
    if not @add_differences(start, end, offset => theirs[offset], edit differences) { return false }
    at += end - start
    spec done = end
  }

  true
}

// `theirs` gives the other value of each register from `start` up to `end`, by its offset.
inline fn Registers.add_differences(
  self,
  start: Int,
  end: Int,
  theirs: fn(Int) -> Int,
  edit differences: List<Difference>,
) -> Bool {
  for offset, value in @values[start..end] {
    invariant every register: Register {
      added = amount_of(differences, register) - amount_of(old differences, register)
      is_small(added)
        and added
          == if start <= register < start + offset {
            @slot(register) - theirs(register - start)
          } else {
            0
          }
    }

    if value != theirs(offset)
        and not add_difference(edit differences, start + offset, value, theirs(offset)) {
      return false
    }
  }

  true
}

fn add_difference(
  edit differences: List<Difference>,
  register: Int,
  mine: Int,
  theirs: Int,
) -> Bool {
  claim if result {
    is_small(mine - theirs) and every other: Register {
      amount_of(differences, other)
        == amount_of(old differences, other) + if other == register { mine - theirs } else { 0 }
    }
  }

  amount = mine.checked_sub(theirs) else return false
  if not is_modest(amount) { return false }
  differences.push(Difference { register: Register(register), amount })
  true
}
