// What registers hold, and what their saved banks say, for claims to use. None of this is built.
part of registers

pub spec fn has_touch(touch: Touch, register: Register) -> Bool {
  (touch >> (register % 64)) & 1 != 0
}

// How many registers the banks have. The constants come after them.
pub spec fn Registers.count(self) -> Int { bank_size * @bank_count }

pub spec fn Registers.layout(self) -> Layout { Layout { bank_count: @bank_count } }

pub spec fn Registers.slot(self, at: Int) -> Int { @values.get(at) else 0 }

pub spec fn Registers.value(self, register: Int) -> Int {
  if register < @count() { @slot(register) } else { 0 }
}

pub spec fn Registers.contents(self) -> [Int] {
  opaque

  claim result.size == model.register_count
  claim every register in 0..model.register_count { result[register] == @value(register) }

  range_list(0, model.register_count).map(register => @value(register))
}

spec fn lists(banks: [u32], bank: Int) -> Bool {
  any each in banks { each == bank }
}

spec fn are_distinct(banks: [u32]) -> Bool {
  every later in 0..banks.size {
    every at in 0..later { banks[at] != banks[later] }
  }
}

pub spec fn Registers.constants(self) -> [Int] { @values[@count()..@next_constant] }

// The first constant is a spare, which each fork may set. The pool has all of the others.
pub spec fn Registers.pool(self) -> Pool {
  Pool { layout: @layout(), constants: @constants()[min(1, @constants().size)..] }
}

pub spec fn Registers.spare(self) -> Int? { @constants().first() }

// Whether only the registers' values could differ.
pub spec fn Registers.is_like(self, other: Registers) -> Bool {
  @layout() == other.layout() and @constants() == other.constants() and @base == other.base
}

pub spec data Pool { layout: Layout, constants: List<Int> }

pub spec fn Pool.constant(self, slot: Slot) -> Int? { @constants.get(slot - @layout.count() - 1) }

// How registers are divided into banks.
pub spec data Layout { bank_count: Int where 0 <= it <= model.register_count / bank_size }

pub spec fn Layout.count(self) -> Int { bank_size * @bank_count }

// What the last of the banks that has this register says.
spec fn saved_value(banks: [SavedBank], register: Register) -> Int? {
  claim (result is none) == every bank in banks { bank.number != register / bank_size }

  last = try banks.last()
  if last.number == register / bank_size { return last.values[register % bank_size] }
  saved_value(banks[..banks.size - 1], register)
}

// The last bank that has the register is the one that counts.
proof fn last_counts(banks: [SavedBank], register: Register, at: Int) {
  require 0 <= at < banks.size, banks[at].number == register / bank_size
  require every later in at + 1..banks.size { banks[later].number != register / bank_size }
  claim saved_value(banks, register) == banks[at].values[register % bank_size]

  if at < banks.size - 1 { last_counts(banks[..banks.size - 1], register, at) }
}

// Whether `places` has where each of the first banks comes last among them.
spec fn are_last(places: [u32], banks: [SavedBank], count: Int) -> Bool {
  every at, bank in banks {
    at >= count
      or (places.get(bank.number) is some(last)
        and at <= last < count
        and banks.get(last)?.number == bank.number)
  }
}

// Whether the list has how the register differs from these contents, but only if it's done.
spec fn Registers.has_compared(
  self,
  contents: [Int],
  differences: [Difference],
  register: Register,
  is_done: Bool,
) -> Bool {
  amount = amount_of(differences, register)
  is_small(amount)
    and amount == if is_done { @value(register) - (contents.get(register) else 0) } else { 0 }
}

// Whether the banks give these contents, where a register that they leave out is zero.
pub spec fn Layout.holds(self, banks: [SavedBank], contents: [Int]) -> Bool {
  contents.size == model.register_count
    and (every bank in banks { bank.number < @bank_count })
    and every register: Register { contents[register] == (saved_value(banks, register) else 0) }
}

spec fn Registers.is_saved_as(self, bank: SavedBank, number: u32) -> Bool {
  bank.number == number
    and every offset in 0..bank_size { bank.values[offset] == @slot(bank_size * number + offset) }
}

// Banks that are added to a list replace what it said of their registers.
proof fn Registers.adds_banks(self, banks: [SavedBank], before: [SavedBank], numbers: [u32]) {
  require before.is_prefix_of(banks), banks.size == before.size + numbers.size
  require every at, number in numbers { @is_saved_as(banks[before.size + at], number) }
  claim every register: Register {
    saved_value(banks, register)
      == if lists(numbers, register / bank_size) {
        @slot(register)
      } else {
        saved_value(before, register)
      }
  }

  decreases numbers.size

  if not numbers.is_empty() {
    @adds_banks(banks[..banks.size - 1], before, numbers[..numbers.size - 1])
  }
}

// Whether it has the other's values and constants, and has just saved its changes.
pub spec fn Registers.is_saved_from(self, other: Registers) -> Bool {
  @has_values_of(other) and @constants() == other.constants() and @base == @contents()
}

// Whether `save_changes` may add to these banks.
pub spec fn Registers.goes_on_from(self, banks: [SavedBank]) -> Bool {
  banks.is_empty() or @layout().holds(banks, @base)
}

pub spec fn layout_for(count: Size) -> Layout {
  Layout { bank_count: count.clamp(1, model.register_count).ceil_div(bank_size) }
}

pub spec fn Registers.has_values_of(self, other: Registers) -> Bool {
  @layout() == other.layout() and @contents() == other.contents() and @slot(0) == other.slot(0)
}

// How much more the register holds, by this list.
pub spec fn amount_of(differences: [Difference], register: Int) -> Int {
  claim result == 0 or any difference in differences { difference.register == register }

  last = differences.last() else return 0
  amount_of(differences[..differences.size - 1], register)
    + if last.register == register { last.amount } else { 0 }
}

pub spec fn is_small(value: Int) -> Bool { model.fits(2 * value) }
