// What registers hold, and what their saved banks say, for claims to use. None of this is built.
part of registers

pub spec fn has_touch(touch: Touch, register: Register) -> Bool {
  (touch >> (register % 64)) & 1 != 0
}

// How many registers the banks have. The constants come after them.
pub spec fn Registers.count(self) -> Int { bank_size * @bank_count }

pub spec fn Registers.layout(self) -> Layout { Layout { bank_count: @bank_count } }

pub spec fn Registers.slot(self, at: Int) -> Int { @values.get(at) else 0 }

pub spec fn Registers.value(self, register: Int) -> Int {
  if register < @count() { @slot(register) } else { 0 }
}

pub spec fn Registers.contents(self) -> [Int] {
  opaque

  claim result.size == model.register_count
  claim every register in 0..model.register_count { result[register] == @value(register) }

  range_list(0, model.register_count).map(register => @value(register))
}

spec fn are_distinct(banks: [u32]) -> Bool {
  every later in 0..banks.size {
    every at in 0..later { banks[at] != banks[later] }
  }
}

pub spec fn Registers.constants(self) -> [Int] { @values[@count()..@next_constant] }

// The first constant is a spare, which each fork may set. The pool has all of the others.
pub spec fn Registers.pool(self) -> Pool {
  Pool { layout: @layout(), constants: @constants()[min(1, @constants().size)..] }
}

pub spec fn Registers.spare(self) -> Int? { @constants().first() }

// Whether only the registers' values could differ.
pub spec fn Registers.is_like(self, other: Registers) -> Bool {
  @layout() == other.layout() and @constants() == other.constants()
}

pub spec data Pool { layout: Layout, constants: List<Int> }

pub spec fn Pool.constant(self, slot: Slot) -> Int? { @constants.get(slot - @layout.count() - 1) }

// How registers are divided into banks.
pub spec data Layout { bank_count: Int where 0 <= it <= model.register_count / bank_size }

pub spec fn Layout.count(self) -> Int { bank_size * @bank_count }

// Whether each of these banks is there once, with these contents, and all of the others are zero.
pub spec fn Layout.holds(self, saved: [SavedBank], contents: [Int]) -> Bool {
  contents.size == model.register_count
    and (every later, bank in saved {
      bank.number < @bank_count and every at in 0..later { saved[at].number != bank.number }
    })
    and every register, value in contents {
      (every bank in saved {
        bank.number != register / bank_size or bank.values[register % bank_size] == value
      }) and (value == 0 or any bank in saved { bank.number == register / bank_size })
    }
}

pub spec fn layout_for(count: Size) -> Layout {
  Layout { bank_count: min(count, model.register_count).ceil_div(bank_size) }
}

pub spec fn Registers.has_values_of(self, other: Registers) -> Bool {
  @layout() == other.layout() and @contents() == other.contents() and @slot(0) == other.slot(0)
}

// How much more the register holds, by this list.
pub spec fn amount_of(differences: [Difference], register: Int) -> Int {
  claim result == 0 or any difference in differences { difference.register == register }

  last = differences.last() else return 0
  amount_of(differences[..differences.size - 1], register)
    + if last.register == register { last.amount } else { 0 }
}

pub spec fn is_small(value: Int) -> Bool { model.fits(2 * value) }
