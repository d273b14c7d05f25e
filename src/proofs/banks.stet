// What registers hold, and where their banks are saved, for claims to use. None of this is built.
part of registers

pub spec fn has_touch(touch: Touch, register: Register) -> Bool {
  (touch >> (register % 64)) & 1 != 0
}

// How many registers the banks have. The constants come after them.
pub spec fn Registers.count(self) -> Int { 64 << @bank_bits }

pub spec fn Registers.layout(self) -> Layout { Layout { bank_bits: @bank_bits } }

pub spec fn Registers.slot(self, at: Int) -> Int { @values.get(at) else 0 }

pub spec fn Registers.value(self, register: Int) -> Int {
  if register < @count() { @slot(register) } else { 0 }
}

pub spec fn Registers.contents(self) -> [Int] {
  opaque

  claim result.size == model.register_count
  claim every register in 0..model.register_count { result[register] == @value(register) }

  range_list(0, model.register_count).map(register => @value(register))
}

// Whether every register outside these banks holds zero.
pub spec fn Registers.is_within(self, banks: Banks) -> Bool {
  every register in 0..@count() { @layout().has(banks, register) or @slot(register) == 0 }
}

pub proof fn Registers.within_more(self, banks: Banks, more: Banks) {
  require @is_within(banks), banks & ~more == 0
  claim @is_within(more)
}

pub spec fn Registers.constants(self) -> [Int] { @values[@count()..@next_constant] }

// The first constant is a spare, which each fork may set. The pool has all of the others.
pub spec fn Registers.pool(self) -> Pool {
  Pool { layout: @layout(), constants: @constants()[min(1, @constants().size)..] }
}

pub spec fn Registers.spare(self) -> Int? { @constants().first() }

// Whether only the registers' values could differ.
pub spec fn Registers.is_like(self, other: Registers) -> Bool {
  @layout() == other.layout() and @constants() == other.constants()
}

pub spec data Pool { layout: Layout, constants: List<Int> }

pub spec fn Pool.constant(self, slot: Slot) -> Int? { @constants.get(slot - @layout.count() - 1) }

// How registers are divided into banks, and where they're put when some of the banks are saved.
pub spec data Layout { bank_bits: Int where 0 <= it <= 26 }

pub spec fn Layout.count(self) -> Int { 64 << @bank_bits }

pub spec fn Layout.has(self, banks: Banks, register: Int) -> Bool {
  0 <= register < @count() and has_bank(banks, register >> @bank_bits)
}

pub spec fn Layout.position(self, banks: Banks, register: Int) -> Int {
  claim result >= 0

  if register <= 0 { return 0 }
  @position(banks, register - 1) + if @has(banks, register - 1) { 1 } else { 0 }
}

pub spec fn Layout.saved_value(self, banks: Banks, saved: [Int], register: Int) -> Int {
  if @has(banks, register) { saved.get(@position(banks, register)) else 0 } else { 0 }
}

// Whether `rest` is what's left of the banks, once those of the registers below `done` are removed.
spec fn Layout.remains(self, rest: Banks, banks: Banks, done: Int) -> Bool {
  0 <= done <= @count() and every register in 0..@count() {
    @has(rest, register) == (@has(banks, register) and register >= done)
  }
}

// Whether the registers from `start` up to `end` are the next that the banks have, from `done` on.
spec fn Layout.is_next(self, banks: Banks, done: Int, start: Int, end: Int) -> Bool {
  0 <= done <= start < end <= @count()
    and every register in done..end { @has(banks, register) == (register >= start) }
}

spec fn has_bank(banks: Banks, bank: Int) -> Bool { 0 <= bank < 64 and (banks >> bank) & 1 != 0 }

spec fn is_lowest_run(banks: Banks, rest: Banks, first: Int, end: Int) -> Bool {
  0 <= first < end <= 64
    and (every bank in 0..64 {
      if bank < end { has_bank(banks, bank) == (bank >= first) }
    })
    and (every bank in 0..64 {
      has_bank(rest, bank) == (has_bank(banks, bank) and bank >= end)
    })
}

proof fn lowest_run(banks: Banks, carried: Banks, first: Int, end: Int) {
  require banks != 0, carried == banks +% (banks & (0 -% banks))
  require first == banks.trailing_zeros(), end == carried.trailing_zeros()
  claim is_lowest_run(banks, banks & carried, first, end) by bits
}

proof fn run_of_registers(layout: Layout, banks: Banks, rest: Banks, first: Int, end: Int) {
  require is_lowest_run(banks, rest, first, end)
  claim layout.is_next(banks, 0, first << layout.bank_bits, end << layout.bank_bits)
  claim layout.remains(rest, banks, end << layout.bank_bits)
}

proof fn next_positions(layout: Layout, banks: Banks, done: Int, start: Int, end: Int) {
  require layout.is_next(banks, done, start, end)
  claim every register in start..=end {
    layout.position(banks, register) == layout.position(banks, done) + register - start
  }
}

pub spec fn layout_for(count: Size) -> Layout {
  Layout { bank_bits: min(bank_bits_for(count), 26) }
}

pub spec fn Registers.has_values_of(self, other: Registers) -> Bool {
  @layout() == other.layout()
    and @contents() == other.contents()
    and @slot(0) == other.slot(0)
    and every banks: Banks { @is_within(banks) == other.is_within(banks) }
}

// How much more the register holds, by this list.
pub spec fn amount_of(differences: [Difference], register: Int) -> Int {
  claim result == 0 or any difference in differences { difference.register == register }

  last = differences.last() else return 0
  amount_of(differences[..differences.size - 1], register)
    + if last.register == register { last.amount } else { 0 }
}

pub spec fn is_small(value: Int) -> Bool { model.fits(2 * value) }
