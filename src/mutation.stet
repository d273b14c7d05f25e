// Invents the small faults.
import ./bytecode { Address, Instruction, Opcode, Operand }

// The program with one instruction replaced.
pub data Mutant { address: Address, instruction: Instruction }

// A mutant's position among all of a program's, which are in order of their addresses.
pub type MutantId = Size

// A subtraction of two constants has the most: six operators, four neighbors, a swap and a skip.
pub const most_per_instruction = 12

pub type Nudge = i8 where -1 <= it <= 1

// How a mutant differs from its original. It takes 4 bytes, where an instruction takes 48.
pub data Change { opcode: Opcode, first: Nudge = 0, second: Nudge = 0, swaps: Bool = false }

pub inline fn Change.unchanged(original: Instruction) -> Change {
  Change { opcode: original.opcode }
}

// Whether it leaves the instruction as it is, or makes one small fault in it.
pub spec fn Change.suits(self, original: Instruction) -> Bool {
  shape = original.opcode.shape
  if @opcode != original.opcode {
    return @first == 0
      and @second == 0
      and not @swaps
      and (@opcode == :nop
        or (shape == :branch and @opcode == :jump)
        or (shape is :arithmetic | :branch and @opcode.shape == shape))
  }

  if @swaps {
    return @first == 0 and @second == 0 and @opcode is :sub | :div | :rem
  }

  (@first == 0 or @second == 0)
    and can_nudge(original.first, @first)
    and can_nudge(original.second, @second)
}

// Whether it makes one small fault, and so isn't the original over again.
pub spec fn Change.is_fault_in(self, original: Instruction) -> Bool {
  @suits(original) and @of(original) != original
}

spec fn can_nudge(operand: Operand, nudge: Nudge) -> Bool {
  nudge == 0
    or (operand.is_constant() and Int.min_value() <= operand.constant + nudge <= Int.max_value())
}

pub spec fn all_suit(changes: [Change], original: Instruction) -> Bool {
  every change in changes { change.suits(original) }
}

// The mutant's instruction.
pub spec fn Change.of(self, original: Instruction) -> Instruction {
  if not @suits(original) { return original }
  Instruction { first, second, target, .. } = original
  if @opcode == :nop { return Instruction { opcode: :nop } }
  if @opcode == :jump { return Instruction { opcode: :jump, target } }
  if @swaps {
    return Instruction { ..original, first: second, second: first }
  }

  if @first != 0 {
    return Instruction { ..original, first: Operand { constant: first.constant + @first } }
  }

  if @second != 0 {
    return Instruction { ..original, second: Operand { constant: second.constant + @second } }
  }

  Instruction { ..original, opcode: @opcode }
}

pub fn Change.apply(self, original: Instruction) -> Instruction {
  claim if @suits(original) { result == @of(original) }

  if @opcode == :nop { return Instruction { opcode: :nop } }
  if @opcode == :jump {
    return Instruction { opcode: :jump, target: original.target }
  }

  (first, second) = (nudged(original.first, @first), nudged(original.second, @second))
  if @swaps {
    Instruction { ..original, opcode: @opcode, first: second, second: first }
  } else {
    Instruction { ..original, opcode: @opcode, first, second }
  }
}

// Whether it has the original's operands and label.
pub inline fn Change.keeps_fields(self) -> Bool {
  @first == 0 and @second == 0 and not @swaps and @opcode is not :nop | :jump
}

fn nudged(operand: Operand, nudge: Nudge) -> Operand {
  Operand { ..operand, constant: operand.constant + nudge }
}

// `starts` has the id of each address's first mutant, and then the number of mutants.
pub type Mutants { changes: List<Change>, starts: List<MutantId> }
  claim every later in 0..@starts.size {
    every address in 0..later { @starts[address] <= @starts[later] }
  }
  claim every start in @starts { start <= @changes.size }

pub spec fn Mutants.id(self, address: Int, rider: Int) -> Int {
  (@starts.get(address) else 0) + rider
}

// No two mutants have the same id.
pub proof fn Mutants.ids_are_apart(self, address: Int, rider: Int) {
  require 0 <= rider < @changes_at(address).size
  claim @id(address, rider) < @count()
  claim every other: Int {
    (other == address) == (0 <= @id(address, rider) - @id(other, 0) < @changes_at(other).size)
  }
}

pub spec fn Mutants.suit(self, code: [Instruction]) -> Bool {
  every address, original in code { all_suit(@changes_at(address), original) }
}

pub fn Mutants.count(self) -> Size { @changes.size }

pub inline fn Mutants.first_id(self, address: Int) -> MutantId {
  claim result == @id(address, 0)

  @starts[address]
}

pub spec fn Mutants.changes_at(self, address: Int) -> [Change] {
  start = @starts.get(address) else return []
  end = @starts.get(address + 1) else return []
  if start <= end <= @changes.size { @changes[start..end] } else { [] }
}

pub inline fn Mutants.at(self, address: Int) -> [Change] {
  claim result == @changes_at(address)

  @changes[@starts[address]..@starts[address + 1]]
}

pub fn Mutants.list(self, code: [Instruction]) -> List<Mutant> {
  var mutants = List<Mutant>()
  for address, original in code {
    for change in @at(address) {
      mutants.push(Mutant { address: Address(address), instruction: change.apply(original) })
    }
  }

  mutants
}

pub fn Mutants.get(self, code: [Instruction], id: MutantId) -> Mutant {
  address = Address(@starts.partition_point(start => start <= id) - 1)
  Mutant { address, instruction: @changes[id].apply(code[address]) }
}

pub fn invent(code: [Instruction]) -> Mutants {
  // Each mutant makes one small fault, so it moves at most one operand, and only a constant.
  claim result.suit(code)
  claim every address, original in code {
    every change in result.changes_at(address) { change.is_fault_in(original) }
  }

  // No instruction is left out, apart from a nop, which has nothing to get wrong.
  claim every address, original in code {
    original.opcode == :nop or result.changes_at(address).size > 0
  }

  var changes = List<Change>(), starts: List<MutantId> = [0]
  for done, original in code {
    invariant starts.size == done + 1 and starts[done] == changes.size

    // The mutants of the instructions so far each make one small fault.
    invariant every address in 0..done {
      starts[address] <= starts[address + 1] <= changes.size
        and (code[address].opcode == :nop or starts[address] < starts[address + 1])
        and every id in starts[address]..starts[address + 1] {
          changes[id].is_fault_in(code[address])
        }
    }

    add_wrong_operators(edit changes, original)
    add_off_by_one(edit changes, original)
    add_swapped_operands(edit changes, original)
    add_forced(edit changes, original.opcode)
    starts.push(changes.size)
  }

  Mutants { changes, starts }
}

spec fn adds_to(before: [Change], after: [Change], original: Instruction) -> Bool {
  before.is_prefix_of(after)
    and every id in before.size..after.size { after[id].is_fault_in(original) }
}

fn add_wrong_operators(edit changes: List<Change>, original: Instruction) {
  claim adds_to(old changes, changes, original)

  shape = original.opcode.shape
  if shape is not :arithmetic | :branch { return }
  for opcode in Opcode.all {
    if opcode.shape == shape and opcode != original.opcode { changes.push(Change { opcode }) }
  }
}

fn add_off_by_one(edit changes: List<Change>, original: Instruction) {
  claim adds_to(old changes, changes, original)

  opcode = original.opcode
  if opcode.shape.fields.has(:first) {
    for first in nudges(original.first) { changes.push(Change { opcode, first }) }
  }

  if opcode.shape.fields.has(:second) {
    for second in nudges(original.second) { changes.push(Change { opcode, second }) }
  }
}

const both_ways: [Nudge] = [-1, 1]

// The lowest and the highest word have only one neighbor each.
fn nudges(operand: Operand) -> [Nudge] {
  claim every nudge in result { can_nudge(operand, nudge) }

  if not operand.is_constant() { return both_ways[..0] }
  if operand.constant == Int.min_value() { return both_ways[1..] }
  if operand.constant == Int.max_value() { both_ways[..1] } else { both_ways }
}

// Swapping a comparison's operands would only repeat one of its wrong operators.
fn add_swapped_operands(edit changes: List<Change>, original: Instruction) {
  if original.opcode is :sub | :div | :rem and original.first != original.second {
    changes.push(Change { opcode: original.opcode, swaps: true })
  }
}

// Any instruction can be skipped, and a branch can also be taken every time.
fn add_forced(edit changes: List<Change>, original: Opcode) {
  if original != :nop { changes.push(Change { opcode: :nop }) }
  if original.shape == :branch { changes.push(Change { opcode: :jump }) }
}
