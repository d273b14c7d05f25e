// Invents the small faults.
import ./bytecode { Address, Instruction, Opcode, Operand }

// The program with one instruction replaced.
pub data Mutant { address: Address, instruction: Instruction }

// A mutant's position among all of a program's, which are in order of their addresses.
pub type MutantId = Size

// A subtraction of two constants has the most: six operators, four neighbors, a swap and a skip.
pub const most_per_instruction = 12

pub type Nudge = i8 where -1 <= it <= 1

// How a mutant differs from its original. It takes 4 bytes, where an instruction takes 48.
pub data Change { opcode: Opcode, first: Nudge = 0, second: Nudge = 0, swaps: Bool = false }

pub inline fn Change.unchanged(original: Instruction) -> Change {
  Change { opcode: original.opcode }
}

pub fn Change.apply(self, original: Instruction) -> Instruction {
  if @opcode == :nop { return Instruction { opcode: :nop } }
  if @opcode == :jump {
    return Instruction { opcode: :jump, target: original.target }
  }

  (first, second) = (nudged(original.first, @first), nudged(original.second, @second))
  if @swaps {
    Instruction { ..original, opcode: @opcode, first: second, second: first }
  } else {
    Instruction { ..original, opcode: @opcode, first, second }
  }
}

// Whether it has the original's operands and label.
pub inline fn Change.keeps_fields(self) -> Bool {
  @first == 0 and @second == 0 and not @swaps and @opcode is not :nop | :jump
}

fn nudged(operand: Operand, nudge: Nudge) -> Operand {
  Operand { ..operand, constant: operand.constant + nudge }
}

// `starts` has the id of each address's first mutant, and then the number of mutants.
pub type Mutants { changes: List<Change>, starts: List<MutantId> }

pub fn Mutants.count(self) -> Size { @changes.size }

pub inline fn Mutants.first_id(self, address: Int) -> MutantId { @starts[address] }

pub inline fn Mutants.at(self, address: Int) -> [Change] {
  @changes[@starts[address]..@starts[address + 1]]
}

pub fn Mutants.list(self, code: [Instruction]) -> List<Mutant> {
  var mutants = List<Mutant>()
  for address, original in code {
    for change in @at(address) {
      mutants.push(Mutant { address: Address(address), instruction: change.apply(original) })
    }
  }

  mutants
}

pub fn invent(code: [Instruction]) -> Mutants {
  var changes = List<Change>(), starts: List<MutantId> = [0]
  for original in code {
    add_wrong_operators(edit changes, original.opcode)
    add_off_by_one(edit changes, original)
    add_swapped_operands(edit changes, original)
    add_forced(edit changes, original.opcode)
    starts.push(changes.size)
  }

  Mutants { changes, starts }
}

fn add_wrong_operators(edit changes: List<Change>, original: Opcode) {
  if original.shape is not :arithmetic | :branch { return }
  for opcode in Opcode.all {
    if opcode.shape == original.shape and opcode != original { changes.push(Change { opcode }) }
  }
}

fn add_off_by_one(edit changes: List<Change>, original: Instruction) {
  opcode = original.opcode
  if opcode.shape.fields.has(:first) {
    for first in nudges(original.first) { changes.push(Change { opcode, first }) }
  }

  if opcode.shape.fields.has(:second) {
    for second in nudges(original.second) { changes.push(Change { opcode, second }) }
  }
}

const both_ways: [Nudge] = [-1, 1]

// The lowest and the highest word have only one neighbor each.
fn nudges(operand: Operand) -> [Nudge] {
  if not operand.is_constant() { return both_ways[..0] }
  if operand.constant == Int.min_value() { return both_ways[1..] }
  if operand.constant == Int.max_value() { both_ways[..1] } else { both_ways }
}

// Swapping a comparison's operands would only repeat one of its wrong operators.
fn add_swapped_operands(edit changes: List<Change>, original: Instruction) {
  if original.opcode is :sub | :div | :rem and original.first != original.second {
    changes.push(Change { opcode: original.opcode, swaps: true })
  }
}

// Any instruction can be skipped, and a branch can also be taken every time.
fn add_forced(edit changes: List<Change>, original: Opcode) {
  if original != :nop { changes.push(Change { opcode: :nop }) }
  if original.shape == :branch { changes.push(Change { opcode: :jump }) }
}
