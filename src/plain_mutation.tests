// The plain way to invent the mutants, for other tests to compare with.
import ./bytecode { Address, Instruction, Opcode, Operand }
import ./mutation { Mutant }

// Returns the mutants in order of their addresses.
pub fn invent(code: [Instruction]) -> List<Mutant> {
  var mutants = List<Mutant>()
  for address, original in code {
    for instruction in faults_in(original) {
      mutants.push(Mutant { address: Address(address), instruction })
    }
  }

  mutants
}

fn faults_in(original: Instruction) -> List<Instruction> {
  candidates =
    wrong_operators(original) + off_by_one(original) + swapped_operands(original) + forced(original)
  candidates.filter(candidate => candidate != original)
}

fn wrong_operators(original: Instruction) -> List<Instruction> {
  shape = original.opcode.shape
  if shape is not :arithmetic | :branch { return [] }
  Opcode.all
    .filter(opcode => opcode.shape == shape)
    .map(opcode => Instruction { ..original, opcode })
}

fn off_by_one(original: Instruction) -> List<Instruction> {
  fields = original.opcode.shape.fields
  var faults = List<Instruction>()
  if fields.has(:first) {
    for first in neighbors(original.first) { faults.push(Instruction { ..original, first }) }
  }

  if fields.has(:second) {
    for second in neighbors(original.second) { faults.push(Instruction { ..original, second }) }
  }

  faults
}

// The lowest and the highest word have only one neighbor each.
fn neighbors(operand: Operand) -> List<Operand> {
  if not operand.is_constant() { return [] }
  [-1, 1]
    .filter_map(change => operand.constant.checked_add(change))
    .map(constant => Operand { constant })
}

// Swapping a comparison's operands would only repeat one of its wrong operators.
fn swapped_operands(original: Instruction) -> List<Instruction> {
  if original.opcode is not :sub | :div | :rem { return [] }
  [Instruction { ..original, first: original.second, second: original.first }]
}

// Any instruction can be skipped, and a branch can also be taken every time.
fn forced(original: Instruction) -> List<Instruction> {
  skipped = Instruction { opcode: :nop }
  if original.opcode.shape != :branch { return [skipped] }
  [skipped, Instruction { opcode: :jump, target: original.target }]
}
