// The instruction set of a small register machine, whose words are signed 64-bit integers.

// The position of an instruction in its program.
pub type Address = u32

// Register 0 is never written, and a listing can't name it. See Operand.
pub type Register = u32
pub const zero_register: Register = 0

// What a listing has after an opcode, in order.
pub table Field | placeholder: Str {
  destination   | "REGISTER"
  first         | "VALUE"
  second        | "VALUE"
  label         | "LABEL"
}

pub table Shape | fields: [Field] {
  bare          | []
  input         | [:destination]
  output        | [:first]
  unary         | [:destination, :first]
  arithmetic    | [:destination, :first, :second]
  store         | [:first, :second]
  jump          | [:label]
  branch        | [:first, :second, :label]
}

pub table Opcode | shape: Shape {
  nop            | :bare
  set            | :unary
  add            | :arithmetic
  sub            | :arithmetic
  mul            | :arithmetic
  div            | :arithmetic
  rem            | :arithmetic
  min            | :arithmetic
  max            | :arithmetic
  beq            | :branch
  bne            | :branch
  blt            | :branch
  ble            | :branch
  bgt            | :branch
  bge            | :branch
  jump           | :jump
  call           | :jump
  ret            | :bare
  load           | :unary
  store          | :store
  input          | :input
  output         | :output
  halt           | :bare
}

// A register or a constant. The part that isn't used is zero, so the machine gets either kind's
// value by joining the two, and doesn't have to branch.
pub data Operand { register: Register = zero_register, constant: Int = 0 }
  where register == zero_register or constant == 0

pub fn Operand.is_constant(self) -> Bool { @register == zero_register }

// The fields that an opcode's shape leaves out keep their defaults.
pub data Instruction {
  opcode: Opcode,
  destination: Register = zero_register,
  first: Operand = Operand {},
  second: Operand = Operand {},
  target: Address = 0,
}

// Where an instruction came from, and the label that it jumps to, if it has one.
pub data Source { line: Int, label: Text }

pub data Program { code: List<Instruction>, sources: List<Source>, register_names: List<Text> }

// Writes the instruction at this address, or a mutant of it, as a listing would.
pub fn Program.show(self, address: Address, instruction: Instruction) -> Text {
  fields = instruction.opcode.shape.fields.map(field => match field {
    :destination => copy @register_names[instruction.destination]
    :first => @show_operand(instruction.first)
    :second => @show_operand(instruction.second)
    :label => copy @sources[address].label
  })

  "{instruction.opcode.name} {fields.join(", ")}".trim()
}

fn Program.show_operand(self, operand: Operand) -> Text {
  if operand.is_constant() { "{operand.constant}" } else { @register_names[operand.register] }
}
