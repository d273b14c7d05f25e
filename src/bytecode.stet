// The instruction set of a small register machine, whose words are signed 64-bit integers.

// The position of an instruction in its program.
pub type Address = u32

// Register 0 is never written, and a listing can't name it. See Operand.
pub type Register = u32
pub const zero_register: Register = 0

// What a listing has after an opcode, in order.
pub table Field | placeholder: Str {
  destination   | "REGISTER"
  first         | "VALUE"
  second        | "VALUE"
  label         | "LABEL"
}

pub table Shape | fields: [Field] {
  bare          | []
  input         | [:destination]
  output        | [:first]
  unary         | [:destination, :first]
  arithmetic    | [:destination, :first, :second]
  store         | [:first, :second]
  jump          | [:label]
  branch        | [:first, :second, :label]
}

pub table Opcode | shape: Shape {
  nop            | :bare
  set            | :unary
  add            | :arithmetic
  sub            | :arithmetic
  mul            | :arithmetic
  div            | :arithmetic
  rem            | :arithmetic
  min            | :arithmetic
  max            | :arithmetic
  beq            | :branch
  bne            | :branch
  blt            | :branch
  ble            | :branch
  bgt            | :branch
  bge            | :branch
  jump           | :jump
  call           | :jump
  ret            | :bare
  load           | :unary
  store          | :store
  input          | :input
  output         | :output
  halt           | :bare
}

// A register or a constant. The part that isn't used is zero, so the machine gets either kind's
// value by joining the two, and doesn't have to branch.
pub data Operand { register: Register = zero_register, constant: Int = 0 }
  where register == zero_register or constant == 0

pub fn Operand.is_constant(self) -> Bool { @register == zero_register }

// The fields that an opcode's shape leaves out keep their defaults.
pub data Instruction {
  opcode: Opcode,
  destination: Register = zero_register,
  first: Operand = Operand {},
  second: Operand = Operand {},
  target: Address = 0,
}

// Whether it names only the first `count` registers, and doesn't write the zero register.
pub fn Instruction.fits(self, count: Size) -> Bool {
  @destination < count
    and @first.register < count
    and @second.register < count
    and (@destination != zero_register or not @opcode.has_destination())
}

pub fn Opcode.has_destination(self) -> Bool { @shape is :input | :unary | :arithmetic }

// Where an instruction came from, and the label that it jumps to, if it has one.
pub data Source { line: Int, label: Text }

pub data Program { code: List<Instruction>, sources: List<Source>, register_names: List<Text> }

// Writes the instruction at this address, or a mutant of it, as a listing would.
pub fn Program.show(self, address: Address, instruction: Instruction) -> Text {
  var text: Text = instruction.opcode.name
  @add_fields(edit text, address, instruction)
  text
}

// Adds all that comes after the opcode.
pub fn Program.add_fields(self, edit text: Text, address: Address, instruction: Instruction) {
  for position, field in instruction.opcode.shape.fields {
    if position > 0 { text.push(',') }
    text.push(' ')
    match field {
      :destination => text.add(@register_names[instruction.destination])
      :first => @add_operand(edit text, instruction.first)
      :second => @add_operand(edit text, instruction.second)
      :label => text.add(@sources[address].label)
    }
  }
}

fn Program.add_operand(self, edit text: Text, operand: Operand) {
  if operand.is_constant() {
    text.add_int(operand.constant)
  } else {
    text.add(@register_names[operand.register])
  }
}
