// Reads bytecode from a listing, which has an instruction, a label or both on each line.
import ./bytecode { Address, Instruction, Opcode, Operand, Program, Register, Source }
import ./syntax { Line }

// Labels and registers may be used above the line that defines them, so they're collected first.
type Names { labels: Map<Text, Address>, registers: Map<Text, Register> }

type Statement { line: Line, opcode: Opcode, words: List<Str> }

pub fn parse(listing: Str) -> Program {
  var names = Names { labels: Map(), registers: Map.of_pairs([("", bytecode.zero_register)]) }
  var statements = List<Statement>()
  for line in syntax.meaningful_lines(listing) {
    (before, after) = line.text.cut(':')
    if after is not none {
      names.add_label(line, before.trim(), Address(statements.size))
    }

    text = (after else before).trim()
    if text.is_empty() { continue }
    statement = parse_statement(line, text)
    if statement.opcode.shape.fields.first() == :destination {
      names.add_register(line, statement.words[0])
    }

    statements.push(statement)
  }

  Program {
    code: statements.map(statement => names.resolve(statement)),
    sources: statements.map(statement => statement.source()),
    register_names: names.registers.keys(),
  }
}

fn parse_statement(line: Line, text: Str) -> Statement {
  name_end = text.find_in(blanks) else text.size
  (name, rest) = (text[..name_end], text[name_end..])
  opcode = Opcode.from_name(name) else fail line.error("'{name}' isn't an instruction")
  words: List<Str> = if rest.is_empty() { [] } else { rest.split(',').map(word => word.trim()) }
  fields = opcode.shape.fields
  if words.size != fields.size or words.any(word => word.is_empty()) {
    usage = "{name} {fields.map(field => field.placeholder).join(", ")}"
    fail line.error("expected '{usage.trim()}'")
  }

  Statement { line, opcode, words }
}

fn Statement.source(self) -> Source {
  label = if @opcode.shape.fields.find(:label) is some(at) { @words[at] } else { "" }
  Source { line: @line.number, label }
}

const blanks = ascii_set(" \t")

fn is_name(word: Str) -> Bool {
  word.bytes.first() is some(first)
    and not first.is_digit()
    and word.bytes.all(byte => byte.is_letter() or byte.is_digit() or byte == '_')
}

fn Names.add_label(edit self, line: Line, name: Str, address: Address) {
  if not is_name(name) { fail line.error("'{name}' can't be the name of a label") }
  if @labels.has(name) { fail line.error("the label '{name}' is defined twice") }
  @labels[name] = address
}

fn Names.add_register(edit self, line: Line, name: Str) {
  if not is_name(name) { fail line.error("'{name}' can't be the name of a register") }
  if not @registers.has(name) { @registers[name] = Register(@registers.size) }
}

fn Names.resolve(self, statement: Statement) -> Instruction {
  line = statement.line
  var instruction = Instruction { opcode: statement.opcode }
  for at, field in statement.opcode.shape.fields {
    word = statement.words[at]
    match field {
      :destination => instruction.destination = @register(line, word)
      :first => instruction.first = @operand(line, word)
      :second => instruction.second = @operand(line, word)
      :label => instruction.target = @label(line, word)
    }
  }

  instruction
}

fn Names.label(self, line: Line, name: Str) -> Address {
  @labels.get(name) else fail line.error("there's no label '{name}'")
}

// A register that nothing writes is most likely misspelled.
fn Names.register(self, line: Line, name: Str) -> Register {
  @registers.get(name) else fail line.error("no instruction writes the register '{name}'")
}

fn Names.operand(self, line: Line, word: Str) -> Operand {
  if is_name(word) {
    Operand { register: @register(line, word) }
  } else {
    Operand { constant: line.integer(word) }
  }
}
