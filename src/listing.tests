import ./syntax { SyntaxError }

const every_shape = """
  # Counts down.
  start: input n
  again:
    ble n, -1, done  # This label comes later.
    store 7, n
    load\tcopy_1 ,7
    output copy_1
    sub n, n, 1
    jump again
  done: halt
  """

fn shown(program: Program) -> List<Text> {
  List.filled_by(program.code.size, at => program.show(Address(at), program.code[at]))
}

test "each instruction is shown as it was written" {
  expect shown(parse(every_shape)) == [
    "input n", "ble n, -1, done", "store 7, n", "load copy_1, 7", "output copy_1", "sub n, n, 1",
    "jump again", "halt",
  ]
}

test "labels become addresses, and instructions keep their lines" {
  program = parse(every_shape)
  expect program.code[1].target == 7 and program.code[6].target == 1
  expect program.sources.map(source => source.line) == [2, 4, 5, 6, 7, 8, 9, 10]
}

test "any word can be a constant" (n: Int) {
  expect parse("output {n}").code[0].first == Operand { constant: n }
}

test "a file from Windows reads the same" {
  expect parse("\u{feff}input n\r\nhalt\r\n") == parse("input n\nhalt")
}

test "a listing has the same instructions on the same lines, however those end" (ends: List<u8>) {
  line_ends: List<Str> = ["\n", "\r\n", "\r", "\r\r\n"]
  var file = ""
  for at, line in every_shape.lines() { file.add("{line}{line_ends[(ends.get(at) else 0) % 4]}") }

  expect parse(file) == parse(every_shape)
}

fn mistake_in(listing: Str) -> Text {
  _ = parse(listing) catch SyntaxError { line, message } { return "{line}: {message}" }
  "none"
}

test mistake_in {
  "halt\n\nfly 1"              => "3: 'fly' isn't an instruction"
  "add a, 1"                   => "1: expected 'add REGISTER, VALUE, VALUE'"
  "add a, 1,"                  => "1: expected 'add REGISTER, VALUE, VALUE'"
  "halt 1"                     => "1: expected 'halt'"
  "set 5, 1"                   => "1: '5' can't be the name of a register"
  "set fee, 1\noutput fees"    => "2: no instruction writes the register 'fees'"
  "jump out"                   => "1: there's no label 'out'"
  "a:\na: halt"                => "2: the label 'a' is defined twice"
  ": halt"                     => "1: '' can't be the name of a label"
  "output 1.5"                 => "1: '1.5' isn't a whole number that fits in 64 bits"
  "output 9223372036854775808" => "1: '9223372036854775808' isn't a whole number that fits in 64 bits"
}
