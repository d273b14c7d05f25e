import ./syntax { SyntaxError }

test "a case has a name, inputs and outputs" {
  expect parse("# Fees\nrule 4: refund : 5 -7->-1  # A comment.\n\nquiet: ->\n") == [
    Case { name: "rule 4: refund", inputs: Numbers.of([5, -7]), outputs: [-1] },
    Case { name: "quiet", inputs: Numbers.of([]), outputs: [] },
  ]
}

fn spaced(words: [Int]) -> Text { words.map(n => "{n}").join(" ") }

test "any words read back the same" (inputs: List<Int>, outputs: List<Int>) {
  line = "a: {spaced(inputs)} -> {spaced(outputs)}"
  expect parse(line) == [Case { name: "a", inputs: Numbers.of(inputs), outputs }]
}

const names: [Str] = ["small", "7", "rule 4: refund", "fx: EUR -> USD", "1 -> 2"]
const line_ends: [Str] = ["\n", "\r\n", "\r", "\r\r\n", " # was: 1 -> 2\n", "\r# Fees\r\r"]
const seams: [Str] = ["", " ", "\t", "; ", "\u{c}", "\u{85}", "\u{2028}"]

data Written { name: u8, inputs: List<i32>, outputs: List<i32>, separator: u8 }

// Returns a file that has one of the separators after each test, and the tests.
fn file_of(tests: [Written], separators: [Str]) -> (Text, List<Case>) {
  var file = "", cases = List<Case>()
  for at, test in tests {
    name = "{names[Int(test.name) % names.size]} {at}"
    (inputs, outputs) = (test.inputs.map(n => Int(n)), test.outputs.map(n => Int(n)))
    file.add("{name}: {spaced(inputs)} -> {spaced(outputs)}")
    file.add(separators[Int(test.separator) % separators.size])
    cases.push(Case { name, inputs: Numbers.of(inputs), outputs })
  }

  (file, cases)
}

test "a file has just the tests that were written, however its lines end" (tests: List<Written>) {
  (file, cases) = file_of(tests, line_ends)
  expect parse(file) == cases
}

test "tests that share a line are refused, and never read as one" (
  first: Written,
  second: Written,
  more: List<Written>,
) {
  expect parse(file_of([first, second] + more, seams).0) fails SyntaxError { line: 1, .. }
}

fn mistake_in(file: Str) -> Text {
  _ = parse(file) catch SyntaxError { line, message } { return "{line}: {message}" }
  "none"
}

test mistake_in {
  "1 -> 2"                 => "1: expected 'NAME: INPUTS -> OUTPUTS'"
  " : 1 -> 2"              => "1: expected 'NAME: INPUTS -> OUTPUTS'"
  "a: 1 2"                 => "1: expected 'NAME: INPUTS -> OUTPUTS'"
  "a: 1 -> 2 -> 3"         => "1: '->' isn't a whole number that fits in 64 bits"
  "a: 1 -> 2\n\na: 2 -> 3" => "3: there's already a test named 'a'"
}

test "a line that's read quickly is read as it would be plainly" {
  name = each("a", " a > b ", "", "a: 1", "a -> b")
  inputs = each("", " 1 22222222 -3 +4", "1\t2 ", "1 -", "1 > 2")
  outputs = each("", " 7654321  5", " 1 -> 2", ": 1 -> 2", "-1")
  line = Line { number: 1, text: "{name}:{inputs}{each("->", ">")}{outputs}" }
  var words = List<Int>()
  if parse_quickly(line, edit words) is some(case) { expect parse_case(line) == case }
}

test "the first mistake is named, whichever batch it's in" {
  good = List.filled_by(200, at => "case {at}: 1 -> 2\n").join("")
  expect mistake_in("{good}case 7: 1 -> 2\n{good}bad")
    == "201: there's already a test named 'case 7'"
  expect mistake_in("{good}bad\n{good}") == "201: {usage}"
}
