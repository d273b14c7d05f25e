import ./syntax { SyntaxError }

test "a case has a name, inputs and outputs" {
  expect parse("# Fees\nrule 4: refund : 5 -7->-1  # A comment.\n\nquiet: ->\n") == [
    Case { name: "rule 4: refund", inputs: Numbers.of([5, -7]), outputs: [-1] },
    Case { name: "quiet", inputs: Numbers.of([]), outputs: [] },
  ]
}

fn spaced(words: [Int]) -> Text { words.map(n => "{n}").join(" ") }

test "any words read back the same" (inputs: List<Int>, outputs: List<Int>) {
  line = "a: {spaced(inputs)} -> {spaced(outputs)}"
  expect parse(line) == [Case { name: "a", inputs: Numbers.of(inputs), outputs }]
}

const names: [Str] = ["small", "7", "rule 4: refund", "fx: EUR -> USD", "1 -> 2"]
const line_ends: [Str] = ["\n", "\r\n", "\r", "\r\r\n", " # was: 1 -> 2\n", "\r# Fees\r\r"]
const seams: [Str] = ["", " ", "\t", "; ", "\u{c}", "\u{85}", "\u{2028}"]

data Written { name: u8, inputs: List<i32>, outputs: List<i32>, separator: u8 }

// Returns a file that has one of the separators after each test, and the tests.
fn file_of(tests: [Written], separators: [Str]) -> (Text, List<Case>) {
  var file = "", cases = List<Case>()
  for at, test in tests {
    name = "{names[Int(test.name) % names.size]} {at}"
    (inputs, outputs) = (test.inputs.map(n => Int(n)), test.outputs.map(n => Int(n)))
    file.add("{name}: {spaced(inputs)} -> {spaced(outputs)}")
    file.add(separators[Int(test.separator) % separators.size])
    cases.push(Case { name, inputs: Numbers.of(inputs), outputs })
  }

  (file, cases)
}

test "a file has just the tests that were written, however its lines end" (tests: List<Written>) {
  (file, cases) = file_of(tests, line_ends)
  expect parse(file) == cases
}

test "tests that share a line are refused, and never read as one" (
  first: Written,
  second: Written,
  more: List<Written>,
) {
  expect parse(file_of([first, second] + more, seams).0) fails SyntaxError { line: 1, .. }
}

test "they're refused whatever is mistyped in the first one's inputs" (
  before: Text,
  digits: u16,
  after: Text,
) {
  typed = "{before}{digits}{after}"
  if typed.chars.any(char => char is '#' | '\n' | '\r') { return }  // It wouldn't be one line.
  expect parse("a: {typed} -> 2 b: 7 -> 7") fails SyntaxError { line: 1, .. }
}

test "a name is refused just if it has a colon and a later arrow with a digit or blanks between" {
  name = "a" + List.filled_by(5, _ => each(":", "->", "7", " \t", "x")).join("")
  var is_refused = false
  for colon in 0..name.size {
    for arrow in colon + 1..name.size {
      between = name[colon + 1..arrow]
      if name[colon] == ':' and name[arrow..].starts_with("->") {
        is_refused = is_refused or between.contains("7") or between.is_blank()
      }
    }
  }

  expect mistake_in("{name}: 1 -> 2")
    == if is_refused { "1: there's more than one test on this line" } else { "none" }
}

fn mistake_in(file: Str) -> Text {
  _ = parse(file) catch SyntaxError { line, message } { return "{line}: {message}" }
  "none"
}

test mistake_in {
  "1 -> 2"                 => "1: expected 'NAME: INPUTS -> OUTPUTS'"
  " : 1 -> 2"              => "1: expected 'NAME: INPUTS -> OUTPUTS'"
  "a: 1 2"                 => "1: expected 'NAME: INPUTS -> OUTPUTS'"
  "a: 1 -> 2 -> 3"         => "1: '->' isn't a whole number that fits in 64 bits"
  "a: 1 -> 2\n\na: 2 -> 3" => "3: there's already a test named 'a'"
}

test "a line that's read quickly is read as it would be plainly" {
  name = each("a", " a > b ", "", "a: 1", "a -> b")
  inputs = each("", " 1 22222222 -3 +4", "1\t2 ", "1 -", "1 > 2")
  outputs = each("", " 7654321  5", " 1 -> 2", ": 1 -> 2", "-1")
  line = Line { number: 1, text: "{name}:{inputs}{each("->", ">")}{outputs}" }
  var words = List<Int>()
  if parse_quickly(line, edit words) is some(case) { expect parse_case(line) == case }
}

test "the first mistake is named, whichever batch it's in" {
  good = List.filled_by(200, at => "case {at}: 1 -> 2\n").join("")
  expect mistake_in("{good}case 7: 1 -> 2\n{good}bad")
    == "201: there's already a test named 'case 7'"
  expect mistake_in("{good}bad\n{good}") == "201: {usage}"
}
