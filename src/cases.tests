import ./syntax { SyntaxError }

test "a case has a name, inputs and outputs" {
  expect parse("# Fees\nrule 4: refund : 5 -7->-1  # A comment.\n\nquiet: ->\n") == [
    Case { name: "rule 4: refund", inputs: Numbers.of([5, -7]), outputs: [-1] },
    Case { name: "quiet", inputs: Numbers.of([]), outputs: [] },
  ]
}

test "any words read back the same" (inputs: List<Int>, outputs: List<Int>) {
  line = "a: {inputs.map(n => "{n}").join(" ")} -> {outputs.map(n => "{n}").join(" ")}"
  expect parse(line) == [Case { name: "a", inputs: Numbers.of(inputs), outputs }]
}

fn mistake_in(file: Str) -> Text {
  _ = parse(file) catch SyntaxError { line, message } { return "{line}: {message}" }
  "none"
}

test mistake_in {
  "1 -> 2"                 => "1: expected 'NAME: INPUTS -> OUTPUTS'"
  " : 1 -> 2"              => "1: expected 'NAME: INPUTS -> OUTPUTS'"
  "a: 1 2"                 => "1: expected 'NAME: INPUTS -> OUTPUTS'"
  "a: 1 -> 2 -> 3"         => "1: '->' isn't a whole number that fits in 64 bits"
  "a: 1 -> 2\n\na: 2 -> 3" => "3: there's already a test named 'a'"
}

test "a line that's read quickly is read as it would be plainly" {
  name = each("a", " a > b ", "", "a: 1", "a -> b")
  inputs = each("", " 1 22222222 -3 +4", "1\t2 ", "1 -", "1 > 2")
  outputs = each("", " 7654321  5", " 1 -> 2", ": 1 -> 2", "-1")
  line = Line { number: 1, text: "{name}:{inputs}{each("->", ">")}{outputs}" }
  var words = List<Int>()
  if parse_quickly(line, edit words) is some(case) { expect parse_case(line) == case }
}

test "the first mistake is named, whichever batch it's in" {
  good = List.filled_by(200, at => "case {at}: 1 -> 2\n").join("")
  expect mistake_in("{good}case 7: 1 -> 2\n{good}bad")
    == "201: there's already a test named 'case 7'"
  expect mistake_in("{good}bad\n{good}") == "201: {usage}"
}
