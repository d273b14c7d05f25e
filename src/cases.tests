import ./syntax { SyntaxError }

test "a case has a name, inputs and outputs" {
  expect parse("# Fees\nrule 4: refund : 5 -7->-1  # A comment.\n\nquiet: ->\n") == [
    Case { name: "rule 4: refund", inputs: [5, -7], outputs: [-1] },
    Case { name: "quiet", inputs: [], outputs: [] },
  ]
}

test "any words read back the same" (inputs: List<Int>, outputs: List<Int>) {
  line = "a: {inputs.map(n => "{n}").join(" ")} -> {outputs.map(n => "{n}").join(" ")}"
  expect parse(line) == [Case { name: "a", inputs, outputs }]
}

fn mistake_in(file: Str) -> Text {
  _ = parse(file) catch SyntaxError { line, message } { return "{line}: {message}" }
  "none"
}

test mistake_in {
  "1 -> 2"                 => "1: expected 'NAME: INPUTS -> OUTPUTS'"
  " : 1 -> 2"              => "1: expected 'NAME: INPUTS -> OUTPUTS'"
  "a: 1 2"                 => "1: expected 'NAME: INPUTS -> OUTPUTS'"
  "a: 1 -> 2 -> 3"         => "1: '->' isn't a whole number that fits in 64 bits"
  "a: 1 -> 2\n\na: 2 -> 3" => "3: there's already a test named 'a'"
}
