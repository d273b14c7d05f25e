import ./listing
import ./plain_variations

fn Variations.list(self) -> List<Variation> {
  var all = List<Variation>()
  @each_while(variation => {
    all.push(variation)
    true
  })

  all
}

// The inputs of each variation, in order.
fn tried(code: Str, file: Str) -> Text {
  tests = cases.parse(file)
  variations = Variations.new(listing.parse(code).code, tests)
  variations.list().map(variation => "{variation.inputs(tests)}").join(" ")
}

test tried {
  "halt", "a: 5 ->"                       => "[4] [6]"
  "output 5", "a: 5 ->"                   => "[4] [6]"
  "store 8, 2", "a: 5 ->"                 => "[4] [6] [3] [7] [2] [8] [1] [9]"
  "set r, 0\noutput r", "a: 2 ->"         => "[1] [3] [0] [-1]"
  "output 1", "a: 1 2 ->\nb: ->\nc: 9 ->" => "[0, 2] [1, 1] [8] [2, 2] [1, 3] [10] [1, 0] [2] [1] [0]"
  "output 1", "a: ->"                     => ""
}

test "values that don't fit in 64 bits are left out, and distances that don't are in order" {
  (least, most) = (Int.min_value(), Int.max_value())
  expect tried("store {least}, {most}", "a: {most} ->") == "[{most - 1}] [{least + 1}] [{least}]"
  expect tried("store {least}, {most}", "a: 0 ->")
    == "[-1] [1] [{most - 1}] [{least + 1}] [{most}] [{least}]"
}

fn expect_plain_variations(constants: [Int], inputs: [List<Int>]) {
  program = listing.parse(constants.map(constant => "output {constant}").join("\n"))
  tests = inputs.map(words => Case { name: "", inputs: Numbers.of(words), outputs: [] })
  variations = Variations.new(program.code, tests)
  expected = plain_variations.list(program, tests)
  expect variations.list() == expected
  expect variations.count() == expected.size
}

test "the variations are the plain ones" (constants: List<Int>, inputs: List<List<Int>>) {
  expect_plain_variations(constants, inputs)
}

test "so are those of numbers that are close together" (constants: List<i8>, inputs: List<i8>) {
  expect_plain_variations(constants.map(word => Int(word) / 4), [inputs.map(word => Int(word) / 4)])
}
