import ./listing

// Without line 3 or line 9, it prints if a is 0. If a is 1, it reads three more inputs without line
// 3, and if a is 2, it reads one more without line 9.
const detours = listing.parse("""
  input a
  beq a, 2, second
  jump second
  input spare
  input spare
  input spare
  beq a, 0, print
  second: beq a, 1, one
  jump two
  input spare
  beq a, 0, print
  two: bne a, 2, end
  output 2
  halt
  one: output 1
  halt
  print: output 0
  end: halt
  """)

// How many of its 9 inputs each test keeps. A test has a value of a, and the lines whose skipping
// it lists. The only survivors are those, and the skipping of the `uncaught` lines.
fn inputs_kept(tests: List<(Int, List<Int>)>, uncaught: List<Int>) -> List<Int> {
  mutants = mutation.invent(detours.code)
  skips = List.filled_by(detours.code.size, address => {
    rider = mutants.at(address).find_where(change => change.opcode == :nop) else panic("no skip")
    MutantId(mutants.first_id(address) + rider)
  })

  catchers = tests.map(((value, lines)) => Catcher {
    variation: Variation { case: 0, input: 0, value },
    mutants: lines.map(line => skips[line - 1]),
  })

  long = cases.parse("long: 3 0 0 0 0 0 0 0 0 ->")
  subject = Subject { program: detours, cases: long, mutants, step_limit: 100 }
  survivors = catchers.flat_map(test => test.mutants) + uncaught.map(line => skips[line - 1])
  trimmed(subject, survivors, catchers).map(test => Int(test.input_count))
}

test "a test keeps just the inputs that an uncaught survivor reads, or one that's listed later" {
  expect inputs_kept([(1, [15])], []) == [1]
  expect inputs_kept([(1, [15])], [3]) == [4]
  expect inputs_kept([(1, [15]), (2, [13])], [3, 9]) == [4, 2]
  expect inputs_kept([(1, [15]), (0, [3, 9])], []) == [4, 1]
}

test "a shorter test may catch what an earlier one lists, unless that makes it needless" {
  expect inputs_kept([(0, [3, 9]), (1, [15])], []) == [1, 1]
  expect inputs_kept([(0, [3]), (1, [15])], []) == [1, 4]
}

test "if either of two tests could be shorter, but not both, it's the earlier" {
  expect inputs_kept([(0, [3, 9]), (1, [15]), (2, [13])], []) == [1, 1, 2]
  expect inputs_kept([(0, [3, 9]), (2, [13]), (1, [15])], []) == [1, 1, 4]
}
