// These tests run the real main on a simulated machine.
import server/scenarios { CommandResult, run_command, write_file }

const fee_listing: [u8] = embed "../samples/fee.asm"
const fee_cases: [u8] = embed "../samples/fee.cases"

const echo_listing = "input a\noutput a\nhalt\n"

// It reads only the first of its three inputs if it refuses the amount.
const refusal_listing = """
  input amount
  ble amount, 0, refuse
  input rate
  input extra
  mul fee, amount, rate
  add fee, fee, extra
  output fee
  halt
  refuse: output -1
  halt

  """

fn with_tool(scene: fn()) { scenarios.run(main, autostart: false, scene) }

// Saves the listing as p.asm and the cases as t.cases, and runs the command on them.
fn run_on(code: [u8], cases: [u8], options: Str = "") -> CommandResult {
  write_file("p.asm", code)
  write_file("t.cases", cases)
  run_command("p.asm t.cases {options}".trim_end())
}

// Every row and number of this report was worked out by hand.
const small_report = """
  Caught
  line  original  mutant  test  how
     1  input a   nop     five  printed 0, not 5
     3  jump end  nop     zero  crashed: ret without a call
     5  output a  nop     zero  halted before printing 0
     6  halt      nop     zero  crashed: ran past the last instruction

  Survived, changed a value unnoticed
  line  original  mutant     first changed in
     2  set b, 0  set b, -1  zero
     2  set b, 0  set b, 1   zero

  Survived, never changed a value
  line  original  mutant
     2  set b, 0  nop

  Survived, never reached
  line  original  mutant
     4  ret       nop

  Tests                                2
  Mutants                              8
  Caught                               4  50.0%
  Survived, changed a value unnoticed  2  25.0%
  Survived, never changed a value      1  12.5%
  Survived, never reached              1  12.5%

  Steps if each mutant ran alone      73
  Steps run                           40
  Steps saved                         33  45.2%
  Previews of a mutant's instruction  13
  Machines split off                   9

  """

test "the report has every mutant, and the steps that were saved" with scenarios {
  with_tool(() => {
    code = "input a\nset b, 0\njump end\nret\nend: output a\nhalt\n"
    tests = "zero: 0 -> 0\nfive: 5 -> 5\n"
    expect run_on(code, tests) == CommandResult { stdout: small_report }
    expect run_on(code, tests, "--survivors").stdout
      == small_report[small_report.find_bytes("Survived") else 0..]
    expect run_on(code, tests, "--verify")
      == CommandResult { stdout: small_report + "\nVerified by running each mutant alone.\n" }
  })
}

test "a test at the boundary catches the wrong comparison in the fee sample" with scenarios {
  with_tool(() => {
    expect run_on(fee_listing, fee_cases, "--survivors").stdout.contains("ble amount, 10000,")
    tests = concat([fee_cases, "boundary: 10000 0 -> 50\n"])
    expect not run_on(fee_listing, tests, "--survivors").stdout.contains("ble amount, 10000,")
  })
}

fn refusal(exit_code: u8, message: Str) -> CommandResult {
  CommandResult { exit_code, stderr: "mutants: {message}\n" }
}

test "a program that fails its own tests gets no report" with scenarios {
  with_tool(() => {
    expect run_on(fee_listing, "right: 1 0 -> 0\nwrong: 1 1 -> 299\n")
      == refusal(1, "the unchanged program fails the test 'wrong': printed 300, not 299")
    expect run_on(fee_listing, fee_cases, "--steps 7")
      == refusal(1, "the unchanged program fails the test 'small': ran out of steps (--steps is 7)")
  })
}

test "bad input is refused" with scenarios {
  with_tool(() => {
    expect run_on(fee_listing, fee_cases, "--steps 0").exit_code == 2
    expect run_command("x t.cases") == refusal(2, "x: no such file or folder")
    expect run_command("p.asm p.asm") == refusal(2, "p.asm:2: expected 'NAME: INPUTS -> OUTPUTS'")
  })
}

test "a file with no tests is refused, with any options" with scenarios {
  with_tool(() => {
    tests = each("", "\u{feff}", "# NAME: a -> b\r\n\r\n   \n# typical: 12000 -> 60\n")
    options = each("", "--survivors --verify", "--steps 1")
    expect run_on(each(fee_listing, "".bytes), tests, options)
      == refusal(2, "t.cases: there are no tests")
  })
}

test "a mistake in the listing is reported before a lack of tests" with scenarios {
  with_tool(() => {
    expect run_on("input amount\nfrob amount\nhalt\n", "")
      == refusal(2, "p.asm:2: 'frob' isn't an instruction")
  })
}

test "a failing test isn't lost where lines end in CR, or two files were joined" with scenarios {
  with_tool(() => {
    expect run_on(fee_listing, "# Fees\rwrong: 1 1 -> 299\rright: 1 0 -> 0\r")
      == refusal(1, "the unchanged program fails the test 'wrong': printed 300, not 299")

    // The first file had no newline at its end.
    expect run_on(fee_listing, "wrong: 1 1 -> 299" + "right: 1 0 -> 0\n")
      == refusal(2, "t.cases:1: there's more than one test on this line")
  })
}

test "a mistyped test isn't taken for part of the next one's name" with scenarios {
  with_tool(() => {
    expect run_on(echo_listing, "a: 1,000 -> 2 b: 7 -> 7\n")
      == refusal(2, "t.cases:1: there's more than one test on this line")

    expect run_on(echo_listing, "tier: gold -> silver at 10:30: 7 -> 7\n", "--verify").stdout
      .contains("   1  input a   nop     tier: gold -> silver at 10:30  printed 0, not 7\n")
  })
}

test "a test or an instruction isn't lost in a comment that only seems to end" with scenarios {
  with_tool(() => {
    advice = "may look like the end of a line, but isn't one"
    expect run_on(echo_listing, "ok: 1 -> 1\n# note\u{2028}bad: 1 -> 2\n")
      == refusal(2, "t.cases:2: U+2028 {advice}")

    expect run_on("input a # the amount\u{85}min a, a, 5\noutput a\nhalt\n", "ok: 1 -> 1\n")
      == refusal(2, "p.asm:1: U+0085 {advice}")
  })
}

const early_refusal_report = """
  Caught
  line  original           mutant              test     how
     2  bgt amount, 0, go  beq amount, 0, go   refused  printed 25, not -1
     2  bgt amount, 0, go  ble amount, 0, go   refused  printed 25, not -1
     2  bgt amount, 0, go  bge amount, 0, go   refused  printed 25, not -1
     2  bgt amount, 0, go  bgt amount, -1, go  refused  printed 25, not -1
     2  bgt amount, 0, go  jump go             refused  printed 25, not -1
     3  output -1          output -2           refused  printed -2, not -1
     3  output -1          output 0            refused  printed 0, not -1
     3  output -1          nop                 refused  halted before printing -1
     4  halt               nop                 refused  printed an extra 25

  Survived, changed a value unnoticed
  line  original      mutant  first changed in
     1  input amount  nop     refused

  Survived, never changed a value
  line  original           mutant
     2  bgt amount, 0, go  bne amount, 0, go
     2  bgt amount, 0, go  blt amount, 0, go
     2  bgt amount, 0, go  bgt amount, 1, go
     2  bgt amount, 0, go  nop

  Survived, never reached
  line  original     mutant
     5  input rate   nop
     6  output rate  nop
     7  halt         nop

  Tests                                 1
  Mutants                              17
  Caught                                9  52.9%
  Survived, changed a value unnoticed   1   5.8%
  Survived, never changed a value       4  23.5%
  Survived, never reached               3  17.6%

  Steps if each mutant ran alone      72
  Steps run                           18
  Steps saved                         54  75.0%
  Previews of a mutant's instruction  21
  Machines split off                   6

  Verified by running each mutant alone.

  """

test "a test may leave inputs unread" with scenarios {
  with_tool(() => {
    code = "input amount\nbgt amount, 0, go\noutput -1\nhalt\ngo: input rate\noutput rate\nhalt\n"
    expect run_on(code, "refused: 0 25 -> -1\n", "--verify")
      == CommandResult { stdout: early_refusal_report }
  })
}

const endless_report = """
  Caught
  line  original         mutant           test   how
     1  add n, n, 1      sub n, n, 1      three  ran out of steps
     1  add n, n, 1      mul n, n, 1      three  ran out of steps
     1  add n, n, 1      div n, n, 1      three  ran out of steps
     1  add n, n, 1      rem n, n, 1      three  ran out of steps
     1  add n, n, 1      min n, n, 1      three  ran out of steps
     1  add n, n, 1      max n, n, 1      three  ran out of steps
     1  add n, n, 1      add n, n, 0      three  ran out of steps
     1  add n, n, 1      add n, n, 2      three  printed 4, not 3
     1  add n, n, 1      nop              three  ran out of steps
     2  blt n, 3, again  beq n, 3, again  three  printed 1, not 3
     2  blt n, 3, again  ble n, 3, again  three  printed 4, not 3
     2  blt n, 3, again  bgt n, 3, again  three  printed 1, not 3
     2  blt n, 3, again  bge n, 3, again  three  printed 1, not 3
     2  blt n, 3, again  blt n, 2, again  three  printed 2, not 3
     2  blt n, 3, again  blt n, 4, again  three  printed 4, not 3
     2  blt n, 3, again  nop              three  printed 1, not 3
     2  blt n, 3, again  jump again       three  ran out of steps
     3  output n         nop              three  halted before printing 3
     4  halt             nop              three  crashed: ran past the last instruction

  Survived, never changed a value
  line  original         mutant
     2  blt n, 3, again  bne n, 3, again

  Tests                                 1
  Mutants                              20
  Caught                               19  95.0%
  Survived, changed a value unnoticed   0   0.0%
  Survived, never changed a value       1   5.0%
  Survived, never reached               0   0.0%

  Steps if each mutant ran alone      522
  Steps run                           215
  Steps saved                         307  58.8%
  Previews of a mutant's instruction  170
  Machines split off                   10

  """

test "a mutant that loops forever is caught, and its whole limit counts as run" with scenarios {
  with_tool(() => {
    code = "again: add n, n, 1\nblt n, 3, again\noutput n\nhalt\n"
    expect run_on(code, "three: -> 3\n", "--steps 50") == CommandResult { stdout: endless_report }
  })
}

const twenty_registers_report = """
  Tests                                 1
  Mutants                              81
  Caught                               81  100.0%
  Survived, changed a value unnoticed   0    0.0%
  Survived, never changed a value       0    0.0%
  Survived, never reached               0    0.0%

  Steps if each mutant ran alone      1,801
  Steps run                             219
  Steps saved                         1,582  87.8%
  Previews of a mutant's instruction    140
  Machines split off                     80

  """

test "a fork's steps count from where it splits off" with scenarios {
  with_tool(() => {
    numbers = List.filled_by(20, at => "{at + 1}")
    code = numbers.map(k => "set r{k}, {k}\noutput r{k}\n").join("") + "halt\n"
    expect run_on(code, "all: -> {numbers.join(" ")}\n", "--survivors")
      == CommandResult { stdout: twenty_registers_report }
  })
}

const fee_suggestions = """
  # Suggested tests. Their outputs are what the program prints now, so check each one.

  # From small, with input 2 changed from 0 to -1. It catches:
  #   line 13: ble is_foreign, 0, done
  suggested 1: 5000 -1 -> 300

  # From typical, with input 1 changed from 12000 to 11999. It catches:
  #   line 9: div fee, amount, 199
  suggested 2: 11999 0 -> 59

  # From typical, with input 1 changed from 12000 to 10000. It catches:
  #   line 8: ble amount, 10000, surcharge
  #   line 8: blt amount, 10001, surcharge
  suggested 3: 10000 0 -> 50

  # From typical, with input 1 changed from 12000 to 9999. It catches:
  #   line 8: blt amount, 9999, surcharge
  suggested 4: 9999 0 -> 0

  # From small, with input 1 changed from 5000 to 1. It catches:
  #   line 4: ble amount, 1, refuse
  suggested 5: 1 0 -> 0

  # From small, with input 1 changed from 5000 to 0. It catches:
  #   line 4: blt amount, 0, refuse
  #   line 4: ble amount, -1, refuse
  #   line 4: nop
  #   line 18: output -2
  #   line 18: output 0
  #   line 18: nop
  #   line 19: nop
  suggested 6: 0 0 -> -1

  # From small, with input 1 changed from 5000 to -1. It catches:
  #   line 4: beq amount, 0, refuse
  suggested 7: -1 0 -> -1

  # Variations tried: 133 of 133
  # Variations skipped: 0
  # Survivors caught: 14 of 15

  """

test "--suggest prints tests for the fee sample, with or without --survivors" with scenarios {
  with_tool(() => {
    expect run_on(fee_listing, fee_cases, "--suggest {each("1000", "133", "1000 --survivors")}")
      == CommandResult { stdout: fee_suggestions }
  })
}

const division_suggestions = """
  # Suggested tests. Their outputs are what the program prints now, so check each one.

  # From one, with input 2 changed from 1 to 2. It catches:
  #   line 3: mul each, total, parts
  #   line 3: max each, total, parts
  #   line 4: beq each, 5, small
  #   line 4: blt each, 4, small
  #   line 4: nop
  suggested 1: 9 2 ->

  # From one, with input 1 changed from 9 to 5. It catches:
  #   line 4: ble each, 5, small
  #   line 4: blt each, 6, small
  suggested 2: 5 1 -> 5

  # Variations tried: 7 of 10
  # Variations skipped: 1
  # Survivors caught: 7 of 7

  """

test "a variation that crashes is skipped, and a test may end at its arrow" with scenarios {
  with_tool(() => {
    code = "input total\ninput parts\ndiv each, total, parts\nblt each, 5, small\noutput each\nsmall: halt\n"
    expect run_on(code, "one: 9 1 -> 9\n", "--suggest 100")
      == CommandResult { stdout: division_suggestions }
  })
}

const loop_listing = """
  input n
  again: ble n, 0, done
  add sum, sum, 10
  sub n, n, 1
  jump again
  done: output sum
  halt

  """

const loop_suggestions = """
  # Suggested tests. Their outputs are what the program prints now, so check each one.

  # From none, with input 1 changed from 0 to -1. It catches:
  #   line 2: beq n, 0, done
  #   line 2: bge n, 0, done
  suggested 1: -1 -> 0

  # From none, with input 1 changed from 0 to 2. It catches:
  #   line 1: nop
  #   line 2: ble n, 1, done
  #   line 2: jump done
  #   line 3: sub sum, sum, 10
  #   line 3: mul sum, sum, 10
  #   line 3: div sum, sum, 10
  #   line 3: rem sum, sum, 10
  #   line 3: min sum, sum, 10
  #   line 3: max sum, sum, 10
  #   line 3: add sum, sum, 9
  #   line 3: add sum, sum, 11
  #   line 3: nop
  #   line 4: add n, n, 1
  #   line 4: mul n, n, 1
  #   line 4: div n, n, 1
  #   line 4: rem n, n, 1
  #   line 4: min n, n, 1
  #   line 4: max n, n, 1
  #   line 4: sub n, n, 0
  #   line 4: sub n, n, 2
  #   line 4: sub n, 1, n
  #   line 4: nop
  #   line 5: nop
  suggested 2: 2 -> 20

  # Variations tried: 3 of 6
  # Variations skipped: 0
  # Survivors caught: 25 of 25

  """

test "a suggestion is dropped if a later one catches all that it does" with scenarios {
  with_tool(() => {
    expect run_on(loop_listing, "none: 0 -> 0\n", "--suggest 100 --steps 12")
      == CommandResult { stdout: loop_suggestions }
  })
}

const short_loop_suggestions = """
  # Suggested tests. Their outputs are what the program prints now, so check each one.

  # From none, with input 1 changed from 0 to -1. It catches:
  #   line 2: beq n, 0, done
  #   line 2: bge n, 0, done
  suggested 1: -1 -> 0

  # From none, with input 1 changed from 0 to 1. It catches:
  #   line 1: nop
  #   line 2: ble n, 1, done
  #   line 2: jump done
  #   line 3: sub sum, sum, 10
  #   line 3: mul sum, sum, 10
  #   line 3: div sum, sum, 10
  #   line 3: rem sum, sum, 10
  #   line 3: min sum, sum, 10
  #   line 3: add sum, sum, 9
  #   line 3: add sum, sum, 11
  #   line 3: nop
  #   line 4: add n, n, 1
  #   line 4: mul n, n, 1
  #   line 4: div n, n, 1
  #   line 4: min n, n, 1
  #   line 4: max n, n, 1
  #   line 4: sub n, n, 0
  #   line 4: nop
  suggested 2: 1 -> 10

  # Variations tried: 6 of 6
  # Variations skipped: 4
  # Survivors caught: 20 of 25

  """

test "a variation that runs out of steps is skipped" with scenarios {
  with_tool(() => {
    expect run_on(loop_listing, "none: 0 -> 0\n", "--suggest 100 --steps 8")
      == CommandResult { stdout: short_loop_suggestions }
  })
}

const highest_suggestions = """
  # Suggested tests. Their outputs are what the program prints now, so check each one.

  # From most, with input 1 changed from 9223372036854775807 to 9223372036854775806. It catches:
  #   line 2: bge a, 9223372036854775806, top
  #   line 2: bgt a, 9223372036854775805, top
  #   line 2: jump top
  #   line 3: output -1
  #   line 3: output 1
  #   line 3: nop
  #   line 4: nop
  suggested 1: 9223372036854775806 -> 0

  # From most, with input 1 changed from 9223372036854775807 to 9223372036854775805. It catches:
  #   line 2: bne a, 9223372036854775806, top
  suggested 2: 9223372036854775805 -> 0

  # Variations tried: 2 of 6
  # Variations skipped: 0
  # Survivors caught: 8 of 8

  """

test "no variation goes past the highest word" with scenarios {
  with_tool(() => {
    code = "input a\nbgt a, 9223372036854775806, top\noutput 0\nhalt\ntop: output 1\nhalt\n"
    expect run_on(code, "most: 9223372036854775807 -> 1\n", "--suggest 100")
      == CommandResult { stdout: highest_suggestions }
  })
}

const no_suggestions = """
  # Suggested tests. Their outputs are what the program prints now, so check each one.

  # Variations tried: 0 of 2
  # Variations skipped: 0
  # Survivors caught: 0 of 0

  """

test "nothing is tried if there are no survivors" with scenarios {
  with_tool(() => {
    expect run_on(echo_listing, "same: 4 -> 4\n", "--suggest 10")
      == CommandResult { stdout: no_suggestions }
  })
}

test "--suggest refuses a bad number, bad files and a program that fails its tests" with scenarios {
  with_tool(() => {
    result = run_on(fee_listing, fee_cases, "--suggest {each("0", "-1", "1.5", "many", "")}")
    expect result.exit_code == 2 and result.stdout == "" and result.stderr.contains("--suggest")
    expect run_on(fee_listing, "", "--suggest 10") == refusal(2, "t.cases: there are no tests")
    expect run_on(echo_listing, "wrong: 4 -> 5\n", "--suggest 10")
      == refusal(1, "the unchanged program fails the test 'wrong': printed 4, not 5")
  })
}

test "suggestions can be appended again and again, however the file ends" with scenarios {
  with_tool(() => {
    var file = "tier:\u{1b}[1m\tone: 5000 0 -> 0" + each("", "\r", " # no newline")
    for most_tried in ["2", "9", "1000"] {
      result = run_on(fee_listing, file, "--suggest {most_tried}")
      expect result.stdout.contains("\nsuggested ") and not result.stdout.contains("\u{1b}")
      file += result.stdout
    }

    expect file.contains("# From tier:\u{fffd}[1m\u{fffd}one, with input 2 changed from 0 to -1.")
    expect run_on(fee_listing, file, "--verify").exit_code == 0
  })
}

const verified_suggestions = """
  # Suggested tests. Their outputs are what the program prints now, so check each one.

  # From suggested 2, with input 2 changed from 0 to -1. It catches:
  #   line 13: ble is_foreign, 0, done
  suggested 1: 5000 -1 -> 300

  # From typical, with input 1 changed from 12000 to 11999. It catches:
  #   line 9: div fee, amount, 199
  suggested 3: 11999 0 -> 59

  # From typical, with input 1 changed from 12000 to 10000. It catches:
  #   line 8: ble amount, 10000, surcharge
  #   line 8: blt amount, 10001, surcharge
  suggested 4: 10000 0 -> 50

  # From typical, with input 1 changed from 12000 to 9999. It catches:
  #   line 8: blt amount, 9999, surcharge
  suggested 5: 9999 0 -> 0

  # Variations tried: 40 of 133
  # Variations skipped: 0
  # Survivors caught: 5 of 15
  # Verified by running each mutant alone.

  """

test "suggestions stop after N variations, pass over my names, and are verified" with scenarios {
  with_tool(() => {
    file = "suggested 2: 5000 0 -> 0\ntypical: 12000 0 -> 60\ncapped:  900000 0 -> 2500\n"
      + "foreign: 12000 1 -> 360"
    expect run_on(fee_listing, file, "--suggest 40 --verify --survivors")
      == CommandResult { stdout: verified_suggestions }
  })
}

const refusal_suggestions = """
  # Suggested tests. Their outputs are what the program prints now, so check each one.

  # From wire, with input 1 changed from 20 to 1. It catches:
  #   line 2: ble amount, 1, refuse
  suggested 1: 1 3 7 -> 10

  # From wire, with input 1 changed from 20 to 0. It catches:
  #   line 2: blt amount, 0, refuse
  #   line 2: ble amount, -1, refuse
  #   line 2: nop
  #   line 9: output -2
  #   line 9: output 0
  #   line 9: nop
  #   line 10: nop
  suggested 2: 0 -> -1

  # From wire, with input 1 changed from 20 to -1. It catches:
  #   line 2: beq amount, 0, refuse
  suggested 3: -1 -> -1

  # Variations tried: 13 of 18
  # Variations skipped: 0
  # Survivors caught: 9 of 9

  """

test "a suggested test ends at the last input that's read" with scenarios {
  with_tool(() => {
    expect run_on(refusal_listing, "wire: 20 3 7 -> 67\n", "--suggest 100")
      == CommandResult { stdout: refusal_suggestions }
  })
}

const items_suggestions = """
  # Suggested tests. Their outputs are what the program prints now, so check each one.

  # From three items, with input 1 changed from 3 to 1. It catches:
  #   line 2: beq count, 1, empty
  #   line 2: ble count, 1, empty
  #   line 2: blt count, 2, empty
  suggested 1: 1 40 -> 40

  # From three items, with input 1 changed from 3 to 0. It catches:
  #   line 2: blt count, 0, empty
  #   line 2: nop
  #   line 9: output -2
  #   line 9: output 0
  #   line 9: nop
  #   line 10: nop
  suggested 2: 0 -> -1

  # Variations tried: 27 of 27
  # Variations skipped: 1
  # Survivors caught: 9 of 10
  # Verified by running each mutant alone.

  """

test "a count decides where the inputs end, and the shorter tests are verified" with scenarios {
  with_tool(() => {
    code = """
      input count
      blt count, 1, empty
      next: input amount
      add total, total, amount
      sub count, count, 1
      bgt count, 0, next
      output total
      halt
      empty: output -1
      halt

      """
    expect run_on(code, "three items: 3 40 50 60 -> 150\n", "--suggest 100 --verify")
      == CommandResult { stdout: items_suggestions }
  })
}

const spare_suggestions = """
  # Suggested tests. Their outputs are what the program prints now, so check each one.

  # From small, with input 1 changed from 10 to 26. It catches:
  #   line 2: rem fee, amount, 25
  #   line 2: min fee, amount, 24
  #   line 2: min fee, amount, 26
  suggested 1: 26 -> 25

  # Variations tried: 13 of 15
  # Variations skipped: 0
  # Survivors caught: 3 of 3

  """

test "inputs that my own test left unread are dropped too" with scenarios {
  with_tool(() => {
    code = "input amount\nmin fee, amount, 25\noutput fee\nhalt\n"
    expect run_on(code, "small: 10 7 8 -> 10\n", "--suggest 100")
      == CommandResult { stdout: spare_suggestions }
  })
}

const member_suggestions = """
  # Suggested tests. Their outputs are what the program prints now, so check each one.

  # From member, with input 2 changed from 0 to -1. It catches:
  #   line 2: bne member, 1, free
  #   line 2: blt member, 1, free
  #   line 2: bgt member, 1, free
  #   line 2: beq member, 0, free
  #   line 2: beq member, 2, free
  #   line 2: nop
  suggested 1: 1 -1 -> 0

  # Variations tried: 10 of 10
  # Variations skipped: 0
  # Survivors caught: 6 of 10
  # Verified by running each mutant alone.

  """

test "the changed input is kept, though it's never read" with scenarios {
  with_tool(() => {
    code = "input member\nbeq member, 1, free\ninput fee\nfree: output fee\nhalt\n"
    expect run_on(code, "member: 1 0 7 -> 0\n", "--suggest 100 --verify")
      == CommandResult { stdout: member_suggestions }
  })
}

const quiet_suggestions = """
  # Suggested tests. Their outputs are what the program prints now, so check each one.

  # From large, with input 1 changed from 500 to 100. It catches:
  #   line 2: beq amount, 100, quiet
  #   line 2: ble amount, 100, quiet
  #   line 2: blt amount, 101, quiet
  suggested 1: 100 9 -> 9

  # From large, with input 1 changed from 500 to 99. It catches:
  #   line 2: blt amount, 99, quiet
  #   line 2: nop
  suggested 2: 99 ->

  # Variations tried: 9 of 10
  # Variations skipped: 0
  # Survivors caught: 5 of 5

  """

test "a shorter test with no outputs ends at its arrow" with scenarios {
  with_tool(() => {
    code = "input amount\nblt amount, 100, quiet\ninput code\noutput code\nquiet: halt\n"
    expect run_on(code, "large: 500 9 -> 9\n", "--suggest 100")
      == CommandResult { stdout: quiet_suggestions }
  })
}

const unread_report = """
  Survived, never changed a value
  line  original               mutant
     2  ble amount, 0, refuse  beq amount, 0, refuse
     2  ble amount, 0, refuse  ble amount, 1, refuse

  Tests                                 2
  Mutants                              32
  Caught                               30  93.7%
  Survived, changed a value unnoticed   0   0.0%
  Survived, never changed a value       2   6.2%
  Survived, never reached               0   0.0%

  Steps if each mutant ran alone      271
  Steps run                            74
  Steps saved                         197  72.6%
  Previews of a mutant's instruction   87
  Machines split off                   24

  """

test "one test may leave unread the inputs that another reads" with scenarios {
  with_tool(() => {
    tests = "wire: 20 3 7 -> 67\nrefused: 0 3 7 -> -1\n"
    expect run_on(refusal_listing, tests, "--survivors") == CommandResult { stdout: unread_report }
  })
}

const further_suggestions = """
  # Suggested tests. Their outputs are what the program prints now, so check each one.

  # From zero, with input 1 changed from 0 to -1. It catches:
  #   line 1: nop
  suggested 1: -1 7 -> -1

  # Variations tried: 12 of 12
  # Variations skipped: 0
  # Survivors caught: 1 of 11
  # Verified by running each mutant alone.

  """

// With -1 alone, a mutant that never takes the branch would crash at line 4.
test "an unread input stays if a survivor would be caught without it" with scenarios {
  with_tool(() => {
    code = "input amount\noutput amount\nblt amount, 0, done\ninput code\ndone: halt\n"
    expect run_on(code, "zero: 0 7 8 -> 0\n", "--suggest 100 --verify")
      == CommandResult { stdout: further_suggestions }
  })
}

const long_loop_report = """
  Survived, changed a value unnoticed
  line  original         mutant           first changed in
     1  input n          nop              long
     2  add i, i, 1      add i, i, 2      long
     3  blt i, n, again  beq i, n, again  long
     3  blt i, n, again  ble i, n, again  long
     3  blt i, n, again  bgt i, n, again  long
     3  blt i, n, again  bge i, n, again  long
     3  blt i, n, again  nop              long

  Survived, never changed a value
  line  original         mutant
     3  blt i, n, again  bne i, n, again

  Tests                                 1
  Mutants                              98
  Caught                               90  91.8%
  Survived, changed a value unnoticed   7   7.1%
  Survived, never changed a value       1   1.0%
  Survived, never reached               0   0.0%

  Steps if each mutant ran alone      3,832,231
  Steps run                             220,384
  Steps saved                         3,611,847  94.2%
  Previews of a mutant's instruction    185,168
  Machines split off                         88

  Verified by running each mutant alone.

  """

test "the report on many registers after a long loop" with scenarios {
  with_tool(() => {
    numbers = List.filled_by(20, at => "{at + 1}")
    outputs = numbers.map(n => "set r{n}, {n}\noutput r{n}\n").join("")
    code = "input n\nagain: add i, i, 1\nblt i, n, again\n{outputs}halt\n"
    tests = "long: 20000 -> {numbers.join(" ")}\n"
    expect run_on(code, tests, "--survivors --verify --steps 50000")
      == CommandResult { stdout: long_loop_report }
  })
}

const fee_rules_report = """
  Survived, changed a value unnoticed
  line  original              mutant                first changed in
     3  div fee, amount, 200  add fee, amount, 200  all apply
     3  div fee, amount, 200  sub fee, amount, 200  all apply
     3  div fee, amount, 200  mul fee, amount, 200  all apply
     3  div fee, amount, 200  min fee, amount, 200  all apply
     3  div fee, amount, 200  max fee, amount, 200  all apply
     3  div fee, amount, 200  div fee, amount, 199  all apply
     3  div fee, amount, 200  div fee, amount, 201  all apply
     8  div fee, amount, 200  add fee, amount, 200  all apply
     8  div fee, amount, 200  sub fee, amount, 200  all apply
     8  div fee, amount, 200  mul fee, amount, 200  all apply
     8  div fee, amount, 200  min fee, amount, 200  all apply
     8  div fee, amount, 200  max fee, amount, 200  all apply
     8  div fee, amount, 200  div fee, amount, 199  all apply
     8  div fee, amount, 200  div fee, amount, 201  all apply
     8  div fee, amount, 200  nop                   all apply
    13  div fee, amount, 200  add fee, amount, 200  all apply
    13  div fee, amount, 200  sub fee, amount, 200  all apply
    13  div fee, amount, 200  mul fee, amount, 200  all apply
    13  div fee, amount, 200  min fee, amount, 200  all apply
    13  div fee, amount, 200  max fee, amount, 200  all apply
    13  div fee, amount, 200  div fee, amount, 199  all apply
    13  div fee, amount, 200  div fee, amount, 201  all apply
    13  div fee, amount, 200  nop                   all apply
    18  div fee, amount, 200  add fee, amount, 200  all apply
    18  div fee, amount, 200  sub fee, amount, 200  all apply
    18  div fee, amount, 200  mul fee, amount, 200  all apply
    18  div fee, amount, 200  min fee, amount, 200  all apply
    18  div fee, amount, 200  max fee, amount, 200  all apply
    18  div fee, amount, 200  div fee, amount, 199  all apply
    18  div fee, amount, 200  div fee, amount, 201  all apply
    18  div fee, amount, 200  nop                   all apply

  Survived, never changed a value
  line  original               mutant
     2  blt amount, 10, s1     beq amount, 10, s1
     2  blt amount, 10, s1     ble amount, 10, s1
     2  blt amount, 10, s1     blt amount, 9, s1
     2  blt amount, 10, s1     blt amount, 11, s1
     2  blt amount, 10, s1     nop
     5  add total, total, fee  max total, total, fee
     7  blt amount, 20, s2     beq amount, 20, s2
     7  blt amount, 20, s2     ble amount, 20, s2
     7  blt amount, 20, s2     blt amount, 19, s2
     7  blt amount, 20, s2     blt amount, 21, s2
     7  blt amount, 20, s2     nop
    12  blt amount, 30, s3     beq amount, 30, s3
    12  blt amount, 30, s3     ble amount, 30, s3
    12  blt amount, 30, s3     blt amount, 29, s3
    12  blt amount, 30, s3     blt amount, 31, s3
    12  blt amount, 30, s3     nop
    17  blt amount, 40, s4     beq amount, 40, s4
    17  blt amount, 40, s4     ble amount, 40, s4
    17  blt amount, 40, s4     blt amount, 39, s4
    17  blt amount, 40, s4     blt amount, 41, s4
    17  blt amount, 40, s4     nop

  Tests                                  1
  Mutants                              143
  Caught                                91  63.6%
  Survived, changed a value unnoticed   31  21.6%
  Survived, never changed a value       21  14.6%
  Survived, never reached                0   0.0%

  Steps if each mutant ran alone      2,587
  Steps run                             873
  Steps saved                         1,714  66.2%
  Previews of a mutant's instruction    532
  Machines split off                     95

  Verified by running each mutant alone.

  """

test "the report on fee rules that all apply" with scenarios {
  with_tool(() => {
    fee = "div fee, amount, 200\nmin fee, fee, 25\nadd total, total, fee"
    rules = [1, 2, 3, 4].map(n => "blt amount, {n}0, s{n}\n{fee}\ns{n}:\n").join("")
    code = "input amount\n{rules}output total\nhalt\n"
    expect run_on(code, "all apply: 200001 -> 100\n", "--survivors --verify")
      == CommandResult { stdout: fee_rules_report }
  })
}

const passes_report = """
  Survived, changed a value unnoticed
  line  original         mutant           first changed in
     7  blt a, 3200, l0  ble a, 3200, l0  three passes
     7  blt a, 3200, l0  blt a, 3201, l0  three passes
    13  blt a, 3200, l1  ble a, 3200, l1  three passes
    13  blt a, 3200, l1  blt a, 3201, l1  three passes
    19  blt a, 3200, l2  ble a, 3200, l2  three passes
    19  blt a, 3200, l2  blt a, 3201, l2  three passes

  Survived, never changed a value
  line  original         mutant
     2  set a, 0         nop
     4  add v, v, x      max v, v, x
     7  blt a, 3200, l0  bne a, 3200, l0
     7  blt a, 3200, l0  blt a, 3199, l0
    13  blt a, 3200, l1  bne a, 3200, l1
    13  blt a, 3200, l1  blt a, 3199, l1
    19  blt a, 3200, l2  bne a, 3200, l2
    19  blt a, 3200, l2  blt a, 3199, l2
    20  load v, 64       nop

  Tests                                 1
  Mutants                              96
  Caught                               81  84.3%
  Survived, changed a value unnoticed   6   6.2%
  Survived, never changed a value       9   9.3%
  Survived, never reached               0   0.0%

  Steps if each mutant ran alone      206,592
  Steps run                            70,063
  Steps saved                         136,529  66.0%
  Previews of a mutant's instruction   13,464
  Machines split off                       53

  Verified by running each mutant alone.

  """

test "the report on several passes over a table" with scenarios {
  with_tool(() => {
    body = "load v, a\nadd v, v, x\nstore a, v\nadd a, a, 32"
    passes = [0, 1, 2].map(n => "set a, 0\nl{n}: {body}\nblt a, 3200, l{n}\n").join("")
    code = "input x\n{passes}load v, 64\noutput v\nhalt\n"
    expect run_on(code, "three passes: 5 -> 15\n", "--survivors --verify --steps 5000")
      == CommandResult { stdout: passes_report }
  })
}

const routines_report = """
  Survived, changed a value unnoticed
  line  original        mutant          first changed in
     6  div a0, x, 200  add a0, x, 200  two of three
     6  div a0, x, 200  sub a0, x, 200  two of three
     6  div a0, x, 200  mul a0, x, 200  two of three
     6  div a0, x, 200  min a0, x, 200  two of three
     6  div a0, x, 200  max a0, x, 200  two of three
     6  div a0, x, 200  div a0, x, 201  two of three
    16  div a2, x, 200  add a2, x, 200  two of three
    16  div a2, x, 200  sub a2, x, 200  two of three
    16  div a2, x, 200  mul a2, x, 200  two of three
    16  div a2, x, 200  min a2, x, 200  two of three
    16  div a2, x, 200  max a2, x, 200  two of three
    16  div a2, x, 200  div a2, x, 201  two of three

  Survived, never changed a value
  line  original              mutant
     6  div a0, x, 200        div a0, x, 199
     7  min b0, a0, 25        sub b0, a0, 25
     8  max c0, b0, 1         mul c0, b0, 1
     8  max c0, b0, 1         div c0, b0, 1
     8  max c0, b0, 1         max c0, b0, 0
     8  max c0, b0, 1         max c0, b0, 2
     9  add total, total, c0  max total, total, c0
    16  div a2, x, 200        div a2, x, 199
    17  min b2, a2, 25        sub b2, a2, 25
    18  max c2, b2, 1         mul c2, b2, 1
    18  max c2, b2, 1         div c2, b2, 1
    18  max c2, b2, 1         max c2, b2, 0
    18  max c2, b2, 1         max c2, b2, 2

  Survived, never reached
  line  original              mutant
    11  div a1, x, 200        add a1, x, 200
    11  div a1, x, 200        sub a1, x, 200
    11  div a1, x, 200        mul a1, x, 200
    11  div a1, x, 200        rem a1, x, 200
    11  div a1, x, 200        min a1, x, 200
    11  div a1, x, 200        max a1, x, 200
    11  div a1, x, 200        div a1, x, 199
    11  div a1, x, 200        div a1, x, 201
    11  div a1, x, 200        div a1, 200, x
    11  div a1, x, 200        nop
    12  min b1, a1, 25        add b1, a1, 25
    12  min b1, a1, 25        sub b1, a1, 25
    12  min b1, a1, 25        mul b1, a1, 25
    12  min b1, a1, 25        div b1, a1, 25
    12  min b1, a1, 25        rem b1, a1, 25
    12  min b1, a1, 25        max b1, a1, 25
    12  min b1, a1, 25        min b1, a1, 24
    12  min b1, a1, 25        min b1, a1, 26
    12  min b1, a1, 25        nop
    13  max c1, b1, 1         add c1, b1, 1
    13  max c1, b1, 1         sub c1, b1, 1
    13  max c1, b1, 1         mul c1, b1, 1
    13  max c1, b1, 1         div c1, b1, 1
    13  max c1, b1, 1         rem c1, b1, 1
    13  max c1, b1, 1         min c1, b1, 1
    13  max c1, b1, 1         max c1, b1, 0
    13  max c1, b1, 1         max c1, b1, 2
    13  max c1, b1, 1         nop
    14  add total, total, c1  sub total, total, c1
    14  add total, total, c1  mul total, total, c1
    14  add total, total, c1  div total, total, c1
    14  add total, total, c1  rem total, total, c1
    14  add total, total, c1  min total, total, c1
    14  add total, total, c1  max total, total, c1
    14  add total, total, c1  nop
    15  ret                   nop

  Tests                                  1
  Mutants                              113
  Caught                                52  46.0%
  Survived, changed a value unnoticed   12  10.6%
  Survived, never changed a value       13  11.5%
  Survived, never reached               36  31.8%

  Steps if each mutant ran alone      1,659
  Steps run                             415
  Steps saved                         1,244  74.9%
  Previews of a mutant's instruction    241
  Machines split off                     51

  Verified by running each mutant alone.

  """

test "the report on routines with registers of their own" with scenarios {
  with_tool(() => {
    routines = [0, 1, 2].map(n => {
      fee = "div a{n}, x, 200\nmin b{n}, a{n}, 25\nmax c{n}, b{n}, 1"
      "f{n}: {fee}\nadd total, total, c{n}\nret\n"
    })

    code = "input x\ncall f0\ncall f2\noutput total\nhalt\n{routines.join("")}"
    expect run_on(code, "two of three: 10001 -> 50\n", "--survivors --verify")
      == CommandResult { stdout: routines_report }
  })
}
