// These tests run the real main on a simulated machine.
import server/scenarios { CommandResult, run_command, write_file }

const fee_listing: [u8] = embed "../samples/fee.asm"
const fee_cases: [u8] = embed "../samples/fee.cases"

fn with_tool(scene: fn()) {
  scenarios.run(main, autostart: false, () => {
    write_file("fee.asm", fee_listing)
    write_file("fee.cases", fee_cases)
    scene()
  })
}

// Every row and number of this report was worked out by hand.
const small_report = """
  Caught
  line  original  mutant  test  how
     1  input a   nop     five  printed 0, not 5
     3  jump end  nop     zero  crashed: ret without a call
     5  output a  nop     zero  halted before printing 0
     6  halt      nop     zero  crashed: ran past the last instruction

  Survived, changed a value unnoticed
  line  original  mutant     first changed in
     2  set b, 0  set b, -1  zero
     2  set b, 0  set b, 1   zero

  Survived, never changed a value
  line  original  mutant
     2  set b, 0  nop

  Survived, never reached
  line  original  mutant
     4  ret       nop

  Tests                                2
  Mutants                              8
  Caught                               4  50.0%
  Survived, changed a value unnoticed  2  25.0%
  Survived, never changed a value      1  12.5%
  Survived, never reached              1  12.5%

  Steps if each mutant ran alone      73
  Steps run                           40
  Steps saved                         33  45.2%
  Previews of a mutant's instruction  13
  Machines split off                   9

  """

test "the report has every mutant, and the steps that were saved" with scenarios {
  with_tool(() => {
    write_file("a.asm", "input a\nset b, 0\njump end\nret\nend: output a\nhalt\n")
    write_file("a.cases", "zero: 0 -> 0\nfive: 5 -> 5\n")
    expect run_command("a.asm a.cases") == CommandResult { stdout: small_report }
    expect run_command("a.asm a.cases --survivors").stdout
      == small_report[small_report.find_bytes("Survived") else 0..]
    expect run_command("a.asm a.cases --verify")
      == CommandResult { stdout: small_report + "\nVerified by running each mutant alone.\n" }
  })
}

test "a test at the boundary catches the wrong comparison in the fee sample" with scenarios {
  with_tool(() => {
    expect run_command("fee.asm fee.cases --survivors").stdout.contains("ble amount, 10000,")
    write_file("fee.cases", concat([fee_cases, "boundary: 10000 0 -> 50\n"]))
    expect not run_command("fee.asm fee.cases --survivors").stdout.contains("ble amount, 10000,")
  })
}

fn refusal(exit_code: u8, message: Str) -> CommandResult {
  CommandResult { exit_code, stderr: "mutants: {message}\n" }
}

test "a program that fails its own tests gets no report" with scenarios {
  with_tool(() => {
    write_file("wrong.cases", "right: 1 0 -> 0\nwrong: 1 1 -> 299\n")
    expect run_command("fee.asm wrong.cases")
      == refusal(1, "the unchanged program fails the test 'wrong': printed 300, not 299")
    expect run_command("fee.asm fee.cases --steps 7")
      == refusal(1, "the unchanged program fails the test 'small': ran out of steps (--steps is 7)")
  })
}

test "bad input is refused" with scenarios {
  with_tool(() => {
    expect run_command("x fee.cases") == refusal(2, "x: no such file or folder")
    expect run_command("fee.asm fee.asm")
      == refusal(2, "fee.asm:2: expected 'NAME: INPUTS -> OUTPUTS'")
    expect run_command("fee.asm fee.cases --steps 0").exit_code == 2
  })
}

test "a file with no tests is refused, with any options" with scenarios {
  with_tool(() => {
    write_file(
      "t.cases",
      each("", "\u{feff}", "# NAME: a -> b\r\n\r\n   \n# typical: 12000 -> 60\n"),
    )
    write_file("empty.asm", "")
    options = each("", " --survivors --verify", " --steps 1")
    expect run_command("{each("fee.asm", "empty.asm")} t.cases{options}")
      == refusal(2, "t.cases: there are no tests")
  })
}

test "a mistake in the listing is reported before a lack of tests" with scenarios {
  with_tool(() => {
    write_file("p.asm", "input amount\nfrob amount\nhalt\n")
    write_file("t.cases", "")
    expect run_command("p.asm t.cases") == refusal(2, "p.asm:2: 'frob' isn't an instruction")
  })
}

test "a failing test isn't lost where lines end in CR, or two files were joined" with scenarios {
  with_tool(() => {
    write_file("mac.cases", "# Fees\rwrong: 1 1 -> 299\rright: 1 0 -> 0\r")
    expect run_command("fee.asm mac.cases")
      == refusal(1, "the unchanged program fails the test 'wrong': printed 300, not 299")

    // The first file had no newline at its end.
    write_file("joined.cases", "wrong: 1 1 -> 299" + "right: 1 0 -> 0\n")
    expect run_command("fee.asm joined.cases")
      == refusal(2, "joined.cases:1: there's more than one test on this line")
  })
}

const early_refusal_report = """
  Caught
  line  original           mutant              test     how
     2  bgt amount, 0, go  beq amount, 0, go   refused  printed 25, not -1
     2  bgt amount, 0, go  ble amount, 0, go   refused  printed 25, not -1
     2  bgt amount, 0, go  bge amount, 0, go   refused  printed 25, not -1
     2  bgt amount, 0, go  bgt amount, -1, go  refused  printed 25, not -1
     2  bgt amount, 0, go  jump go             refused  printed 25, not -1
     3  output -1          output -2           refused  printed -2, not -1
     3  output -1          output 0            refused  printed 0, not -1
     3  output -1          nop                 refused  halted before printing -1
     4  halt               nop                 refused  printed an extra 25

  Survived, changed a value unnoticed
  line  original      mutant  first changed in
     1  input amount  nop     refused

  Survived, never changed a value
  line  original           mutant
     2  bgt amount, 0, go  bne amount, 0, go
     2  bgt amount, 0, go  blt amount, 0, go
     2  bgt amount, 0, go  bgt amount, 1, go
     2  bgt amount, 0, go  nop

  Survived, never reached
  line  original     mutant
     5  input rate   nop
     6  output rate  nop
     7  halt         nop

  Tests                                 1
  Mutants                              17
  Caught                                9  52.9%
  Survived, changed a value unnoticed   1   5.8%
  Survived, never changed a value       4  23.5%
  Survived, never reached               3  17.6%

  Steps if each mutant ran alone      72
  Steps run                           18
  Steps saved                         54  75.0%
  Previews of a mutant's instruction  21
  Machines split off                   6

  Verified by running each mutant alone.

  """

test "a test may leave inputs unread" with scenarios {
  with_tool(() => {
    write_file(
      "p.asm",
      "input amount\nbgt amount, 0, go\noutput -1\nhalt\ngo: input rate\noutput rate\nhalt\n",
    )
    write_file("t.cases", "refused: 0 25 -> -1\n")
    expect run_command("p.asm t.cases --verify") == CommandResult { stdout: early_refusal_report }
  })
}

const endless_report = """
  Caught
  line  original         mutant           test   how
     1  add n, n, 1      sub n, n, 1      three  ran out of steps
     1  add n, n, 1      mul n, n, 1      three  ran out of steps
     1  add n, n, 1      div n, n, 1      three  ran out of steps
     1  add n, n, 1      rem n, n, 1      three  ran out of steps
     1  add n, n, 1      min n, n, 1      three  ran out of steps
     1  add n, n, 1      max n, n, 1      three  ran out of steps
     1  add n, n, 1      add n, n, 0      three  ran out of steps
     1  add n, n, 1      add n, n, 2      three  printed 4, not 3
     1  add n, n, 1      nop              three  ran out of steps
     2  blt n, 3, again  beq n, 3, again  three  printed 1, not 3
     2  blt n, 3, again  ble n, 3, again  three  printed 4, not 3
     2  blt n, 3, again  bgt n, 3, again  three  printed 1, not 3
     2  blt n, 3, again  bge n, 3, again  three  printed 1, not 3
     2  blt n, 3, again  blt n, 2, again  three  printed 2, not 3
     2  blt n, 3, again  blt n, 4, again  three  printed 4, not 3
     2  blt n, 3, again  nop              three  printed 1, not 3
     2  blt n, 3, again  jump again       three  ran out of steps
     3  output n         nop              three  halted before printing 3
     4  halt             nop              three  crashed: ran past the last instruction

  Survived, never changed a value
  line  original         mutant
     2  blt n, 3, again  bne n, 3, again

  Tests                                 1
  Mutants                              20
  Caught                               19  95.0%
  Survived, changed a value unnoticed   0   0.0%
  Survived, never changed a value       1   5.0%
  Survived, never reached               0   0.0%

  Steps if each mutant ran alone      522
  Steps run                           215
  Steps saved                         307  58.8%
  Previews of a mutant's instruction  170
  Machines split off                   10

  """

test "a mutant that loops forever is caught, and its whole limit counts as run" with scenarios {
  with_tool(() => {
    write_file("p.asm", "again: add n, n, 1\nblt n, 3, again\noutput n\nhalt\n")
    write_file("t.cases", "three: -> 3\n")
    expect run_command("p.asm t.cases --steps 50") == CommandResult { stdout: endless_report }
  })
}

const twenty_registers_report = """
  Tests                                 1
  Mutants                              81
  Caught                               81  100.0%
  Survived, changed a value unnoticed   0    0.0%
  Survived, never changed a value       0    0.0%
  Survived, never reached               0    0.0%

  Steps if each mutant ran alone      1,801
  Steps run                             219
  Steps saved                         1,582  87.8%
  Previews of a mutant's instruction    140
  Machines split off                     80

  """

test "a fork's steps count from where it splits off" with scenarios {
  with_tool(() => {
    numbers = List.filled_by(20, at => "{at + 1}")
    write_file("p.asm", numbers.map(k => "set r{k}, {k}\noutput r{k}\n").join("") + "halt\n")
    write_file("t.cases", "all: -> {numbers.join(" ")}\n")
    expect run_command("p.asm t.cases --survivors")
      == CommandResult { stdout: twenty_registers_report }
  })
}
