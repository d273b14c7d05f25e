// The reports that the command prints.
import server/scenarios { CommandResult }
import ./main { fee_cases, fee_listing, refusal_listing, run_on, with_tool }

// Every row and number of this report was worked out by hand.
const small_report = """
  Caught
  line  original  mutant  test  how
     1  input a   nop     five  printed 0, not 5
     3  jump end  nop     zero  crashed: ret without a call
     5  output a  nop     zero  halted before printing 0
     6  halt      nop     zero  crashed: ran past the last instruction

  Survived, changed a value unnoticed
  line  original  mutant     first changed in
     2  set b, 0  set b, -1  zero
     2  set b, 0  set b, 1   zero

  Survived, never changed a value
  line  original  mutant
     2  set b, 0  nop

  Survived, never reached
  line  original  mutant
     4  ret       nop

  Tests                                2
  Mutants                              8
  Caught                               4  50.0%
  Survived, changed a value unnoticed  2  25.0%
  Survived, never changed a value      1  12.5%
  Survived, never reached              1  12.5%

  Steps if each mutant ran alone      73
  Steps run                           40
  Steps saved                         33  45.2%
  Previews of a mutant's instruction  13
  Machines split off                   9

  """

test "the report has every mutant, and the steps that were saved" with scenarios {
  with_tool(() => {
    code = "input a\nset b, 0\njump end\nret\nend: output a\nhalt\n"
    tests = "zero: 0 -> 0\nfive: 5 -> 5\n"
    expect run_on(code, tests) == CommandResult { stdout: small_report }
    expect run_on(code, tests, "--survivors").stdout
      == small_report[small_report.find_bytes("Survived") else 0..]
    expect run_on(code, tests, "--verify")
      == CommandResult { stdout: small_report + "\nVerified by running each mutant alone.\n" }
  })
}

test "a test at the boundary catches the wrong comparison in the fee sample" with scenarios {
  with_tool(() => {
    expect run_on(fee_listing, fee_cases, "--survivors").stdout.contains("ble amount, 10000,")
    tests = concat([fee_cases, "boundary: 10000 0 -> 50\n"])
    expect not run_on(fee_listing, tests, "--survivors").stdout.contains("ble amount, 10000,")
  })
}

const endless_report = """
  Caught
  line  original         mutant           test   how
     1  add n, n, 1      sub n, n, 1      three  ran out of steps
     1  add n, n, 1      mul n, n, 1      three  ran out of steps
     1  add n, n, 1      div n, n, 1      three  ran out of steps
     1  add n, n, 1      rem n, n, 1      three  ran out of steps
     1  add n, n, 1      min n, n, 1      three  ran out of steps
     1  add n, n, 1      max n, n, 1      three  ran out of steps
     1  add n, n, 1      add n, n, 0      three  ran out of steps
     1  add n, n, 1      add n, n, 2      three  printed 4, not 3
     1  add n, n, 1      nop              three  ran out of steps
     2  blt n, 3, again  beq n, 3, again  three  printed 1, not 3
     2  blt n, 3, again  ble n, 3, again  three  printed 4, not 3
     2  blt n, 3, again  bgt n, 3, again  three  printed 1, not 3
     2  blt n, 3, again  bge n, 3, again  three  printed 1, not 3
     2  blt n, 3, again  blt n, 2, again  three  printed 2, not 3
     2  blt n, 3, again  blt n, 4, again  three  printed 4, not 3
     2  blt n, 3, again  nop              three  printed 1, not 3
     2  blt n, 3, again  jump again       three  ran out of steps
     3  output n         nop              three  halted before printing 3
     4  halt             nop              three  crashed: ran past the last instruction

  Survived, never changed a value
  line  original         mutant
     2  blt n, 3, again  bne n, 3, again

  Tests                                 1
  Mutants                              20
  Caught                               19  95.0%
  Survived, changed a value unnoticed   0   0.0%
  Survived, never changed a value       1   5.0%
  Survived, never reached               0   0.0%

  Steps if each mutant ran alone      522
  Steps run                           215
  Steps saved                         307  58.8%
  Previews of a mutant's instruction  170
  Machines split off                   10

  """

test "a mutant that loops forever is caught, and its whole limit counts as run" with scenarios {
  with_tool(() => {
    code = "again: add n, n, 1\nblt n, 3, again\noutput n\nhalt\n"
    expect run_on(code, "three: -> 3\n", "--steps 50") == CommandResult { stdout: endless_report }
  })
}

const early_refusal_report = """
  Caught
  line  original           mutant              test     how
     2  bgt amount, 0, go  beq amount, 0, go   refused  printed 25, not -1
     2  bgt amount, 0, go  ble amount, 0, go   refused  printed 25, not -1
     2  bgt amount, 0, go  bge amount, 0, go   refused  printed 25, not -1
     2  bgt amount, 0, go  bgt amount, -1, go  refused  printed 25, not -1
     2  bgt amount, 0, go  jump go             refused  printed 25, not -1
     3  output -1          output -2           refused  printed -2, not -1
     3  output -1          output 0            refused  printed 0, not -1
     3  output -1          nop                 refused  halted before printing -1
     4  halt               nop                 refused  printed an extra 25

  Survived, changed a value unnoticed
  line  original      mutant  first changed in
     1  input amount  nop     refused

  Survived, never changed a value
  line  original           mutant
     2  bgt amount, 0, go  bne amount, 0, go
     2  bgt amount, 0, go  blt amount, 0, go
     2  bgt amount, 0, go  bgt amount, 1, go
     2  bgt amount, 0, go  nop

  Survived, never reached
  line  original     mutant
     5  input rate   nop
     6  output rate  nop
     7  halt         nop

  Tests                                 1
  Mutants                              17
  Caught                                9  52.9%
  Survived, changed a value unnoticed   1   5.8%
  Survived, never changed a value       4  23.5%
  Survived, never reached               3  17.6%

  Steps if each mutant ran alone      72
  Steps run                           18
  Steps saved                         54  75.0%
  Previews of a mutant's instruction  21
  Machines split off                   6

  Verified by running each mutant alone.

  """

test "a test may leave inputs unread" with scenarios {
  with_tool(() => {
    code = "input amount\nbgt amount, 0, go\noutput -1\nhalt\ngo: input rate\noutput rate\nhalt\n"
    expect run_on(code, "refused: 0 25 -> -1\n", "--verify")
      == CommandResult { stdout: early_refusal_report }
  })
}

const unread_report = """
  Survived, never changed a value
  line  original               mutant
     2  ble amount, 0, refuse  beq amount, 0, refuse
     2  ble amount, 0, refuse  ble amount, 1, refuse

  Tests                                 2
  Mutants                              32
  Caught                               30  93.7%
  Survived, changed a value unnoticed   0   0.0%
  Survived, never changed a value       2   6.2%
  Survived, never reached               0   0.0%

  Steps if each mutant ran alone      271
  Steps run                            74
  Steps saved                         197  72.6%
  Previews of a mutant's instruction   87
  Machines split off                   24

  """

test "one test may leave unread the inputs that another reads" with scenarios {
  with_tool(() => {
    tests = "wire: 20 3 7 -> 67\nrefused: 0 3 7 -> -1\n"
    expect run_on(refusal_listing, tests, "--survivors") == CommandResult { stdout: unread_report }
  })
}

const crashes_listing = """
  input a
  div b, a, 1
  store 0, b
  call top
  done: halt
  input a
  top: output 9223372036854775807
  add c, a, 9223372036854775802
  jump back
  again: call again
  back: ret

  """

const crashes_report = """
  Caught
  line  original                       mutant                         test   how
     2  div b, a, 1                    div b, a, 0                    edges  crashed: division by zero
     3  store 0, b                     store -1, b                    edges  crashed: address out of range
     4  call top                       nop                            edges  halted before printing 9223372036854775807
     5  halt                           nop                            edges  crashed: no input left
     7  output 9223372036854775807     output 9223372036854775806     edges  printed 9223372036854775806, not 9223372036854775807
     7  output 9223372036854775807     nop                            edges  halted before printing 9223372036854775807
     8  add c, a, 9223372036854775802  mul c, a, 9223372036854775802  edges  crashed: overflow
     8  add c, a, 9223372036854775802  add c, a, 9223372036854775803  edges  crashed: overflow
     9  jump back                      nop                            edges  crashed: calls nested too deeply
    11  ret                            nop                            edges  crashed: ran past the last instruction

  Survived, changed a value unnoticed
  line  original                       mutant                         first changed in
     1  input a                        nop                            edges
     2  div b, a, 1                    add b, a, 1                    edges
     2  div b, a, 1                    sub b, a, 1                    edges
     2  div b, a, 1                    rem b, a, 1                    edges
     2  div b, a, 1                    min b, a, 1                    edges
     2  div b, a, 1                    div b, a, 2                    edges
     2  div b, a, 1                    div b, 1, a                    edges
     2  div b, a, 1                    nop                            edges
     3  store 0, b                     store 1, b                     edges
     3  store 0, b                     nop                            edges
     8  add c, a, 9223372036854775802  sub c, a, 9223372036854775802  edges
     8  add c, a, 9223372036854775802  div c, a, 9223372036854775802  edges
     8  add c, a, 9223372036854775802  rem c, a, 9223372036854775802  edges
     8  add c, a, 9223372036854775802  min c, a, 9223372036854775802  edges
     8  add c, a, 9223372036854775802  max c, a, 9223372036854775802  edges
     8  add c, a, 9223372036854775802  add c, a, 9223372036854775801  edges
     8  add c, a, 9223372036854775802  nop                            edges

  Survived, never changed a value
  line  original     mutant
     2  div b, a, 1  mul b, a, 1
     2  div b, a, 1  max b, a, 1

  Survived, never reached
  line  original    mutant
     6  input a     nop
    10  call again  nop

  Tests                                 1
  Mutants                              31
  Caught                               10  32.2%
  Survived, changed a value unnoticed  17  54.8%
  Survived, never changed a value       2   6.4%
  Survived, never reached               2   6.4%

  Steps if each mutant ran alone      65,795
  Steps run                           65,643
  Steps saved                            152  0.2%
  Previews of a mutant's instruction      78
  Machines split off                      22

  Verified by running each mutant alone.

  """

test "the report says how each mutant crashed" with scenarios {
  with_tool(() => {
    expect run_on(crashes_listing, "edges: 5 -> 9223372036854775807\n", "--verify")
      == CommandResult { stdout: crashes_report }
  })
}

const capped_report = """
  Caught
  line  original             mutant               test            how
     2  input amount         nop                  rule 4: capped  printed 0, not 25
     4  min fee, amount, 25  add fee, amount, 25  rule 4: capped  printed 115, not 25
     4  min fee, amount, 25  sub fee, amount, 25  rule 4: capped  printed 65, not 25
     4  min fee, amount, 25  mul fee, amount, 25  rule 4: capped  printed 2250, not 25
     4  min fee, amount, 25  div fee, amount, 25  rule 4: capped  printed 3, not 25
     4  min fee, amount, 25  rem fee, amount, 25  rule 4: capped  printed 15, not 25
     4  min fee, amount, 25  max fee, amount, 25  rule 4: capped  printed 90, not 25
     4  min fee, amount, 25  min fee, amount, 24  rule 4: capped  printed 24, not 25
     4  min fee, amount, 25  min fee, amount, 26  rule 4: capped  printed 26, not 25
     4  min fee, amount, 25  nop                  rule 4: capped  printed 0, not 25
     5  output fee           nop                  rule 4: capped  halted before printing 25
     6  halt                 nop                  rule 4: capped  crashed: ran past the last instruction

  Tests                                 1
  Mutants                              12
  Caught                               12  100.0%
  Survived, changed a value unnoticed   0    0.0%
  Survived, never changed a value       0    0.0%
  Survived, never reached               0    0.0%

  Steps if each mutant ran alone      42
  Steps run                           28
  Steps saved                         14  33.3%
  Previews of a mutant's instruction  48
  Machines split off                  12

  """

test "lines are counted rightly after a byte-order mark, and where they end in CR" with scenarios {
  with_tool(() => {
    code = "\u{feff}# A capped fee\rinput amount\r\rmin fee, amount, 25\routput fee\rhalt\r"
    expect run_on(code, "\u{feff}# Fees\r\nrule 4: capped: 90 -> 25\r\n")
      == CommandResult { stdout: capped_report }
  })
}
