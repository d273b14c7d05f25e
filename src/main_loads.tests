// The reports on small versions of the loads that the scripts in test/ measure.
import server/scenarios { CommandResult }
import ./main { run_on, with_tool }

const twenty_registers_report = """
  Tests                                 1
  Mutants                              81
  Caught                               81  100.0%
  Survived, changed a value unnoticed   0    0.0%
  Survived, never changed a value       0    0.0%
  Survived, never reached               0    0.0%

  Steps if each mutant ran alone      1,801
  Steps run                             219
  Steps saved                         1,582  87.8%
  Previews of a mutant's instruction    140
  Machines split off                     80

  """

test "a fork's steps count from where it splits off" with scenarios {
  with_tool(() => {
    numbers = List.filled_by(20, at => "{at + 1}")
    code = numbers.map(k => "set r{k}, {k}\noutput r{k}\n").join("") + "halt\n"
    expect run_on(code, "all: -> {numbers.join(" ")}\n", "--survivors")
      == CommandResult { stdout: twenty_registers_report }
  })
}

const long_loop_report = """
  Survived, changed a value unnoticed
  line  original         mutant           first changed in
     1  input n          nop              long
     2  add i, i, 1      add i, i, 2      long
     3  blt i, n, again  beq i, n, again  long
     3  blt i, n, again  ble i, n, again  long
     3  blt i, n, again  bgt i, n, again  long
     3  blt i, n, again  bge i, n, again  long
     3  blt i, n, again  nop              long

  Survived, never changed a value
  line  original         mutant
     3  blt i, n, again  bne i, n, again

  Tests                                 1
  Mutants                              98
  Caught                               90  91.8%
  Survived, changed a value unnoticed   7   7.1%
  Survived, never changed a value       1   1.0%
  Survived, never reached               0   0.0%

  Steps if each mutant ran alone      3,832,231
  Steps run                             220,384
  Steps saved                         3,611,847  94.2%
  Previews of a mutant's instruction    185,168
  Machines split off                         88

  Verified by running each mutant alone.

  """

test "the report on many registers after a long loop" with scenarios {
  with_tool(() => {
    numbers = List.filled_by(20, at => "{at + 1}")
    outputs = numbers.map(n => "set r{n}, {n}\noutput r{n}\n").join("")
    code = "input n\nagain: add i, i, 1\nblt i, n, again\n{outputs}halt\n"
    tests = "long: 20000 -> {numbers.join(" ")}\n"
    expect run_on(code, tests, "--survivors --verify --steps 50000")
      == CommandResult { stdout: long_loop_report }
  })
}

const routines_report = """
  Survived, changed a value unnoticed
  line  original        mutant          first changed in
     6  div a0, x, 200  add a0, x, 200  two of three
     6  div a0, x, 200  sub a0, x, 200  two of three
     6  div a0, x, 200  mul a0, x, 200  two of three
     6  div a0, x, 200  min a0, x, 200  two of three
     6  div a0, x, 200  max a0, x, 200  two of three
     6  div a0, x, 200  div a0, x, 201  two of three
    16  div a2, x, 200  add a2, x, 200  two of three
    16  div a2, x, 200  sub a2, x, 200  two of three
    16  div a2, x, 200  mul a2, x, 200  two of three
    16  div a2, x, 200  min a2, x, 200  two of three
    16  div a2, x, 200  max a2, x, 200  two of three
    16  div a2, x, 200  div a2, x, 201  two of three

  Survived, never changed a value
  line  original              mutant
     6  div a0, x, 200        div a0, x, 199
     7  min b0, a0, 25        sub b0, a0, 25
     8  max c0, b0, 1         mul c0, b0, 1
     8  max c0, b0, 1         div c0, b0, 1
     8  max c0, b0, 1         max c0, b0, 0
     8  max c0, b0, 1         max c0, b0, 2
     9  add total, total, c0  max total, total, c0
    16  div a2, x, 200        div a2, x, 199
    17  min b2, a2, 25        sub b2, a2, 25
    18  max c2, b2, 1         mul c2, b2, 1
    18  max c2, b2, 1         div c2, b2, 1
    18  max c2, b2, 1         max c2, b2, 0
    18  max c2, b2, 1         max c2, b2, 2

  Survived, never reached
  line  original              mutant
    11  div a1, x, 200        add a1, x, 200
    11  div a1, x, 200        sub a1, x, 200
    11  div a1, x, 200        mul a1, x, 200
    11  div a1, x, 200        rem a1, x, 200
    11  div a1, x, 200        min a1, x, 200
    11  div a1, x, 200        max a1, x, 200
    11  div a1, x, 200        div a1, x, 199
    11  div a1, x, 200        div a1, x, 201
    11  div a1, x, 200        div a1, 200, x
    11  div a1, x, 200        nop
    12  min b1, a1, 25        add b1, a1, 25
    12  min b1, a1, 25        sub b1, a1, 25
    12  min b1, a1, 25        mul b1, a1, 25
    12  min b1, a1, 25        div b1, a1, 25
    12  min b1, a1, 25        rem b1, a1, 25
    12  min b1, a1, 25        max b1, a1, 25
    12  min b1, a1, 25        min b1, a1, 24
    12  min b1, a1, 25        min b1, a1, 26
    12  min b1, a1, 25        nop
    13  max c1, b1, 1         add c1, b1, 1
    13  max c1, b1, 1         sub c1, b1, 1
    13  max c1, b1, 1         mul c1, b1, 1
    13  max c1, b1, 1         div c1, b1, 1
    13  max c1, b1, 1         rem c1, b1, 1
    13  max c1, b1, 1         min c1, b1, 1
    13  max c1, b1, 1         max c1, b1, 0
    13  max c1, b1, 1         max c1, b1, 2
    13  max c1, b1, 1         nop
    14  add total, total, c1  sub total, total, c1
    14  add total, total, c1  mul total, total, c1
    14  add total, total, c1  div total, total, c1
    14  add total, total, c1  rem total, total, c1
    14  add total, total, c1  min total, total, c1
    14  add total, total, c1  max total, total, c1
    14  add total, total, c1  nop
    15  ret                   nop

  Tests                                  1
  Mutants                              113
  Caught                                52  46.0%
  Survived, changed a value unnoticed   12  10.6%
  Survived, never changed a value       13  11.5%
  Survived, never reached               36  31.8%

  Steps if each mutant ran alone      1,659
  Steps run                             415
  Steps saved                         1,244  74.9%
  Previews of a mutant's instruction    241
  Machines split off                     51

  Verified by running each mutant alone.

  """

test "the report on routines with registers of their own" with scenarios {
  with_tool(() => {
    routines = [0, 1, 2].map(n => {
      fee = "div a{n}, x, 200\nmin b{n}, a{n}, 25\nmax c{n}, b{n}, 1"
      "f{n}: {fee}\nadd total, total, c{n}\nret\n"
    })

    code = "input x\ncall f0\ncall f2\noutput total\nhalt\n{routines.join("")}"
    expect run_on(code, "two of three: 10001 -> 50\n", "--survivors --verify")
      == CommandResult { stdout: routines_report }
  })
}

const fee_rules_report = """
  Survived, changed a value unnoticed
  line  original              mutant                first changed in
     3  div fee, amount, 200  add fee, amount, 200  all apply
     3  div fee, amount, 200  sub fee, amount, 200  all apply
     3  div fee, amount, 200  mul fee, amount, 200  all apply
     3  div fee, amount, 200  min fee, amount, 200  all apply
     3  div fee, amount, 200  max fee, amount, 200  all apply
     3  div fee, amount, 200  div fee, amount, 199  all apply
     3  div fee, amount, 200  div fee, amount, 201  all apply
     8  div fee, amount, 200  add fee, amount, 200  all apply
     8  div fee, amount, 200  sub fee, amount, 200  all apply
     8  div fee, amount, 200  mul fee, amount, 200  all apply
     8  div fee, amount, 200  min fee, amount, 200  all apply
     8  div fee, amount, 200  max fee, amount, 200  all apply
     8  div fee, amount, 200  div fee, amount, 199  all apply
     8  div fee, amount, 200  div fee, amount, 201  all apply
     8  div fee, amount, 200  nop                   all apply
    13  div fee, amount, 200  add fee, amount, 200  all apply
    13  div fee, amount, 200  sub fee, amount, 200  all apply
    13  div fee, amount, 200  mul fee, amount, 200  all apply
    13  div fee, amount, 200  min fee, amount, 200  all apply
    13  div fee, amount, 200  max fee, amount, 200  all apply
    13  div fee, amount, 200  div fee, amount, 199  all apply
    13  div fee, amount, 200  div fee, amount, 201  all apply
    13  div fee, amount, 200  nop                   all apply
    18  div fee, amount, 200  add fee, amount, 200  all apply
    18  div fee, amount, 200  sub fee, amount, 200  all apply
    18  div fee, amount, 200  mul fee, amount, 200  all apply
    18  div fee, amount, 200  min fee, amount, 200  all apply
    18  div fee, amount, 200  max fee, amount, 200  all apply
    18  div fee, amount, 200  div fee, amount, 199  all apply
    18  div fee, amount, 200  div fee, amount, 201  all apply
    18  div fee, amount, 200  nop                   all apply

  Survived, never changed a value
  line  original               mutant
     2  blt amount, 10, s1     beq amount, 10, s1
     2  blt amount, 10, s1     ble amount, 10, s1
     2  blt amount, 10, s1     blt amount, 9, s1
     2  blt amount, 10, s1     blt amount, 11, s1
     2  blt amount, 10, s1     nop
     5  add total, total, fee  max total, total, fee
     7  blt amount, 20, s2     beq amount, 20, s2
     7  blt amount, 20, s2     ble amount, 20, s2
     7  blt amount, 20, s2     blt amount, 19, s2
     7  blt amount, 20, s2     blt amount, 21, s2
     7  blt amount, 20, s2     nop
    12  blt amount, 30, s3     beq amount, 30, s3
    12  blt amount, 30, s3     ble amount, 30, s3
    12  blt amount, 30, s3     blt amount, 29, s3
    12  blt amount, 30, s3     blt amount, 31, s3
    12  blt amount, 30, s3     nop
    17  blt amount, 40, s4     beq amount, 40, s4
    17  blt amount, 40, s4     ble amount, 40, s4
    17  blt amount, 40, s4     blt amount, 39, s4
    17  blt amount, 40, s4     blt amount, 41, s4
    17  blt amount, 40, s4     nop

  Tests                                  1
  Mutants                              143
  Caught                                91  63.6%
  Survived, changed a value unnoticed   31  21.6%
  Survived, never changed a value       21  14.6%
  Survived, never reached                0   0.0%

  Steps if each mutant ran alone      2,587
  Steps run                             873
  Steps saved                         1,714  66.2%
  Previews of a mutant's instruction    532
  Machines split off                     95

  Verified by running each mutant alone.

  """

test "the report on fee rules that all apply" with scenarios {
  with_tool(() => {
    fee = "div fee, amount, 200\nmin fee, fee, 25\nadd total, total, fee"
    rules = [1, 2, 3, 4].map(n => "blt amount, {n}0, s{n}\n{fee}\ns{n}:\n").join("")
    code = "input amount\n{rules}output total\nhalt\n"
    expect run_on(code, "all apply: 200001 -> 100\n", "--survivors --verify")
      == CommandResult { stdout: fee_rules_report }
  })
}

const passes_report = """
  Survived, changed a value unnoticed
  line  original         mutant           first changed in
     7  blt a, 3200, l0  ble a, 3200, l0  three passes
     7  blt a, 3200, l0  blt a, 3201, l0  three passes
    13  blt a, 3200, l1  ble a, 3200, l1  three passes
    13  blt a, 3200, l1  blt a, 3201, l1  three passes
    19  blt a, 3200, l2  ble a, 3200, l2  three passes
    19  blt a, 3200, l2  blt a, 3201, l2  three passes

  Survived, never changed a value
  line  original         mutant
     2  set a, 0         nop
     4  add v, v, x      max v, v, x
     7  blt a, 3200, l0  bne a, 3200, l0
     7  blt a, 3200, l0  blt a, 3199, l0
    13  blt a, 3200, l1  bne a, 3200, l1
    13  blt a, 3200, l1  blt a, 3199, l1
    19  blt a, 3200, l2  bne a, 3200, l2
    19  blt a, 3200, l2  blt a, 3199, l2
    20  load v, 64       nop

  Tests                                 1
  Mutants                              96
  Caught                               81  84.3%
  Survived, changed a value unnoticed   6   6.2%
  Survived, never changed a value       9   9.3%
  Survived, never reached               0   0.0%

  Steps if each mutant ran alone      206,592
  Steps run                            70,063
  Steps saved                         136,529  66.0%
  Previews of a mutant's instruction   13,464
  Machines split off                       53

  Verified by running each mutant alone.

  """

test "the report on several passes over a table" with scenarios {
  with_tool(() => {
    body = "load v, a\nadd v, v, x\nstore a, v\nadd a, a, 32"
    passes = [0, 1, 2].map(n => "set a, 0\nl{n}: {body}\nblt a, 3200, l{n}\n").join("")
    code = "input x\n{passes}load v, 64\noutput v\nhalt\n"
    expect run_on(code, "three passes: 5 -> 15\n", "--survivors --verify --steps 5000")
      == CommandResult { stdout: passes_report }
  })
}
