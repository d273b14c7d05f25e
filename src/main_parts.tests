// The report and the suggestions for a test that's recorded in parts, so that forks are parked.
import server/scenarios { CommandResult }
import ./main { run_on, with_tool }

// Each pass rewrites 4,000 pages, and a fault in the fee isn't seen until after the last.
fn run_six_passes(options: Str) -> CommandResult {
  passes = List.filled_by(6, n => "set a, 0\nl{n}: store a, x\nadd a, a, 32\nblt a, 128000, l{n}\n")
  code = "input x\nmin fee, x, 25\n{passes.join("")}load v, 64\nadd v, v, fee\noutput v\nhalt\n"
  run_on(code, "six passes: 5 -> 10\n", options)
}

const six_passes_report = """
  Survived, changed a value unnoticed
  line  original           mutant             first changed in
     3  set a, 0           set a, 1           six passes
     4  store a, x         nop                six passes
     5  add a, a, 32       add a, a, 31       six passes
     5  add a, a, 32       add a, a, 33       six passes
     6  blt a, 128000, l0  beq a, 128000, l0  six passes
     6  blt a, 128000, l0  ble a, 128000, l0  six passes
     6  blt a, 128000, l0  bgt a, 128000, l0  six passes
     6  blt a, 128000, l0  bge a, 128000, l0  six passes
     6  blt a, 128000, l0  blt a, 128001, l0  six passes
     6  blt a, 128000, l0  nop                six passes
     7  set a, 0           set a, 1           six passes
     7  set a, 0           nop                six passes
     9  add a, a, 32       add a, a, 31       six passes
     9  add a, a, 32       add a, a, 33       six passes
    10  blt a, 128000, l1  beq a, 128000, l1  six passes
    10  blt a, 128000, l1  ble a, 128000, l1  six passes
    10  blt a, 128000, l1  bgt a, 128000, l1  six passes
    10  blt a, 128000, l1  bge a, 128000, l1  six passes
    10  blt a, 128000, l1  blt a, 128001, l1  six passes
    10  blt a, 128000, l1  nop                six passes
    11  set a, 0           set a, 1           six passes
    11  set a, 0           nop                six passes
    13  add a, a, 32       add a, a, 31       six passes
    13  add a, a, 32       add a, a, 33       six passes
    14  blt a, 128000, l2  beq a, 128000, l2  six passes
    14  blt a, 128000, l2  ble a, 128000, l2  six passes
    14  blt a, 128000, l2  bgt a, 128000, l2  six passes
    14  blt a, 128000, l2  bge a, 128000, l2  six passes
    14  blt a, 128000, l2  blt a, 128001, l2  six passes
    14  blt a, 128000, l2  nop                six passes
    15  set a, 0           set a, 1           six passes
    15  set a, 0           nop                six passes
    17  add a, a, 32       add a, a, 31       six passes
    17  add a, a, 32       add a, a, 33       six passes
    18  blt a, 128000, l3  beq a, 128000, l3  six passes
    18  blt a, 128000, l3  ble a, 128000, l3  six passes
    18  blt a, 128000, l3  bgt a, 128000, l3  six passes
    18  blt a, 128000, l3  bge a, 128000, l3  six passes
    18  blt a, 128000, l3  blt a, 128001, l3  six passes
    18  blt a, 128000, l3  nop                six passes
    19  set a, 0           set a, 1           six passes
    19  set a, 0           nop                six passes
    21  add a, a, 32       add a, a, 31       six passes
    21  add a, a, 32       add a, a, 33       six passes
    22  blt a, 128000, l4  beq a, 128000, l4  six passes
    22  blt a, 128000, l4  ble a, 128000, l4  six passes
    22  blt a, 128000, l4  bgt a, 128000, l4  six passes
    22  blt a, 128000, l4  bge a, 128000, l4  six passes
    22  blt a, 128000, l4  blt a, 128001, l4  six passes
    22  blt a, 128000, l4  nop                six passes
    23  set a, 0           set a, 1           six passes
    23  set a, 0           nop                six passes
    25  add a, a, 32       add a, a, 31       six passes
    25  add a, a, 32       add a, a, 33       six passes
    26  blt a, 128000, l5  beq a, 128000, l5  six passes
    26  blt a, 128000, l5  ble a, 128000, l5  six passes
    26  blt a, 128000, l5  bgt a, 128000, l5  six passes
    26  blt a, 128000, l5  bge a, 128000, l5  six passes
    26  blt a, 128000, l5  blt a, 128001, l5  six passes
    26  blt a, 128000, l5  nop                six passes

  Survived, never changed a value
  line  original           mutant
     2  min fee, x, 25     rem fee, x, 25
     2  min fee, x, 25     min fee, x, 24
     2  min fee, x, 25     min fee, x, 26
     3  set a, 0           nop
     6  blt a, 128000, l0  bne a, 128000, l0
     6  blt a, 128000, l0  blt a, 127999, l0
     8  store a, x         nop
    10  blt a, 128000, l1  bne a, 128000, l1
    10  blt a, 128000, l1  blt a, 127999, l1
    12  store a, x         nop
    14  blt a, 128000, l2  bne a, 128000, l2
    14  blt a, 128000, l2  blt a, 127999, l2
    16  store a, x         nop
    18  blt a, 128000, l3  bne a, 128000, l3
    18  blt a, 128000, l3  blt a, 127999, l3
    20  store a, x         nop
    22  blt a, 128000, l4  bne a, 128000, l4
    22  blt a, 128000, l4  blt a, 127999, l4
    24  store a, x         nop
    26  blt a, 128000, l5  bne a, 128000, l5
    26  blt a, 128000, l5  blt a, 127999, l5

  Tests                                  1
  Mutants                              154
  Caught                                73  47.4%
  Survived, changed a value unnoticed   60  38.9%
  Survived, never changed a value       21  13.6%
  Survived, never reached                0   0.0%

  Steps if each mutant ran alone      11,483,884
  Steps run                            2,998,724
  Steps saved                          8,485,160  73.8%
  Previews of a mutant's instruction     700,230
  Machines split off                          79

  """

test "parked forks get their verdicts, and their steps are counted" with scenarios {
  with_tool(() => {
    expect run_six_passes("--survivors") == CommandResult { stdout: six_passes_report }
  })
}

const six_passes_suggestions = """
  # Suggested tests. Their outputs are what the program prints now, so check each one.

  # From six passes, with input 1 changed from 5 to 26. It catches:
  #   line 2: rem fee, x, 25
  #   line 2: min fee, x, 24
  #   line 2: min fee, x, 26
  suggested 1: 26 -> 51

  # Variations tried: 16 of 17
  # Variations skipped: 0
  # Survivors caught: 3 of 81

  """

test "a variation catches mutants whose forks were parked" with scenarios {
  with_tool(() => {
    expect run_six_passes("--suggest 16") == CommandResult { stdout: six_passes_suggestions }
  })
}
