// Which tests --suggest prints. src/main_trimming.tests has those that leave inputs out.
import server/scenarios { CommandResult }
import ./main { echo_listing, fee_cases, fee_listing, run_on, with_tool }

const fee_suggestions = """
  # Suggested tests. Their outputs are what the program prints now, so check each one.

  # From small, with input 2 changed from 0 to -1. It catches:
  #   line 13: ble is_foreign, 0, done
  suggested 1: 5000 -1 -> 300

  # From typical, with input 1 changed from 12000 to 11999. It catches:
  #   line 9: div fee, amount, 199
  suggested 2: 11999 0 -> 59

  # From typical, with input 1 changed from 12000 to 10000. It catches:
  #   line 8: ble amount, 10000, surcharge
  #   line 8: blt amount, 10001, surcharge
  suggested 3: 10000 0 -> 50

  # From typical, with input 1 changed from 12000 to 9999. It catches:
  #   line 8: blt amount, 9999, surcharge
  suggested 4: 9999 0 -> 0

  # From small, with input 1 changed from 5000 to 1. It catches:
  #   line 4: ble amount, 1, refuse
  suggested 5: 1 0 -> 0

  # From small, with input 1 changed from 5000 to 0. It catches:
  #   line 4: blt amount, 0, refuse
  #   line 4: ble amount, -1, refuse
  #   line 4: nop
  #   line 18: output -2
  #   line 18: output 0
  #   line 18: nop
  #   line 19: nop
  suggested 6: 0 0 -> -1

  # From small, with input 1 changed from 5000 to -1. It catches:
  #   line 4: beq amount, 0, refuse
  suggested 7: -1 0 -> -1

  # Variations tried: 133 of 133
  # Variations skipped: 0
  # Survivors caught: 14 of 15

  """

test "--suggest prints tests for the fee sample, with or without --survivors" with scenarios {
  with_tool(() => {
    expect run_on(fee_listing, fee_cases, "--suggest {each("1000", "133", "1000 --survivors")}")
      == CommandResult { stdout: fee_suggestions }
  })
}

const verified_suggestions = """
  # Suggested tests. Their outputs are what the program prints now, so check each one.

  # From suggested 2, with input 2 changed from 0 to -1. It catches:
  #   line 13: ble is_foreign, 0, done
  suggested 1: 5000 -1 -> 300

  # From typical, with input 1 changed from 12000 to 11999. It catches:
  #   line 9: div fee, amount, 199
  suggested 3: 11999 0 -> 59

  # From typical, with input 1 changed from 12000 to 10000. It catches:
  #   line 8: ble amount, 10000, surcharge
  #   line 8: blt amount, 10001, surcharge
  suggested 4: 10000 0 -> 50

  # From typical, with input 1 changed from 12000 to 9999. It catches:
  #   line 8: blt amount, 9999, surcharge
  suggested 5: 9999 0 -> 0

  # Variations tried: 40 of 133
  # Variations skipped: 0
  # Survivors caught: 5 of 15
  # Verified by running each mutant alone.

  """

test "suggestions stop after N variations, pass over my names, and are verified" with scenarios {
  with_tool(() => {
    file = "suggested 2: 5000 0 -> 0\ntypical: 12000 0 -> 60\ncapped:  900000 0 -> 2500\n"
      + "foreign: 12000 1 -> 360"
    expect run_on(fee_listing, file, "--suggest 40 --verify --survivors")
      == CommandResult { stdout: verified_suggestions }
  })
}

test "suggestions can be appended again and again, however the file ends" with scenarios {
  with_tool(() => {
    var file = "tier:\u{1b}[1m\tone: 5000 0 -> 0" + each("", "\r", " # no newline")
    for most_tried in ["2", "9", "1000"] {
      result = run_on(fee_listing, file, "--suggest {most_tried}")
      expect result.stdout.contains("\nsuggested ") and not result.stdout.contains("\u{1b}")
      file += result.stdout
    }

    expect file.contains("# From tier:\u{fffd}[1m\u{fffd}one, with input 2 changed from 0 to -1.")
    expect run_on(fee_listing, file, "--verify").exit_code == 0
  })
}

const no_suggestions = """
  # Suggested tests. Their outputs are what the program prints now, so check each one.

  # Variations tried: 0 of 2
  # Variations skipped: 0
  # Survivors caught: 0 of 0

  """

test "nothing is tried if there are no survivors" with scenarios {
  with_tool(() => {
    expect run_on(echo_listing, "same: 4 -> 4\n", "--suggest 10")
      == CommandResult { stdout: no_suggestions }
  })
}

const no_variations = """
  # Suggested tests. Their outputs are what the program prints now, so check each one.

  # Variations tried: 0 of 0
  # Variations skipped: 0
  # Survivors caught: 0 of 5

  """

test "a test with no inputs has no variations" with scenarios {
  with_tool(() => {
    code = "min fee, 90, 25\nset spare, 1\noutput fee\nhalt\n"
    expect run_on(code, "fixed: -> 25\n", "--suggest 10") == CommandResult { stdout: no_variations }
  })
}

const division_suggestions = """
  # Suggested tests. Their outputs are what the program prints now, so check each one.

  # From one, with input 2 changed from 1 to 2. It catches:
  #   line 3: mul each, total, parts
  #   line 3: max each, total, parts
  #   line 4: beq each, 5, small
  #   line 4: blt each, 4, small
  #   line 4: nop
  suggested 1: 9 2 ->

  # From one, with input 1 changed from 9 to 5. It catches:
  #   line 4: ble each, 5, small
  #   line 4: blt each, 6, small
  suggested 2: 5 1 -> 5

  # Variations tried: 7 of 10
  # Variations skipped: 1
  # Survivors caught: 7 of 7

  """

test "a variation that crashes is skipped, and a test may end at its arrow" with scenarios {
  with_tool(() => {
    code = "input total\ninput parts\ndiv each, total, parts\nblt each, 5, small\noutput each\nsmall: halt\n"
    expect run_on(code, "one: 9 1 -> 9\n", "--suggest 100")
      == CommandResult { stdout: division_suggestions }
  })
}

const loop_listing = """
  input n
  again: ble n, 0, done
  add sum, sum, 10
  sub n, n, 1
  jump again
  done: output sum
  halt

  """

const loop_suggestions = """
  # Suggested tests. Their outputs are what the program prints now, so check each one.

  # From none, with input 1 changed from 0 to -1. It catches:
  #   line 2: beq n, 0, done
  #   line 2: bge n, 0, done
  suggested 1: -1 -> 0

  # From none, with input 1 changed from 0 to 2. It catches:
  #   line 1: nop
  #   line 2: ble n, 1, done
  #   line 2: jump done
  #   line 3: sub sum, sum, 10
  #   line 3: mul sum, sum, 10
  #   line 3: div sum, sum, 10
  #   line 3: rem sum, sum, 10
  #   line 3: min sum, sum, 10
  #   line 3: max sum, sum, 10
  #   line 3: add sum, sum, 9
  #   line 3: add sum, sum, 11
  #   line 3: nop
  #   line 4: add n, n, 1
  #   line 4: mul n, n, 1
  #   line 4: div n, n, 1
  #   line 4: rem n, n, 1
  #   line 4: min n, n, 1
  #   line 4: max n, n, 1
  #   line 4: sub n, n, 0
  #   line 4: sub n, n, 2
  #   line 4: sub n, 1, n
  #   line 4: nop
  #   line 5: nop
  suggested 2: 2 -> 20

  # Variations tried: 3 of 6
  # Variations skipped: 0
  # Survivors caught: 25 of 25

  """

test "a suggestion is dropped if a later one catches all that it does" with scenarios {
  with_tool(() => {
    expect run_on(loop_listing, "none: 0 -> 0\n", "--suggest 100 --steps 12")
      == CommandResult { stdout: loop_suggestions }
  })
}

const short_loop_suggestions = """
  # Suggested tests. Their outputs are what the program prints now, so check each one.

  # From none, with input 1 changed from 0 to -1. It catches:
  #   line 2: beq n, 0, done
  #   line 2: bge n, 0, done
  suggested 1: -1 -> 0

  # From none, with input 1 changed from 0 to 1. It catches:
  #   line 1: nop
  #   line 2: ble n, 1, done
  #   line 2: jump done
  #   line 3: sub sum, sum, 10
  #   line 3: mul sum, sum, 10
  #   line 3: div sum, sum, 10
  #   line 3: rem sum, sum, 10
  #   line 3: min sum, sum, 10
  #   line 3: add sum, sum, 9
  #   line 3: add sum, sum, 11
  #   line 3: nop
  #   line 4: add n, n, 1
  #   line 4: mul n, n, 1
  #   line 4: div n, n, 1
  #   line 4: min n, n, 1
  #   line 4: max n, n, 1
  #   line 4: sub n, n, 0
  #   line 4: nop
  suggested 2: 1 -> 10

  # Variations tried: 6 of 6
  # Variations skipped: 4
  # Survivors caught: 20 of 25

  """

test "a variation that runs out of steps is skipped" with scenarios {
  with_tool(() => {
    expect run_on(loop_listing, "none: 0 -> 0\n", "--suggest 100 --steps 8")
      == CommandResult { stdout: short_loop_suggestions }
  })
}

const highest_suggestions = """
  # Suggested tests. Their outputs are what the program prints now, so check each one.

  # From most, with input 1 changed from 9223372036854775807 to 9223372036854775806. It catches:
  #   line 2: bge a, 9223372036854775806, top
  #   line 2: bgt a, 9223372036854775805, top
  #   line 2: jump top
  #   line 3: output -1
  #   line 3: output 1
  #   line 3: nop
  #   line 4: nop
  suggested 1: 9223372036854775806 -> 0

  # From most, with input 1 changed from 9223372036854775807 to 9223372036854775805. It catches:
  #   line 2: bne a, 9223372036854775806, top
  suggested 2: 9223372036854775805 -> 0

  # Variations tried: 2 of 6
  # Variations skipped: 0
  # Survivors caught: 8 of 8

  """

test "no variation goes past the highest word" with scenarios {
  with_tool(() => {
    code = "input a\nbgt a, 9223372036854775806, top\noutput 0\nhalt\ntop: output 1\nhalt\n"
    expect run_on(code, "most: 9223372036854775807 -> 1\n", "--suggest 100")
      == CommandResult { stdout: highest_suggestions }
  })
}
