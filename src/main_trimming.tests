// Where the inputs of the tests that --suggest prints end.
import server/scenarios { CommandResult }
import ./main { refusal_listing, run_on, with_tool }

const refusal_suggestions = """
  # Suggested tests. Their outputs are what the program prints now, so check each one.

  # From wire, with input 1 changed from 20 to 1. It catches:
  #   line 2: ble amount, 1, refuse
  suggested 1: 1 3 7 -> 10

  # From wire, with input 1 changed from 20 to 0. It catches:
  #   line 2: blt amount, 0, refuse
  #   line 2: ble amount, -1, refuse
  #   line 2: nop
  #   line 9: output -2
  #   line 9: output 0
  #   line 9: nop
  #   line 10: nop
  suggested 2: 0 -> -1

  # From wire, with input 1 changed from 20 to -1. It catches:
  #   line 2: beq amount, 0, refuse
  suggested 3: -1 -> -1

  # Variations tried: 13 of 18
  # Variations skipped: 0
  # Survivors caught: 9 of 9

  """

test "a suggested test ends at the last input that's read" with scenarios {
  with_tool(() => {
    expect run_on(refusal_listing, "wire: 20 3 7 -> 67\n", "--suggest 100")
      == CommandResult { stdout: refusal_suggestions }
  })
}

const items_suggestions = """
  # Suggested tests. Their outputs are what the program prints now, so check each one.

  # From three items, with input 1 changed from 3 to 1. It catches:
  #   line 2: beq count, 1, empty
  #   line 2: ble count, 1, empty
  #   line 2: blt count, 2, empty
  suggested 1: 1 40 -> 40

  # From three items, with input 1 changed from 3 to 0. It catches:
  #   line 2: blt count, 0, empty
  #   line 2: nop
  #   line 9: output -2
  #   line 9: output 0
  #   line 9: nop
  #   line 10: nop
  suggested 2: 0 -> -1

  # Variations tried: 27 of 27
  # Variations skipped: 1
  # Survivors caught: 9 of 10
  # Verified by running each mutant alone.

  """

test "a count decides where the inputs end, and the shorter tests are verified" with scenarios {
  with_tool(() => {
    code = """
      input count
      blt count, 1, empty
      next: input amount
      add total, total, amount
      sub count, count, 1
      bgt count, 0, next
      output total
      halt
      empty: output -1
      halt

      """
    expect run_on(code, "three items: 3 40 50 60 -> 150\n", "--suggest 100 --verify")
      == CommandResult { stdout: items_suggestions }
  })
}

const spare_suggestions = """
  # Suggested tests. Their outputs are what the program prints now, so check each one.

  # From small, with input 1 changed from 10 to 26. It catches:
  #   line 2: rem fee, amount, 25
  #   line 2: min fee, amount, 24
  #   line 2: min fee, amount, 26
  suggested 1: 26 -> 25

  # Variations tried: 13 of 15
  # Variations skipped: 0
  # Survivors caught: 3 of 3

  """

test "inputs that my own test left unread are dropped too" with scenarios {
  with_tool(() => {
    code = "input amount\nmin fee, amount, 25\noutput fee\nhalt\n"
    expect run_on(code, "small: 10 7 8 -> 10\n", "--suggest 100")
      == CommandResult { stdout: spare_suggestions }
  })
}

const member_suggestions = """
  # Suggested tests. Their outputs are what the program prints now, so check each one.

  # From member, with input 2 changed from 0 to -1. It catches:
  #   line 2: bne member, 1, free
  #   line 2: blt member, 1, free
  #   line 2: bgt member, 1, free
  #   line 2: beq member, 0, free
  #   line 2: beq member, 2, free
  #   line 2: nop
  suggested 1: 1 -1 -> 0

  # Variations tried: 10 of 10
  # Variations skipped: 0
  # Survivors caught: 6 of 10
  # Verified by running each mutant alone.

  """

test "the changed input is kept, though it's never read" with scenarios {
  with_tool(() => {
    code = "input member\nbeq member, 1, free\ninput fee\nfree: output fee\nhalt\n"
    expect run_on(code, "member: 1 0 7 -> 0\n", "--suggest 100 --verify")
      == CommandResult { stdout: member_suggestions }
  })
}

const quiet_suggestions = """
  # Suggested tests. Their outputs are what the program prints now, so check each one.

  # From large, with input 1 changed from 500 to 100. It catches:
  #   line 2: beq amount, 100, quiet
  #   line 2: ble amount, 100, quiet
  #   line 2: blt amount, 101, quiet
  suggested 1: 100 9 -> 9

  # From large, with input 1 changed from 500 to 99. It catches:
  #   line 2: blt amount, 99, quiet
  #   line 2: nop
  suggested 2: 99 ->

  # Variations tried: 9 of 10
  # Variations skipped: 0
  # Survivors caught: 5 of 5

  """

test "a shorter test with no outputs ends at its arrow" with scenarios {
  with_tool(() => {
    code = "input amount\nblt amount, 100, quiet\ninput code\noutput code\nquiet: halt\n"
    expect run_on(code, "large: 500 9 -> 9\n", "--suggest 100")
      == CommandResult { stdout: quiet_suggestions }
  })
}

const further_suggestions = """
  # Suggested tests. Their outputs are what the program prints now, so check each one.

  # From zero, with input 1 changed from 0 to -1. It catches:
  #   line 1: nop
  suggested 1: -1 7 -> -1

  # Variations tried: 12 of 12
  # Variations skipped: 0
  # Survivors caught: 1 of 11
  # Verified by running each mutant alone.

  """

// With -1 alone, a mutant that never takes the branch would crash at line 4.
test "an unread input stays if a survivor would be caught without it" with scenarios {
  with_tool(() => {
    code = "input amount\noutput amount\nblt amount, 0, done\ninput code\ndone: halt\n"
    expect run_on(code, "zero: 0 7 8 -> 0\n", "--suggest 100 --verify")
      == CommandResult { stdout: further_suggestions }
  })
}
