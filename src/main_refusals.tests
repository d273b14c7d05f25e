// What the command refuses, and with which message and exit code.
import server/scenarios { CommandResult, run_command }
import ./main { echo_listing, fee_cases, fee_listing, run_on, with_tool }

fn refusal(exit_code: u8, message: Str) -> CommandResult {
  CommandResult { exit_code, stderr: "mutants: {message}\n" }
}

test "a program that fails its own tests gets no report" with scenarios {
  with_tool(() => {
    expect run_on(fee_listing, "right: 1 0 -> 0\nwrong: 1 1 -> 299\n")
      == refusal(1, "the unchanged program fails the test 'wrong': printed 300, not 299")
    expect run_on(fee_listing, fee_cases, "--steps 7")
      == refusal(1, "the unchanged program fails the test 'small': ran out of steps (--steps is 7)")
  })
}

const count_listing = "input n\nagain: add i, i, 1\nblt i, n, again\noutput i\nhalt\n"

test "only the first test that it fails is named" with scenarios {
  with_tool(() => {
    expect run_on(count_listing, "fits: 3 -> 3\nslow: 4 -> 4\nwrong: 1 -> 2\n", "--steps 9")
      == refusal(1, "the unchanged program fails the test 'slow': ran out of steps (--steps is 9)")
  })
}

test "bad input is refused" with scenarios {
  with_tool(() => {
    expect run_on(fee_listing, fee_cases, "--steps 0").exit_code == 2
    expect run_command("x t.cases") == refusal(2, "x: no such file or folder")
    expect run_command("p.asm p.asm") == refusal(2, "p.asm:2: expected 'NAME: INPUTS -> OUTPUTS'")
  })
}

test "a register that nothing writes is refused" with scenarios {
  with_tool(() => {
    expect run_on("input amount\nmin fee, amuont, 25\noutput fee\nhalt\n", "a: 1 -> 1\n")
      == refusal(2, "p.asm:2: no instruction writes the register 'amuont'")
  })
}

test "a mistake in the listing is reported before a lack of tests" with scenarios {
  with_tool(() => {
    expect run_on("input amount\nfrob amount\nhalt\n", "")
      == refusal(2, "p.asm:2: 'frob' isn't an instruction")
  })
}

test "a file with no tests is refused, with any options" with scenarios {
  with_tool(() => {
    tests = each("", "\u{feff}", "# NAME: a -> b\r\n\r\n   \n# typical: 12000 -> 60\n")
    options = each("", "--survivors --verify", "--steps 1")
    expect run_on(each(fee_listing, "".bytes), tests, options)
      == refusal(2, "t.cases: there are no tests")
  })
}

test "two tests with one name are refused, whatever blanks are around it" with scenarios {
  with_tool(() => {
    expect run_on(count_listing, "one: 1 -> 1\n\n one : 2 -> 2\n")
      == refusal(2, "t.cases:3: there's already a test named 'one'")
  })
}

test "a failing test isn't lost where lines end in CR, or two files were joined" with scenarios {
  with_tool(() => {
    expect run_on(fee_listing, "# Fees\rwrong: 1 1 -> 299\rright: 1 0 -> 0\r")
      == refusal(1, "the unchanged program fails the test 'wrong': printed 300, not 299")

    // The first file had no newline at its end.
    expect run_on(fee_listing, "wrong: 1 1 -> 299" + "right: 1 0 -> 0\n")
      == refusal(2, "t.cases:1: there's more than one test on this line")
  })
}

test "a mistyped test isn't taken for part of the next one's name" with scenarios {
  with_tool(() => {
    expect run_on(echo_listing, "a: 1,000 -> 2 b: 7 -> 7\n")
      == refusal(2, "t.cases:1: there's more than one test on this line")

    expect run_on(echo_listing, "tier: gold -> silver at 10:30: 7 -> 7\n", "--verify").stdout
      .contains("   1  input a   nop     tier: gold -> silver at 10:30  printed 0, not 7\n")
  })
}

test "a test or an instruction isn't lost in a comment that only seems to end" with scenarios {
  with_tool(() => {
    advice = "may look like the end of a line, but isn't one"
    expect run_on(echo_listing, "ok: 1 -> 1\n# note\u{2028}bad: 1 -> 2\n")
      == refusal(2, "t.cases:2: U+2028 {advice}")

    expect run_on("input a # the amount\u{85}min a, a, 5\noutput a\nhalt\n", "ok: 1 -> 1\n")
      == refusal(2, "p.asm:1: U+0085 {advice}")
  })
}

test "--suggest refuses a bad number, bad files and a program that fails its tests" with scenarios {
  with_tool(() => {
    result = run_on(fee_listing, fee_cases, "--suggest {each("0", "-1", "1.5", "many", "")}")
    expect result.exit_code == 2 and result.stdout == "" and result.stderr.contains("--suggest")
    expect run_on(fee_listing, "", "--suggest 10") == refusal(2, "t.cases: there are no tests")
    expect run_on(echo_listing, "wrong: 4 -> 5\n", "--suggest 10")
      == refusal(1, "the unchanged program fails the test 'wrong': printed 4, not 5")
  })
}
