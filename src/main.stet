// mutants PROGRAM CASES
//
// Reports which small faults in a bytecode program its test cases would catch.
import cli
import io
import system
import ./analysis
import ./appendix
import ./audit
import ./cases
import ./listing
import ./machine { StepLimit }
import ./report { Report }
import ./suggestions
import ./syntax { SyntaxError }

type VariationLimit = Int where it >= 1

// Invents small faults in a bytecode program, and reports which of them its tests catch.
data Options {
  program: cli.File,           // the bytecode listing
  cases: cli.File,             // the test cases, each a line such as "name: 1 2 -> 3"
  steps: StepLimit = 100_000,  // the most steps that a program may take in one test
  suggest: VariationLimit?,    // print new tests in place of the report, after trying N variations
  survivors: Bool,             // don't list the mutants that were caught
  verify: Bool,                // check the result by also running each mutant alone, which is slow
}

Options is cli.Cli {
  program as "PROGRAM", cases as "CASES", steps as "--steps N", suggest as "--suggest N"
}

table Problem    | exit_code: u8 {
  original_fails | 1
  bad_input      | 2
  lost_output    | 3
  not_verified   | 4
}

type Failure { problem: Problem, message: Text }

fn load<T: Owned>(file: cli.File, parse: fn(Str) -> T fails SyntaxError) -> T {
  text = io.read_text(file.path()) catch e {
    fail Failure { problem: :bad_input, message: "{e.unquoted()}" }
  }

  parse(text) catch e {
    fail Failure { problem: :bad_input, message: "{file.path()}:{e.line}: {e.message}" }
  }
}

fn run(options: Options) {
  program = load(options.program, text => listing.parse(text))
  tests = load(options.cases, text => cases.parse(text))
  if tests.is_empty() {
    fail Failure { problem: :bad_input, message: "{options.cases.path()}: there are no tests" }
  }

  results = analysis.analyze(program, tests, options.steps) catch e {
    advice = if e.ending == :out_of_steps { " (--steps is {options.steps})" } else { "" }
    fail Failure {
      problem: :original_fails,
      message: "the unchanged program fails the test '{tests[e.case].name}': "
        + "{report.describe(e.ending)}{advice}",
    }
  }

  findings = Report { program, cases: tests, analysis: results }
  if options.verify {
    audit.check(program, tests, options.steps, results) catch mismatch {
      fail Failure { problem: :not_verified, message: findings.describe_mismatch(mismatch) }
    }
  }

  if options.suggest is some(most_tried) {
    found = suggestions.find(program, tests, options.steps, results, most_tried)
    if options.verify {
      audit.check_suggestions(results, found) catch e {
        origin = appendix.origin(tests, e.variation)
        fail Failure { problem: :not_verified, message: "the test from {origin}, {e.flaw.message}" }
      }
    }

    output(print => {
      appendix.write(found, print)
      if options.verify { print("# Verified by running each mutant alone.\n") }
    })
  } else {
    output(print => {
      findings.write(options.survivors, print)
      if options.verify { print("\nVerified by running each mutant alone.\n") }
    })
  }
}

fn output(write: fn(fn([u8]) fails io.Error) fails io.Error) {
  io.with_stdout(write) catch e {
    fail Failure { problem: :lost_output, message: "the report is incomplete: {e.text()}" }
  }
}

fn main() -> u8 {
  options = cli.read<Options>("mutants") catch e { return cli.report(e) }
  run(options) catch e {
    return io.report(e.problem.exit_code, "mutants: {system.unquoted_line(e.message)}")
  }

  0
}
