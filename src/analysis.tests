import random
import ./audit
import ./budgets { Room }
import ./bytecode { Instruction }
import ./generated
import ./listing
import ./mutation { Mutant }
import ./numbers { Numbers }
import ./plain { State }
import ./plain_mutation
import ./plain_sharing { Totals }
import ./verdicts { Verdict }

fn patched(code: [Instruction], mutant: Mutant) -> List<Instruction> {
  var result = copy code
  result[mutant.address] = mutant.instruction
  result
}

// Judges a mutant by the words of the spec, by running a patched copy of the program by itself.
fn plain_verdict(code: [Instruction], mutant: Mutant, cases: [Case], step_limit: Int) -> Verdict {
  var first_change: Size? = none, was_reached = false
  for index, case in cases {
    (history, ending) = plain.run(patched(code, mutant), case, step_limit)
    if ending != :passed { return :caught(index, ending) }
    if first_change is none and history != plain.run(code, case, step_limit).0 {
      first_change = index
    }

    was_reached = was_reached
      or mutant.address == 0
      or history.any(state => state.ending is none and state.at == mutant.address)
  }

  if first_change is some(index) { return :unnoticed(index) }
  if was_reached { :never_changed } else { :never_reached }
}

fn common_steps(a: [State], b: [State]) -> Int {
  var steps = 0
  while steps < a.size and steps < b.size and a[steps] == b[steps] { steps += 1 }
  steps
}

data Cost { steps_alone: Int = 0, steps_shared: Int = 0, forks: Int = 0 }

// With perfect sharing, a run costs only the steps after it last agrees with any earlier run of the
// same test, and needs a machine of its own only if there are some.
fn plain_cost(code: [Instruction], cases: [Case], step_limit: Int) -> Cost {
  var cost = Cost {}, alive: List<List<Instruction>> = [copy code]
  for mutant in plain_mutation.invent(code) { alive.push(patched(code, mutant)) }
  for case in cases {
    var histories = List<List<State>>(), survivors = List<List<Instruction>>()
    for version in alive {
      (history, ending) = plain.run(version, case, step_limit)
      cost.steps_alone += history.size
      if ending == :passed { survivors.push(version) }
      if histories.has(history) { continue }
      inherited = histories.map(other => common_steps(history, other)).max()
      cost.steps_shared += history.size - (inherited else 0)
      if inherited is not none { cost.forks += 1 }
      histories.push(history)
    }

    alive = survivors
  }

  cost
}

data Example { program: Program, cases: List<Case>, step_limit: StepLimit }

// The limit is at or just above what the longest test needs, so that many mutants end close to it.
fn passing_example(seed: u64) -> Example {
  var rng = random.new(seed)
  loop {
    program = generated.program(edit rng)
    cases = List
      .filled_by(3, _ => generated.case(edit rng, program, 40))
      .filter(case => plain.run(program.code, case, 40).1 == :passed)
    longest = cases.map(case => plain.run(program.code, case, 40).0.size).max() else continue
    return Example { program, cases, step_limit: longest + rng.below(3) * rng.below(12) }
  }
}

test "every verdict is that of running the mutant alone" (seed: u64) {
  Example { program, cases, step_limit } = passing_example(seed)
  analysis = analyze(program, cases, step_limit)
  expect analysis.mutants.list(program.code) == plain_mutation.invent(program.code)
  for id, mutant in analysis.mutants.list(program.code) {
    expect analysis.verdicts.get(id) == plain_verdict(program.code, mutant, cases, step_limit)
  }
}

test "no step runs twice, no fork is needless, and the saving is real" (seed: u64) {
  Example { program, cases, step_limit } = passing_example(seed)
  Analysis { work, steps_alone, .. } = analyze(program, cases, step_limit)
  expect Cost { steps_alone, steps_shared: work.steps, forks: work.forks }
    == plain_cost(program.code, cases, step_limit)
}

fn long_example(seed: u64, has_large_state: Bool = false) -> Example {
  var rng = random.new(seed)
  prelude = if has_large_state { generated.large_prelude(edit rng) } else { "" }
  loop {
    program = generated.long_program(edit rng, prelude)
    var cases = List<Case>(), longest = 0
    for _ in 0..4 {
      var case = generated.unrecorded_case(edit rng)
      steps = plain.record_halting(program.code, edit case, 300 + prelude.count("\n")) else continue
      longest = max(longest, steps)
      cases.push(case)
    }

    if cases.is_empty() { continue }
    return Example { program, cases, step_limit: longest + rng.below(3) * rng.below(60) }
  }
}

fn totals(analysis: Analysis) -> Totals {
  Work { steps, previews, forks } = analysis.work
  Totals {
    verdicts: analysis.verdicts.list(),
    steps_alone: analysis.steps_alone,
    steps,
    previews,
    forks,
  }
}

// Analysis has this as its `where`, so a run that broke it would already have panicked. It's here
// too so that these tests would still check it if that were ever removed.
fn expect_steps_counted(analysis: Analysis) { expect analysis.steps_taken <= analysis.work.steps }

fn expect_plain_totals(example: Example) {
  Example { program, cases, step_limit } = example
  analysis = analyze(program, cases, step_limit)
  expect totals(analysis)
    == plain_sharing.analyze(program.code, plain_mutation.invent(program.code), cases, step_limit)
  expect audit.check(program, cases, step_limit, analysis) succeeds
  expect_steps_counted(analysis)
}

test "every verdict and count is that of sharing the plain way" (seed: u64) {
  expect_plain_totals(passing_example(seed))
}

test "so is every verdict and count of a long program" (seed: u64) {
  expect_plain_totals(long_example(seed))
}

test "so is every verdict and count with many registers or deep calls" (seed: u64) {
  expect_plain_totals(long_example(seed, has_large_state: true))
}

// Does what several cores might: it takes jobs ahead, and runs and finishes them in any order.
fn analyze_shuffled(
  program: Program,
  cases: [Case],
  step_limit: StepLimit,
  seed: u64,
  room: Room = Room {},
) -> Analysis {
  var rng = random.new(seed)
  pace = Pace { bytes: rng.below(3) * 2000, waiting: rng.between(1, 6), room }
  choices: List<u8?> =
    List.filled_by(1000, _ => if rng.below(3) > 0 { none } else { u8(rng.below(256)) })
  analyze_in_order(program, cases, step_limit, pace, choices)
}

test "jobs that are under way together may finish in any order" (seed: u64) {
  Example { program, cases, step_limit } = passing_example(seed)
  many = cases.repeat(3)
  expect totals(analyze_shuffled(program, many, step_limit, seed))
    == totals(analyze(program, many, step_limit))
}

// The order decides which mutants a recording still carries, and so where its checkpoints are.
test "so may those of a program with many registers or deep calls" (seed: u64) {
  Example { program, cases, step_limit } = long_example(seed, has_large_state: true)
  many = cases.repeat(2)
  expect totals(analyze_shuffled(program, many, step_limit, seed))
    == totals(analyze(program, many, step_limit))
}

test "tests that are recorded in parts get the plain verdicts and counts" (seed: u64) {
  var rng = random.new(seed)
  Example { program, cases, step_limit } = long_example(seed, has_large_state: rng.below(8) == 0)
  analysis = analyze_shuffled(program, cases, step_limit, seed, generated.small_room(edit rng))
  expect totals(analysis)
    == plain_sharing.analyze(program.code, plain_mutation.invent(program.code), cases, step_limit)
}

test "the first test that the original fails is named, whichever job finds one first" (seed: u64) {
  program = listing.parse("input a\noutput a\nhalt")
  tests = cases.parse("a: 1 -> 1\nb: 2 -> 2\nc: 3 -> 0\nd: 4 -> 0\ne: 5 -> 5\nf: 6 -> 0")
  expect analyze_shuffled(program, tests, 9, seed) fails OriginalFails { case: 2, .. }

  var rng = random.new(seed)
  expect analyze_shuffled(
    program,
    tests,
    9,
    seed,
    generated.small_room(edit rng),
  ) fails OriginalFails { case: 2, .. }
}

// A test that writes to many pages cuts its batch short, and the rest are handed out again.
test "tests of mixed sizes get the plain counts, and the first that fails is named" (seed: u64) {
  var rng = random.new(seed)
  program =
    listing.parse("input n\nagain: store at, n\nadd at, at, 32\nblt at, n, again\noutput n\nhalt")

  inputs = List.filled_by(40, _ => if rng.below(4) == 0 { 1000 } else { rng.below(7) })
  file = List.filled_by(40, at => "test {at}: {inputs[at]} -> {inputs[at]}\n")
  tests = cases.parse(file.join(""))
  room = if rng.below(2) == 0 { Room {} } else { generated.small_room(edit rng) }
  expect totals(analyze_shuffled(program, tests, 150, seed, room))
    == plain_sharing.analyze(program.code, plain_mutation.invent(program.code), tests, 150)

  var failing = copy tests
  wrong = List.filled_by(4, _ => rng.below(40))
  for at in wrong { failing[at].outputs.clear() }
  expect analyze_shuffled(program, failing, 150, seed, room) fails OriginalFails { case, .. }
    and case == wrong.min()
}

test "a test that makes many forks gets the same verdicts" {
  program = listing.parse(
    "input a\n" + "store 600, a\nadd a, a, 1\n".repeat(35) + "load a, 600\noutput a\nhalt"
  )
  tests = cases.parse("from five: 5 -> 39")
  analysis = analyze(program, tests, 100)
  for id, mutant in analysis.mutants.list(program.code) {
    expect analysis.verdicts.get(id) == plain_verdict(program.code, mutant, tests, 100)
  }
}

test "there are no verdicts if the original fails a test" (seed: u64) {
  var rng = random.new(seed)
  program = generated.program(edit rng)
  cases = List.filled_by(3, _ => generated.case(edit rng, program, 30))
  endings = cases.map(case => plain.run(program.code, case, 30).1)
  if endings.find_where(ending => ending != :passed) is some(first) {
    expect analyze(program, cases, 30) fails OriginalFails { case, ending }
      and case == first
      and ending == endings[first]
  } else {
    expect analyze(program, cases, 30) succeeds
  }
}

const threshold = """
  input amount
  set spare, 1
  blt amount, 100, small
  output 5
  halt
  small: output 0
  halt
  """

fn verdict_of(wanted: Str, test_cases: Str) -> Verdict {
  program = listing.parse(threshold)
  analysis = analyze(program, cases.parse(test_cases), 100)
  id = analysis.mutants.list(program.code)
    .find_where(mutant => { program.show(mutant.address, mutant.instruction) == wanted })

  analysis.verdicts.get(id else panic("there's no such mutant"))
}

test verdict_of {
  "output 4", ""                                     => :never_reached
  "output 4", "a: 7 -> 0"                            => :never_reached
  "output 4", "a: 7 -> 0\nb: 200 -> 5\nc: 300 -> 5"  => :caught(1, :wrong_output(4, 5))
  "ble amount, 100, small", "a: 7 -> 0\nb: 200 -> 5" => :never_changed
  "ble amount, 100, small", "a: 7 -> 0\nb: 100 -> 5" => :caught(1, :wrong_output(0, 5))
  "set spare, 2", "a: 7 -> 0\nb: 200 -> 5"           => :unnoticed(0)
}

// Each program has a fault that a fork carries past a long loop, or that it mustn't.
test "a fork that skips steps ends as it would have" {
  wait = "set i, 0\nwait: add i, i, 1\nblt i, 20, wait\n"
  (before, after) = each(
    ("set a, 5", "output a"),
    ("set a, 5", "set a, 1\noutput a"),
    ("store 3, 5", "load a, 3\noutput a"),
    ("store 3, 5", "store 4, 1\njump next\nnext: load a, 3\noutput a"),
    ("store 3, 5", "store 3, 1\njump next\nnext: load a, 3\noutput a"),
    ("store 31, 5\nstore 32, 5", "load a, 32\noutput a"),
    ("beq 1, 1, past\nnop\nnop\npast: nop", "output 1"),
    ("beq 1, 1, past\ninput a\npast: nop", "input a\noutput a"),
    ("beq 1, 1, past\noutput 1\npast: nop", "output 1"),
    ("call past\nhalt\npast: nop", "output 1\nret"),
  )

  expect_plain_totals_at_limit("{before}\n{wait}{after}\nhalt")
}

fn expect_plain_totals_at_limit(text: Str) {
  program = listing.parse(text)
  var case = Case { name: "", inputs: Numbers.of([7, 8]), outputs: [] }
  steps = plain.record_halting(program.code, edit case, 500) else panic("it doesn't halt")
  expect_plain_totals(Example { program, cases: [case], step_limit: steps + each(0, 1, 2, 99) })
}

test "a fork's running total overflows just where it would have" {
  (start, addend) = each(
    (5, 3),
    (Int.max_value() - 20, 1),
    (Int.min_value() + 20, -1),
    (0, Int.max_value() / 20),
    (Int.max_value() / 4, Int.max_value() / 80),
  )

  sum = each("add total, total, step", "add total, step, total", "sub total, total, back")
  expect_plain_totals_at_limit(
    "set step, {addend}\nsub back, 0, step\nadd total, {start / 2}, {start - start / 2}\nset i, 0\n"
      + "jump again\nagain: {sum}\nadd i, i, 1\nblt i, 20, again\n{each("", "output total")}\nhalt"
  )
}

test "a total that's added to itself isn't a running total" {
  double = each("add total, total, total", "sub total, total, total", "sub total, 1, total")
  expect_plain_totals_at_limit(
    "set total, 1\njump again\nagain: {double}\nadd i, i, 1\nblt i, 9, again\noutput total\nhalt"
  )
}

test "the mutants of a store split and end as they would have, whether or not it's read" {
  location = each(0, 31, 32, 1_048_575)
  value = each(0, 1)
  read_back = each("", "load a, 30\noutput a", "load a, 33\nload b, 32\noutput b")
  expect_plain_totals_at_limit(
    "store 31, 1\nstore 32, 1\njump next\nnext: store {location}, {value}\n{read_back}\nhalt"
  )
}

test "a program with more registers than there are slots gets the same verdicts" (seed: u64) {
  Example { program, cases, step_limit } = passing_example(seed)

  // The registers leave no slot for a constant.
  var vast = copy program
  vast.register_names.grow_to(65_536, "unused")
  expect totals(analyze(vast, cases, step_limit)) == totals(analyze(program, cases, step_limit))
}

// A mutant's first step is taken by itself, and its second in a sprint.
test "a sprint does what a step does at the edges of a word" {
  opcode = each("add", "sub", "mul", "div", "rem", "min", "max", "blt", "bge", "beq")
  (a, b) = each(
    (Int.min_value(), 1),
    (Int.max_value() - 1, 1),
    (Int.min_value() + 1, -1),
    (-7, -2),
    (-1, Int.max_value()),
  )
  line = if opcode.starts_with("b") {
    "{opcode} a, {b}, next\nadd x, x, 1"
  } else {
    "{opcode} x, a, {b}"
  }

  program = listing.parse(
    "set a, {a}\nagain: {line}\nnext: set last, x\nadd i, i, 1\nblt i, 2, again\noutput last\nhalt"
  )

  var case = Case { name: "", inputs: Numbers.of([]), outputs: [] }
  if plain.record_halting(program.code, edit case, 20) is not none {
    expect_plain_totals(Example { program, cases: [case], step_limit: 40 })
  }
}

test "a fork's calls nest 65,536 deep, and no deeper" {
  program = listing.parse("again: jump end\ncall again\nend: halt")
  tests = cases.parse("quiet: ->")
  expect analyze(program, tests, 2 * 65_537 - 1).verdicts.get(0) == :caught(0, :out_of_steps)
  expect analyze(program, tests, 2 * 65_537).verdicts.get(0)
    == :caught(0, :crashed(:calls_too_deep))
}

// Each of the program's blocks prints its own number, from 1 up to `count`.
fn analyze_counting(count: Int, block: fn(Int) -> Text) -> Analysis {
  program = listing.parse(List.filled_by(count, at => block(at + 1)).join("\n") + "\nhalt")
  numbers = List.filled_by(count, at => "{at + 1}").join(" ")
  analyze(program, cases.parse("all: -> {numbers}"), 100_000) catch _ { panic("it fails its test") }
}

test "many registers take no more steps than the report says" {
  count = each(1000, 100)
  analysis = analyze_counting(count, k => "set r{k}, {k}\noutput r{k}")
  expect_steps_counted(analysis)
  expect analysis.work.steps == 11 * count - 1
}

test "deep calls take no more steps than the report says" {
  analysis = analyze_counting(1000, k => "call in{k}\nhalt\nin{k}: output {k}")
  expect_steps_counted(analysis)
}

// A mutant that skips the jump has a long way to go, with no other jump on it.
test "a mutant that runs out of steps takes no more than the report says" {
  program = listing.parse("jump end\n" + "add a, a, 1\n".repeat(200) + "end: halt")
  step_limit = StepLimit(each(2..8))
  analysis = analyze(program, cases.parse("quiet: ->"), step_limit)
  expect analysis.verdicts.get(0) == :caught(0, :out_of_steps)
  expect_steps_counted(analysis)
  expect analysis.work.steps == 2 + step_limit + 1
}

// The steps that are really taken for a chain of these rules, where K is each one's number.
fn steps_taken_by(count: Int, rule: Str) -> Int {
  rules = List.filled_by(count, at => rule.replace("K", "{at + 1}")).join("\n")
  program = listing.parse("input amount\n{rules}\njump end\nend: output total\nhalt")
  analysis = analyze(program, cases.parse("large: 200001 -> {25 * count}"), 100_000) catch _ {
    panic("it fails its test")
  }

  analysis.steps_taken
}

const capped_fee = "div fee, amount, 200\nmin fee, fee, 25\nadd total, total, fee"

test "a chain of fee rules that all apply takes about as few steps as one with jumps in it" {
  rule = "blt amount, K0, sK\n{capped_fee}\nsK:"
  expect steps_taken_by(500, rule) <= 10 * steps_taken_by(500, "{rule} jump jK\njK:")
}

test "the steps that are taken grow with the rules and not their square, however they're joined" {
  before = each(
    "",
    "blt amount, K, sK",
    "bge amount, K, inK\njump sK\ninK:",
    "jump inK\ninK:",
    "set i, 0\nwaitK: add i, i, 1\nbeq i, 1, waitK",
  )
  after = each("", "store K, fee", "beq amount, 0, end")
  rule = "{before}\n{capped_fee}\nsK: {after}"
  expect steps_taken_by(400, rule) <= 5 * steps_taken_by(100, rule)
}

test "a fork skips what it would only repeat, even if the test is recorded in parts" {
  rules =
    List.filled_by(30, at => "blt amount, {at}, s{at}\n{capped_fee}\nstore 9{at}00, fee\ns{at}:")
  passes = List.filled_by(6, at => {
    "set a, 0\npass{at}: store a, amount\nadd a, a, 1\nbne a, 500, pass{at}"
  })

  program = listing.parse("input amount\n{(rules + passes).join("\n")}\noutput total\nhalt")
  tests = cases.parse(List.filled_by(8, at => "test {at}: {200_000 + at} -> 750").join("\n"))
  room = Room { history: 8000, history_per_page: 0, history_per_departure: 0 }
  whole = analyze_in_order(program, tests, 10_000, Pace {}, [])
  in_parts = analyze_in_order(program, tests, 10_000, Pace { room }, [])
  expect totals(in_parts) == totals(whole)
  expect in_parts.steps_taken <= 2 * whole.steps_taken
}

// Its patience grows in each part, and once overflowed.
test "a fork that never skips may go through hundreds of parts" {
  code = List.filled(300, "add total, total, a").join("\n")
  program = listing.parse("input a\n{code}\noutput total\nhalt")
  tests = cases.parse("one: 1 -> 300")
  room = Room { album: 0, album_per_instruction: 0 }
  expect totals(analyze_in_order(program, tests, 1000, Pace { room }, []))
    == totals(analyze(program, tests, 1000))
}
