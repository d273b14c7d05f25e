import random
import ./bytecode { Program }
import ./generated
import ./listing
import ./plain

fn Machine.finish(edit self, code: [Instruction], case: Case, step_limit: StepLimit) -> Ending {
  loop {
    if (@obstacle(code, step_limit) else @step(code[@at], case)) is some(ending) { return ending }
  }
}

fn ending_of(text: Str, test_case: Str, step_limit: StepLimit = 100) -> Ending? {
  program = listing.parse(text.replace(";", "\n"))
  var machine = Machine.new(program.register_names.size)
  machine.finish(program.code, cases.parse("case: {test_case}")[0], step_limit)
}

fn calculate(opcode: Str, a: Int, b: Int) -> Text {
  match ending_of("{opcode} x, {a}, {b}; output x", "->") {
    some(:extra_output(printed)) => "{printed}"
    some(:crashed(fault)) => fault.message
    else => "no answer"
  }
}

test calculate {
  "add", 2, 3                => "5"
  "sub", 2, 3                => "-1"
  "mul", -2, 3               => "-6"
  "div", -7, 2               => "-3"
  "rem", -7, 2               => "-1"
  "min", 2, -3               => "-3"
  "max", 2, -3               => "2"
  "add", Int.max_value(), 1  => "overflow"
  "sub", Int.min_value(), 1  => "overflow"
  "mul", Int.min_value(), -1 => "overflow"
  "div", Int.min_value(), -1 => "overflow"
  "rem", Int.min_value(), -1 => "0"
  "div", 1, 0                => "division by zero"
  "rem", 1, 0                => "division by zero"
}

// Which of 1, 2 and 3 take the branch, when they're compared with 2.
fn taken_by(opcode: Str) -> List<Int> {
  [1, 2, 3].filter(a => ending_of("{opcode} {a}, 2, yes; output 0; yes: halt", "->") == :passed)
}

test taken_by {
  "beq" => [2]
  "bne" => [1, 3]
  "blt" => [1]
  "ble" => [1, 2]
  "bgt" => [3]
  "bge" => [2, 3]
}

test ending_of {
  "input a; input b; output b; output a; halt", "1 2 3 -> 2 1" => :passed
  "store 1048575, 4; load a, 1048575; load b, 9; output a; output b; halt", "-> 4 0" => :passed
  "call f; output 2; halt; f: call g; ret; g: output 1; ret", "-> 1 2" => :passed
  "output 1; forever: jump forever", "-> 2" => :wrong_output(1, 2)
  "output 1; output 2", "-> 1"              => :extra_output(2)
  "output 1; halt", "-> 1 2"                => :missing_output(2)
  "input a; input a", "1 ->"                => :crashed(:no_input)
  "load a, -1", "->"                        => :crashed(:bad_location)
  "store 1048576, 0", "->"                  => :crashed(:bad_location)
  "ret", "->"                               => :crashed(:no_caller)
  "nop", "->"                               => :crashed(:no_instruction)
}

test "a run may use every step of its limit, and no more" {
  expect ending_of("nop; nop; halt", "->", 3) == :passed
  expect ending_of("nop; nop; halt", "->", 2) == :out_of_steps
}

test "calls nest 65,536 deep, and no deeper" {
  expect ending_of("again: call again", "->", 65_536) == :out_of_steps
  expect ending_of("again: call again", "->", 65_537) == :crashed(:calls_too_deep)
}

test "a run ends as the plain machine's does, after as many steps" (seed: u64) {
  var rng = random.new(seed)
  program = generated.program(edit rng)
  step_limit = StepLimit(rng.between(1, 80))
  case = generated.case(edit rng, program, step_limit)
  (history, ending) = plain.run(program.code, case, step_limit)

  var machine = Machine.new(program.register_names.size)
  expect machine.finish(program.code, case, step_limit) == ending
  expect machine.steps == history.size
}

test "the odometer has every step that was taken, and none that was inherited or skipped" {
  program = listing.parse("again: add n, n, 1\nblt n, 5, again\nhalt")
  case = cases.parse("quiet: ->")[0]
  var machine = Machine.new(program.register_names.size), album = Album.new()
  var code = Code.new(program.code, edit machine.registers)
  machine.sprint(edit code, case, 100, 100)
  expect (machine.steps, machine.odometer()) == (10, 10)

  before_halt = machine.save(edit album)
  machine.restart()
  expect machine.step(program.code[0], case) is none
  expect (machine.steps, machine.odometer()) == (1, 11)

  machine.skip_to(before_halt, album, 3, [])
  expect machine.finish(program.code, case, 100) == :passed
  expect (machine.steps, machine.odometer()) == (14, 12)
}

test "a sprint never passes the limit, however far off its next jump is" {
  body = "{each("add a, a, 1", "nop", "beq 0, 1, again")}\n".repeat(each(0, 1, 6))
  program = listing.parse("again: {body}jump again")
  (deadline, limit) = (each(0, 5, 100), StepLimit(each(1..30)))
  var machine = Machine.new(program.register_names.size)
  var code = Code.new(program.code, edit machine.registers)
  for _ in 0..limit {
    machine.sprint(edit code, cases.parse("quiet: ->")[0], deadline, limit)
  }

  expect limit - 1 <= machine.odometer() <= limit
}

fn Machine.twin(self) -> Machine {
  Machine {
    at: @at,
    steps: @steps,
    registers: @registers,
    memory: @memory,
    returns: @returns,
    inputs_read: @inputs_read,
    outputs_printed: @outputs_printed,
  }
}

fn after_step(
  take machine: Machine,
  instruction: Instruction,
  change: Change,
  case: Case,
) -> (Ending?, List<Int>) {
  location = machine.value(instruction.first)
  ending = machine.step_changed(instruction, change, case)
  var state: List<Int> = [machine.at, machine.steps, machine.inputs_read, machine.outputs_printed]
  for address in machine.returns { state.push(address) }
  for register in 0..8 { state.push(machine.registers.get(Register(register))) }
  for nudge in -1..=1 {
    if location.checked_add(nudge) is some(near) and Location.of(near) is some(word) {
      state.push(machine.memory.read(word))
    }
  }

  (ending, state)
}

fn Machine.preview(self, instruction: Instruction, change: Change) -> Effect {
  @preview_with(instruction, @values(instruction), change)
}

// Why a mutant may ride on another's machine, and why one that leaves has to.
test "two instructions have the same preview just when they have the same result" (seed: u64) {
  var rng = random.new(seed)
  program = generated.program(edit rng)
  case = generated.case(edit rng, program, 20)
  var machine = Machine.new(program.register_names.size), state = plain.State {}
  for _ in 0..rng.below(20) {
    next = program.code.get(state.at) else return
    if state.step(next, case) is not none { return }
    expect machine.step(next, case) is none
  }

  instruction = program.code.get(state.at) else return
  changes = [Change.unchanged(instruction)] + mutation.invent([instruction]).at(0)
  results = changes.map(change => after_step(machine.twin(), instruction, change, case))
  plain_results = changes.map(change => {
    var alone = copy state
    alone.ending = alone.step(change.apply(instruction), case)
    alone
  })

  for leader in 0..changes.size {
    for rider in 0..leader {
      agree = machine.preview(instruction, changes[leader])
        == machine.preview(instruction, changes[rider])
      expect agree == (results[leader] == results[rider])
      expect agree == (plain_results[leader] == plain_results[rider])
    }
  }
}

// All but its memory.
fn Machine.contents(self, program: Program) -> List<Int> {
  var all: List<Int> = [@at, @steps, @inputs_read, @outputs_printed]
  for register in 0..program.register_names.size { all.push(@registers.get(Register(register))) }
  for address in @returns { all.push(address) }
  all
}

// One album has to give each state of the run, without a step, to a machine that has run on since.
fn expect_album_states(program: Program, case: Case, most_steps: Int) {
  var machine = Machine.new(program.register_names.size), album = Album.new()
  var saved = List<(Snapshot, List<Int>)>()
  while saved.size < most_steps and program.code.get(machine.at) is some(instruction) {
    snapshot = machine.save_changes(edit album, saved.last()?.0 else Snapshot.start())
    saved.push((snapshot, machine.contents(program)))
    if machine.step(instruction, case) is not none { break }
  }

  odometer = machine.odometer()
  for (snapshot, state) in saved.reversed() + saved {
    machine.restore(snapshot, album)
    expect machine.contents(program) == state and machine.odometer() == odometer
  }
}

test "an album has each state that the machine had" (seed: u64) {
  var rng = random.new(seed)
  program = generated.long_program(edit rng, generated.large_prelude(edit rng))
  expect_album_states(program, generated.unrecorded_case(edit rng), 300)
}

test "an album has calls that return from below where they were, and go deeper again" {
  deep = List.filled_by(each(0, 15, 40), at => "call in{at}\nin{at}:\n").join("")
  program =
    listing.parse("{deep}call a\ncall b\ncall c\nhalt\na: call b\nret\nb: call c\nret\nc: ret")
  expect_album_states(program, cases.parse("quiet: ->")[0], 100)
}
