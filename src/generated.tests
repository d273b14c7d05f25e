// Random programs, with loops, calls and memory, for other tests to run.
import random { Rng }
import ./budgets { Room }
import ./bytecode { Program }
import ./cases { Case }
import ./listing
import ./numbers { Numbers }
import ./plain

// Small numbers make mutants agree often. The others lie at the edges of a page, of memory and of a
// word.
fn number(edit rng: Rng) -> Int {
  edges = [-1, 511, 512, 1_048_575, Int.min_value(), Int.max_value()]
  if rng.below(8) == 0 { edges[rng.below(edges.size)] } else { rng.below(4) }
}

fn one_of(edit rng: Rng, words: Str) -> Text {
  choices = words.words().list()
  choices[rng.below(choices.size)]
}

fn operand(edit rng: Rng) -> Text {
  if rng.below(2) == 0 { "{number(edit rng)}" } else { one_of(edit rng, "a b c turn") }
}

fn instruction(edit rng: Rng, label: Str) -> Text {
  (register, first, second) = (one_of(edit rng, "a b c"), operand(edit rng), operand(edit rng))
  location = if rng.below(2) == 0 { one_of(edit rng, "1 512") } else { copy first }
  match rng.below(17) {
    0..=4 => "{one_of(edit rng, "add sub mul div rem min max")} {register}, {first}, {second}"
    5..=7 => "{one_of(edit rng, "beq bne blt ble bgt bge")} {first}, {second}, {label}"
    8..=9 => "store {location}, {second}"
    10..=11 => "load {register}, {location}"
    12 => "set {register}, {first}"
    13 => "output {first}"
    14 => "call helper"
    15 => "input {register}"
    else => if rng.below(2) == 0 { "jump {label}" } else { "nop" }
  }
}

// A loop around random instructions, which mostly branch forward, so that many runs halt.
pub fn program(edit rng: Rng) -> Program {
  size = rng.between(1, 8)
  var lines: List<Text> = ["input a", "input b", "set c, 0", "store 1, b"]
  for at in 0..size {
    target = if rng.below(8) == 0 { rng.below(size) } else { rng.between(at + 1, size) }
    lines.push("l{at}: {instruction(edit rng, "l{target}")}")
  }

  lines.push("l{size}: add turn, turn, 1\nblt turn, {rng.between(1, 4)}, l0")
  lines.push("output {operand(edit rng)}\nload c, {one_of(edit rng, "1 512")}\noutput c\nhalt")
  lines.push("helper: {instruction(edit rng, "return")}\nreturn: ret")
  listing.parse(lines.join("\n"))
}

// The case expects what the program prints, but the program may still crash or run out of steps.
pub fn case(edit rng: Rng, program: Program, step_limit: Int) -> Case {
  plain.record(program.code, unrecorded_case(edit rng), step_limit)
}

// Most of a long program's lines are like those of a fee routine, and leave the rest of it alone.
fn long_line(edit rng: Rng, label: Str) -> Text {
  register = one_of(edit rng, "a b c fee rate")
  value = one_of(edit rng, "a b c fee rate turn 1 2 7")
  location = one_of(edit rng, "0 7 8 31 32 70 1048575 turn")
  match rng.below(12) {
    0 => "{one_of(edit rng, "add sub")} {one_of(edit rng, "sum unused")}, sum, {value}"
    1 => "{one_of(edit rng, "add sub")} sum, sum, {value}"
    2 => "add sum, {number(edit rng)}, sum"
    3..=4 => "store {location}, {value}"
    5 => "load {register}, {location}"
    6 => "{one_of(edit rng, "min max add sub")} {register}, {value}, {rng.below(9)}"
    7 => "set {register}, {value}"
    8..=9 => "{one_of(edit rng, "beq bne blt ble bgt bge")} {value}, {rng.below(4)}, {label}"
    else => instruction(edit rng, label)
  }
}

// Several stages, some of which loop, so that a fault in one may not matter until much later.
pub fn long_program(edit rng: Rng, prelude: Str = "") -> Program {
  var lines: List<Text> = [prelude, "input a", "input b"]
  for stage in 0..rng.between(2, 5) {
    size = rng.between(1, 4)
    lines.push("set turn, 0")
    for at in 0..size {
      lines.push("s{stage}_{at}: {long_line(edit rng, "s{stage}_{rng.between(at + 1, size)}")}")
    }

    turns = one_of(edit rng, "1 1 3 14")
    lines.push("s{stage}_{size}: add turn, turn, 1\nblt turn, {turns}, s{stage}_0")
  }

  lines.push("{long_line(edit rng, "end")}\noutput {one_of(edit rng, "sum sum fee a")}\nend: halt")
  lines.push("helper: {long_line(edit rng, "return")}\nreturn: ret")

  // Unreached registers push the others apart, as those of other routines do.
  for name in "c fee rate sum".words() {
    for spare in 0..rng.below(2) * rng.below(70) { lines.push("input {name}{spare}") }
    lines.push("input {name}")
  }

  listing.parse(lines.join("\n"))
}

// Enough nested calls, or enough registers, that most checkpoints after it are patches.
pub fn large_prelude(edit rng: Rng) -> Text {
  line = one_of(edit rng, "call set")
  List
    .filled_by(rng.between(130, 230), at => {
      if line == "call" { "call in{at}\nin{at}:" } else { "set r{at}, 0" }
    })
    .join("\n")
}

pub fn unrecorded_case(edit rng: Rng) -> Case {
  inputs = List.filled_by(rng.between(2, 5), _ => number(edit rng))
  Case { name: "{inputs}", inputs: Numbers.of(inputs), outputs: [] }
}

// So little that a small test has several parts, or even one for each departure.
pub fn small_room(edit rng: Rng) -> Room {
  Room {
    album: rng.below(4) * rng.below(1000),
    album_per_instruction: 0,
    history: rng.below(8) * 600,
    history_per_page: 0,
    history_per_departure: 0,
  }
}
