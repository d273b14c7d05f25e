// Random programs, with loops, calls and memory, for other tests to run.
import random { Rng }
import ./bytecode { Program }
import ./cases { Case }
import ./listing
import ./plain

// Small numbers make mutants agree often. The others lie at the edges of a page, of memory and of a
// word.
fn number(edit rng: Rng) -> Int {
  edges = [-1, 511, 512, 1_048_575, Int.min_value(), Int.max_value()]
  if rng.below(8) == 0 { edges[rng.below(edges.size)] } else { rng.below(4) }
}

fn one_of(edit rng: Rng, words: Str) -> Text {
  choices = words.words().list()
  choices[rng.below(choices.size)]
}

fn operand(edit rng: Rng) -> Text {
  if rng.below(2) == 0 { "{number(edit rng)}" } else { one_of(edit rng, "a b c turn") }
}

fn instruction(edit rng: Rng, label: Str) -> Text {
  (register, first, second) = (one_of(edit rng, "a b c"), operand(edit rng), operand(edit rng))
  location = if rng.below(2) == 0 { one_of(edit rng, "1 512") } else { copy first }
  match rng.below(17) {
    0..=4 => "{one_of(edit rng, "add sub mul div rem min max")} {register}, {first}, {second}"
    5..=7 => "{one_of(edit rng, "beq bne blt ble bgt bge")} {first}, {second}, {label}"
    8..=9 => "store {location}, {second}"
    10..=11 => "load {register}, {location}"
    12 => "set {register}, {first}"
    13 => "output {first}"
    14 => "call helper"
    15 => "input {register}"
    else => if rng.below(2) == 0 { "jump {label}" } else { "nop" }
  }
}

// A loop around random instructions, which mostly branch forward, so that many runs halt.
pub fn program(edit rng: Rng) -> Program {
  size = rng.between(1, 8)
  var lines: List<Text> = ["input a", "input b", "set c, 0", "store 1, b"]
  for at in 0..size {
    target = if rng.below(8) == 0 { rng.below(size) } else { rng.between(at + 1, size) }
    lines.push("l{at}: {instruction(edit rng, "l{target}")}")
  }

  lines.push("l{size}: add turn, turn, 1\nblt turn, {rng.between(1, 4)}, l0")
  lines.push("output {operand(edit rng)}\nload c, {one_of(edit rng, "1 512")}\noutput c\nhalt")
  lines.push("helper: {instruction(edit rng, "return")}\nreturn: ret")
  listing.parse(lines.join("\n"))
}

// The case expects what the program prints, but the program may still crash or run out of steps.
pub fn case(edit rng: Rng, program: Program, step_limit: Int) -> Case {
  inputs = List.filled_by(rng.between(2, 5), _ => number(edit rng))
  plain.record(program.code, Case { name: "{inputs}", inputs, outputs: [] }, step_limit)
}
