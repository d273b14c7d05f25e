// The plain way to list the variations, for other tests to compare with.
import ./bytecode { Address, Program }
import ./cases { Case }
import ./variations { Variation }

// It reads the constants from the instructions' text.
fn constants(program: Program) -> List<Int> {
  var found = List<Int>()
  for address, instruction in program.code {
    for word in program.show(Address(address), instruction).replace(",", " ").words() {
      if word.to_int() is some(constant) { found.push(constant) }
    }
  }

  found
}

fn other_values(program: Program, present: Int) -> List<Int> {
  var values = List<Int>()
  for center in constants(program) + [present] {
    for nudge in -1..=1 {
      value = Int.of(i128(center) + nudge) else continue
      if value != present and not values.has(value) { values.push(value) }
    }
  }

  values.sorted_by(value => (max(i128(value) - present, i128(present) - value), value))
}

pub fn list(program: Program, cases: [Case]) -> List<Variation> {
  var rounds = List<List<Variation>>()
  for case, test in cases {
    var input = 0
    while test.inputs.get(input) is some(present) {
      for round, value in other_values(program, present) {
        if round == rounds.size { rounds.push([]) }
        rounds[round].push(Variation { case, input, value })
      }

      input += 1
    }
  }

  rounds.flat_map(round => round)
}
