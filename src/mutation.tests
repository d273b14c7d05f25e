import ./listing
import ./plain_mutation

fn mutants_of(line: Str) -> Text {
  program = listing.parse("{line}\nend: input x\ninput y")
  invent(program.code)
    .list(program.code)
    .filter(mutant => mutant.address == 0)
    .map(mutant => program.show(0, mutant.instruction))
    .join("; ")
}

test "a comparison can be wrong, off by one, never taken or always taken" {
  expect mutants_of("blt x, 9, end")
    == "beq x, 9, end; bne x, 9, end; ble x, 9, end; bgt x, 9, end; bge x, 9, end; "
      + "blt x, 8, end; blt x, 10, end; nop; jump end"
}

test "arithmetic can have the wrong operator, or its operands swapped" {
  expect mutants_of("sub x, x, y")
    == "add x, x, y; mul x, x, y; div x, x, y; rem x, x, y; min x, x, y; max x, x, y; "
      + "sub x, y, x; nop"
}

test mutants_of {
  "store 0, 5"                  => "store -1, 5; store 1, 5; store 0, 4; store 0, 6; nop"
  "set x, 9223372036854775807"  => "set x, 9223372036854775806; nop"
  "output -9223372036854775808" => "output -9223372036854775807; nop"
  "output x"                    => "nop"
  "jump end"                    => "nop"
  "nop"                         => ""
}

test "no mutant is the original, or is there twice" (original: Instruction) {
  faults = invent([original]).list([original]).map(mutant => mutant.instruction)
  expect faults.size <= most_per_instruction
  expect not faults.has(original)
  expect faults.all(fault => faults.count(other => other == fault) == 1)
}

test "the mutants are those that the plain way invents" (code: List<Instruction>) {
  // A listing never gives a nop any operands.
  listed = code.map(original => if original.opcode == :nop {
    Instruction { opcode: :nop }
  } else {
    original
  })

  expect invent(listed).list(listed) == plain_mutation.invent(listed)
}
