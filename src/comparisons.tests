import ./cases { Case }
import ./listing
import ./numbers { Numbers }
import ./plain

test "every mutant of a branch jumps at just its gaps" {
  opcode = each("beq", "bne", "blt", "ble", "bgt", "bge")
  gap = each(-3..=3)
  code = listing.parse("{opcode} {gap}, 0, yes\nret\nyes: halt").code
  for change in mutation.invent(code).at(0) {
    mutated = [change.apply(code[0]), code[1], code[2]]
    jumps =
      plain.run(mutated, Case { name: "", inputs: Numbers.of([]), outputs: [] }, 9).1 == :passed
    expect has_gap(taken_at(change), gap) == jumps
    expect has_gap(mirrored(taken_at(change)), -gap) == jumps
  }
}
