test "restoring undoes every later write" (
  count: u8,
  before: List<(u8, Int)>,
  after: List<(u8, Int)>,
) {
  size = Int(count) + 1
  var registers = Registers.new(size), model = List.filled(size, 0), saved = List<SavedBank>()
  for (choice, value) in before {
    registers.set(Register(Int(choice) % size), value)
    model[Int(choice) % size] = value
  }

  registers.save(edit saved)
  expect bank_size * saved.size == registers.saved_size()
  for (choice, value) in after { registers.set(Register(Int(choice) % size), value) }
  registers.restore(saved)
  expect List.filled_by(size, register => registers.get(Register(register))) == model
}

test "what's saved depends on how many registers were written, and not on how many there are" (
  count: u16,
  earlier: List<u16>,
  chosen: List<u16>,
) {
  size = 2 * Int(count) + 1
  var registers = Registers.new(size)
  for choice in earlier { registers.set(Register(Int(choice) % size), 1) }
  registers.restore([])
  for choice in chosen { registers.set(Register(Int(choice) % size), 1) }
  expect registers.saved_size() <= 16 * chosen.size
}

test "the last bank is saved too" {
  var registers = Registers.new(63), saved = List<SavedBank>()
  for register in 0..64 { registers.set(Register(register), register) }
  registers.save(edit saved)
  expect saved.flat_map(bank => copy bank.values[..]) == List.filled_by(64, register => register)
}
