// The next stack differs from the last in one of these ways.
type Edit = set(at: u8, address: u8) | resize(size: u8) | fill(address: u8)

test "each stack reads back as it was added" (edits: List<Edit>) {
  var stacks = Stacks.new(), returns = List.filled(40, Address(0))
  var added = List<(Stack, List<Address>)>()
  for change in edits {
    match change {
      :set(at, address) => if at < returns.size { returns[at] = address }
      :resize(size) => {
        returns.truncate(size % 64)
        returns.grow_to(size % 64, size)
      }
      :fill(address) => returns.fill(address)
    }

    added.push((stacks.add(returns), returns))
  }

  for (stack, wanted) in added {
    stacks.copy_to(stack, edit returns)
    expect returns == wanted
    for (_, other) in added { expect stacks.matches(stack, other) == (other == wanted) }
  }
}

test "a deep stack takes room for its changes, even if it keeps shrinking and growing back" {
  var stacks = Stacks.new(), returns = List.filled(2000, Address(0))
  for at in 0..2000 {
    returns[at] = Address(at)
    _ = stacks.add(returns)
    _ = stacks.add(returns[..at])
  }

  expect stacks.bytes() <= 100 * 2000
}
