// What the saved stacks stand for, for claims to use. None of this is built.
part of stacks

pub spec fn Stacks.get(self, stack: Stack) -> List<Address>? {
  if stack == 0 { [] } else { @lists.get(stack - 1) }
}

// Whether the other has all of its stacks.
pub spec fn Stacks.is_prefix_of(self, other: Stacks) -> Bool { @lists.is_prefix_of(other.lists) }

// The address at this depth, once the patches before `end` are made.
spec fn Entry.address(self, copies: [Address], patches: [Patch], end: Int, depth: Int) -> Address? {
  if end <= @first_patch {
    return if 0 <= depth < @end - @first { copies.get(@first + depth) } else { none }
  }

  patch = try patches.get(end - 1)
  if patch.at == depth { patch.address } else { @address(copies, patches, end - 1, depth) }
}

spec fn Entry.gives(self, copies: [Address], patches: [Patch], callers: [Address]) -> Bool {
  @first <= @end <= copies.size
    and @first_patch <= @end_patch <= patches.size
    and every depth, address in callers { @address(copies, patches, @end_patch, depth) == address }
}
