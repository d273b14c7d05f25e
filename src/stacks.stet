// The return addresses of many snapshots, in about the room that their changes take.
//
// A stack is a copy of an earlier one, and some patches. A new copy is made once there are so many
// patches that reading them would be slow.
part proofs/patches

import ./bytecode { Address }

// A stack's number. That of an empty one is 0.
pub type Stack = u32

// A stack this shallow is simply copied.
const most_copied = 16

data Patch { at: u32, address: Address }

// Where a stack's copy and patches are. It has the first `size` of the addresses that those give.
data Entry { first: u32 = 0, end: u32 = 0, first_patch: u32 = 0, end_patch: u32 = 0, size: u32 = 0 }

pub type Stacks {
  entries: List<Entry> = [],  // From stack 1 on.
  copies: List<Address> = [],
  patches: List<Patch> = [],
  open: Entry = Entry {},      // The one that the next patches go on from,
  latest: List<Address> = [],  // and all of the addresses that it gives.
  lists: ProofOnly<List<List<Address>>> = proof_only([]),
}
  claim @entries.size == @lists.size and every at, entry in @entries {
    entry.size == @lists[at].size and entry.gives(@copies, @patches, @lists[at])
  }
  claim @open.end_patch == @patches.size and @open.gives(@copies, @patches, @latest)

pub fn Stacks.new() -> Stacks { Stacks {} }

// Roughly how much memory it takes.
pub fn Stacks.bytes(self) -> Int {
  20 * @entries.size + 4 * (@copies.size + @latest.size) + 8 * @patches.size
}

pub fn Stacks.add(edit self, callers: [Address]) -> Stack {
  claim @get(result) == callers and (old self).is_prefix_of(self)

  if callers.is_empty() { return 0 }
  entry = if callers.size <= most_copied { @add_copy(callers) } else { @add_changes(callers) }
  @entries.push(entry)
  @lists = proof_only(@lists + [callers])
  Stack(@entries.size)
}

inline fn Stacks.add_copy(edit self, callers: [Address]) -> Entry {
  claim @entries == old @entries and @lists == old @lists and result.end_patch == @patches.size
  claim result.size == callers.size and result.gives(@copies, @patches, callers)

  (first, patch) = (u32(@copies.size), u32(@patches.size))
  @copies.extend(callers)
  Entry {
    first,
    end: u32(@copies.size),
    first_patch: patch,
    end_patch: patch,
    size: u32(callers.size),
  }
}

fn Stacks.add_changes(edit self, callers: [Address]) -> Entry {
  claim @entries == old @entries and @lists == old @lists
  claim result.size == callers.size and result.gives(@copies, @patches, callers)

  // Most of a deep stack is usually as it was.
  var start = max(min(callers.size, @latest.size) - most_copied, 0)
  if callers[..start] != @latest[..start] { start = 0 }
  for at in start..callers.size {
    invariant at <= @latest.size and every done in 0..at { @latest[done] == callers[done] }

    if @latest.get(at) == callers[at] { continue }
    if @patches.size - @open.first_patch >= @latest.size / 4 {
      entry = @add_copy(callers)
      (@open, @latest) = (entry, callers)
      return entry
    }

    @add_patch(Patch { at: u32(at), address: callers[at] })
  }

  Entry { ..@open, size: u32(callers.size) }
}

inline fn Stacks.add_patch(edit self, patch: Patch) {
  proved require patch.at <= @latest.size

  patch.apply(edit @latest)
  @patches.push(patch)
  @open.end_patch += 1
}

inline fn Patch.apply(self, edit callers: List<Address>) {
  callers.grow_to(Int(@at) + 1, 0)
  callers[@at] = @address
}

inline fn Stacks.entry(self, stack: Stack) -> Entry {
  if stack == 0 { Entry {} } else { @entries[stack - 1] }
}

// Replaces the callers with the stack's.
pub inline fn Stacks.copy_to(self, stack: Stack, edit callers: List<Address>) {
  claim @get(stack) == callers

  entry = @entry(stack)
  callers.clear()
  callers.extend(@copies[entry.first..entry.end].first_items(entry.size))
  for at in entry.first_patch..entry.end_patch {
    invariant callers.size <= entry.size and every depth in 0..entry.size {
      entry.address(@copies, @patches, at, depth) is not some(address)
        or callers.get(depth) == address
    }

    if @patches[at].at < entry.size { @patches[at].apply(edit callers) }
  }
}

pub inline fn Stacks.matches(self, stack: Stack, callers: [Address]) -> Bool {
  claim not result or @get(stack) == callers

  Entry { first, end, first_patch, end_patch, size } = @entry(stack)
  if size != callers.size { return false }
  if first_patch == end_patch { return @copies[first..end].first_items(size) == callers }
  var patched = List<Address>()
  @copy_to(stack, edit patched)
  patched == callers
}
