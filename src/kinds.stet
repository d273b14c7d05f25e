// The kinds of op. Choosing what to do next is much of a sprint's work, so a common pair of
// instructions has a kind of its own. The second still has its op, as a jump may land there.

// A sprint stops at `slow`, and leaves the step to its caller. `watch` is any branch that has
// riders, and only stops a sprint if one of them would go the other way.
pub type Kind =
  | slow
  | nop
  | set
  | add
  | sub
  | mul
  | div
  | rem
  | min
  | max
  | load
  | store
  | input
  | output
  | beq
  | bne
  | blt
  | ble
  | watch
  | jump
  | call
  | ret
  | add_add
  | add_sub
  | add_load
  | add_store
  | add_blt
  | add_ble
  | add_watch
  | add_jump
  | sub_add
  | sub_sub
  | sub_load
  | sub_store
  | sub_blt
  | sub_ble
  | sub_watch
  | sub_jump
  | load_add
  | load_sub
  | load_load
  | load_store
  | load_blt
  | load_ble
  | load_watch
  | load_jump
  | store_add
  | store_sub
  | store_load
  | store_store
  | store_blt
  | store_ble
  | store_watch
  | store_jump
  | add_ret
  | mul_add
  | set_add
  | set_call
  | input_blt
  | input_watch

// Calls `step` for each of the kind's instructions, for as long as it returns true.
pub inline fn Kind.each_step(self, step: fn(Kind) -> Bool) -> Bool {
  match self {
    :slow => step(:slow)
    :nop => step(:nop)
    :set => step(:set)
    :add => step(:add)
    :sub => step(:sub)
    :mul => step(:mul)
    :div => step(:div)
    :rem => step(:rem)
    :min => step(:min)
    :max => step(:max)
    :load => step(:load)
    :store => step(:store)
    :input => step(:input)
    :output => step(:output)
    :beq => step(:beq)
    :bne => step(:bne)
    :blt => step(:blt)
    :ble => step(:ble)
    :watch => step(:watch)
    :jump => step(:jump)
    :call => step(:call)
    :ret => step(:ret)
    :add_add => step(:add) and step(:add)
    :add_sub => step(:add) and step(:sub)
    :add_load => step(:add) and step(:load)
    :add_store => step(:add) and step(:store)
    :add_blt => step(:add) and step(:blt)
    :add_ble => step(:add) and step(:ble)
    :add_watch => step(:add) and step(:watch)
    :add_jump => step(:add) and step(:jump)
    :sub_add => step(:sub) and step(:add)
    :sub_sub => step(:sub) and step(:sub)
    :sub_load => step(:sub) and step(:load)
    :sub_store => step(:sub) and step(:store)
    :sub_blt => step(:sub) and step(:blt)
    :sub_ble => step(:sub) and step(:ble)
    :sub_watch => step(:sub) and step(:watch)
    :sub_jump => step(:sub) and step(:jump)
    :load_add => step(:load) and step(:add)
    :load_sub => step(:load) and step(:sub)
    :load_load => step(:load) and step(:load)
    :load_store => step(:load) and step(:store)
    :load_blt => step(:load) and step(:blt)
    :load_ble => step(:load) and step(:ble)
    :load_watch => step(:load) and step(:watch)
    :load_jump => step(:load) and step(:jump)
    :store_add => step(:store) and step(:add)
    :store_sub => step(:store) and step(:sub)
    :store_load => step(:store) and step(:load)
    :store_store => step(:store) and step(:store)
    :store_blt => step(:store) and step(:blt)
    :store_ble => step(:store) and step(:ble)
    :store_watch => step(:store) and step(:watch)
    :store_jump => step(:store) and step(:jump)
    :add_ret => step(:add) and step(:ret)
    :mul_add => step(:mul) and step(:add)
    :set_add => step(:set) and step(:add)
    :set_call => step(:set) and step(:call)
    :input_blt => step(:input) and step(:blt)
    :input_watch => step(:input) and step(:watch)
  }
}

// The kind of its first instruction.
pub fn Kind.first(self) -> Kind {
  claim result.second() is none
  claim @second() is not none or result == self
  claim @second() is none or (result != :slow and not result.ends_run())

  match self {
    :add_add | :add_sub | :add_load | :add_store | :add_ret => :add
    :add_blt | :add_ble | :add_watch | :add_jump => :add
    :sub_add | :sub_sub | :sub_load | :sub_store => :sub
    :sub_blt | :sub_ble | :sub_watch | :sub_jump => :sub
    :load_add | :load_sub | :load_load | :load_store => :load
    :load_blt | :load_ble | :load_watch | :load_jump => :load
    :store_add | :store_sub | :store_load | :store_store => :store
    :store_blt | :store_ble | :store_watch | :store_jump => :store
    :mul_add => :mul
    :set_add | :set_call => :set
    :input_blt | :input_watch => :input
    else => self
  }
}

pub fn Kind.second(self) -> Kind? {
  match self {
    :add_add | :sub_add | :load_add | :store_add | :mul_add | :set_add => :add
    :add_sub | :sub_sub | :load_sub | :store_sub => :sub
    :add_load | :sub_load | :load_load | :store_load => :load
    :add_store | :sub_store | :load_store | :store_store => :store
    :add_blt | :sub_blt | :load_blt | :store_blt | :input_blt => :blt
    :add_ble | :sub_ble | :load_ble | :store_ble => :ble
    :add_watch | :sub_watch | :load_watch | :store_watch | :input_watch => :watch
    :add_jump | :sub_jump | :load_jump | :store_jump => :jump
    :add_ret => :ret
    :set_call => :call
    else => none
  }
}

pub fn Kind.ends_run(self) -> Bool {
  self is :beq | :bne | :blt | :ble | :watch | :jump | :call | :ret
}

// Whether it may come before an op of that kind.
pub fn Kind.leads_to(self, next: Kind) -> Bool { @second() is none or @second() == next.first() }

fn steps_of(kind: Kind) -> List<Kind> {
  var found = List<Kind>()
  _ = kind.each_step(step => {
    found.push(step)
    true
  })

  found
}

fn tabulate_pairs() -> List<Kind> {
  all = Kind.all.map(kind => steps_of(kind))
  all.flat_map(first => all.map(second => {
    if all.find([first[0], second[0]]) is some(pair) { Kind.all[pair] } else { first[0] }
  }))
}

// The build checks every entry.
type Pairs { kinds: List<Kind> }
  where kinds.size == Kind.all.size * Kind.all.size and every at, kind in kinds {
    kind.first() == Kind.all[at / Kind.all.size].first()
      and kind.leads_to(Kind.all[at % Kind.all.size])
  }

const pairs = Pairs { kinds: tabulate_pairs() }

// The best kind for an op that begins as this kind does, if the next op begins as that one does.
pub inline fn Kind.before(self, next: Kind) -> Kind {
  claim result.first() == @first() and result.leads_to(next)

  pairs.kinds[Int(self) * Kind.all.size + Int(next)]
}
