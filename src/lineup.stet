// The mutants of one instruction that a machine carries, in the order in which they'd lead.
import ./mutation { most_per_instruction }

// A mutant's position among those of its instruction.
pub type Rider = Int where 0 <= it < most_per_instruction

// A bit for each Rider.
pub type RiderSet = u16

pub inline fn only(rider: Rider) -> RiderSet { u16(1) << rider }

pub inline fn has(set: RiderSet, rider: Int) -> Bool { 0 <= rider < 16 and (set >> rider) & 1 != 0 }

// Returns the set's lowest rider, and removes it.
pub inline fn pop_lowest(edit set: RiderSet) -> Rider? {
  claim (result is none) == (old set == 0)
  claim if result is some(rider) { has(old set, rider) and set == old set & ~only(rider) }
  claim if result is none { set == 0 }

  if set == 0 { return none }
  rider = Rider(set.trailing_zeros())
  set &= set - 1
  rider
}

type Count = Int where 0 <= it <= most_per_instruction

// `order` has four bits for each rider, with the first in the lowest.
pub type Lineup {
  pub readonly members: RiderSet = 0,
  pub readonly size: Count = 0,
  order: u64 = 0,
  riders: ProofOnly<List<Rider>> = proof_only([]),
}
  // It has each of its members once.
  claim @riders.size == @size and @order >> (4 * @size) == 0
  claim every at, rider in @riders { rider_at(@order, at) == rider }
  claim every rider in 0..16 {
    has(@members, rider) == any each in @riders { each == rider }
  }
  claim every later in 0..@riders.size {
    every at in 0..later { @riders[at] != @riders[later] }
  }
  claim (@size == 0) == (@members == 0)

spec fn rider_at(order: u64, at: Int) -> Int {
  if 0 <= at < 16 { (order >> (4 * at)) & 15 } else { 0 }
}

proof fn joined_orders(order: u64, size: Count, others: u64) {
  require order >> (4 * size) == 0
  claim every at in 0..16 {
    rider_at(order | (others <<% (4 * size)), at)
      == if at < size { rider_at(order, at) } else { rider_at(others, at - size) }
  }
}

// How many times it has the rider.
pub spec fn Lineup.times(self, rider: Int) -> Int {
  if has(@members, rider) { 1 } else { 0 }
}

pub fn Lineup.of_first(count: Int) -> Lineup {
  claim count <= most_per_instruction
  claim every rider in 0..16 { has(result.members, rider) == (rider < count) }

  var lineup = Lineup {}
  for rider in 0..count {
    invariant every other in 0..16 { has(lineup.members, other) == (other < rider) }

    lineup.push(rider)
  }

  lineup
}

pub inline fn Lineup.empty() -> Lineup { Lineup {} }

pub inline fn Lineup.push(edit self, rider: Rider) {
  proved require not has(@members, rider)
  claim @members == old @members | only(rider) and @size == old @size + 1

  @riders = proof_only(@riders + [rider])
  @order |= u64(rider) << (4 * @size)
  @members |= only(rider)
  @size += 1
}

pub inline fn Lineup.append(edit self, others: Lineup) {
  proved require @members & others.members == 0
  claim @members == old @members | others.members and @size == old @size + others.size

  prove every mine in @riders { has(@members, mine) }
  prove every theirs in others.riders { has(others.members, theirs) and not has(@members, theirs) }
  @riders = proof_only(@riders + others.riders)
  later = others.order << (4 * @size)
  proof joined_orders(@order, @size, others.order)
  @order |= later
  @members |= others.members
  @size += others.size
}

pub inline fn Lineup.pop_first(edit self) -> Rider {
  require @size > 0
  claim has(old @members, result) and @members == old @members & ~only(result)
  claim @size == old @size - 1

  rider = Rider(@order & 15)
  prove rider == @riders[0]
  prove every other in 0..16 {
    has(@members & ~only(rider), other) == (has(@members, other) and other != rider)
  }

  @riders = proof_only(@riders[1..])
  @order >>= 4
  @members &= ~only(rider)
  @size -= 1
  rider
}

// Moves the riders that are in the set to a lineup of their own. Both keep their order.
pub inline fn Lineup.split_off(edit self, set: RiderSet) -> Lineup {
  // It takes just those, and none is lost or doubled.
  claim result.members == old @members & set and @members == old @members & ~set
  claim result.size + @size == old @size
  claim every rider in 0..16 {
    result.times(rider) + @times(rider) == (old self).times(rider)
  }

  if @members & set == 0 { return Lineup {} }
  var all = replace(edit self, Lineup {}), leaving = Lineup {}
  if all.members & ~set == 0 { return all }
  while all.size > 0 {
    invariant all.members & ~(old @members) == 0
    invariant leaving.members == old @members & ~all.members & set
    invariant @members == old @members & ~all.members & ~set
    invariant all.size + leaving.size + @size == old @size

    rider = all.pop_first()
    if set & only(rider) == 0 { @push(rider) } else { leaving.push(rider) }
  }

  leaving
}

// The others keep their order.
pub fn Lineup.move_to_front(edit self, rider: Rider) {
  require has(@members, rider)
  claim @members == old @members

  others = @split_off(~only(rider))
  @append(others)
}
