// The mutants of one instruction that a machine carries, in the order in which they'd lead.
import ./mutation { most_per_instruction }

// A mutant's position among those of its instruction.
pub type Rider = Int where 0 <= it < most_per_instruction

// A bit for each Rider.
pub type RiderSet = u16

pub inline fn only(rider: Rider) -> RiderSet { u16(1) << rider }

pub inline fn has(set: RiderSet, rider: Int) -> Bool { 0 <= rider < 16 and (set >> rider) & 1 != 0 }

// Returns the set's lowest rider, and removes it.
pub inline fn pop_lowest(edit set: RiderSet) -> Rider? {
  if set == 0 { return none }
  rider = Rider(set.trailing_zeros())
  set &= set - 1
  rider
}

type Count = Int where 0 <= it <= most_per_instruction

// `order` has four bits for each rider, with the first in the lowest.
pub type Lineup { pub readonly members: RiderSet = 0, pub readonly size: Count = 0, order: u64 = 0 }

pub fn Lineup.of_first(count: Int) -> Lineup {
  var lineup = Lineup {}
  for rider in 0..count { lineup.push(rider) }
  lineup
}

pub inline fn Lineup.empty() -> Lineup { Lineup {} }

pub inline fn Lineup.push(edit self, rider: Rider) {
  @order |= u64(rider) << (4 * @size)
  @members |= only(rider)
  @size += 1
}

pub inline fn Lineup.append(edit self, others: Lineup) {
  @order |= others.order << (4 * @size)
  @members |= others.members
  @size += others.size
}

pub inline fn Lineup.pop_first(edit self) -> Rider {
  require @size > 0

  rider = Rider(@order & 15)
  @order >>= 4
  @members &= ~only(rider)
  @size -= 1
  rider
}

// Moves the riders that are in the set to a lineup of their own. Both keep their order.
pub inline fn Lineup.split_off(edit self, set: RiderSet) -> Lineup {
  if @members & set == 0 { return Lineup {} }
  var all = replace(edit self, Lineup {}), leaving = Lineup {}
  if all.members & ~set == 0 { return all }
  while all.size > 0 {
    rider = all.pop_first()
    if set & only(rider) == 0 { @push(rider) } else { leaving.push(rider) }
  }

  leaving
}
