// What became of each mutant.
import ./bytecode { Address }
import ./cases { Case }
import ./group { News }
import ./lineup { RiderSet, has }
import ./machine { Ending }
import ./mutation { MutantId, Mutants }
import ./proofs/alone
import ./setup { Setup }

// A case is named by its position, and is the first one that caught the mutant or saw it differ.
pub type Verdict =
  | caught(case: Size, ending: Ending)
  | unnoticed(case: Size)
  | never_changed
  | never_reached

// Some mutants that a test has caught.
pub data Caught { address: Address, mutants: RiderSet }

// Whether each of them fails one of the first `count` tests.
pub spec fn Caught.is_true(self, setup: Setup, cases: [Case], count: Size) -> Bool {
  every rider, change in setup.mutants.changes_at(@address) {
    not has(@mutants, rider) or alone.is_caught(setup, cases, @address, change, count)
  }
}

// A Verdict takes 40 bytes, so the common ones are kept in 16. The rest are in a list of their own.
type Entry =
  | wrong_output(case: u32, printed: i32, expected: i32)
  | unnoticed(case: u32)
  | never_changed
  | never_reached
  | other(Size)

pub type Verdicts { entries: List<Entry>, others: List<Verdict> = [] }
  claim every entry in @entries { entry is not :other(at) or at < @others.size }
  claim every other in @others { other != :never_reached }

pub spec fn Verdicts.of(self, id: Int) -> Verdict? {
  match try @entries.get(id) {
    :wrong_output(case, printed, expected) => Verdict.caught(case, :wrong_output(printed, expected))
    :unnoticed(case) => Verdict.unnoticed(case)
    :never_changed => Verdict.never_changed
    :never_reached => Verdict.never_reached
    :other(at) => @others.get(at)
  }
}

// Whether every mutant has the verdict that it gets by running alone.
pub spec fn Verdicts.are_right(self, setup: Setup, cases: [Case]) -> Bool {
  every address: Address, rider: Int {
    if address < setup.code.size and setup.mutants.changes_at(address).get(rider) is some(change) {
      @of(setup.mutants.id(address, rider))
        == alone.verdict(setup, cases, address, change, cases.size)
    }
  }
}

// Every mutant starts as never reached.
pub fn Verdicts.new(count: Size) -> Verdicts {
  claim every id in 0..count { result.of(id) == :never_reached }

  Verdicts { entries: List.filled(count, Entry.never_reached) }
}

pub inline fn Verdicts.get(self, id: MutantId) -> Verdict {
  claim result == @of(id)

  match @entries[id] {
    :wrong_output(case, printed, expected) => :caught(case, :wrong_output(printed, expected))
    :unnoticed(case) => :unnoticed(case)
    :never_changed => :never_changed
    :never_reached => :never_reached
    :other(at) => @others[at]
  }
}

pub fn Verdicts.list(self) -> List<Verdict> { List.filled_by(@entries.size, id => @get(id)) }

pub inline fn Verdicts.set(edit self, id: MutantId, verdict: Verdict) {
  claim every other: Int {
    @of(other) == if other == id { verdict } else { (old self).of(other) }
  }

  @entries[id] = short_entry(verdict) else {
    @others.push(verdict)
    Entry.other(@others.size - 1)
  }
}

inline fn short_entry(verdict: Verdict) -> Entry? {
  match verdict {
    :caught(case, :wrong_output(printed, expected)) =>
      :wrong_output(try u32.of(case), try i32.of(printed), try i32.of(expected))
    :caught(_, _) => none
    :unnoticed(case) => :unnoticed(try u32.of(case))
    :never_changed => :never_changed
    :never_reached => :never_reached
  }
}

pub fn Verdicts.note(edit self, mutants: Mutants, news: News) {
  spec first = mutants.id(news.address, 0)
  claim every id: Size {
    @of(id) == if has(news.mutants, id - first) { news.verdict() } else { (old self).of(id) }
  }

  News { address, case, ending, .. } = news
  verdict: Verdict = if ending == :passed { :unnoticed(case) } else { :caught(case, ending) }
  var rest = news.mutants
  while lineup.pop_lowest(edit rest) is some(rider) {
    invariant rest & ~news.mutants == 0
    invariant every id: Size {
      @of(id)
        == if has(news.mutants, id - first) and not has(rest, id - first) {
          verdict
        } else {
          (old self).of(id)
        }
    }

    @set(mutants.first_id(address) + rider, verdict)
  }
}

// Says that the original reached the instruction of the mutants from `first` up to `end`.
pub fn Verdicts.note_reached(edit self, first: MutantId, end: MutantId) {
  claim every id: Size {
    was = (old self).of(id)
    @of(id) == if first <= id < end and was == :never_reached { Verdict.never_changed } else { was }
  }

  for edit entry in @entries[first..end] {
    if entry is :never_reached { entry = :never_changed }
  }
}
