// What became of each mutant.
import ./group { News }
import ./lineup
import ./machine { Ending }
import ./mutation { MutantId, Mutants }

// A case is named by its position, and is the first one that caught the mutant or saw it differ.
pub type Verdict =
  | caught(case: Size, ending: Ending)
  | unnoticed(case: Size)
  | never_changed
  | never_reached

// A Verdict takes 40 bytes, so the common ones are kept in 16. The rest are in a list of their own.
type Entry =
  | wrong_output(case: u32, printed: i32, expected: i32)
  | unnoticed(case: u32)
  | never_changed
  | never_reached
  | other(Size)

pub type Verdicts { entries: List<Entry>, others: List<Verdict> = [] }

// Every mutant starts as never reached.
pub fn Verdicts.new(count: Size) -> Verdicts {
  Verdicts { entries: List.filled(count, Entry.never_reached) }
}

pub inline fn Verdicts.get(self, id: MutantId) -> Verdict {
  match @entries[id] {
    :wrong_output(case, printed, expected) => :caught(case, :wrong_output(printed, expected))
    :unnoticed(case) => :unnoticed(case)
    :never_changed => :never_changed
    :never_reached => :never_reached
    :other(at) => @others[at]
  }
}

pub fn Verdicts.list(self) -> List<Verdict> { List.filled_by(@entries.size, id => @get(id)) }

pub inline fn Verdicts.set(edit self, id: MutantId, verdict: Verdict) {
  @entries[id] = short_entry(verdict) else {
    @others.push(verdict)
    Entry.other(@others.size - 1)
  }
}

inline fn short_entry(verdict: Verdict) -> Entry? {
  match verdict {
    :caught(case, :wrong_output(printed, expected)) =>
      :wrong_output(try u32.of(case), try i32.of(printed), try i32.of(expected))
    :caught(_, _) => none
    :unnoticed(case) => :unnoticed(try u32.of(case))
    :never_changed => :never_changed
    :never_reached => :never_reached
  }
}

pub fn Verdicts.note(edit self, mutants: Mutants, news: News) {
  News { address, case, ending, .. } = news
  verdict: Verdict = if ending == :passed { :unnoticed(case) } else { :caught(case, ending) }
  var rest = news.mutants
  while lineup.pop_lowest(edit rest) is some(rider) {
    @set(mutants.first_id(address) + rider, verdict)
  }
}

// Says that the original reached the instruction of the mutants from `first` up to `end`.
pub fn Verdicts.note_reached(edit self, first: MutantId, end: MutantId) {
  for edit entry in @entries[first..end] {
    if entry is :never_reached { entry = :never_changed }
  }
}
