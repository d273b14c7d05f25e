// What became of each mutant.
import ./group { News }
import ./lineup
import ./machine { Ending }
import ./mutation { MutantId, Mutants }

// A case is named by its position, and is the first one that caught the mutant or saw it differ.
pub type Verdict =
  | caught(case: Size, ending: Ending)
  | unnoticed(case: Size)
  | never_changed
  | never_reached

pub type Verdicts { all: List<Verdict> }

pub fn Verdicts.new(mutants: Mutants) -> Verdicts {
  Verdicts { all: List.filled(mutants.count(), Verdict.never_reached) }
}

pub fn Verdicts.into_list(take self) -> List<Verdict> { @all }

pub fn Verdicts.note(edit self, mutants: Mutants, news: News) {
  News { address, case, ending, .. } = news
  verdict: Verdict = if ending == :passed { :unnoticed(case) } else { :caught(case, ending) }
  var rest = news.mutants
  while lineup.pop_lowest(edit rest) is some(rider) {
    @all[mutants.first_id(address) + rider] = verdict
  }
}

// Says that the original reached the instruction of the mutants from `first` up to `end`.
pub fn Verdicts.note_reached(edit self, first: MutantId, end: MutantId) {
  for edit verdict in @all[first..end] {
    if verdict == :never_reached { verdict = :never_changed }
  }
}
