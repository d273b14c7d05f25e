// Chooses new tests that catch the survivors, for --suggest.
import ./analysis { Analysis }
import ./bytecode { Program }
import ./cases { Case }
import ./machine { StepLimit }
import ./mutation { MutantId }
import ./sieve { Catcher, Sieve, Subject, Tally }
import ./trimming { Suggestion }
import ./variations { Variations }

pub data Suggestions {
  subject: Subject,
  tests: List<Suggestion>,
  tally: Tally,
  variation_count: Int,
  survivor_count: Int,
}

pub fn find(
  program: Program,
  cases: [Case],
  step_limit: StepLimit,
  analysis: Analysis,
  most_tried: Int,
) -> Suggestions {
  var survivors = List<MutantId>()
  for id in 0..analysis.mutants.count() {
    if analysis.verdicts.get(id) is not :caught(_, _) { survivors.push(id) }
  }

  subject = Subject { program, cases, mutants: analysis.mutants, step_limit }
  variations = Variations.new(program.code, cases)
  (kept, tally) = search(Sieve.new(subject, survivors), variations, most_tried)
  Suggestions {
    subject,
    tests: trimming.trimmed(subject, survivors, without_needless(subject, kept)),
    tally,
    variation_count: variations.count(),
    survivor_count: survivors.size,
  }
}

fn search(take sieve: Sieve, variations: Variations, most_tried: Int) -> (List<Catcher>, Tally) {
  variations.each_while(variation => {
    sieve.add(variation)
    sieve.tally.tried < most_tried and not sieve.living.is_empty()
  })

  (sieve.catchers, sieve.tally)
}

// Goes from first to last, and drops a variation if others that haven't been dropped catch all that
// it does. No later one has been dropped by then. So it stays just if it's the last to catch some
// survivor that the earlier ones which stayed all miss. That needs no list of all that it catches.
fn without_needless(subject: Subject, kept: [Catcher]) -> List<Catcher> {
  caught = kept.flat_map(each => each.mutants)
  last_catchers = subject.last_catchers(kept, caught)
  var sieve = Sieve.new(subject, caught)
  for last in reverse last_catchers {
    if last.mutants.any(id => sieve.living.has(id)) { sieve.add(last.variation) }
  }

  if not sieve.living.is_empty() { panic("a survivor has lost the test that caught it") }
  sieve.catchers
}

// Visits each suggestion with its test. Tests may be large, so only one is in memory at a time.
pub fn Suggestions.each_test<E>(self, visit: fn(Suggestion, Case) fails E) {
  var scribe = @subject.scribe()
  for suggestion in @tests {
    inputs = suggestion.inputs(@subject.cases)
    test = scribe.test_for(inputs, @subject.step_limit) catch _ {
      panic("the unchanged program no longer halts on a variation")
    }

    visit(suggestion, test)
  }
}
