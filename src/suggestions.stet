// Chooses new tests that catch the survivors, for --suggest.
import ./analysis { Analysis }
import ./bytecode { Program }
import ./cases { Case }
import ./machine { StepLimit }
import ./mutation { MutantId }
import ./sieve { Catcher, Sieve, Subject, Tally }
import ./trimming { Suggestion, Trimmer }
import ./variations { Variation, Variations }

pub data Suggestions {
  subject: Subject,
  tests: List<Suggestion>,
  tally: Tally,
  variation_count: Int,
  survivor_count: Int,
}

pub fn find(
  program: Program,
  cases: [Case],
  step_limit: StepLimit,
  analysis: Analysis,
  most_tried: Int,
) -> Suggestions {
  var survivors = List<MutantId>()
  for id in 0..analysis.mutants.count() {
    if analysis.verdicts.get(id) is not :caught(_, _) { survivors.push(id) }
  }

  subject = Subject { program, cases, mutants: analysis.mutants, step_limit }
  variations = Variations.new(program.code, cases)
  (kept, tally) = search(Sieve.new(subject, survivors), variations, most_tried)
  Suggestions {
    subject,
    tests: trimmed(subject, survivors, without_needless(subject, kept)),
    tally,
    variation_count: variations.count(),
    survivor_count: survivors.size,
  }
}

fn search(take sieve: Sieve, variations: Variations, most_tried: Int) -> (List<Catcher>, Tally) {
  variations.each_while(variation => {
    sieve.add(variation)
    sieve.tally.tried < most_tried and not sieve.living.is_empty()
  })

  (sieve.catchers, sieve.tally)
}

// Goes from first to last, and drops a variation if others that haven't been dropped catch all that
// it does. No later one has been dropped by then. So it stays just if it's the last to catch some
// survivor that the earlier ones which stayed all miss. That needs no list of all that it catches.
fn without_needless(subject: Subject, kept: [Catcher]) -> List<Catcher> {
  caught = kept.flat_map(each => each.mutants)
  last_catchers = last_catchers_of(subject, kept, caught)
  var sieve = Sieve.new(subject, caught)
  for last in reverse last_catchers {
    if last.mutants.any(id => sieve.living.has(id)) { sieve.add(last.variation) }
  }

  if not sieve.living.is_empty() { panic("a survivor has lost the test that caught it") }
  sieve.catchers
}

// Shortens the tests from first to last.
fn trimmed(subject: Subject, survivors: [MutantId], tests: [Catcher]) -> List<Suggestion> {
  cut = cut_short(subject, tests)
  if cut.all(test => test.is_whole(subject.cases)) { return cut }

  // Each test is needed, so it's both the first and the last to catch some survivors.
  last_catchers = last_catchers_of(subject, tests, tests.flat_map(test => test.mutants)).reversed()
  var trimmer = Trimmer.new(subject.cases, Sieve.new(subject, survivors))
  List.filled_by(tests.size, at => {
    witnesses = Set.of(tests[at].mutants).intersection(Set.of(last_catchers[at].mutants))
    trimmer.settle(cut[at], witnesses)
  })
}

// Ends each test at the last input that's read or changed, whatever it then catches.
fn cut_short(subject: Subject, tests: [Catcher]) -> List<Suggestion> {
  var scribe = subject.scribe()
  tests.map(test => {
    Catcher { variation, mutants } = test
    read_count = scribe.inputs_read(variation.inputs(subject.cases), subject.step_limit) catch _ {
      panic("the unchanged program no longer halts on a variation")
    }

    Suggestion { variation, input_count: max(read_count, variation.input + 1), mutants }
  })
}

// Lists each mutant under the last variation that catches it. They come from last to first.
fn last_catchers_of(subject: Subject, kept: [Catcher], ids: [MutantId]) -> List<Catcher> {
  var sieve = Sieve.new(subject, ids)
  for each in reverse kept { sieve.add(each.variation) }
  sieve.catchers
}

// Visits each suggestion with its test. Tests may be large, so only one is in memory at a time.
pub fn Suggestions.each_test<E>(self, visit: fn(Suggestion, Case) fails E) {
  var scribe = @subject.scribe()
  for suggestion in @tests {
    inputs = suggestion.inputs(@subject.cases)
    test = scribe.test_for(inputs, @subject.step_limit) catch _ {
      panic("the unchanged program no longer halts on a variation")
    }

    visit(suggestion, test)
  }
}
