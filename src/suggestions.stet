// Chooses new tests that catch the survivors, for --suggest.
import ./analysis { Analysis }
import ./bytecode { Program }
import ./cases { Case }
import ./machine { StepLimit }
import ./mutation { MutantId }
import ./sieve { Catch, Sieve, Subject, Tally }
import ./variations { Variation, Variations }

// It lists the survivors that it catches and no earlier suggestion does, in rising order.
pub data Suggestion { variation: Variation, caught: List<MutantId> }

pub data Suggestions {
  subject: Subject,
  tests: List<Suggestion>,
  tally: Tally,
  variation_count: Int,
  survivor_count: Int,
}

pub fn find(
  program: Program,
  cases: [Case],
  step_limit: StepLimit,
  analysis: Analysis,
  most_tried: Int,
) -> Suggestions {
  var survivors = List<MutantId>()
  for id in 0..analysis.mutants.count() {
    if analysis.verdicts.get(id) is not :caught(_, _) { survivors.push(id) }
  }

  subject = Subject { program, cases, mutants: analysis.mutants, step_limit }
  variations = Variations.new(program.code, cases)
  (kept, tally) = search(Sieve.new(subject, survivors), variations, most_tried)
  Suggestions {
    subject,
    tests: without_needless(subject, kept),
    tally,
    variation_count: variations.count(),
    survivor_count: survivors.size,
  }
}

fn search(take sieve: Sieve, variations: Variations, most_tried: Int) -> (List<Catch>, Tally) {
  variations.each_while(variation => {
    sieve.add(variation)
    sieve.tally.tried < most_tried and not sieve.living.is_empty()
  })

  sieve.judge()
  (sieve.catches, sieve.tally)
}

// Goes from first to last, and drops a variation if others that haven't been dropped catch all that
// it does. No later one has been dropped by then. So it stays just if it's the last to catch some
// survivor that the earlier ones which stayed all miss, and nothing has to list all that it
// catches.
fn without_needless(subject: Subject, kept: [Catch]) -> List<Suggestion> {
  caught = kept.flat_map(each => each.mutants).sorted()
  var backward = Sieve.new(subject, caught), staying = Sieve.new(subject, caught)
  for each in reverse kept { backward.add(each.variation) }
  backward.judge()

  for last in reverse backward.catches {
    // If it's both the first and the last to catch a survivor, there's no need to wait for a batch.
    first = kept[kept.size - last.tally.tried]
    if not overlap(last.mutants, first.mutants) {
      staying.judge()
      if not overlap(last.mutants, staying.living) { continue }
    }

    staying.add(last.variation)
  }

  staying.judge()
  if not staying.living.is_empty() { panic("a survivor has lost the test that caught it") }
  staying.catches.map(each => Suggestion { variation: each.variation, caught: each.mutants })
}

fn overlap(ids: [MutantId], rising: [MutantId]) -> Bool {
  ids.any(id => rising.get(rising.partition_point(other => other < id)) == id)
}

// Visits each suggestion with its test. Tests may be large, so only one is in memory at a time.
pub fn Suggestions.each_test<E>(self, visit: fn(Suggestion, Case) fails E) {
  var scribe = @subject.scribe()
  for suggestion in @tests {
    inputs = suggestion.variation.inputs(@subject.cases)
    test = scribe.test_for(inputs, @subject.step_limit) catch _ {
      panic("the unchanged program no longer halts on a variation")
    }

    visit(suggestion, test)
  }
}
