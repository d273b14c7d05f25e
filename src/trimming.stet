// Leaves out the inputs of suggested tests that the unchanged program never reads.
//
// A mutant may read further than the original, and it crashes if those inputs are gone. So a
// shorter test catches all that the whole one does, and perhaps more. A test keeps enough inputs
// that it catches no survivor that's listed later or not at all, and makes no other test needless.
import ./cases { Case }
import ./mutation { MutantId }
import ./sieve { Catcher, Sieve, Subject }
import ./variations { Variation }

// A test with the first inputs of a variation. It lists the survivors that it catches and no
// earlier one does.
pub data Suggestion { variation: Variation, input_count: Size, mutants: List<MutantId> }
  where variation.input < input_count

pub fn Suggestion.inputs(self, cases: [Case]) -> List<Int> {
  // They're the first inputs of the variation, in order, and include the one that was changed.
  claim result.size == @input_count and result.get(@variation.input) == @variation.value
  claim every at, word in result {
    at == @variation.input or cases[@variation.case].inputs.item(at) == word
  }

  copy @variation.inputs(cases)[..@input_count]
}

fn Suggestion.is_whole(self, cases: [Case]) -> Bool {
  cases[@variation.case].inputs.get(@input_count) is none
}

// Shortens the tests from first to last.
pub fn trimmed(subject: Subject, survivors: [MutantId], tests: [Catcher]) -> List<Suggestion> {
  cut = cut_short(subject, tests)
  if cut.all(test => test.is_whole(subject.cases)) { return cut }

  // Each test is needed, so it's both the first and the last to catch some survivors.
  last_catchers = subject.last_catchers(tests, tests.flat_map(test => test.mutants)).reversed()
  var trimmer = Trimmer.new(subject.cases, Sieve.new(subject, survivors))
  List.filled_by(tests.size, at => {
    witnesses = Set.of(tests[at].mutants).intersection(Set.of(last_catchers[at].mutants))
    trimmer.settle(cut[at], witnesses)
  })
}

// Ends each test at the last input that's read or changed, whatever it then catches.
fn cut_short(subject: Subject, tests: [Catcher]) -> List<Suggestion> {
  var scribe = subject.scribe()
  tests.map(test => {
    Catcher { variation, mutants } = test
    read_count = scribe.inputs_read(variation.inputs(subject.cases), subject.step_limit) catch _ {
      panic("the unchanged program no longer halts on a variation")
    }

    Suggestion { variation, input_count: max(read_count, variation.input + 1), mutants }
  })
}

// A test is needed so long as it has a *witness*, which is a survivor that no other test catches.
// The sieve looks for the witnesses of the tests so far, and the survivors that those don't catch.
type Trimmer {
  cases: [Case],
  sieve: Sieve,
  owners: Map<MutantId, Size> = Map(),  // The position of each witness's test.
  witness_counts: List<Int> = [],
}

// The sieve has to be looking for every survivor.
fn Trimmer.new(cases: [Case], take sieve: Sieve) -> Trimmer { Trimmer { cases, sieve } }

// Gives the next test back any inputs that it can't do without. `witnesses` are those that it has
// while every test is whole.
fn Trimmer.settle(edit self, cut: Suggestion, witnesses: Set<MutantId>) -> Suggestion {
  @sieve.drop(cut.mutants.filter(id => not witnesses.has(id)))
  (input_count, taken) = @shortest(cut.variation.inputs(@cases), cut.input_count, witnesses)

  @sieve.drop(taken)
  for id in taken { @witness_counts[@owners[id]] -= 1 }
  for id in witnesses { @owners[id] = @witness_counts.size }
  @witness_counts.push(witnesses.size)
  Suggestion { ..cut, input_count }
}

// Returns how many inputs the test has to keep, and the earlier tests' witnesses that it then
// catches. It's a binary search that begins with the fewest, as that's nearly always enough.
fn Trimmer.shortest(
  edit self,
  inputs: [Int],
  fewest: Size,
  witnesses: Set<MutantId>,
) -> (Size, List<MutantId>) {
  var low = fewest, high = inputs.size, count = fewest, taken = List<MutantId>()
  while low < high {
    caught = @sieve.caught_by(inputs[..count]) catch _ {
      panic("the unchanged program needs an input that it never read")
    }

    others = caught.filter(id => not witnesses.has(id))
    if @can_spare(others) { (high, taken) = (count, others) } else { low = count + 1 }
    count = (low + high) / 2
  }

  (high, taken)
}

// Whether each is a witness of an earlier test, which has another one that's not among them.
fn Trimmer.can_spare(self, ids: [MutantId]) -> Bool {
  var losses = Map<Size, Int>()
  for id in ids { losses.increment(@owners.get(id) else return false) }
  losses.all((owner, loss) => loss < @witness_counts[owner])
}
