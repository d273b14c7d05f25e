// Finds the first of a series of variations that catches each of some mutants.
//
// It takes them one at a time, on one core. Most of the work is in running the original, so more
// cores would have to try variations ahead, and one of those might be needless and never halt.
import ./bytecode { Program }
import ./cases { Case }
import ./lineup { RiderSet }
import ./machine { StepLimit }
import ./mutation { MutantId, Mutants }
import ./scribe { Scribe }
import ./setup { Setup }
import ./tester { Tester }
import ./variations { Variation }

// `cases` are the tests that are varied, and `mutants` are all of the program's.
pub data Subject {
  program: read Program,
  cases: [Case],
  mutants: read Mutants,
  step_limit: StepLimit,
}

fn Subject.setup(self) -> Setup { Setup.new(@program, @mutants, @step_limit) }

pub fn Subject.scribe(self) -> Scribe { Scribe.new(@setup()) }

pub data Tally { tried: Int = 0, skipped: Int = 0 }

// A variation that was the first to catch these mutants, which are in rising order.
pub data Catcher { variation: Variation, mutants: List<MutantId> }

pub type Sieve {
  subject: Subject,
  scribe: Scribe,
  tester: Tester,
  pub readonly living: Set<MutantId>,
  pub readonly catchers: List<Catcher> = [],
  pub readonly tally: Tally = Tally {},
}

pub fn Sieve.new(subject: Subject, ids: [MutantId]) -> Sieve {
  from subject

  living = Set.of(ids)
  var riders = List.filled(subject.program.code.size, RiderSet(0))
  for address, edit set in riders {
    for rider in 0..subject.mutants.at(address).size {
      if living.has(subject.mutants.first_id(address) + rider) { set |= lineup.only(rider) }
    }
  }

  Sieve { subject, scribe: subject.scribe(), tester: Tester.new(subject.setup(), riders), living }
}

// Gives a variation its turn. Once every mutant is caught, it's ignored and isn't counted.
pub fn Sieve.add(edit self, variation: Variation) {
  if @living.is_empty() { return }
  @tally.tried += 1
  mutants = @caught_by(variation.inputs(@subject.cases)) catch _ {
    @tally.skipped += 1
    return
  }

  @drop(mutants)
  if not mutants.is_empty() { @catchers.push(Catcher { variation, mutants }) }
}

// The living mutants that a test with these inputs would catch, in rising order. They stay living.
// It fails with the ending if the unchanged program crashes or runs out of steps.
pub fn Sieve.caught_by(edit self, inputs: [Int]) -> List<MutantId> {
  test = @scribe.test_for(inputs, @subject.step_limit)
  found = @tester.run(@subject.setup(), test) catch _ {
    panic("the unchanged program fails a variation's test")
  }

  var mutants = List<MutantId>()
  for each in found {
    var rest = each.mutants
    while lineup.pop_lowest(edit rest) is some(rider) {
      mutants.push(@subject.mutants.first_id(each.address) + rider)
    }
  }

  mutants.sort()
  mutants
}

// Stops looking for these mutants.
pub fn Sieve.drop(edit self, ids: [MutantId]) {
  for id in ids {
    address = @subject.mutants.get(@subject.program.code, id).address
    @tester.drop(@subject.setup(), address, lineup.only(id - @subject.mutants.first_id(address)))
    _ = @living.swap_remove(id)
  }
}

// Lists each mutant under the last variation that catches it. They come from last to first.
pub fn Subject.last_catchers(self, kept: [Catcher], ids: [MutantId]) -> List<Catcher> {
  var sieve = Sieve.new(self, ids)
  for each in reverse kept { sieve.add(each.variation) }
  sieve.catchers
}
