// Finds the first of a series of variations that catches each of some mutants.
//
// The variations are judged in batches, by the same analysis as any tests. A batch is then dropped,
// along with the mutants that it caught.
import ./analysis
import ./bytecode { Program }
import ./cases { Case }
import ./machine { StepLimit }
import ./mutation { MutantId, Mutants }
import ./recording { Setup }
import ./scribe { Scribe }
import ./variations { Variation }

// `cases` are the tests that are varied, and `mutants` are all of the program's.
pub data Subject {
  program: read Program,
  cases: [Case],
  mutants: read Mutants,
  step_limit: StepLimit,
}

pub fn Subject.scribe(self) -> Scribe { Scribe.new(Setup.new(@program, @mutants, @step_limit)) }

pub data Tally { tried: Int = 0, skipped: Int = 0 }

// A variation, the tally just after its turn, and the mutants that it was the first to catch.
pub data Catch { variation: Variation, tally: Tally, mutants: List<MutantId> = [] }

// A batch's weight is in steps. Its limit bounds the memory, and also the time that's wasted on
// variations after the one that catches the last mutant.
const most_weight = 1_000_000
const word_weight = 16
const words_per_case = 32

pub type Sieve {
  subject: Subject,
  scribe: Scribe,
  batch_weight: StepLimit,
  // These two leave out what the batch may catch.
  pub readonly living: List<MutantId>,  // In rising order.
  pub readonly catches: List<Catch> = [],
  pub readonly tally: Tally = Tally {},
  batch: List<Case> = [],
  pending: List<Catch> = [],  // One for each of the batch's cases.
  weight: Int = 0,
}

pub fn Sieve.new(
  subject: Subject,
  take living: List<MutantId>,
  batch_weight: StepLimit = most_weight,
) -> Sieve {
  Sieve { subject, scribe: subject.scribe(), batch_weight, living }
}

// Gives a variation its turn. Once every mutant is caught, it's ignored and isn't counted.
pub fn Sieve.add(edit self, variation: Variation) {
  if @living.is_empty() { return }

  // The batch may catch every mutant, and then a long run would be for nothing.
  step_limit = @subject.step_limit
  limit = if @batch.is_empty() { step_limit } else { min(step_limit, @batch_weight) }
  inputs = variation.inputs(@subject.cases)
  odometer = @scribe.odometer()
  test: Case? = @scribe.test_for(inputs, limit) catch ending {
    if ending == :out_of_steps and limit < step_limit {
      @judge()
      return @add(variation)
    }

    none
  }

  words = words_per_case + inputs.size + (test?.outputs.size else 0)
  @weight += @scribe.odometer() - odometer + word_weight * words
  @tally.tried += 1
  if take test is some(case) {
    @batch.push(case)
    @pending.push(Catch { variation, tally: @tally })
  } else {
    @tally.skipped += 1
  }

  if @weight >= @batch_weight { @judge() }
}

// Judges the batch, which brings `living` and `catches` up to date.
pub fn Sieve.judge(edit self) {
  @weight = 0
  if @batch.is_empty() { return }
  Subject { program, mutants, step_limit, .. } = @subject
  results = analysis.analyze_mutants(program, mutants.only(@living), @batch, step_limit) catch _ {
    panic("the unchanged program fails a variation's test")
  }

  for at, id in replace(edit @living, []) {
    if results.verdicts.get(at) is :caught(case, _) {
      @pending[case].mutants.push(id)
    } else {
      @living.push(id)
    }
  }

  for each in replace(edit @pending, []) {
    if each.mutants.is_empty() { continue }
    @catches.push(each)
    if @living.is_empty() { @tally = each.tally }
  }

  @batch.clear()
}
