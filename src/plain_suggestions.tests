// The plain way to suggest tests, by the rules in README.md and NOTES.md, for other tests to
// compare with.
import random { Rng }
import ./bytecode { Instruction, Program }
import ./cases { Case }
import ./generated
import ./machine { StepLimit }
import ./mutation { MutantId }
import ./numbers { Numbers }
import ./plain { State }
import ./plain_mutation
import ./plain_variations
import ./variations { Variation }

// The program passes each of the cases.
pub data Example { program: Program, cases: List<Case>, step_limit: StepLimit }

// The limit is near what the longest test needs, so that some variations run out of steps.
pub fn Example.random(edit rng: Rng) -> Example {
  loop {
    program = generated.program(edit rng)
    var tests = List<Case>(), longest = 0
    for number in 0..rng.between(1, 3) {
      var case = Case { ..generated.unrecorded_case(edit rng), name: "suggested {2 * number}" }
      steps = plain.record_halting(program.code, edit case, 40) else continue
      longest = max(longest, steps)
      tests.push(case)
    }

    if longest > 0 {
      return Example { program, cases: tests, step_limit: longest + rng.below(3) * rng.below(12) }
    }
  }
}

fn passes(code: [Instruction], case: Case, step_limit: Int) -> Bool {
  var state = State {}
  for _ in 0..step_limit {
    instruction = code.get(state.at) else return false
    if state.step(instruction, case) is some(ending) { return ending == :passed }
  }

  false
}

// Those of these mutants that fail the test when they run alone.
fn Example.caught_by(self, case: Case, ids: [MutantId]) -> List<MutantId> {
  mutants = plain_mutation.invent(@program.code)
  ids.filter(id => {
    var code = copy @program.code
    code[mutants[id].address] = mutants[id].instruction
    not passes(code, case, @step_limit)
  })
}

pub fn Example.survivors(self) -> List<MutantId> {
  all = List.filled_by(plain_mutation.invent(@program.code).size, id => MutantId(id))
  all.filter(id => @cases.all(case => @caught_by(case, [id]).is_empty()))
}

// `caught` has every survivor that it catches.
pub data Kept { variation: Variation, caught: List<MutantId> }
pub data Search { kept: List<Kept> = [], tried: Int = 0, skipped: Int = 0 }

pub fn Example.search(self, most_tried: Int) -> Search {
  survivors = @survivors()
  var search = Search {}, seen = Set<MutantId>()
  for variation in plain_variations.list(@program, @cases) {
    if search.tried == most_tried or seen.size == survivors.size { break }
    search.tried += 1
    var case = Case { name: "", inputs: Numbers.of(variation.inputs(@cases)), outputs: [] }
    if plain.record_halting(@program.code, edit case, @step_limit) is none {
      search.skipped += 1
      continue
    }

    caught = @caught_by(case, survivors)
    if caught.any(id => not seen.has(id)) { search.kept.push(Kept { variation, caught }) }
    seen.extend(caught)
  }

  search
}

// Leaves each survivor only with the first that catches it.
pub fn first_catches(kept: [Kept]) -> List<Kept> {
  List.filled_by(kept.size, at => Kept {
    ..kept[at],
    caught: kept[at].caught.filter(id => not kept[..at].any(earlier => earlier.caught.has(id))),
  })
}

pub fn without_needless(take kept: List<Kept>) -> List<Kept> {
  var at = 0
  while at < kept.size {
    others = kept[..at] + kept[at + 1..]
    if kept[at].caught.all(id => others.any(other => other.caught.has(id))) {
      _ = kept.remove(at)
    } else {
      at += 1
    }
  }

  kept
}

// The test with these inputs, and how many of them the unchanged program reads.
fn Example.test_of(self, inputs: [Int]) -> (Case, Int) {
  blank = Case { name: "", inputs: Numbers.of(inputs), outputs: [] }
  case = plain.record(@program.code, blank, @step_limit)
  (history, _) = plain.run(@program.code, case, @step_limit)
  (case, history[history.size - 1].inputs_read)
}

// The inputs that each test is printed with. They end at the last one that's read or changed, and
// get one more for as long as the lists would be wrong or some test would be needless.
pub fn Example.printed_inputs(self, take kept: List<Kept>) -> List<List<Int>> {
  survivors = @survivors()
  lists = first_catches(kept)
  List.filled_by(kept.size, at => {
    variation = kept[at].variation
    inputs = variation.inputs(@cases)
    var count = max(@test_of(inputs).1, variation.input + 1)
    loop {
      kept[at].caught = @caught_by(@test_of(inputs[..count]).0, survivors)
      if first_catches(kept) == lists and without_needless(kept) == kept { break }
      count += 1
    }

    copy inputs[..count]
  })
}
