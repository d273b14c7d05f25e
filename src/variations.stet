// The variations of the tests, in the order in which --suggest tries them. There may be billions,
// so each is worked out when its turn comes.
import ./bytecode { Instruction }
import ./cases { Case }
import ./numbers { Numbers }

// One of the tests, with one of its inputs changed to this value. Positions count from 0.
pub data Variation { case: Size, input: Size, value: Int }

pub fn Variation.inputs(self, cases: [Case]) -> List<Int> {
  var inputs = cases[@case].inputs.list()
  inputs[@input] = @value
  inputs
}

// `landmarks` has the listing's constants and their neighbors, in rising order with no repeats.
pub type Variations { cases: [Case], landmarks: List<Int> }

pub fn Variations.new(code: [Instruction], cases: [Case]) -> Variations {
  var landmarks = List<Int>()
  for instruction in code {
    for field in instruction.opcode.shape.fields {
      if field is not :first | :second { continue }
      operand = if field == :first { instruction.first } else { instruction.second }
      if not operand.is_constant() { continue }
      for nudge in -1..=1 {
        if operand.constant.checked_add(nudge) is some(value) { landmarks.push(value) }
      }
    }
  }

  landmarks.sort()
  landmarks.dedup()
  Variations { cases, landmarks }
}

pub fn Variations.count(self) -> Int {
  @cases.sum(case => case.inputs.list().sum(input => Values.new(@landmarks, input).count()))
}

// Visits each in turn, until `visit` returns false.
pub fn Variations.each_while(self, visit: fn(Variation) -> Bool) {
  var varied = List<Size>()
  for index, case in @cases {
    if case.inputs.get(0) is not none { varied.push(index) }
  }

  // At most, an input has every landmark and its own two neighbors.
  for round in 0..@landmarks.size + 2 {
    for case in varied {
      for input, present in @cases[case].inputs.list() {
        value = Values.new(@landmarks, present).get(round) else continue
        if not visit(Variation { case, input, value }) { return }
      }
    }
  }
}

// An input's other values: its neighbors, and then the landmarks that lie beyond those.
type Values { present: Int, nudges: [Int], below: [Int], above: [Int] }

const both_ways: [Int] = [-1, 1]

fn Values.new(landmarks: [Int], present: Int) -> Values {
  first = if present == Int.min_value() { 1 } else { 0 }
  end = if present == Int.max_value() { 1 } else { 2 }
  Values {
    present,
    nudges: both_ways[first..end],
    below: landmarks[..landmarks.partition_point(value => i128(present) - value > 1)],
    above: landmarks[landmarks.partition_point(value => i128(value) - present <= 1)..],
  }
}

fn Values.count(self) -> Int { @nudges.size + @below.size + @above.size }

// The nearest value is at 0, and the lower comes first on a tie.
fn Values.get(self, position: Size) -> Int? {
  if position >= @count() { return none }
  if @nudges.get(position) is some(nudge) { return @present + nudge }

  // This many landmarks come before it. The search finds how many of those are from below.
  earlier = position - @nudges.size
  var low = max(earlier - @above.size, 0), high = min(earlier, @below.size)
  while low < high {
    middle = (low + high) / 2
    if @is_lower_next(middle, earlier - 1 - middle) { low = middle + 1 } else { high = middle }
  }

  if @is_lower_next(low, earlier - low) {
    @below[@below.size - 1 - low]
  } else {
    @above[earlier - low]
  }
}

// Whether a landmark from below is next, once this many from each side have had their turn.
fn Values.is_lower_next(self, from_below: Int, from_above: Int) -> Bool {
  lower = @below.get(@below.size - 1 - from_below) else return false
  higher = @above.get(from_above) else return true
  i128(@present) - lower <= i128(higher) - @present
}
