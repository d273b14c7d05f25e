// Reads test cases, each of which is a line such as "small transfer: 1500 2 -> 25".
import parallel
import ./numbers { Numbers }
import ./syntax { Line }

// A program passes if, given these inputs, it prints exactly these outputs and halts.
pub data Case { name: Text, inputs: Numbers, outputs: List<Int> }

const lines_per_batch = 64

pub fn parse(file: Str) -> List<Case> {
  lines = syntax.meaningful_lines(file)
  batches = lines.chunks(lines_per_batch).list()
  parsed = parallel.map(batches, batch => {
    var words = List<Int>()
    batch.map(line => parse_quickly(line, edit words))
  })

  var cases = List<Case>(), names = Set<Text>()
  cases.reserve_exact(lines.size)
  for batch in take parsed {
    for quick in take batch {
      line = lines[cases.size]
      case = take quick else parse_case(line)
      if names.has(case.name) {
        fail line.error("there's already a test named '{case.name}'")
      }

      names.add(case.name)
      cases.push(case)
    }
  }

  cases
}

// Leaves a line that has a mistake, or odd spacing, to `parse_case`. `words` is scratch space.
fn parse_quickly(line: Line, edit words: List<Int>) -> Case? {
  (name, rest) = line.text.cut(':')
  (before, after) = (try rest).cut('>')
  if name.is_blank() or not numbers.read_into(edit words, try before.strip_suffix("-")) {
    return none
  }

  inputs = Numbers.of(words)
  if not numbers.read_into(edit words, try after) { return none }
  Case { name: name.trim(), inputs, outputs: words }
}

const usage = "expected 'NAME: INPUTS -> OUTPUTS'"

fn parse_case(line: Line) -> Case {
  (name, some(rest)) = line.text.cut_last(':') else fail line.error(usage)
  (inputs, some(outputs)) = rest.cut_text("->") else fail line.error(usage)
  if name.is_blank() { fail line.error(usage) }
  if holds_a_test(name) { fail line.error("there's more than one test on this line") }
  Case {
    name: name.trim(),
    inputs: Numbers.of(inputs.words().map(word => line.integer(word))),
    outputs: outputs.words().map(word => line.integer(word)),
  }
}

// A name may have colons and arrows, but not with what may be inputs between them, even mistyped.
fn holds_a_test(name: Str) -> Bool {
  (_, some(after_colon)) = name.cut(':') else return false
  (between, some(_)) = after_colon.cut_last_text("->") else return false
  between.bytes.any(byte => byte.is_digit())
    or after_colon.split(':').any(part => part.trim_start().starts_with("->"))
}
