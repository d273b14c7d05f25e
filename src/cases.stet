// Reads test cases, each of which is a line such as "small transfer: 1500 2 -> 25".
import ./syntax { Line }

// A program passes if, given these inputs, it prints exactly these outputs and halts.
pub data Case { name: Text, inputs: List<Int>, outputs: List<Int> }

pub fn parse(file: Str) -> List<Case> {
  var cases = List<Case>(), names = Set<Text>()
  for line in syntax.meaningful_lines(file) {
    case = parse_case(line)
    if names.has(case.name) {
      fail line.error("there's already a test named '{case.name}'")
    }

    names.add(case.name)
    cases.push(case)
  }

  cases
}

const usage = "expected 'NAME: INPUTS -> OUTPUTS'"

fn parse_case(line: Line) -> Case {
  (name, some(numbers)) = line.text.cut_last(':') else fail line.error(usage)
  (inputs, some(outputs)) = numbers.cut_text("->") else fail line.error(usage)
  if name.is_blank() { fail line.error(usage) }
  Case {
    name: name.trim(),
    inputs: inputs.words().map(word => line.integer(word)),
    outputs: outputs.words().map(word => line.integer(word)),
  }
}
