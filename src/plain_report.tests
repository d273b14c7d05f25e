// The plain way to write the report's tables of mutants, for other tests to compare with.
import unicode
import ./bytecode { Address, Instruction, Operand, Program }
import ./cases { Case }
import ./plain_mutation
import ./report
import ./verdicts { Verdict }

table Class     | title: Str                            | columns: [Str] {
  caught        | "Caught"                              | ["test", "how"]
  unnoticed     | "Survived, changed a value unnoticed" | ["first changed in"]
  never_changed | "Survived, never changed a value"     | []
  never_reached | "Survived, never reached"             | []
}

table class_of(verdict: Verdict) -> Class {
  :caught(_, _)  => :caught
  :unnoticed(_)  => :unnoticed
  :never_changed => :never_changed
  :never_reached => :never_reached
}

pub fn tables(program: Program, cases: [Case], verdicts: [Verdict]) -> Text {
  mutants = plain_mutation.invent(program.code)
  var text = ""
  for class in Class.all {
    var heading: List<Text> = ["line", "original", "mutant"]
    for column in class.columns { heading.push(column) }
    var rows: List<List<Text>> = [heading]
    for id, verdict in verdicts {
      if class_of(verdict) != class { continue }
      mutant = mutants[id]
      cells: List<Text> = [
        "{program.sources[mutant.address].line}",
        show(program, mutant.address, program.code[mutant.address]),
        show(program, mutant.address, mutant.instruction),
      ]
      rows.push(cells + evidence(cases, verdict))
    }

    if rows.size > 1 {
      text.add("{class.title}\n{unicode.format_table(rows, [:right])}\n")
    }
  }

  text
}

fn evidence(cases: [Case], verdict: Verdict) -> List<Text> {
  match verdict {
    :caught(case, ending) => [cases[case].name, report.describe(ending)]
    :unnoticed(case) => [cases[case].name]
    :never_changed | :never_reached => []
  }
}

fn show(program: Program, address: Address, instruction: Instruction) -> Text {
  fields = instruction.opcode.shape.fields.map(field => match field {
    :destination => copy program.register_names[instruction.destination]
    :first => show_operand(program, instruction.first)
    :second => show_operand(program, instruction.second)
    :label => copy program.sources[address].label
  })

  "{instruction.opcode.name} {fields.join(", ")}".trim()
}

fn show_operand(program: Program, operand: Operand) -> Text {
  if operand.is_constant() {
    "{operand.constant}"
  } else {
    program.register_names[operand.register]
  }
}
