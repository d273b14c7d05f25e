// Words the results for a person to read.
import unicode
import ./analysis { Analysis }
import ./audit { Mismatch }
import ./bytecode { Program }
import ./cases { Case }
import ./machine { Ending }
import ./mutation { Mutant }
import ./tables { Class, Tables }

pub data Report { program: read Program, cases: [Case], analysis: read Analysis }

pub fn Report.write<E>(self, survivors_only: Bool, print: fn([u8]) fails E) {
  listed = Tables.new(@program, @cases, @analysis)
  for class in Class.all {
    if not (survivors_only and class == :caught) { listed.write(class, print) }
  }

  print("{@totals(listed)}\n{@savings()}")
}

pub fn describe(ending: Ending) -> Text {
  var text = ""
  tables.add_description(edit text, ending)
  text
}

pub fn Report.describe_mismatch(self, mismatch: Mismatch) -> Text {
  match mismatch {
    :original_fails(case) =>
      "the unchanged program fails the test '{@cases[case].name}' when it runs alone"
    :verdict(id) => {
      Mutant { address, instruction } = @analysis.mutants.list(@program.code)[id]
      "the mutant '{@program.show(address, instruction)}' on line "
        + "{@program.sources[address].line} gets another verdict when it runs alone"
    }
    :steps_alone(steps) => "running alone took {steps} steps, not {@analysis.steps_alone}"
  }
}

fn Report.totals(self, listed: Tables) -> Text {
  total = @analysis.mutants.count()
  var rows: List<List<Text>> = [count_row("Tests", @cases.size), count_row("Mutants", total)]
  for class in Class.all {
    rows.push(share_row(class.title, listed.count(class), total))
  }

  unicode.format_table(rows, [:left, :right, :right])
}

fn Report.savings(self) -> Text {
  Analysis { work, steps_alone, .. } = @analysis
  rows: List<List<Text>> = [
    count_row("Steps if each mutant ran alone", steps_alone),
    count_row("Steps run", work.steps),
    share_row("Steps saved", steps_alone - work.steps, steps_alone),
    count_row("Previews of a mutant's instruction", work.previews),
    count_row("Machines split off", work.forks),
  ]
  unicode.format_table(rows, [:left, :right, :right])
}

fn count_row(title: Str, count: Int) -> List<Text> { [title, count.with_commas()] }

fn share_row(title: Str, part: Int, whole: Int) -> List<Text> {
  var row = count_row(title, part)
  if whole > 0 { row.push(percent(part, whole)) }
  row
}

// It rounds down, so that 100.0% always means all.
fn percent(part: Int, whole: Int) -> Text {
  require 0 <= part <= whole, whole > 0

  tenths = Int(i128(part) * 1000 / whole)
  "{tenths / 10}.{tenths % 10}%"
}

test percent {
  0, 7                             => "0.0%"
  2, 3                             => "66.6%"
  99_999, 100_000                  => "99.9%"
  Int.max_value(), Int.max_value() => "100.0%"
}
