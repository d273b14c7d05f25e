// Words the results for a person to read.
import unicode
import ./analysis { Analysis }
import ./audit { Mismatch }
import ./bytecode { Program }
import ./cases { Case }
import ./machine { Ending }
import ./verdicts { Verdict }
import ./mutation { Mutant }

table Class     | title: Str                            | columns: [Str] {
  caught        | "Caught"                              | ["test", "how"]
  unnoticed     | "Survived, changed a value unnoticed" | ["first changed in"]
  never_changed | "Survived, never changed a value"     | []
  never_reached | "Survived, never reached"             | []
}

table class_of(verdict: Verdict) -> Class {
  :caught(_, _)  => :caught
  :unnoticed(_)  => :unnoticed
  :never_changed => :never_changed
  :never_reached => :never_reached
}

pub data Report { program: read Program, cases: [Case], analysis: read Analysis }

pub fn Report.text(self, survivors_only: Bool) -> Text {
  var text = ""
  for class in Class.all {
    if survivors_only and class == :caught { continue }
    if @count(class) > 0 { text.add("{class.title}\n{@mutant_table(class)}\n") }
  }

  text + @totals() + "\n" + @savings()
}

pub fn describe(ending: Ending) -> Text {
  match ending {
    :passed => "passed"
    :wrong_output(printed, expected) => "printed {printed}, not {expected}"
    :extra_output(printed) => "printed an extra {printed}"
    :missing_output(expected) => "halted before printing {expected}"
    :crashed(fault) => "crashed: {fault.message}"
    :out_of_steps => "ran out of steps"
  }
}

pub fn Report.describe_mismatch(self, mismatch: Mismatch) -> Text {
  match mismatch {
    :verdict(id) => {
      Mutant { address, instruction } = @analysis.mutants[id]
      "the mutant '{@program.show(address, instruction)}' on line "
        + "{@program.sources[address].line} gets another verdict when it runs alone"
    }
    :steps_alone(steps) => "running alone took {steps} steps, not {@analysis.steps_alone}"
  }
}

fn Report.count(self, class: Class) -> Int {
  @analysis.verdicts.count(verdict => class_of(verdict) == class)
}

fn Report.mutant_table(self, class: Class) -> Text {
  var heading: List<Text> = ["line", "original", "mutant"]
  for column in class.columns { heading.push(column) }
  var rows: List<List<Text>> = [heading]
  for id, verdict in @analysis.verdicts {
    if class_of(verdict) != class { continue }
    mutant = @analysis.mutants[id]
    cells: List<Text> = [
      "{@program.sources[mutant.address].line}",
      @program.show(mutant.address, @program.code[mutant.address]),
      @program.show(mutant.address, mutant.instruction),
    ]
    rows.push(cells + @evidence(verdict))
  }

  unicode.format_table(rows, [:right])
}

fn Report.evidence(self, verdict: Verdict) -> List<Text> {
  match verdict {
    :caught(case, ending) => [@cases[case].name, describe(ending)]
    :unnoticed(case) => [@cases[case].name]
    :never_changed | :never_reached => []
  }
}

fn Report.totals(self) -> Text {
  total = @analysis.mutants.size
  var rows: List<List<Text>> = [count_row("Tests", @cases.size), count_row("Mutants", total)]
  for class in Class.all { rows.push(share_row(class.title, @count(class), total)) }
  unicode.format_table(rows, [:left, :right, :right])
}

fn Report.savings(self) -> Text {
  Analysis { work, steps_alone, .. } = @analysis
  rows: List<List<Text>> = [
    count_row("Steps if each mutant ran alone", steps_alone),
    count_row("Steps run", work.steps),
    share_row("Steps saved", steps_alone - work.steps, steps_alone),
    count_row("Previews of a mutant's instruction", work.previews),
    count_row("Machines split off", work.forks),
  ]
  unicode.format_table(rows, [:left, :right, :right])
}

fn count_row(title: Str, count: Int) -> List<Text> { [title, count.with_commas()] }

fn share_row(title: Str, part: Int, whole: Int) -> List<Text> {
  var row = count_row(title, part)
  if whole > 0 { row.push(percent(part, whole)) }
  row
}

// It rounds down, so that 100.0% always means all.
fn percent(part: Int, whole: Int) -> Text {
  require 0 <= part <= whole, whole > 0

  tenths = Int(i128(part) * 1000 / whole)
  "{tenths / 10}.{tenths % 10}%"
}

test percent {
  0, 7                             => "0.0%"
  2, 3                             => "66.6%"
  99_999, 100_000                  => "99.9%"
  Int.max_value(), Int.max_value() => "100.0%"
}
