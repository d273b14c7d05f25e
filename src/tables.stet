// The report's tables, which list the mutants of each class. They can take many megabytes, so
// they're measured first, and then written a chunk at a time.
import parallel
import unicode
import ./analysis { Analysis }
import ./bytecode { Address, Program }
import ./cases { Case }
import ./machine { Ending }
import ./mutation { Change }
import ./verdicts { Verdict }

pub table Class | title: Str {
  caught        | "Caught"
  unnoticed     | "Survived, changed a value unnoticed"
  never_changed | "Survived, never changed a value"
  never_reached | "Survived, never reached"
}

table class_of(verdict: Verdict) -> Class {
  :caught(_, _)  => :caught
  :unnoticed(_)  => :unnoticed
  :never_changed => :never_changed
  :never_reached => :never_reached
}

pub fn add_description(edit text: Text, ending: Ending) {
  match ending {
    :passed => text.add("passed")
    :wrong_output(printed, expected) => text.add("printed {printed}, not {expected}")
    :extra_output(printed) => text.add("printed an extra {printed}")
    :missing_output(expected) => text.add("halted before printing {expected}")
    :crashed(fault) => text.add("crashed: {fault.message}")
    :out_of_steps => text.add("ran out of steps")
  }
}

// A test's name as it's safe to print, and its width in a terminal. The other cells are all ASCII.
data Name { text: Text, width: Int }

fn Name.new(name: Str) -> Name {
  if name.bytes.all(byte => byte is ' '..='~') { return Name { text: name, width: name.size } }
  row: List<Text> = [name]
  text: Text = unicode.format_table([row], []).trim_suffix("\n")
  Name { width: unicode.display_width(text), text }
}

pub fn shown_name(name: Str) -> Text { Name.new(name).text }

// The number of a table's rows, and the widths of its columns, which start as the headings'.
data Layout { rows: Int = 0, line: Int = 4, original: Int = 8, mutant: Int = 6, test: Int = 4 }

fn Layout.join(self, other: Layout) -> Layout {
  Layout {
    rows: @rows + other.rows,
    line: max(@line, other.line),
    original: max(@original, other.original),
    mutant: max(@mutant, other.mutant),
    test: max(@test, other.test),
  }
}

// A chunk has the rows of this many instructions.
const chunk_size = 128
const chunks_at_once = 8

pub type Tables {
  program: read Program,
  analysis: read Analysis,
  names: List<Name>,
  layouts: [Layout; 4] = [Layout {}; 4],  // One for each Class.
}

pub fn Tables.new(program: Program, cases: [Case], analysis: Analysis) -> Tables {
  var tables = Tables { program, analysis, names: cases.map(case => Name.new(case.name)) }
  chunks = parallel.filled_by(tables.chunk_count(), number => tables.measure(number))
  for layouts in chunks {
    for class, layout in layouts { tables.layouts[class] = tables.layouts[class].join(layout) }
  }

  tables
}

pub fn Tables.count(self, class: Class) -> Int { @layouts[Int(class)].rows }

fn Tables.chunk_count(self) -> Int { @program.code.size.ceil_div(chunk_size) }

// The cells that the mutants of one instruction share.
data Shared { address: Address = 0, line: Text = "", opcode: Str = "", fields: Text = "" }

fn Shared.original_size(self) -> Int { @opcode.size + @fields.size }

// Calls `visit` for each of a chunk's mutants that's in this class, or in any if that's none.
inline fn Tables.each_row(self, number: Int, class: Class?, visit: fn(Shared, Change, Verdict)) {
  mutants = @analysis.mutants
  var cells = Shared {}
  for address in number * chunk_size..min((number + 1) * chunk_size, @program.code.size) {
    first_id = mutants.first_id(address)
    var is_ready = false
    for rider, change in mutants.at(address) {
      verdict = @analysis.verdicts.get(first_id + rider)
      if class is some(wanted) and class_of(verdict) != wanted { continue }
      if not is_ready {
        (cells.address, cells.opcode) = (Address(address), @program.code[address].opcode.name)
        cells.line.clear()
        cells.line.add_int(@program.sources[address].line)
        cells.fields.clear()
        @program.add_fields(edit cells.fields, cells.address, @program.code[address])
        is_ready = true
      }

      visit(cells, change, verdict)
    }
  }
}

inline fn Tables.add_mutant(self, edit text: Text, cells: Shared, change: Change) {
  text.add(change.opcode.name)
  if change.keeps_fields() {
    text.add(cells.fields)
  } else {
    @program.add_fields(edit text, cells.address, change.apply(@program.code[cells.address]))
  }
}

fn Tables.measure(self, number: Int) -> [Layout; 4] {
  var layouts = [Layout {}; 4], mutant = ""
  @each_row(number, none, (cells, change, verdict) => {
    mutant.clear()
    @add_mutant(edit mutant, cells, change)
    test = if verdict is :caught(case, _) { @names[case].width } else { 0 }
    edit layout = layouts[Int(class_of(verdict))]
    layout = layout.join(Layout {
      rows: 1,
      line: cells.line.size,
      original: cells.original_size(),
      mutant: mutant.size,
      test,
    })
  })

  layouts
}

// Writes nothing if the class is empty.
pub fn Tables.write<E>(self, class: Class, print: fn([u8]) fails E) {
  if @count(class) == 0 { return }
  layout = @layouts[Int(class)]
  print("{class.title}\n{heading(class, layout)}\n")
  blanks = " ".repeat(max(max(layout.line, layout.original), max(layout.mutant, layout.test)) + 2)
  var chunks = List<Text>.filled(chunks_at_once, "")
  for first in 0..@chunk_count() by chunks_at_once {
    chunks.parallel_each((number, edit text) => {
      text.clear()
      @add_rows(edit text, first + number, class, blanks)
    })

    for text in chunks { print(text) }
  }

  print("\n")
}

fn heading(class: Class, layout: Layout) -> Text {
  start = "{"line".pad_start(layout.line)}  {"original".pad_end(layout.original)}  "
  mutant = "mutant".pad_end(layout.mutant)
  match class {
    :caught => "{start}{mutant}  {"test".pad_end(layout.test)}  how"
    :unnoticed => "{start}{mutant}  first changed in"
    :never_changed | :never_reached => "{start}mutant"
  }
}

fn Tables.add_rows(self, edit text: Text, number: Int, class: Class, blanks: Str) {
  layout = @layouts[Int(class)]
  @each_row(number, class, (cells, change, verdict) => {
    text.add(blanks[..layout.line - cells.line.size])
    text.add("{cells.line}  {cells.opcode}{cells.fields}")
    text.add(blanks[..layout.original + 2 - cells.original_size()])
    mutant_end = text.size + layout.mutant + 2
    @add_mutant(edit text, cells, change)
    gap = blanks[..mutant_end - text.size]
    match verdict {
      :caught(case, ending) => {
        name = @names[case]
        text.add("{gap}{name.text}{blanks[..layout.test + 2 - name.width]}")
        add_description(edit text, ending)
      }
      :unnoticed(case) if not @names[case].text.is_empty() => text.add("{gap}{@names[case].text}")
      else => {}
    }

    text.push('\n')
  })
}
