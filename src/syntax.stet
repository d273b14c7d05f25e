// What the listing and the file of test cases have in common.

pub data SyntaxError { line: Int, message: Text }

// A line that has more than a comment, which runs from # to the line's end.
pub data Line { number: Int, text: Str }

// A line ends with LF, with CR, or with any number of CRs and then LF.
pub fn meaningful_lines(file: Str) -> List<Line> {
  var lines = List<Line>(), number = 0
  for up_to_lf in file.trim_prefix("\u{feff}").lines() {
    for line in up_to_lf.trim_end().split('\r') {
      number += 1
      if false_end_in(line) is some(name) {
        fail SyntaxError {
          line: number,
          message: "{name} may look like the end of a line, but isn't one",
        }
      }

      text = line.cut('#').0.trim()
      if not text.is_empty() { lines.push(Line { number, text }) }
    }
  }

  lines
}

// Some editors show these as new lines, so a comment could hide what seems to come after it.
const false_ends: [(Str, Str)] = [
  ("\u{85}", "U+0085"),
  ("\u{2028}", "U+2028"),
  ("\u{2029}", "U+2029"),
]

fn false_end_in(line: Str) -> Str? {
  if line.bytes.is_ascii() { return none }
  false_ends.first_where(((end, _)) => line.contains(end))?.1
}

pub fn Line.error(self, message: Str) -> SyntaxError { SyntaxError { line: @number, message } }

pub fn Line.integer(self, word: Str) -> Int {
  word.to_int() else fail @error("'{word}' isn't a whole number that fits in 64 bits")
}
