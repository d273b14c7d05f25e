// What the listing and the file of test cases have in common.

pub data SyntaxError { line: Int, message: Text }

// A line that has more than a comment, which runs from # to the line's end.
pub data Line { number: Int, text: Str }

// A line ends with LF, with CR, or with any number of CRs and then LF.
pub fn meaningful_lines(file: Str) -> List<Line> {
  var lines = List<Line>(), number = 0
  for up_to_lf in file.trim_prefix("\u{feff}").lines() {
    for line in up_to_lf.trim_end().split('\r') {
      number += 1
      text = line.cut('#').0.trim()
      if not text.is_empty() { lines.push(Line { number, text }) }
    }
  }

  lines
}

pub fn Line.error(self, message: Str) -> SyntaxError { SyntaxError { line: @number, message } }

pub fn Line.integer(self, word: Str) -> Int {
  word.to_int() else fail @error("'{word}' isn't a whole number that fits in 64 bits")
}
