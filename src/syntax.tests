import ./cases
import ./listing

const hidden_ends: [Str] = ["\u{85}", "\u{2028}", "\u{2029}"]
const line_ends: [Str] = ["\n", "\r\n", "\r", "\r\r\n"]

// Most of these share some of their bytes with a false ending.
const others: [Str] = ["a", " ", "\u{84}", "\u{145}", "\u{2027}", "\u{202a}", "\u{3028}"]

test "either file is refused just if it has a false line ending, in a comment or anywhere else" (
  lines: List<(List<u8>, u8)>,
) {
  form = each("# TEXT", "nop #TEXT", "NAME: -> #TEXT", "TEXT NAME: ->")
  var file = "", first_bad: Int? = none
  for at, (choices, end) in lines {
    text =
      choices.map(n => if n % 8 == 7 { hidden_ends[n / 8 % 3] } else { others[n % 8] }).join("")
    if first_bad is none and choices.any(n => n % 8 == 7) { first_bad = at + 1 }
    file.add(form.replace("TEXT", text).replace("NAME", "test {at}") + line_ends[end % 4])
  }

  expect line_refused(file, is_listing: not form.contains("NAME")) == first_bad
}

fn line_refused(file: Str, is_listing: Bool) -> Int? {
  {
    if is_listing { _ = listing.parse(file) } else { _ = cases.parse(file) }
  } catch e {
    return e.line
  }

  none
}
