test "a list has the words that it was made of" (small: List<i32>, large: List<Int>) {
  words = small.map(word => Int(word)) + each(large, [])
  numbers = Numbers.of(words)
  for at in -1..=words.size { expect numbers.get(at) == words.get(at) }
}

type Piece = digit(u8) | digits(u32) | space | minus | other(u8)

test "it reads what the plain way does" (pieces: List<Piece>) {
  var text = List<u8>(), words = List<Int>()
  for piece in pieces {
    match piece {
      :digit(digit) => text.extend("{digit % 10}")
      :digits(digits) => text.extend("{digits >> (digits % 32)} ")
      :space => text.push(' ')
      :minus => text.extend(" -1")
      :other(byte) => text.push(byte)
    }

    plain = text.split(' ').filter(word => not word.is_empty()).map(word => word.to_int())
    is_valid = read_into(edit words, text)
    expect is_valid == plain.all(number => number is not none)
    if is_valid { expect words == plain.filter_map(number => number) }
  }
}

test "only digits and then a space make a short number" {
  size = each(0..8)
  for byte in 0..256 {
    text = concat(["9081726"[..size], [u8(byte)], "xxxxxxx"])
    expected = if byte == ' ' and size > 0 { (text[..size].to_int() else 0, size) } else { none }
    expect short_number(text.load_le64(0)) == expected
  }
}
