// A list of words, kept in half the space if they all fit in 32 bits, and a quick way to read one.

pub type Numbers = narrow(List<i32>) | wide(List<Int>)

pub fn Numbers.of(words: [Int]) -> Numbers {
  if words.all(word => i32.of(word) is not none) {
    :narrow(words.map(word => i32(word)))
  } else {
    :wide(words)
  }
}

pub spec fn Numbers.item(self, at: Int) -> Int? {
  match self {
    :narrow(words) => Int(try words.get(at))
    :wide(words) => try words.get(at)
  }
}

pub inline fn Numbers.get(self, at: Int) -> Int? {
  claim result == @item(at)

  match self {
    :narrow(words) => Int(try words.get(at))
    :wide(words) => try words.get(at)
  }
}

// Replaces `words` with the numbers in the text, or returns false if it has anything but numbers
// and spaces.
pub fn read_into(edit words: List<Int>, text: [u8]) -> Bool {
  words.clear()
  var at = 0
  while at < text.size {
    if at + 8 <= text.size and short_number(text.load_le64(at)) is some((number, size)) {
      words.push(number)
      at += size + 1
    } else {
      word = text[at..at + text[at..].find_or_end(' ')]
      if not word.is_empty() { words.push(word.to_int() else return false) }
      at += word.size + 1
    }
  }

  true
}

const every_byte: u64 = 0x0101_0101_0101_0101

// If these eight bytes begin with some digits and a space, returns their number and how many there
// are. It has no branch on that count, which would be hard to predict.
inline fn short_number(bytes: u64) -> (Int, Int)? {
  digits = bytes ^ (every_byte * '0')
  others = ((digits +% (every_byte * 0x76)) | digits) & (every_byte * 0x80)
  size = Int(others.trailing_zeros()) / 8
  if not 1 <= size <= 7 or u8.wrap(bytes >> (8 * size)) != ' ' { return none }

  // With zeros in front, neighboring digits are joined into pairs, then fours, then all eight.
  padded = digits <<% (64 - 8 * size)
  pairs = ((padded *% 10) +% (padded >> 8)) & 0x00ff_00ff_00ff_00ff
  fours = ((pairs *% 100) +% (pairs >> 16)) & 0x0000_ffff_0000_ffff
  (Int(u32.wrap((fours *% 10_000) +% (fours >> 32))), size)
}
