// A list of words, kept in half the space if they all fit in 32 bits, and a quick way to read one.

pub type Numbers = narrow(List<i32>) | wide(List<Int>)

pub fn Numbers.of(words: [Int]) -> Numbers {
  if words.all(word => i32.of(word) is not none) {
    :narrow(words.map(word => i32(word)))
  } else {
    :wide(words)
  }
}

pub spec fn Numbers.item(self, at: Int) -> Int? {
  match self {
    :narrow(words) => Int(try words.get(at))
    :wide(words) => try words.get(at)
  }
}

pub inline fn Numbers.get(self, at: Int) -> Int? {
  claim result == @item(at)

  match self {
    :narrow(words) => Int(try words.get(at))
    :wide(words) => try words.get(at)
  }
}

pub fn Numbers.list(self) -> List<Int> {
  match self {
    :narrow(words) => words.map(word => Int(word))
    :wide(words) => words
  }
}

// Replaces `words` with the numbers in the text, or returns false if it has anything but numbers
// and spaces.
pub fn read_into(edit words: List<Int>, text: [u8]) -> Bool {
  words.clear()
  var at = 0
  while at < text.size {
    if at + 8 <= text.size and short_number(text.load_le64(at)) is some((number, size)) {
      words.push(number)
      at += size + 1
    } else {
      word = text[at..at + text[at..].find_or_end(' ')]
      if not word.is_empty() { words.push(word.to_int() else return false) }
      at += word.size + 1
    }
  }

  true
}

const every_byte: u64 = 0x0101_0101_0101_0101

// The lowest byte comes first in the text.
spec fn byte_at(bytes: u64, at: Int) -> Int {
  if 0 <= at < 8 { Int(u8.wrap(bytes >> (8 * at))) } else { 0 }
}

// The number that the first `size` bytes spell, a digit at a time.
spec fn value_of(bytes: u64, size: Int) -> Int {
  if size <= 0 {
    0
  } else {
    10 * value_of(bytes, size - 1) + byte_at(bytes, size - 1) - '0'
  }
}

// If these eight bytes begin with some digits and a space, returns their number and how many there
// are. It has no branch on that count, which would be hard to predict.
inline fn short_number(bytes: u64) -> (Int, Int)? {
  claim if result is some((number, size)) {
    1 <= size <= 7
      and byte_at(bytes, size) == ' '
      and (every at in 0..7 { at >= size or '0' <= byte_at(bytes, at) <= '9' })
      and number == value_of(bytes, size)
  }

  digits = bytes ^ (every_byte * '0')
  others = ((digits +% (every_byte * 0x76)) | digits) & (every_byte * 0x80)
  size = Int(others.trailing_zeros()) / 8
  if not 1 <= size <= 7 or u8.wrap(bytes >> (8 * size)) != ' ' { return none }

  padded = digits <<% (64 - 8 * size)  // With zeros in front, it has eight digits.
  prove are_digits(padded) by bits
  prove every at in 0..8 {
    byte_at(padded, at) == if at + size < 8 { 0 } else { byte_at(bytes, at + size - 8) - '0' }
  } by bits

  prove in_decimal(padded) == value_of(bytes, size) by { unfold value_of(bytes, size) 8 }
  (join_digits(padded), size)
}

// Here each byte holds a digit's value, and not its character.
spec fn are_digits(digits: u64) -> Bool {
  every at in 0..8 { byte_at(digits, at) <= 9 }
}

spec fn in_decimal(digits: u64) -> Int {
  10_000_000 * byte_at(digits, 0)
    + 1_000_000 * byte_at(digits, 1)
    + 100_000 * byte_at(digits, 2)
    + 10_000 * byte_at(digits, 3)
    + 1000 * byte_at(digits, 4)
    + 100 * byte_at(digits, 5)
    + 10 * byte_at(digits, 6)
    + byte_at(digits, 7)
}

// Neighboring digits are joined into pairs, then fours, then all eight.
inline fn join_digits(digits: u64) -> Int {
  claim if are_digits(digits) { result == in_decimal(digits) }

  pairs = ((digits *% 10) +% (digits >> 8)) & 0x00ff_00ff_00ff_00ff
  fours = ((pairs *% 100) +% (pairs >> 16)) & 0x0000_ffff_0000_ffff
  all = Int(u32.wrap((fours *% 10_000) +% (fours >> 32)))

  // The last step joins the two groups of four digits.
  prove all == 10_000 * Int(u32.wrap(fours)) + Int(u32.wrap(fours >> 32)) by bits
  all
}
