// A machine's memory. A fork shares all of its pages with its parent, and each of the two copies a
// page when it first writes to it.

import hint

pub const word_count = 1 << 20
const page_words = 512

pub type Location = Int where 0 <= it < word_count

type Words = [Int; page_words]

// Frozen.edit_value alone would also copy on write, but it allocates at every write. With a case
// for a page of our own, each write after the first is a plain store.
type Page = blank | shared(Frozen<Words>) | own(Box<Words>)

// The list reaches only as far as the highest page that was written, so that a small program's
// memory is quick to fork. Every word beyond it is zero.
pub type Memory { pages: List<Page> = [] }

pub fn Memory.new() -> Memory { Memory {} }

pub inline fn Memory.read(self, location: Location) -> Int {
  page = @pages.get(location / page_words) else return 0
  page.read(location % page_words)
}

pub inline fn Memory.write(edit self, location: Location, value: Int) {
  // A write changes its own word and no other.
  claim @read(location) == value
  claim every other: Location {
    if other != location { @read(other) == (old self).read(other) }
  }

  (number, offset) = (location / page_words, location % page_words)
  if number < @pages.size and edit @pages[number] is :own(words) {
    words[offset] = value
  } else {
    @write_to_copy(number, offset, value)
  }
}

pub fn Memory.fork(edit self) -> Memory {
  // Forking changes nothing, and the fork starts with the same words.
  claim every location: Location {
    @read(location) == (old self).read(location) and result.read(location) == @read(location)
  }

  for edit page in @pages {
    if page is :own(words) { page = :shared(Frozen.of(words.value)) }
  }

  self
}

type PageNumber = Int where 0 <= it < word_count / page_words
type Offset = Int where 0 <= it < page_words

fn Memory.write_to_copy(edit self, number: PageNumber, offset: Offset, value: Int) {
  hint.no_inline()
  @pages.grow_to(number + 1, :blank)
  var words = Box.of(@pages[number].words())
  words[offset] = value
  @pages[number] = :own(words)
}

inline fn Page.read(self, offset: Offset) -> Int {
  match self {
    :blank => 0
    :shared(words) => words.value[offset]
    :own(words) => words.value[offset]
  }
}

inline fn Page.words(self) -> Words {
  match self {
    :blank => [0; page_words]
    :shared(words) => words.value
    :own(words) => words.value
  }
}
