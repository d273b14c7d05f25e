// A machine's memory. A copy shares all of its pages with the original, and whichever of the two
// first changes a page gets a page of its own.

pub const word_count = 1 << 20
const page_words = 512

pub type Location = Int where 0 <= it < word_count

type Page = [Int; page_words]

// The list reaches only as far as the highest page that was written, so that a small program's
// memory is quick to copy. Every word beyond it is zero.
pub type Memory { pages: List<Frozen<Page>> = [] }

pub fn Memory.new() -> Memory { Memory {} }

pub inline fn Memory.read(self, location: Location) -> Int {
  page = location / page_words
  if page < @pages.size { @pages[page].value[location % page_words] } else { 0 }
}

pub fn Memory.write(edit self, location: Location, value: Int) {
  // A write changes its own word and no other.
  claim @read(location) == value
  claim every other: Location {
    if other != location { @read(other) == (old self).read(other) }
  }

  page = location / page_words
  if page >= @pages.size { @pages.grow_to(page + 1, Frozen.of([0; page_words])) }
  @pages[page].edit_value(words => { words[location % page_words] = value })
}
