// A machine's memory. A fork shares all of its pages with its parent, and each of the two copies a
// page when it first writes to it.

pub const word_count = 1 << 20
const page_words = 512

pub type Location = Int where 0 <= it < word_count
type PageNumber = Int where 0 <= it < word_count / page_words
type Offset = Int where 0 <= it < page_words

type Page = [Int; page_words]

// Each list reaches only as far as its highest page. A page that's in neither is all zeros.
pub type Memory {
  // The pages as they were at the last fork. The list is shared too, so a fork copies one pointer.
  inherited: Frozen<List<Frozen<Page>?>> = Frozen.of([]),
  // The pages that were written since. Frozen.edit_value alone would also copy on write, but it
  // allocates at every write, which made whole runs seven times slower.
  own: List<Box<Page>?> = [],
}

pub fn Memory.new() -> Memory { Memory {} }

pub inline fn Memory.read(self, location: Location) -> Int {
  (number, offset) = (location / page_words, location % page_words)
  if number < @own.size and @own[number] is some(page) { return page.value[offset] }
  pages = @inherited.value
  if number < pages.size and pages[number] is some(page) { page.value[offset] } else { 0 }
}

pub inline fn Memory.write(edit self, location: Location, value: Int) {
  // A write changes its own word and no other.
  claim @read(location) == value
  claim every other: Location {
    if other != location { @read(other) == (old self).read(other) }
  }

  (number, offset) = (location / page_words, location % page_words)
  if number < @own.size and edit @own[number] is some(page) {
    page[offset] = value
  } else {
    @write_to_copy(number, offset, value)
  }
}

fn Memory.write_to_copy(edit self, number: PageNumber, offset: Offset, value: Int) {
  pages = @inherited.value
  var page = if number < pages.size and pages[number] is some(original) {
    Box.of(original.value)
  } else {
    Box.of([0; page_words])
  }

  page[offset] = value
  @own.grow_to(number + 1, none)
  @own[number] = page
}

pub fn Memory.fork(edit self) -> Memory {
  // Forking changes nothing, and the fork starts with the same words.
  claim every location: Location {
    @read(location) == (old self).read(location) and result.read(location) == @read(location)
  }

  if not @own.is_empty() {
    @inherited.edit_value(pages => {
      pages.grow_to(@own.size, none)
      for number, written in @own {
        if written is some(page) { pages[number] = Frozen.of(page.value) }
      }
    })

    @own.clear()
  }

  self
}
