// Room for a copy of each page of memory. No two pages are ever given the same room.
import ./history { History, PageNumber, Stretch, page_count, page_words, word_count }

pub type Location = Int where 0 <= it < word_count

// Low addresses are the most used, so their words are kept at their own positions. A higher page is
// given room after those when it's first held, so that a stray address takes little memory.
pub const near_words = 1 << 14
const near_pages = near_words / page_words

pub type Frames {
  words: List<Int> = List.filled(near_words, 0),
  numbers: List<u16> = List.filled(page_count, 0),  // Where each higher page is, in pages, or 0.
} where words.size >= near_words and numbers.size == page_count
  claim @words.size % page_words == 0
  claim every number in @numbers {
    number == 0 or near_pages <= number < @words.size / page_words
  }
  claim every later in 0..page_count {
    every page in 0..later { @numbers[page] == 0 or @numbers[page] != @numbers[later] }
  }

pub spec fn Frames.has_room(self, page: PageNumber) -> Bool {
  page < near_pages or @numbers[page] != 0
}

pub spec fn Frames.word(self, location: Location) -> Int {
  page = location / page_words
  frame = if page < near_pages { page } else { Int(@numbers[page]) }
  @words.get(frame * page_words + location % page_words) else 0
}

// Whether every page that has room in the other, apart from this one, has the same words here.
pub spec fn Frames.keeps_others(self, other: Frames, changed: PageNumber) -> Bool {
  (every page: PageNumber {
    if other.has_room(page) { @has_room(page) }
  })
    and every location: Location {
      page = location / page_words
      if page != changed and other.has_room(page) { @word(location) == other.word(location) }
    }
}

pub fn Frames.new() -> Frames { Frames {} }

inline fn Frames.number_of(self, page: PageNumber) -> Int {
  if page < near_pages { page } else { @numbers[page] }
}

inline fn Frames.position_of(self, location: Location) -> Int {
  if location < near_words { return location }
  Int(@numbers[location / page_words]) * page_words + location % page_words
}

pub inline fn Frames.get(self, location: Location) -> Int {
  claim result == @word(location)

  @words[@position_of(location)]
}

pub inline fn Frames.set(edit self, location: Location, value: Int) {
  proved require @has_room(location / page_words)
  claim every page: PageNumber { @has_room(page) == (old self).has_room(page) }
  claim every other: Location {
    if @has_room(other / page_words) {
      @word(other) == if other == location { value } else { (old self).word(other) }
    }
  }

  position = @position_of(location)
  @words[position] = value
}

pub inline fn Frames.page(self, page: PageNumber) -> [Int] {
  claim result.size == page_words
  claim every location: Location {
    if location / page_words == page { result[location % page_words] == @word(location) }
  }

  @words.chunk(@number_of(page), page_words)
}

// Gives the page room, if it has none, and copies the words there.
pub inline fn Frames.fill(edit self, page: PageNumber, words: [Int]) {
  claim @has_room(page) and @keeps_others(old self, page)
  claim every location: Location {
    if location / page_words == page { words.get(location % page_words) == @word(location) }
  }

  if page >= near_pages and @numbers[page] == 0 {
    @numbers[page] = u16(@words.size / page_words)
    @words.grow_by(page_words, 0)
  }

  number = @number_of(page)
  @words.chunk(number, page_words).copy_from(words)
}

// Makes the original's writes of the stretches from `first` up to `end` to this copy of the page.
pub inline fn Frames.replay_writes(
  edit self,
  history: History,
  page: PageNumber,
  first: Stretch,
  end: Stretch,
) {
  proved require @has_room(page)
  claim @keeps_others(old self, page)
  claim every location: Location {
    if location / page_words == page {
      @word(location) == history.past.replayed(location, (old self).word(location), first, end)
    }
  }

  number = @number_of(page)
  history.replay_writes(page, first, end, edit @words.chunk(number, page_words))
}
